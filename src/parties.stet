// Staff add customers, providers and other staff, and hand out their tokens.
import error
import json { Json }
import sql { Row }
import server/auth
import server/db { Page, Tx }
import server/http { Created, Staff }
import server/owned
import server/row
import server/verbs { Verbs }
import ./access { Login, PartyId, Role }
import ./history { EventId }
import ./locks
import ./names { Name }

pub fn add_routes(edit router: http.Router<Login>) {
  router.read("GET /parties", list_parties)
  router.change("POST /parties", add_party)

  // A token is never stored, so a retry can't be sent the same one. It gets a new one.
  router.change("POST /parties/:id/token", replace_token, key: :ignored)
  router.change("DELETE /parties/:id/token", revoke_token)
}

data NewParty is Json { name: Name, role: Role }
data Party is Json, Row { id: PartyId, name: Text, role: Role }

fn list_parties(staff: Staff<Login>, paging: owned.Wanted<100>) -> Page<Party> {
  db.page<Party>(access.parties_for_staff(staff), "id", paging.page())
}

fn add_party(staff: Staff<Login>, edit tx: Tx, new: NewParty) -> Created<Party> {
  locks.acquire(edit tx, :token(access.staff_id(staff)), :shared)
  access.check_token(staff, edit tx)
  Created(save_party(staff, edit tx, new))
}

fn save_party(staff: Staff<Login>, edit tx: Tx, new: NewParty) -> Party {
  row.required(tx.execute_one<Party>("""
    insert into {access.parties_for_staff(staff)} (name, role) values ({new.name}, {new.role})
    returning *
    """))
}

// The party's last token stops working.
fn replace_token(staff: Staff<Login>, edit tx: Tx, id: PartyId) -> http.Response {
  token = auth.new_token()
  change_token(staff, edit tx, id, token.hash)
  http.json_with_token(201, "token", token)
}

fn revoke_token(staff: Staff<Login>, edit tx: Tx, id: PartyId) {
  change_token(staff, edit tx, id, none)
}

fn change_token(staff: Staff<Login>, edit tx: Tx, id: PartyId, hash: [u8; 32]?) {
  lock_tokens(edit tx, used: access.staff_id(staff), changed: id)
  access.check_token(staff, edit tx)
  refuse_admin(id)
  _ = error.found(tx.find<Party>(access.parties_for_staff(staff), id))

  about = history.OfParty { party_id: id }
  details: history.Details = if hash is none { :token_revoked(about) } else { :token_issued(about) }
  history.record(edit tx, access.staff_id(staff), details, (same, event) => {
    save_token(staff, edit same, id, hash, event)
  })
}

// The lower id is locked first, so that two staff who revoke each other can't deadlock.
fn lock_tokens(edit tx: Tx, used: PartyId, changed: PartyId) {
  if used.value < changed.value { locks.acquire(edit tx, :token(used), :shared) }
  locks.acquire(edit tx, :token(changed), :exclusive)
  if used.value > changed.value { locks.acquire(edit tx, :token(used), :shared) }
}

fn save_token(staff: Staff<Login>, edit tx: Tx, id: PartyId, hash: [u8; 32]?, event_id: EventId) {
  tx.must_change("""
    update {access.parties_for_staff(staff)} set token_hash = {hash}, token_event_id = {event_id}
    where id = {id}
    """)
}

// A stored token would let other staff act as the admin, even after ADMIN_TOKEN was changed.
fn refuse_admin(id: PartyId) {
  if id == access.admin_id {
    fail error.conflict("The admin's token is a setting.", code: "admin")
  }
}
