// Staff add customers, providers and other staff, and hand out their tokens.
import error
import json { Json }
import sql { Row }
import unicode
import server/auth
import server/db { Page, Tx }
import server/http { Created, Staff }
import server/owned
import server/row
import server/verbs { Verbs }
import ./access { PartyId, Role }

pub fn add_routes(edit router: http.Router<Text>) {
  router.read("GET /parties", list_parties)
  router.change("POST /parties", add_party)

  // A token is never stored, so a retry can't be sent the same one. It gets a new one.
  router.change("POST /parties/:id/token", replace_token, key: :ignored)
  router.change("DELETE /parties/:id/token", revoke_token)
}

// Customers decide whom to trust by these names, so one can't be blank or hide control characters.
pub type Name = Text where is_name(it), "must be 1 to 200 printable characters"

pub fn is_name(text: Str) -> Bool {
  text.char_count() <= 200
    and text.chars.any(is_visible)
    and not text.chars.any(c => c.is_unsafe_to_print())
}

const blank_braille = '\u{2800}'

// The others may still be part of a name, as joiners are in Persian.
fn is_visible(c: Char) -> Bool {
  unicode.is_printable(c)
    and not unicode.is_default_ignorable(c)
    and unicode.category(c) is not :nonspacing_mark | :enclosing_mark
    and c != ' '
    and c != blank_braille
}

data NewParty is Json { name: Name, role: Role }
data Party is Json, Row { id: PartyId, name: Text, role: Role }

fn list_parties(staff: Staff<Text>, paging: owned.Wanted<100>) -> Page<Party> {
  db.page<Party>(access.parties_for_staff(staff), "id", paging.page())
}

fn add_party(staff: Staff<Text>, edit tx: Tx, new: NewParty) -> Created<Party> {
  Created(row.required(tx.execute_one<Party>("""
    insert into {access.parties_for_staff(staff)} (name, role) values ({new.name}, {new.role})
    returning *
    """)))
}

// The party's last token stops working.
fn replace_token(staff: Staff<Text>, edit tx: Tx, id: PartyId) -> http.Response {
  refuse_admin(id)
  token = auth.new_token()
  save_token(staff, edit tx, id, token.hash)
  http.json_with_token(201, "token", token)
}

fn revoke_token(staff: Staff<Text>, edit tx: Tx, id: PartyId) {
  refuse_admin(id)
  save_token(staff, edit tx, id, none)
}

fn save_token(staff: Staff<Text>, edit tx: Tx, id: PartyId, hash: [u8; 32]?) {
  parties = access.parties_for_staff(staff)
  tx.must_change("update {parties} set token_hash = {hash} where id = {id}")
}

// A stored token would let other staff act as the admin, even after ADMIN_TOKEN was changed.
fn refuse_admin(id: PartyId) {
  if id == access.admin_id {
    fail error.conflict("The admin's token is a setting.", code: "admin")
  }
}
