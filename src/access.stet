// Who is calling. A party is a customer, a provider (a company that owns apps) or one of the bank's
// staff, and its role never changes.

import error
import json { Json }
import keys
import sql { Row }
import server/auth
import server/db { Tx }
import server/http { SignedIn, Staff }
import server/rate
import server/row_ids { Id }
import server/tables
import server/verbs

// The library knows a role by its position, and takes the last as staff.
pub type Role = customer | provider | staff
pub Role is Json
pub Role is Row

pub type Parties {}

Parties is tables.Shared {
  name = "party"
  fixed = ["role"]
}

pub Parties is row_ids.Table {
  Key = Int
  fn column() -> row_ids.Column { Parties.whole().ids_in("id") }
}

pub type PartyId = Id<Parties>

// The first migration adds this party, which is staff.
pub const admin_id = PartyId(1)

data TokenOwner is Row { id: Int, role: Role }

// The admin's token is a setting. Every other is stored, as its hash.
pub fn sign_in(request: http.SignInRequest, admin_token: keys.Key) -> auth.SignIn<Text> {
  proof = auth.verify_key("ADMIN_TOKEN", request.bearer(), admin_token) catch e {
    return auth.key_unavailable(e)
  }

  if proof is not none {
    return auth.by_proof_lookup(proof, _ => :found("{admin_id.value}", Int(Role.staff)))
  }

  auth.by_hash(request.bearer(), hash => {
    owner = Parties.whole().find_by_token<TokenOwner>("token_hash", hash) else return :unknown
    :found("{owner.id}", Int(owner.role))
  })
}

pub fn parties_for_staff(_: Staff<Text>) -> sql.Writable<Parties, sql.Everyone> { Parties.rows() }

fn parse_id(id: Str) -> PartyId {
  PartyId(id.to_int() else panic("sign_in only gives numbers as ids"))
}

pub fn party_id(caller: SignedIn<Text>) -> PartyId { parse_id(caller.id) }

pub fn staff_id(staff: Staff<Text>) -> PartyId { parse_id(staff.id) }

const outsiders_writes = rate.Rate { name: "writes", n: 1000, per: 1h }

// Each write adds rows, so customers and providers have a quota. Ending a consent or an app is a
// DELETE, which is never refused for that.
fn limit_writes(caller: SignedIn<Text>, request: http.Request) {
  if request.method is "POST" | "PATCH" { rate.enforce(outsiders_writes, caller.id) }
}

// Only a customer gives consent, so staff aren't let in as one, though their role is higher.
pub check Customer { pub readonly id: PartyId }

pub Customer is verbs.Caller<Text> {
  checks = ["customer"]
  fn enter(by: SignedIn<Text>, request: http.Request) { limit_writes(by, request) }
  fn admit(take by: SignedIn<Text>, _given: (), edit _tx: verbs.NoDatabase) -> Customer {
    if by.role != Int(Role.customer) { fail error.forbidden() }
    Customer { id: party_id(by) }
  }
}

pub check Provider { pub readonly id: PartyId }

pub Provider is verbs.Caller<Text> {
  checks = ["provider"]
  fn enter(by: SignedIn<Text>, request: http.Request) { limit_writes(by, request) }
  fn admit(take by: SignedIn<Text>, _given: (), edit _tx: verbs.NoDatabase) -> Provider {
    if by.role != Int(Role.provider) { fail error.forbidden() }
    Provider { id: party_id(by) }
  }
}

// A party's name, for showing to those who deal with them.
pub data Named is Json, Row { id: PartyId, name: Text }

pub fn providers() -> sql.Rows<Named> {
  "select id, name from {Parties.rows()} where role = 'provider'"
}

pub fn names_of(edit tx: Tx, ids: [PartyId]) -> Map<PartyId, Named> {
  found = tx.all<Named>("select id, name from {Parties.rows()} where id = any({ids})")
  Map.of(found, party => (party.id, party))
}

// Fails with 422 unless each of `ids` is a party with this role.
pub fn check_role(edit tx: Tx, ids: [PartyId], role: Role) {
  found = tx.all<PartyId>("select id from {Parties.rows()} where id = any({ids}) and role = {role}")
  if ids.first_where(id => not found.has(id)) is some(id) {
    fail error.new(422, "Party {id.value} isn't a {role}.", code: "wrong_party")
  }
}
