// Who is calling. A party is a customer, a provider (a company that owns apps) or one of the bank's
// staff, and its role never changes.

import error
import json { Json }
import keys
import sql { Row }
import server/auth
import server/db { Tx }
import server/http { SignedIn, Staff }
import server/rate
import server/row_ids { Id }
import server/tables
import server/verbs

// The library knows a role by its position, and takes the last as staff.
pub type Role = customer | provider | staff
pub Role is Json
pub Role is Row

pub type Parties {}

Parties is tables.Shared {
  name = "party"
  fixed = ["role"]
}

pub Parties is row_ids.Table {
  Key = Int
  fn column() -> row_ids.Column { Parties.whole().ids_in("id") }
}

pub type PartyId = Id<Parties>

// The first migration adds this party, which is staff.
pub const admin_id = PartyId(1)

// A party, and the token that they sent. The admin's has no hash.
pub type Login { party_id: PartyId, token_hash: [u8; 32]? }

// Quotas and idempotency keys go by this, so they outlast a token.
pub fn Login.account_id(self) -> Text { "{@party_id.value}" }

data TokenOwner is Row { id: PartyId, role: Role }

// The admin's token is a setting. Every other is stored, as its hash.
pub fn sign_in(request: http.SignInRequest, admin_token: keys.Key) -> auth.SignIn<Login> {
  proof = auth.verify_key("ADMIN_TOKEN", request.bearer(), admin_token) catch e {
    return auth.key_unavailable(e)
  }

  if proof is not none {
    admin = Login { party_id: admin_id, token_hash: none }
    return auth.by_proof_lookup_with_id(
      proof,
      _ => :found(admin, Int(Role.staff)),
      Login.account_id,
    )
  }

  auth.by_hash_with_id(request.bearer(), hash => find_login(hash), Login.account_id)
}

fn find_login(hash: [u8; 32]) -> auth.LookupResult<Login> {
  owner = Parties.whole().find_by_token<TokenOwner>("token_hash", hash) else return :unknown
  :found(Login { party_id: owner.id, token_hash: hash }, Int(owner.role))
}

// `sign_in` runs before the transaction, so this fails with 401 if the token has ended since.
pub fn check_token(staff: Staff<Login>, edit tx: Tx) {
  hash = staff.id.token_hash else return
  owner = tx.one<PartyId>("select id from {Parties.rows()} where token_hash = {hash}")
  if owner != staff.id.party_id { fail error.new(401, "sign in to do this") }
}

pub fn parties_for_staff(_: Staff<Login>) -> sql.Writable<Parties, sql.Everyone> { Parties.rows() }

pub fn party_id(caller: SignedIn<Login>) -> PartyId { caller.id.party_id }

pub fn staff_id(staff: Staff<Login>) -> PartyId { staff.id.party_id }

const outsiders_writes = rate.Rate { name: "writes", n: 1000, per: 1h }

// Each write adds rows, so customers and providers have a quota. Ending a consent or an app is a
// DELETE, which is never refused for that.
fn limit_writes(caller: SignedIn<Login>, request: http.Request) {
  if request.method is "POST" | "PATCH" { rate.enforce(outsiders_writes, caller.id.account_id()) }
}

// Only a customer gives consent, so staff aren't let in as one, though their role is higher.
pub check Customer { pub readonly id: PartyId }

pub Customer is verbs.Caller<Login> {
  checks = ["customer"]
  fn enter(by: SignedIn<Login>, request: http.Request) { limit_writes(by, request) }
  fn admit(take by: SignedIn<Login>, _given: (), edit _tx: verbs.NoDatabase) -> Customer {
    if by.role != Int(Role.customer) { fail error.forbidden() }
    Customer { id: party_id(by) }
  }
}

pub check Provider { pub readonly id: PartyId }

pub Provider is verbs.Caller<Login> {
  checks = ["provider"]
  fn enter(by: SignedIn<Login>, request: http.Request) { limit_writes(by, request) }
  fn admit(take by: SignedIn<Login>, _given: (), edit _tx: verbs.NoDatabase) -> Provider {
    if by.role != Int(Role.provider) { fail error.forbidden() }
    Provider { id: party_id(by) }
  }
}

// A party's name, for showing to those who deal with them.
pub data Named is Json, Row { id: PartyId, name: Text }

pub fn providers() -> sql.Rows<Named> {
  "select id, name from {Parties.rows()} where role = 'provider'"
}

pub fn names_of(edit tx: Tx, ids: [PartyId]) -> Map<PartyId, Named> {
  found = tx.all<Named>("select id, name from {Parties.rows()} where id = any({ids})")
  Map.of(found, party => (party.id, party))
}

// Fails with 422 unless each of `ids` is a party with this role.
pub fn check_role(edit tx: Tx, ids: [PartyId], role: Role) {
  found = tx.all<PartyId>("select id from {Parties.rows()} where id = any({ids}) and role = {role}")
  if ids.first_where(id => not found.has(id)) is some(id) {
    fail error.new(422, "Party {id.value} isn't a {role}.", code: "wrong_party")
  }
}
