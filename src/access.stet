// Who is calling. A party is a customer, a provider (a company that owns apps) or one of the bank's
// staff, and its role never changes.

import json { Json }
import keys
import sql { Row }
import server/auth
import server/http { Staff }
import server/row_ids { Id }
import server/tables

// The library knows a role by its position, and takes the last as staff.
pub type Role = customer | provider | staff
pub Role is Json
pub Role is Row

pub type Parties {}

Parties is tables.Shared {
  name = "party"
  fixed = ["role"]
}

pub Parties is row_ids.Table {
  Key = Int
  fn column() -> row_ids.Column { Parties.whole().ids_in("id") }
}

pub type PartyId = Id<Parties>

// The first migration adds this party, which is staff.
pub const admin_id = PartyId(1)

data TokenOwner is Row { id: Int, role: Role }

// The admin's token is a setting. Every other is stored, as its hash.
pub fn sign_in(request: http.SignInRequest, admin_token: keys.Key) -> auth.SignIn<Text> {
  proof = auth.verify_key("ADMIN_TOKEN", request.bearer(), admin_token) catch e {
    return auth.key_unavailable(e)
  }

  if proof is not none {
    return auth.by_proof_lookup(proof, _ => :found("{admin_id.value}", Int(Role.staff)))
  }

  auth.by_hash(request.bearer(), hash => {
    owner = Parties.whole().find_by_token<TokenOwner>("token_hash", hash) else return :unknown
    :found("{owner.id}", Int(owner.role))
  })
}

pub fn parties_for_staff(_: Staff<Text>) -> sql.Writable<Parties, sql.Everyone> { Parties.rows() }
