// Staff add customers, providers and other staff.
import json { Json }
import sql { Row }
import unicode
import server/db { Tx }
import server/http { Created, Staff }
import server/row
import server/verbs { Verbs }
import ./access { PartyId, Role }

pub fn add_routes(edit router: http.Router<Text>) { router.change("POST /parties", add_party) }

// Customers decide whom to trust by these names, so one can't be blank or hide control characters.
pub type Name = Text where is_name(it), "must be 1 to 200 printable characters"

fn is_name(text: Str) -> Bool {
  text.char_count() <= 200
    and not unicode.trim(text).is_empty()
    and not text.chars.any(c => c.is_unsafe_to_print())
}

data NewParty is Json { name: Name, role: Role }
data Party is Json, Row { id: PartyId, name: Text, role: Role }

fn add_party(staff: Staff<Text>, edit tx: Tx, new: NewParty) -> Created<Party> {
  Created(row.required(tx.execute_one<Party>("""
    insert into {access.parties_for_staff(staff)} (name, role) values ({new.name}, {new.role})
    returning *
    """)))
}
