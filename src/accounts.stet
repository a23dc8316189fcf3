// Staff record the bank's accounts and who holds them.
import json { Json }
import server/db { Page, Tx }
import server/http { Created, Staff }
import server/owned
import server/verbs { Verbs }
import ./access { PartyId }
import ./parties { Name }
import ./register { AccountRow }

pub fn add_routes(edit router: http.Router<Text>) {
  router.read("GET /accounts", list_accounts)
  router.change("POST /accounts", open_account)
}

data Filter is http.Query { number: Name? = none }

fn list_accounts(_: Staff<Text>, filter: Filter, paging: owned.Wanted<100>) -> Page<AccountRow> {
  var rows = register.accounts()
  if filter.number is some(number) { rows = rows.where("number = {number}") }
  db.page<AccountRow>(rows, "id", paging.page())
}

type HolderIds = List<PartyId> where not it.is_empty(), "must have at least one holder"

data NewAccount is Json { number: Name, holder_ids: HolderIds }

fn open_account(_: Staff<Text>, edit tx: Tx, new: NewAccount) -> Created<AccountRow> {
  access.check_role(edit tx, new.holder_ids, :customer)
  Created(register.open_account(edit tx, new.number, new.holder_ids))
}
