// Staff record the bank's accounts and who holds them.
import error
import json { Json }
import server/db { Page, Tx }
import server/http { Created, Staff }
import server/owned
import server/verbs { Verbs }
import ./access { PartyId }
import ./parties { Name }
import ./register { AccountId, AccountRow }

pub fn add_routes(edit router: http.Router<Text>) {
  router.read("GET /accounts", list_accounts)
  router.change("POST /accounts", open_account)
  router.change("POST /accounts/:id/holders", change_holders)
}

data Filter is http.Query { number: Name? = none }

fn list_accounts(_: Staff<Text>, filter: Filter, paging: owned.Wanted<100>) -> Page<AccountRow> {
  var rows = register.accounts()
  if filter.number is some(number) { rows = rows.where("number = {number}") }
  db.page<AccountRow>(rows, "id", paging.page())
}

type HolderIds = List<PartyId> where not it.is_empty(), "must have at least one holder"

data NewAccount is Json { number: Name, holder_ids: HolderIds }

fn open_account(_: Staff<Text>, edit tx: Tx, new: NewAccount) -> Created<AccountRow> {
  access.check_role(edit tx, new.holder_ids, :customer)
  Created(register.open_account(edit tx, new.number, new.holder_ids))
}

// One holder can replace another in a single change. If all of them leave, nothing is shared.
data HolderChange is Json { joining: List<PartyId> = [], leaving: List<PartyId> = [] }

fn change_holders(_: Staff<Text>, edit tx: Tx, id: AccountId, change: HolderChange) {
  if change.joining.is_empty() and change.leaving.is_empty() {
    fail error.bad_request("Say who is joining or leaving.")
  }

  access.check_role(edit tx, change.joining, :customer)
  register.change(edit tx, [id], (_, account) => {
    account.change_holders(change.joining, change.leaving) catch refusal {
      fail error.conflict("That doesn't match the account's holders.", code: "{refusal}")
    }
  })
}
