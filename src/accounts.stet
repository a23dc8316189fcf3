// Staff record the bank's accounts and who holds them.
import error
import json { Json }
import server/db { Page, Tx }
import server/http { Created, Staff }
import server/owned
import server/verbs { Verbs }
import ./access { Login, PartyId }
import ./history
import ./names { Name, NewNumber }
import ./register { AccountId, AccountRow }
import ./requests

pub fn add_routes(edit router: http.Router<Login>) {
  router.read("GET /accounts", list_accounts)
  router.change("POST /accounts", open_account)

  // One holder's leaving may cut back every other approval on the account.
  router.with(requests.bulk_limits, group => {
    group.change("POST /accounts/:id/holders", change_holders)
  })
}

// This isn't a `NewNumber`, which would keep some old accounts from being found.
data Filter is http.Query { number: Name? = none }

fn list_accounts(_: Staff<Login>, filter: Filter, paging: owned.Wanted<100>) -> Page<AccountRow> {
  var rows = register.accounts()
  if filter.number is some(number) { rows = rows.where("number = {number}") }
  db.page<AccountRow>(rows, "id", paging.page())
}

type HolderIds = List<PartyId> where not it.is_empty(), "must have at least one holder"

data NewAccount is Json { number: NewNumber, holder_ids: HolderIds }

fn open_account(staff: Staff<Login>, edit tx: Tx, new: NewAccount) -> Created<AccountRow> {
  account = register.open_account(edit tx, new.number)
  apply_holder_change(staff, edit tx, account.id, HolderChange { joining: new.holder_ids })
  Created(account)
}

// One holder can replace another in a single change. If all of them leave, nothing is shared.
data HolderChange is Json { joining: List<PartyId> = [], leaving: List<PartyId> = [] }

fn change_holders(staff: Staff<Login>, edit tx: Tx, id: AccountId, change: HolderChange) {
  if change.joining.is_empty() and change.leaving.is_empty() {
    fail error.bad_request("Say who is joining or leaving.")
  }

  apply_holder_change(staff, edit tx, id, change)
}

fn apply_holder_change(staff: Staff<Login>, edit tx: Tx, id: AccountId, change: HolderChange) {
  access.check_role(edit tx, change.joining, :customer)
  details = history.HolderChange {
    account_id: id,
    joining: change.joining,
    leaving: change.leaving,
  }

  history.record(edit tx, access.staff_id(staff), :holders_changed(details), (same, event) => {
    register.change(edit same, event, [id], :holders(change.joining, change.leaving))
  })
}
