// Which of an app's sharing is due to run out before a deadline.
import json { Json }
import time { Timestamp }
import server/db { Db, Page, Tx }
import server/http { MaybeStaff }
import server/owned
import server/verbs { Verbs }
import ./access { Login }
import ./apps { App, AppId }
import ./listings { app_for, cursor_after }
import ./register { AccountId }
import ./sharing { Account, DataType, access_of }

pub fn add_routes(edit router: http.Router<Login>) {
  router.query("GET /apps/:app_id/expiring", list_expiring)
}

data DueQuery is http.Query { before: Timestamp }

// `expires_at` is the earliest end among these data types, each of which is due.
data Due is Json { account_id: AccountId, data_types: List<DataType>, expires_at: Moment }

Due is listings.Item {
  fn account(self) -> AccountId { @account_id }
}

// It has just what the app will have to stop reading before the deadline, which is something, and
// says just when the first of that stops.
spec fn Due.is_exact(self, account: Account, app: App, deadline: Moment) -> Bool {
  opaque

  not @data_types.is_empty()
    and every data_type: DataType {
      @data_types.has(data_type) == account.will_stop_before(deadline, access_of(app, data_type))
    }
    and account.is_first_stop(@expires_at, app, @data_types)
    and @expires_at < deadline
}

// The same, of its account as this request loaded that.
spec fn Due.is_as_loaded(self, app: App, deadline: Moment) -> Bool {
  any register.load(_, _, scope, _) returned accounts {
    scope.covers(app.id)
      and accounts.get(@account_id) is some(account)
      and @is_exact(account, app, deadline)
  }
}

fn list_expiring(
  user: MaybeStaff<Login>,
  edit tx: Tx,
  app_id: AppId,
  query: http.Later<DueQuery>,
  paging: owned.Wanted<100>,
) -> Page<Due> {
  claim never uses Db.write
  claim if succeeds {
    last app_for returned app
      and last rounded_up returned deadline
      and every item in result.items { item.is_as_loaded(app, deadline) }
  }

  claim if succeeds and result.next is some(next) {
    result.items.last() is some(item) and next == cursor_after(item.account_id)
  }

  app = app_for(user, edit tx, app_id)
  page_due_before(edit tx, app, rounded_up(query.read().before), paging)
}

fn page_due_before(
  edit tx: Tx,
  app: App,
  deadline: Moment,
  paging: owned.Wanted<100>,
) -> Page<Due> {
  claim if succeeds {
    every item in result.items { item.is_as_loaded(app, deadline) }
  }

  claim if succeeds and result.next is some(next) {
    result.items.last() is some(item) and next == cursor_after(item.account_id)
  }

  now = Clock.now()

  // Sharing can only stop before the deadline if one of its approvals ends before then.
  ending = register.approvals_that_count(app.id, now).where("expires_at < {deadline}")
  listings.page_of(
    edit tx,
    app.id,
    ending,
    now,
    paging,
    accounts => due_in(accounts, app, deadline),
  )
}

// Ends are whole microseconds, so rounding down would miss one that's just before `before`.
fn rounded_up(before: Timestamp) -> Moment {
  claim every end: Moment {
    (seconds, nanos) = before.to_parts()
    (end < result) == (end.micros() * 1000 < seconds * 1_000_000_000 + nanos)
  }

  whole = before.moment()
  if before.to_parts().1 % 1000 > 0 { whole + 1us } else { whole }
}

fn due_in(accounts: Map<AccountId, Account>, app: App, deadline: Moment) -> List<Due> {
  claim every item in result {
    accounts.get(item.account_id) is some(account) and item.is_exact(account, app, deadline)
  }

  // No account that has something due is left out.
  claim every id, account in accounts {
    every data_type: DataType {
      if account.will_stop_before(deadline, access_of(app, data_type)) {
        any item in result { item.account_id == id }
      }
    }
  }

  accounts.filter_map((account_id, account) => due_for(account_id, account, app, deadline))
}

// Returns none if nothing is due.
fn due_for(account_id: AccountId, account: Account, app: App, deadline: Moment) -> Due? {
  claim if result is some(due) {
    due.account_id == account_id and due.is_exact(account, app, deadline)
  }

  claim every data_type: DataType {
    if account.will_stop_before(deadline, access_of(app, data_type)) { result is not none }
  }

  data_types = account.due_before(app, deadline)
  expires_at = try account.first_stop(app, data_types)
  Due { account_id, data_types, expires_at }
}
