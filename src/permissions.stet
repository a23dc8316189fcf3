// What an app may read right now, and which of that is due to run out. Its owner can ask, and so
// can staff, such as the bank's system that hands out the data. An account that isn't shared looks
// the same as one that doesn't exist.
import error
import json { Json }
import time { Timestamp }
import server/db { Db, Page, Tx }
import server/http { MaybeStaff }
import server/owned
import server/verbs { Verbs }
import ./access { Login }
import ./apps { App, AppId }
import ./ends
import ./register { AccountId }
import ./sharing { Account, DataType, access_of }

pub fn add_routes(edit router: http.Router<Login>) {
  router.query("GET /apps/:app_id/permissions", list_permissions)
  router.query("GET /apps/:app_id/permissions/:account_id", show_permission)
  router.query("GET /apps/:app_id/expiring", list_expiring)
}

// `shared_until` is when the first of these data types will stop being shared.
data Permission is Json { account_id: AccountId, data_types: List<DataType>, shared_until: Moment? }

// Here and below, a `deadline` keeps just the sharing that will stop before then.
spec fn is_listed(account: Account, app: App, deadline: Moment?, data_type: DataType) -> Bool {
  account.shares(access_of(app, data_type))
    and if deadline is some(time) { account.will_stop_before(time, access_of(app, data_type)) }
}

// `permission` has just what the app may read of its account, which is one of `accounts`, and
// says just how long it may go on reading all of that.
spec fn is_exact(
  permission: Permission,
  accounts: Map<AccountId, Account>,
  app: App,
  deadline: Moment?,
) -> Bool {
  accounts.get(permission.account_id) is some(account)
    and every data_type: DataType {
      permission.data_types.has(data_type) == is_listed(account, app, deadline, data_type)
    }
    and permission.has_exact_end(account, app)
    and permission.ends_before(deadline)
}

spec fn Permission.ends_before(self, deadline: Moment?) -> Bool {
  time = deadline else return true
  @data_types.is_empty() or (@shared_until is some(end) and end < time)
}

spec fn Permission.has_exact_end(self, account: Account, app: App) -> Bool {
  if @data_types.is_empty() { return @shared_until is none }
  every time: Moment {
    if time >= account.now {
      ends.is_before(time, @shared_until)
        == every data_type in @data_types { account.will_share(time, access_of(app, data_type)) }
    }
  }
}

// The same, of an account that this request loaded.
spec fn is_as_loaded(permission: Permission, app: App, deadline: Moment?) -> Bool {
  any register.load(_, _, scope, _) returned accounts {
    scope.covers(app.id) and is_exact(permission, accounts, app, deadline)
  }
}

fn list_permissions(
  user: MaybeStaff<Login>,
  edit tx: Tx,
  app_id: AppId,
  paging: owned.Wanted<100>,
) -> Page<Permission> {
  claim if succeeds {
    last app_for returned app and every item in result.items {
      not item.data_types.is_empty() and is_as_loaded(item, app, none)
    }
  }

  claim if succeeds and result.next is some(next) {
    result.items.last() is some(item) and next == cursor_after(item)
  }

  page_of(edit tx, app_for(user, edit tx, app_id), paging, deadline: none)
}

data DueQuery is http.Query { before: Timestamp }

// `expires_at` is the earliest end among these data types, each of which is due.
data Due is Json { account_id: AccountId, data_types: List<DataType>, expires_at: Moment }

spec fn Due.as_permission(self) -> Permission {
  Permission { account_id: @account_id, data_types: @data_types, shared_until: @expires_at }
}

fn list_expiring(
  user: MaybeStaff<Login>,
  edit tx: Tx,
  app_id: AppId,
  query: http.Later<DueQuery>,
  paging: owned.Wanted<100>,
) -> Page<Due> {
  claim never uses Db.write
  claim if succeeds {
    last app_for returned app and last rounded_up returned deadline and every item in result.items {
      not item.data_types.is_empty() and is_as_loaded(item.as_permission(), app, deadline)
    }
  }

  claim if succeeds and result.next is some(next) {
    result.items.last() is some(item) and next == cursor_after(item.as_permission())
  }

  app = app_for(user, edit tx, app_id)
  page = page_of(edit tx, app, paging, deadline: rounded_up(query.read().before))
  Page { items: page.items.map(as_due), next: page.next }
}

// Ends are whole microseconds, so rounding down would miss one that's just before `before`.
fn rounded_up(before: Timestamp) -> Moment {
  claim every end: Moment {
    (seconds, nanos) = before.to_parts()
    (end < result) == (end.micros() * 1000 < seconds * 1_000_000_000 + nanos)
  }

  whole = before.moment()
  if before.to_parts().1 % 1000 > 0 { whole + 1us } else { whole }
}

fn as_due(permission: Permission) -> Due {
  proved require permission.shared_until is not none
  claim result.as_permission() == permission

  expires_at = permission.shared_until else panic("whatever is due has an end")
  Due { account_id: permission.account_id, data_types: permission.data_types, expires_at }
}

// This doesn't use `db.page`, whose `next` could name an account that isn't shared.
fn page_of(
  edit tx: Tx,
  app: App,
  paging: owned.Wanted<100>,
  deadline: Moment?,
) -> Page<Permission> {
  claim if succeeds {
    every item in result.items {
      not item.data_types.is_empty() and is_as_loaded(item, app, deadline)
    }
  }

  claim if succeeds and result.next is some(next) {
    result.items.last() is some(item) and next == cursor_after(item)
  }

  claim if succeeds and deadline is not none {
    every item in result.items { item.shared_until is not none }
  }

  now = Clock.now()
  wanted = paging.page()
  start = (wanted.after else "0").to_int()
    else fail error.bad_request("after has to be the value of next from an earlier page.")

  // One more than the limit shows that there's another page.
  var found = List<Permission>(), after = AccountId(start)
  while found.size <= wanted.limit {
    batches = register.accounts_approving(edit tx, app.id, after, now, deadline)
    after = batches.last()?.last() else break
    for ids in batches {
      found.append(permissions_in(register.load(edit tx, ids, :apps([app.id]), now), app, deadline))
    }
  }

  if found.size <= wanted.limit { return Page { items: found, next: none } }

  found.truncate(wanted.limit)
  Page { next: cursor_after(found[wanted.limit - 1]), items: found }
}

fn cursor_after(permission: Permission) -> Text { "{permission.account_id.value}" }

fn permissions_in(
  accounts: Map<AccountId, Account>,
  app: App,
  deadline: Moment?,
) -> List<Permission> {
  claim every item in result {
    not item.data_types.is_empty() and is_exact(item, accounts, app, deadline)
  }

  // No account that has something to list is left out.
  claim every id, account in accounts {
    every data_type: DataType {
      if is_listed(account, app, deadline, data_type) {
        any item in result { item.account_id == id }
      }
    }
  }

  accounts
    .map((account_id, account) => permission_for(account_id, account, app, deadline))
    .filter(permission => not permission.data_types.is_empty())
}

fn permission_for(
  account_id: AccountId,
  account: Account,
  app: App,
  deadline: Moment?,
) -> Permission {
  claim result.account_id == account_id
  claim if deadline is none { result.data_types == account.shared_with(app) }
  claim every data_type: DataType {
    result.data_types.has(data_type) == is_listed(account, app, deadline, data_type)
  }

  claim result.has_exact_end(account, app) and result.ends_before(deadline)

  data_types = if deadline is some(time) {
    account.due_before(app, time)
  } else {
    account.shared_with(app)
  }

  shared_until =
    ends.earliest(data_types.map(data_type => account.shared_until(access_of(app, data_type))))
  Permission { account_id, data_types, shared_until }
}

fn show_permission(
  user: MaybeStaff<Login>,
  edit tx: Tx,
  app_id: AppId,
  account_id: AccountId,
) -> Permission {
  claim if succeeds {
    result.account_id == account_id
      and last app_for returned app
      and is_as_loaded(result, app, none)
  }

  app = app_for(user, edit tx, app_id)
  loaded = register.load(edit tx, [account_id], :apps([app.id]), Clock.now())
  permission_for(account_id, loaded[account_id], app, deadline: none)
}

fn app_for(user: MaybeStaff<Login>, edit tx: Tx, app_id: AppId) -> App {
  claim if succeeds {
    user.staff is not none or result.provider_id == access.party_id(user.caller)
  }

  app = apps.find(edit tx, app_id)
  if user.staff is none and app.provider_id != access.party_id(user.caller) {
    fail error.forbidden()
  }

  app
}
