// What an app may read right now. Its owner can ask, and so can staff, such as the bank's system
// that hands out the data.
import json { Json }
import server/db { Page, Tx }
import server/http { MaybeStaff }
import server/owned
import server/verbs { Verbs }
import ./access { Login }
import ./apps { App, AppId }
import ./listings { app_for, cursor_after }
import ./register { AccountId }
import ./sharing { Account, DataType, access_of }

pub fn add_routes(edit router: http.Router<Login>) {
  router.query("GET /apps/:app_id/permissions", list_permissions)
  router.query("GET /apps/:app_id/permissions/:account_id", show_permission)
}

// `shared_until` is when the first of these data types will stop being shared.
data Permission is Json { account_id: AccountId, data_types: List<DataType>, shared_until: Moment? }

Permission is listings.Item {
  fn account(self) -> AccountId { @account_id }
}

// It has just what the app may read of the account, and says just how long it may read all of that.
spec fn Permission.is_exact(self, account: Account, app: App) -> Bool {
  opaque

  every data_type: DataType {
    @data_types.has(data_type) == account.shares(access_of(app, data_type))
  } and account.is_first_stop(@shared_until, app, @data_types)
}

// The same, of its account as this request loaded that.
spec fn Permission.is_as_loaded(self, app: App) -> Bool {
  any register.load(_, _, scope, _) returned accounts {
    scope.covers(app.id) and accounts.get(@account_id) is some(account) and @is_exact(account, app)
  }
}

fn list_permissions(
  user: MaybeStaff<Login>,
  edit tx: Tx,
  app_id: AppId,
  paging: owned.Wanted<100>,
) -> Page<Permission> {
  claim if succeeds {
    last app_for returned app
      and every item in result.items { not item.data_types.is_empty() and item.is_as_loaded(app) }
  }

  claim if succeeds and result.next is some(next) {
    result.items.last() is some(item) and next == cursor_after(item.account_id)
  }

  app = app_for(user, edit tx, app_id)
  now = Clock.now()
  approvals = register.approvals_that_count(app.id, now)
  listings.page_of(
    edit tx,
    app.id,
    approvals,
    now,
    paging,
    accounts => permissions_in(accounts, app),
  )
}

fn show_permission(
  user: MaybeStaff<Login>,
  edit tx: Tx,
  app_id: AppId,
  account_id: AccountId,
) -> Permission {
  claim if succeeds {
    result.account_id == account_id and last app_for returned app and result.is_as_loaded(app)
  }

  app = app_for(user, edit tx, app_id)
  loaded = register.load(edit tx, [account_id], :apps([app.id]), Clock.now())
  permission_for(account_id, loaded[account_id], app)
}

fn permissions_in(accounts: Map<AccountId, Account>, app: App) -> List<Permission> {
  claim every item in result {
    not item.data_types.is_empty()
      and accounts.get(item.account_id) is some(account)
      and item.is_exact(account, app)
  }

  // No account that shares something is left out.
  claim every id, account in accounts {
    every data_type: DataType {
      if account.shares(access_of(app, data_type)) {
        any item in result { item.account_id == id }
      }
    }
  }

  accounts
    .map((account_id, account) => permission_for(account_id, account, app))
    .filter(permission => not permission.data_types.is_empty())
}

fn permission_for(account_id: AccountId, account: Account, app: App) -> Permission {
  claim result.account_id == account_id and result.data_types == account.shared_with(app)
  claim result.is_exact(account, app)

  data_types = account.shared_with(app)
  Permission { account_id, shared_until: account.first_stop(app, data_types), data_types }
}
