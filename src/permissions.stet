// What an app may read right now. Its owner can ask, and so can staff, such as the bank's system
// that hands out the data. An account that isn't shared looks the same as one that doesn't exist.
import error
import json { Json }
import server/db { Page, Tx }
import server/http { MaybeStaff }
import server/owned
import server/verbs { Verbs }
import ./access
import ./apps { App, AppId }
import ./register { AccountId, AccountRef }
import ./sharing { DataType }

pub fn add_routes(edit router: http.Router<Text>) {
  router.query("GET /apps/:app_id/permissions", list_permissions)
  router.query("GET /apps/:app_id/permissions/:account_id", show_permission)
}

data Permission is Json { account_id: AccountId, data_types: List<DataType> }

fn list_permissions(
  user: MaybeStaff<Text>,
  edit tx: Tx,
  app_id: AppId,
  paging: owned.Wanted<100>,
) -> Page<Permission> {
  app = app_for(user, edit tx, app_id)
  page = tx.page<AccountRef>(register.accounts_shared_with(app.id), "account_id", paging.page())
  items = register.load(edit tx, page.items.map(row => row.account_id))
    .map((account_id, account) => Permission { account_id, data_types: account.shared_with(app) })
  Page { items, next: page.next }
}

fn show_permission(
  user: MaybeStaff<Text>,
  edit tx: Tx,
  app_id: AppId,
  account_id: AccountId,
) -> Permission {
  app = app_for(user, edit tx, app_id)
  loaded = register.load(edit tx, [account_id])
  Permission { account_id, data_types: loaded[account_id].shared_with(app) }
}

fn app_for(user: MaybeStaff<Text>, edit tx: Tx, app_id: AppId) -> App {
  claim if succeeds {
    user.staff is not none or result.provider_id == access.party_id(user.caller)
  }

  app = apps.find(edit tx, app_id)
  if user.staff is none and app.provider_id != access.party_id(user.caller) {
    fail error.forbidden()
  }

  app
}
