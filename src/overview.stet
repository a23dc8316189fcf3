// Which company can see which account, and on whose approval.
import error
import json { Json }
import server/db { Page, Tx }
import server/http { Staff }
import server/owned
import server/verbs { Verbs }
import ./access { Customer, Login, Named, PartyId }
import ./apps { App, AppId }
import ./register { AccountId, AccountRow }
import ./sharing { Account, ApprovalKey, DataType, Standing, Status, access_of, status_at }

pub fn add_routes(edit router: http.Router<Login>) {
  router.query("GET /overview", show_overview)
  router.query("GET /accounts/:id", show_account)
}

// `pending` is what some holder has approved, now or in the past, but isn't shared.
data AccountView is Json {
  id: AccountId,
  number: Text,
  holders: List<Named>,
  shared: List<AccessView>,
  pending: List<AccessView>,
}

// `company` is the app's present owner.
data AccessView is Json {
  company: Named,
  app: AppName,
  data_type: DataType,
  shared_until: Moment?,
  approved_by: List<Approver>,
  waiting_for: List<Awaited>,
}

data AppName is Json { id: AppId, name: Text }
data Approver is Json { id: PartyId, name: Text, given_at: Moment, expires_at: Moment? }

// `suspended` says why their earlier approval no longer counts, if they gave one.
data Awaited is Json { id: PartyId, name: Text, suspended: Status? }

fn show_overview(customer: Customer, edit tx: Tx, paging: owned.Wanted<50>) -> Page<AccountView> {
  page = tx.page<AccountRow>(register.accounts_held_by(customer), "id", paging.page())
  now = Clock.now()
  Page { items: page.items.map(row => view_of(edit tx, row, now)), next: page.next }
}

fn show_account(_: Staff<Login>, edit tx: Tx, id: AccountId) -> AccountView {
  row = error.found(tx.find<AccountRow>(register.accounts(), id))
  view_of(edit tx, row, Clock.now())
}

fn view_of(edit tx: Tx, row: AccountRow, now: Moment) -> AccountView {
  loaded = register.load(edit tx, [row.id], :all_apps, now)
  account = loaded[row.id]
  approved_apps = apps.find_all(edit tx, account.approvals.map((key, _) => key.app_id))
  names =
    access.names_of(edit tx, account.holders.keys() + approved_apps.map(app => app.provider_id))
  view_from(row, account, approved_apps, names)
}

fn view_from(
  row: AccountRow,
  account: Account,
  approved_apps: [App],
  names: Map<PartyId, Named>,
) -> AccountView {
  // Whatever one of those apps can read is listed as shared, and nothing else is.
  claim every app in approved_apps {
    every data_type: DataType {
      if account.shares(access_of(app, data_type)) {
        any entry in result.shared { entry.is_of(app, data_type, account, names) }
      }
    }
  }

  claim every entry in result.shared {
    any app in approved_apps {
      entry.is_of(app, entry.data_type, account, names)
        and account.shares(access_of(app, entry.data_type))
    }
  }

  holders = account.holders.map(holder => names[holder])
  var view = AccountView { id: row.id, number: row.number, holders, shared: [], pending: [] }
  for app in approved_apps {
    accesses = account.accesses_to_show(app)
    for at, wanted in accesses {
      invariant every earlier in accesses[..at] {
        if account.shares(earlier) {
          any entry in view.shared { entry.is_of(app, earlier.data_type, account, names) }
        }
      }

      standing = account.standing(wanted)
      edit list = if standing.is_shared { view.shared } else { view.pending }
      list.push(access_view(account, app, standing, names))
    }
  }

  view
}

// The entry names this app, its owner, just the holders who approve, and when any sharing stops.
spec fn AccessView.is_of(
  self,
  app: App,
  data_type: DataType,
  account: Account,
  names: Map<PartyId, Named>,
) -> Bool {
  opaque

  wanted = access_of(app, data_type)
  @app.id == app.id
    and @data_type == data_type
    and names.get(app.provider_id) == @company
    and @shared_until == if account.shares(wanted) { account.shared_until(wanted) } else { none }
    and every id: PartyId {
      @approved_by.any(approver => approver.id == id)
        == (account.holders.has(id) and account.is_approved_by(id, wanted))
    }
}

fn access_view(
  account: Account,
  app: App,
  standing: Standing,
  names: Map<PartyId, Named>,
) -> AccessView {
  proved require standing == account.standing(access_of(app, standing.access.data_type))
  claim result.data_type == standing.access.data_type
    and result.is_of(app, standing.access.data_type, account, names)

  data_type = standing.access.data_type
  AccessView {
    company: names[app.provider_id],
    app: AppName { id: app.id, name: app.name },
    data_type,
    shared_until: if standing.is_shared { account.shared_until(standing.access) } else { none },
    approved_by: standing.approved_by.map(id => {
      approval = account.approvals[ApprovalKey { app_id: app.id, data_type, customer_id: id }]
      Approver {
        id,
        name: names[id].name,
        given_at: approval.given_at,
        expires_at: approval.expires_at,
      }
    }),
    waiting_for: standing.waiting_for.map(id => {
      earlier = account.approvals.get(ApprovalKey { app_id: app.id, data_type, customer_id: id })
      suspended = earlier.map(given => status_at(account.now, given.status, given.expires_at))
      Awaited { id, name: names[id].name, suspended }
    }),
  }
}
