// A bank's register of which outside apps may read which details of its customers' accounts. Any
// number of copies can share the database. NOTES.md lists the rules that must always hold.

import cores
import keys
import settings
import system
import server/config
import server/db { Db, Tx }
import server/http
import ./access { Login, PartyId, Role }
import ./accounts
import ./apps { App, AppId }
import ./consents
import ./database
import ./deals
import ./due
import ./ends { Term }
import ./history
import ./locks
import ./overview
import ./parties
import ./permissions
import ./register
import ./requests
import ./sharing { DataType }

// The claims below hold of every route. They say what may write, and then what has to come before a
// change to an account, to an app and to a party.

// Nothing but these functions writes. Only the first touches holders or approvals, only the second
// changes an app, and only the third a token.
claim never uses Db.write except [
  register.Difference.save,
  apps.save,
  parties.save_token,
  apps.add_app,
  register.open_account,
  history.begin,
  history.finish,
  parties.save_party,
]

claim never uses register.Difference.save except [register.change]

// Changes to accounts

// Whichever route asks for a change, its caller may make it, and the apps that it names were locked
// and read in the same transaction. So a consent can't reach a company that has just bought one.
claim before register.change(_, _, ids, wanted) inside db.change {
  match wanted {
    :consent(consent) => is_holder_calling(consent.customer_id, ids)
      and read_under_consent_lock(consent.customer_id, consent.app)
    :renewal(customer_id, app, _) =>
      is_calling(customer_id) and read_under_consent_lock(customer_id, app)
    :withdrawal(customer_id, app_id) =>
      is_calling(customer_id) and holds_consent_lock(customer_id, app_id)
    :holders(_, _) => access.staff_id returned _
    :sale(app_id) => access.staff_id returned _ and holds_app_lock(app_id)
    :narrowing(app_id, _) => is_owner_calling(app_id) and holds_app_lock(app_id)
    :merger(absorbed, survivor) =>
      access.staff_id returned _ and read_under_app_lock(absorbed) and read_under_app_lock(survivor)
  }
}

// No customer is writing to an app while it's sold, merged, narrowed or retired.
claim before register.change(_, _, _, wanted) inside db.change {
  if wanted is :sale(_) | :narrowing(_, _) | :merger(_, _) {
    any locks.exclude_customers(_, app_ids) returned _ {
      wanted.scope() is :apps(changed) and changed == app_ids
    }
  }
}

// An event is only numbered and dated once all of its accounts have been locked and changed.
claim before register.change(_, event_id, _, _) inside history.record {
  history.finish never called and any history.begin returned begun { begun == event_id }
}

// Only signing in makes a `Customer`, a `Provider`, or the `Staff` that `staff_id` takes.
spec fn is_calling(id: PartyId) -> Bool {
  any register.approvals_by(customer) returned _ { customer.id == id }
}

spec fn is_holder_calling(id: PartyId, ids: [register.AccountId]) -> Bool {
  any consents.check_holds(_, customer, held) returned _ { customer.id == id and held == ids }
}

spec fn is_owner_calling(id: AppId) -> Bool {
  any apps.lock_own(provider, _, _) returned app { app.id == id and app.provider_id == provider.id }
}

// A change to an app takes the app's lock, and a customer's write takes just their consent's. Each
// of those returns the app. `holds_` says that the lock was taken, and `read_under_` also says that
// `app` is just what was then read, so it can't be stale.
spec fn holds_app_lock(id: AppId) -> Bool {
  any apps.lock returned locked { locked.id == id }
}

spec fn read_under_app_lock(app: App) -> Bool {
  any apps.lock returned locked { locked == app }
}

spec fn holds_consent_lock(customer_id: PartyId, id: AppId) -> Bool {
  any apps.lock_consent(_, _, whose) returned locked { whose == customer_id and locked.id == id }
}

spec fn read_under_consent_lock(customer_id: PartyId, app: App) -> Bool {
  any apps.lock_consent(_, _, whose) returned locked { whose == customer_id and locked == app }
}

// Changes to apps

// An app only gets a new owner once its sale has suspended its approvals, in the same transaction.
claim before apps.save(_, before, after) inside db.change {
  read_under_app_lock(before)
    and after.id == before.id
    and (after.provider_id == before.provider_id or has_sold(before.id))
}

// In the same way, it only stops asking for something once those approvals have ended or moved.
claim before apps.save(_, before, after) inside db.change {
  match after.state {
    :live => before.data_types.all(data_type => after.data_types.has(data_type))
      or has_narrowed(before.id, after.data_types)
    :retired => has_narrowed(before.id, [])
    :merged => has_merged(before, after.merged_into)
  }
}

spec fn has_sold(id: AppId) -> Bool {
  any register.change_for_app(_, _, app_id, wanted) returned _ {
    app_id == id and wanted is :sale(sold) and sold == id
  }
}

spec fn has_narrowed(id: AppId, asked_for: [DataType]) -> Bool {
  any register.change_for_app(_, _, app_id, wanted) returned _ {
    app_id == id and wanted is :narrowing(narrowed, kept) and narrowed == id and kept == asked_for
  }
}

spec fn has_merged(app: App, into: AppId?) -> Bool {
  any register.change_for_app(_, _, app_id, wanted) returned _ {
    app_id == app.id
      and wanted is :merger(absorbed, survivor)
      and absorbed == app
      and into == survivor.id
  }
}

// Changes to parties and their tokens

// A token is only set or cleared along with an event that says which, whose it is and who did it.
claim before parties.save_token(staff, _, id, hash, event_id) inside db.change {
  any history.begin(_, actor_id, details) returned recorded {
    recorded == event_id and actor_id == access.staff_id(staff) and match details {
      :token_issued(about) => about.party_id == id and hash is not none
      :token_revoked(about) => about.party_id == id and hash is none
      else => false
    }
  }
}

// The caller's own token was checked under its lock, which whoever ends that token has to wait for.
claim before parties.save_party(staff, _, _) inside db.change { keeps_token(staff) }

claim before parties.save_token(staff, _, id, _, _) inside db.change {
  keeps_token(staff) and locks.acquire(_, :token(id), :exclusive) returned _
}

claim before access.check_token(staff, _) inside db.change {
  locks.acquire(_, :token(access.staff_id(staff)), _) returned _
}

spec fn keeps_token(staff: http.Staff<Login>) -> Bool {
  any access.check_token(checked, _) returned _ { checked.id == staff.id }
}

// The server

fn add_routes(edit router: http.Router<Login>) {
  parties.add_routes(edit router)
  apps.add_routes(edit router)
  accounts.add_routes(edit router)
  consents.add_routes(edit router)
  permissions.add_routes(edit router)
  due.add_routes(edit router)
  overview.add_routes(edit router)
  deals.add_routes(edit router)
  history.add_routes(edit router)
  router.health("/healthz", () => true)
}

fn consent_term() -> Term {
  longest = settings.duration("CONSENT_TERM") else return :unlimited
  if longest == 0s {
    fail config.invalid("CONSENT_TERM", "it's zero, so no consent could be given")
  }

  :at_most(longest)
}

// HOSTS lists the names that the server answers to, and DATABASE_URL names the database.
pub fn main() {
  system.private_file_modes()  // so that this machine's other users can't read what it saves
  host = settings.host("HOST") else "127.0.0.1"
  port = settings.port("PORT") else 8080
  admin_token = Keys.get("ADMIN_TOKEN") else fail config.invalid("ADMIN_TOKEN", "it isn't set")
  if not keys.has_min_size(admin_token, 16) {
    fail config.invalid("ADMIN_TOKEN", "it's under 16 bytes, so it could be guessed")
  }

  // A write that's waiting for a lock keeps a connection, so it soon gives up, with 503.
  lock_timeout = settings.duration("LOCK_TIMEOUT") else 500ms
  term = consent_term()

  http_config = http.Config { max_body: 65_536, staff_role: Int(Role.staff) }

  // Check the settings first, since a migration can't be undone.
  http_config.validate(host)

  // Writes take turns by locks, first those in locks.stet and then the accounts'
  // (`register.change`). If they were serializable instead, customers' writes could keep restarting
  // a large app's sale.
  var opened = db.open_from_settings(db.all_read_committed())
  opened.migrate<database.Migrations>()
  opened.lock_timeout = lock_timeout

  // Up to four cores serve requests. They share what's created above, and the database's
  // connections. Each has its own copy of anything that's created inside this call.
  cores.each(config.core_count(port), _ => {
    with Db = opened, settings.Given = settings.give(term) {
      http.serve(
        host,
        port,
        http_config,
        request => access.sign_in(request, admin_token),
        http.json_errors,
        add_routes,
        order: requests.Steps { lock_timeout },
      )
    }
  })
}
