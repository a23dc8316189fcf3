// A bank's register of which outside apps may read which details of its customers' accounts. Any
// number of copies can share the database. NOTES.md lists the rules that must always hold.

import cores
import keys
import settings
import system
import server/config
import server/db { Db, Tx }
import server/http
import ./access { PartyId, Role }
import ./accounts
import ./apps { App, AppId }
import ./consents
import ./database
import ./deals
import ./history
import ./overview
import ./parties
import ./permissions
import ./register

// Whichever route asks for a change, its caller may make it, and the apps that it names were locked
// and read in the same transaction. So a consent can't reach a company that has just bought one.
claim before register.change(_, _, ids, wanted) inside db.change {
  match wanted {
    :consent(consent) => is_holder_calling(consent.customer_id, ids) and is_locked(consent.app)
    :withdrawal(customer_id, app_id) => is_calling(customer_id) and has_lock(app_id)
    :holders(_, _) => access.staff_id returned _
    :sale(app_id) => access.staff_id returned _ and has_lock(app_id)
    :narrowing(app_id, _) => apps.lock_own(_, _, app_id) returned _
    :merger(absorbed, survivor) =>
      access.staff_id returned _ and is_locked(absorbed) and is_locked(survivor)
  }
}

// Only signing in makes a `Customer`, or the `Staff` that `staff_id` takes.
spec fn is_calling(id: PartyId) -> Bool {
  any register.approvals_by(customer) returned _ { customer.id == id }
}

spec fn is_holder_calling(id: PartyId, ids: [register.AccountId]) -> Bool {
  any consents.check_holds(_, customer, held) returned _ { customer.id == id and held == ids }
}

spec fn is_locked(app: App) -> Bool {
  any apps.lock returned locked { locked == app }
}

spec fn has_lock(id: AppId) -> Bool {
  any apps.lock returned locked { locked.id == id }
}

fn add_routes(edit router: http.Router<Text>) {
  parties.add_routes(edit router)
  apps.add_routes(edit router)
  accounts.add_routes(edit router)
  consents.add_routes(edit router)
  permissions.add_routes(edit router)
  overview.add_routes(edit router)
  deals.add_routes(edit router)
  history.add_routes(edit router)
  router.health("/healthz", () => true)
}

// HOSTS lists the names that the server answers to, and DATABASE_URL names the database.
pub fn main() {
  system.private_file_modes()  // so that this machine's other users can't read what it saves
  host = settings.host("HOST") else "127.0.0.1"
  port = settings.port("PORT") else 8080
  admin_token = Keys.get("ADMIN_TOKEN") else fail config.invalid("ADMIN_TOKEN", "it isn't set")
  if not keys.has_min_size(admin_token, 16) {
    fail config.invalid("ADMIN_TOKEN", "it's under 16 bytes, so it could be guessed")
  }

  // A change to a popular app holds its locks for many seconds. Writes that waited for those would
  // use up the database's connections and stall every read, so they soon give up, with 503.
  lock_timeout = settings.duration("LOCK_TIMEOUT") else 500ms

  http_config = http.Config { max_body: 65_536, staff_role: Int(Role.staff) }

  // Check the settings first, since a migration can't be undone.
  http_config.validate(host)

  // Writes take turns by locks, first on apps (`apps.lock`) and then on accounts
  // (`register.change`). If they were serializable instead, customers' writes could keep restarting
  // a large app's sale.
  var opened = db.open_from_settings(db.all_read_committed())
  opened.migrate<database.Migrations>()
  opened.lock_timeout = lock_timeout

  // Up to four cores serve requests. They share what's created above, and the database's
  // connections. Each has its own copy of anything that's created inside this call.
  cores.each(config.core_count(port), _ => {
    with Db = opened {
      http.serve(
        host,
        port,
        http_config,
        request => access.sign_in(request, admin_token),
        http.json_errors,
        add_routes,
      )
    }
  })
}
