// Apps, which providers manage and anyone who's signed in may look up.
import error
import json { Json }
import sql { Row }
import server/db { Page, Tx }
import server/http { Created, SignedIn }
import server/owned
import server/row
import server/row_ids { Id }
import server/tables
import server/verbs { Verbs }
import ./access { Login, Named, PartyId, Provider }
import ./history { OfApp }
import ./locks
import ./names { Name }
import ./register
import ./requests
import ./sharing { DataType }

pub fn add_routes(edit router: http.Router<Login>) {
  router.read("GET /providers", list_providers)
  router.read("GET /apps", list_apps)
  router.query("GET /apps/:id", show_app)
  router.change("POST /apps", add_app)
  router.with(requests.bulk_limits, group => {
    group.change("PATCH /apps/:id", edit_app)
    group.change("DELETE /apps/:id", retire_app)
  })
}

pub type Apps {}
Apps is tables.Shared { name = "app" }

pub Apps is row_ids.Table {
  Key = Int
  fn column() -> row_ids.Column { Apps.whole().ids_in("id") }
}

pub type AppId = Id<Apps>

// Only a live app has consents, or can be changed.
pub type State = live | retired | merged
pub State is Json
pub State is Row

// `data_types` is what the app asks for. A customer may approve any of those, and no others.
pub data App is Json, Row {
  id: AppId,
  provider_id: PartyId,
  name: Text,
  data_types: List<DataType>,
  state: State,
  merged_into: AppId? = none,
}

// For a request that says who its sender believes the owner to be.
pub fn App.check_owner(self, provider_id: PartyId) {
  if @provider_id != provider_id {
    fail error.conflict("That provider doesn't own this app.", code: "not_the_owner")
  }
}

fn list_providers(_: SignedIn<Login>, paging: owned.Wanted<100>) -> Page<Named> {
  db.page<Named>(access.providers(), "id", paging.page())
}

data Filter is http.Query { provider_id: PartyId? = none }

fn list_apps(_: SignedIn<Login>, filter: Filter, paging: owned.Wanted<100>) -> Page<App> {
  var rows = Apps.rows()
  if filter.provider_id is some(provider_id) { rows = rows.where("provider_id = {provider_id}") }
  db.page<App>(rows, "id", paging.page())
}

fn show_app(_: SignedIn<Login>, edit tx: Tx, id: AppId) -> App { find(edit tx, id) }

pub fn find(edit tx: Tx, id: AppId) -> App { error.found(tx.find<App>(Apps.rows(), id)) }

pub fn find_all(edit tx: Tx, ids: [AppId]) -> List<App> {
  tx.all<App>("select * from {Apps.rows()} where id = any({ids}) order by id")
}

// Returns a live app, which nobody else can change until the transaction ends. Its customers can go
// on writing, until `register.change_for_app` is called.
pub fn lock(edit tx: Tx, id: AppId) -> App {
  locks.acquire(edit tx, :app(id), :exclusive)
  find_live(edit tx, id)
}

// Returns a live app, which keeps its owner and all that it asks for until the transaction ends. A
// customer's writes to it take turns, or a withdrawal could miss part of a consent.
pub fn lock_consent(edit tx: Tx, id: AppId, customer_id: PartyId) -> App {
  locks.acquire(edit tx, :consent(id, customer_id), :exclusive)
  locks.acquire(edit tx, :all_consents(id), :shared)
  find_live(edit tx, id)
}

fn find_live(edit tx: Tx, id: AppId) -> App {
  app = find(edit tx, id)
  match app.state {
    :live => app
    :retired => fail error.conflict("App {id.value} has been retired.", code: "app_retired")
    :merged => fail error.conflict("App {id.value} was merged into another.", code: "app_merged")
  }
}

// The lower id is locked first, so that two mergers can't deadlock.
pub fn lock_both(edit tx: Tx, one: AppId, other: AppId) -> (App, App) {
  if other.value < one.value { _ = lock(edit tx, other) }
  (lock(edit tx, one), lock(edit tx, other))
}

pub fn save(edit tx: Tx, before: App, after: App) {
  tx.save(Apps.rows(), before, after)

  // Checking a large app takes seconds, which mustn't come after its event has been dated.
  tx.execute("set constraints all immediate")
}

pub type DataTypes = List<DataType> where not it.is_empty(), "must have at least one data type"

data NewApp is Json { name: Name, data_types: DataTypes }

// Returns each of `data_types` once, in the standard order.
fn in_order(data_types: [DataType]) -> List<DataType> {
  DataType.all.filter(data_type => data_types.has(data_type))
}

fn add_app(provider: Provider, edit tx: Tx, new: NewApp) -> Created<App> {
  Created(row.required(tx.execute_one<App>("""
    insert into {Apps.rows()} (provider_id, name, data_types)
    values ({provider.id}, {new.name}, {in_order(new.data_types)}::text[]) returning *
    """)))
}

// This isn't an `http.Patch`, which would need the stored name to pass today's test of a `Name`.
data AppEdit { name: Name? = none, data_types: DataTypes? = none }
AppEdit is Json { null_is_none = false }

// Dropping a data type ends its approvals. Adding one permits nothing until customers approve it.
fn edit_app(provider: Provider, edit tx: Tx, id: AppId, patch: AppEdit) -> App {
  app = lock_own(provider, edit tx, id)
  var edited = copy app
  if patch.name is some(name) { edited.name = name }
  if patch.data_types is some(data_types) { edited.data_types = in_order(data_types) }
  if app.data_types.any(data_type => not edited.data_types.has(data_type)) {
    limit_narrowings(edit tx, id)
    history.record(edit tx, provider.id, :app_narrowed(OfApp { app_id: id }), (same, event) => {
      register.change_for_app(edit same, event, app.id, :narrowing(app.id, edited.data_types))
      save(edit same, app, edited)
    })
  } else {
    save(edit tx, app, edited)
  }

  edited
}

const narrowings_an_hour = 20

// Even one that ends no approval has to search them all, and withdrawals wait for that.
fn limit_narrowings(edit tx: Tx, id: AppId) {
  if history.count_narrowings(edit tx, id, Clock.now() - 1h) >= narrowings_an_hour {
    fail error.new(429, "This app has dropped data types too often in the last hour.")
  }
}

fn retire_app(provider: Provider, edit tx: Tx, id: AppId) {
  app = lock_own(provider, edit tx, id)
  history.record(edit tx, provider.id, :app_retired(OfApp { app_id: id }), (same, event) => {
    register.change_for_app(edit same, event, app.id, :narrowing(app.id, []))
    save(edit same, app, App { ..app, state: :retired })
  })
}

fn lock_own(provider: Provider, edit tx: Tx, id: AppId) -> App {
  app = lock(edit tx, id)
  if app.provider_id != provider.id { fail error.forbidden() }
  app
}
