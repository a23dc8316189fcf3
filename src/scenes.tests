// Helpers for the tests that run the real server beside an empty database, on a simulated network
// and clock.
import json { Json, RawJson }
import keys { FakeKeys }
import time
import server/db { Page, Schema }
import server/scenarios { Reply, TestClient, as_user }
import server/test_db
import ./access { Role }
import ./database
import ./main
import ./sharing { DataType }

const admin_token: Str = "the admin's token for tests"

// The test database accepts any client, so its password is empty.
pub fn server_keys(admin: Str? = admin_token) -> FakeKeys {
  token = admin else return FakeKeys.with_keys([("DATABASE_URL", "".bytes)])
  FakeKeys.with_keys([("DATABASE_URL", "".bytes), ("ADMIN_TOKEN", token.bytes)])
}

// The wait for a lock goes by the real clock, so a short one would depend on the machine's speed.
// test/popular_app.py tests the default.
pub fn with_server(scene: fn()) {
  test_db.run(main.main, database.Migrations.steps, settings: ["LOCK_TIMEOUT=5m"], scene)
}

// Returns the migrations that had run before the one whose statement has this text.
pub fn migrations_before(text: Str) -> List<db.Step> {
  steps = database.Migrations.steps
  at = steps.find_where(step => step.statement().text_if_constant()?.contains(text) == true)
  copy steps[..at else panic("no migration has that text")]
}

pub fn with_token(name: Str, token: Str) -> TestClient {
  as_user(name).with_header("authorization", "Bearer {token}")
}

pub fn admin() -> TestClient { with_token("admin", admin_token) }

// A party, and a client that's signed in as them.
pub data Actor { id: Int, client: TestClient }

// Returns the same party, whose writes all have this idempotency key.
pub fn Actor.with_key(self, key: Str) -> Actor {
  Actor { id: @id, client: @client.with_header("idempotency-key", key) }
}

pub fn enroll(name: Str, role: Role) -> Actor {
  body = json.object().put("name", name).put("role", role).finish()
  sign_in(admin().post("/parties", body).int_at("id"), name)
}

// Has a member of staff issue the party a new token.
pub fn sign_in(id: Int, name: Str, issuer: TestClient = admin()) -> Actor {
  Actor { id, client: with_token(name, issuer.post("/parties/{id}/token", "").text_at("token")) }
}

pub fn add_app(provider: Actor, name: Str, data_types: [DataType]) -> Int {
  body = json.object().put("name", name).put("data_types", data_types).finish()
  provider.client.post("/apps", body).int_at("id")
}

pub fn try_open_account(number: Str, holders: [Actor]) -> Reply {
  ids = holders.map(holder => holder.id)
  admin().post("/accounts", json.object().put("number", number).put("holder_ids", ids).finish())
}

pub fn open_account(number: Str, holders: [Actor]) -> Int {
  try_open_account(number, holders).int_at("id")
}

// Returns times that are a minute apart, starting a minute from now.
pub fn four_ends() -> (Moment, Moment, Moment, Moment) {
  now = Clock.now()
  (now + 1m, now + 2m, now + 3m, now + 4m)
}

pub fn try_consent(
  customer: Actor,
  app_id: Int,
  provider: Actor,
  accounts: [(Int, List<DataType>)],
  until: Moment? = none,
) -> Reply {
  choices = accounts.map(((account_id, data_types)) => Choice { account_id, data_types })
  body = Agreement { provider_id: provider.id, accounts: choices, expires_at: until }
  customer.client.post("/consents/{app_id}", json.encode(body))
}

data Agreement is Json { provider_id: Int, accounts: List<Choice>, expires_at: Moment? }
data Choice is Json { account_id: Int, data_types: List<DataType> }

pub fn consent(
  customer: Actor,
  app_id: Int,
  provider: Actor,
  accounts: [(Int, List<DataType>)],
  until: Moment? = none,
) {
  expect try_consent(customer, app_id, provider, accounts, until).status() == 200
}

pub fn try_renew(customer: Actor, app_id: Int, provider: Actor, until: Moment? = none) -> Reply {
  body = Renewal { provider_id: provider.id, expires_at: until }
  customer.client.post("/consents/{app_id}/renewal", json.encode(body))
}

data Renewal is Json { provider_id: Int, expires_at: Moment? }

pub fn renew(customer: Actor, app_id: Int, provider: Actor, until: Moment? = none) {
  expect try_renew(customer, app_id, provider, until).status() == 204
}

// Returns the customer's approvals, each as "APP ACCOUNT TYPE STATUS", and then any "until END".
pub fn approvals_of(customer: Actor) -> List<Text> {
  var lines = List<Text>()
  page = json.parse(customer.client.get("/consents").body)
  for item in page.at("items").items() {
    for approval in item.at("approvals").items() {
      pairing = "{approval.at("account_id").int()} {approval.at("data_type").text()}"
      var line = "{item.at("app_id").int()} {pairing} {approval.at("status").text()}"
      if approval.at("expires_at").opt_text() is some(end) { line.add(" until {end}") }
      lines.push(line)
    }
  }

  lines
}

// Two customers and two providers. Acme owns the app Budget. Ann holds `own`, and both hold
// `joint`.
pub data Bank { ann: Actor, bo: Actor, acme: Actor, zeta: Actor, budget: Int, own: Int, joint: Int }

pub fn new_bank() -> Bank {
  (ann, bo) = (enroll("Ann", :customer), enroll("Bo", :customer))
  (acme, zeta) = (enroll("Acme", :provider), enroll("Zeta", :provider))
  budget = add_app(acme, "Budget", [:balances, :transactions])
  (own, joint) = (open_account("1001", [ann]), open_account("1002", [ann, bo]))
  Bank { ann, bo, acme, zeta, budget, own, joint }
}

pub fn with_bank(scene: fn(Bank)) { with_server(() => scene(new_bank())) }

// Returns what the app may read, each as "ACCOUNT TYPE", by asking as `owner`.
pub fn permitted(owner: Actor, app_id: Int) -> List<Text> {
  var lines = List<Text>()
  page = json.parse(owner.client.get("/apps/{app_id}/permissions").body)
  for item in page.at("items").items() {
    expect item.at("data_types").items().count() > 0
    for data_type in item.at("data_types").items() {
      lines.push("{item.at("account_id").int()} {data_type.text()}")
    }
  }

  lines
}

// Returns the end of the app's permission for the account, which has to be shared.
pub fn shared_until(app_id: Int, account_id: Int) -> Moment? {
  permission = json.parse(admin().get("/apps/{app_id}/permissions/{account_id}").body)
  expect permission.at("data_types").items().count() > 0
  permission.at("shared_until").opt_text().map(text => time.parse(text) else panic("not a time"))
}

pub fn try_change_holders(account_id: Int, joining: [Actor] = [], leaving: [Actor] = []) -> Reply {
  body = json.object()
    .put("joining", joining.map(actor => actor.id))
    .put("leaving", leaving.map(actor => actor.id))
  admin().post("/accounts/{account_id}/holders", body.finish())
}

pub fn change_holders(account_id: Int, joining: [Actor] = [], leaving: [Actor] = []) {
  expect try_change_holders(account_id, joining, leaving).status() == 204
}

pub fn try_sell(app_id: Int, seller: Actor, buyer: Actor) -> Reply {
  body = json.object().put("seller_id", seller.id).put("buyer_id", buyer.id).finish()
  admin().post("/apps/{app_id}/sale", body)
}

pub fn sell(app_id: Int, seller: Actor, buyer: Actor) {
  expect try_sell(app_id, seller, buyer).int_at("provider_id") == buyer.id
}

pub fn try_merge(absorbed: Int, survivor: Int) -> Reply {
  admin().post("/apps/{absorbed}/merger", json.object().put("into_app_id", survivor).finish())
}

pub fn merge(absorbed: Int, survivor: Int) {
  expect try_merge(absorbed, survivor).int_at("merged_into") == survivor
}

// Returns the items on each of a list's pages, by following `next`.
pub fn pages_of<T: Json + Owned>(client: TestClient, path: Str, query: Str) -> List<List<T>> {
  var pages = List<List<T>>(), after = ""
  loop {
    page = json.decode<Page<T>>(client.get("{path}?{query}&after={after}").body)
    pages.push(take page.items)
    after = page.next else return pages
  }
}

pub data Event is Json { id: Int, at: Moment, actor_id: Int, details: RawJson }

pub fn Event.kind(self) -> Text { copy json.parse(@details.text()).at("kind").text() }

// Returns all of them, newest first, by reading `limit` at a time.
pub fn events(limit: Int = 100) -> List<Event> {
  pages_of<Event>(admin(), "/events", "limit={limit}").flat_map(page => page)
}

pub data Entry is Json {
  id: Text,
  at: Moment,
  cause: Text,
  account_id: Int,
  app_id: Int,
  provider_id: Int,
  data_type: Text,
  outcome: Text,
  expires_at: Moment?,
}

// Returns all of it, newest first, by reading `limit` entries at a time.
pub fn history_of(customer: Actor, limit: Int = 100) -> List<Entry> {
  pages_of<Entry>(customer.client, "/history", "limit={limit}").flat_map(page => page)
}
