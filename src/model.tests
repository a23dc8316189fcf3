// A plain model of the register, which is written from SPEC.md, NOTES.md and README.md. It calls
// none of the server's code, and never asks the server anything. main.tests compares the two.
import json { Json }
import ./sharing { DataType }

// The world is small, so that actions often meet. Each of these is an id.
pub type Who = Int where 2 <= it <= 4
pub type Company = Int where 5 <= it <= 6
pub type WhichApp = Int where 1 <= it <= 3
pub type WhichAccount = Int where 1 <= it <= 2
pub type Kinds = balances | transactions | both

pub table types_in(kinds: Kinds) -> List<DataType> {
  :balances     => [:balances]
  :transactions => [:transactions]
  :both         => [:balances, :transactions]
}

// A customer's yes to a company. It counts until its `end`, unless it's `suspended`, which says
// why.
data Yes { key: YesKey, company: Int, given_at: Text, end: Text?, suspended: Text? = none }
data YesKey { who: Int, app: Int, account: Int, data_type: DataType }

pub data ModelApp {
  owner: Company,
  asks_for: List<DataType> = types_in(:both),
  is_live: Bool = true,
}

// Each change returns the status that the server should answer with. Times are to the minute.
pub type Model {
  pub now: Text = "",
  pub readonly holders: List<(Int, Int)> = [(1, 2), (2, 2), (2, 3)],  // an account, and a holder
  pub readonly apps: List<ModelApp> = [
    ModelApp { owner: 5 },
    ModelApp { owner: 5 },
    ModelApp { owner: 6 },
  ],
  yeses: List<Yes> = [],
  history: List<(Int, Text)> = [],  // a customer, and an entry of theirs
}

pub fn new() -> Model { Model {} }

pub fn Model.owner_of(self, app: Int) -> Company { @apps[app - 1].owner }

pub fn Model.holders_of(self, account: Int) -> List<Int> {
  @holders.filter(pair => pair.0 == account).map(pair => pair.1).sorted()
}

fn Model.find(self, key: YesKey) -> Yes? { copy @yeses.first_where(yes => yes.key == key) }

fn Model.has_passed(self, end: Text?) -> Bool { end is some(time) and time <= @now }

fn Model.status_of(self, yes: Yes) -> Text {
  yes.suspended else if @has_passed(yes.end) { "expired" } else { "active" }
}

fn Model.counts(self, key: YesKey) -> Bool {
  @find(key) is some(yes) and @status_of(yes) == "active"
}

fn Model.sees(self, app: Int, account: Int, data_type: DataType) -> Bool {
  holders = @holders_of(account)
  holders.size > 0 and holders.all(who => @counts(YesKey { who, app, account, data_type }))
}

fn Model.seen_until(self, app: Int, account: Int, data_types: [DataType]) -> Text? {
  ends = @yeses
    .filter(yes => yes.key.app == app and yes.key.account == account)
    .filter(yes => data_types.has(yes.key.data_type))
    .filter_map(yes => copy yes.end)
  copy ends.sorted().first()
}

fn Model.is_seen(self, yes: Yes) -> Bool { @sees(yes.key.app, yes.key.account, yes.key.data_type) }

fn Model.stop_of(self, yes: Yes) -> Text? {
  @seen_until(yes.key.app, yes.key.account, [yes.key.data_type])
}

fn Model.note(edit self, cause: Str, yes: Yes, outcome: Str) {
  YesKey { who, app, account, data_type } = yes.key
  var entry = "{@now} {cause} {account} {app} {yes.company} {data_type.name} {outcome}"
  if outcome is "approved" | "shortened" and yes.end is some(end) { entry.add(" until {end}") }
  @history.push((who, entry))
}

fn Model.put(edit self, cause: Str, yes: Yes, outcome: Str = "approved") {
  if @yeses.has(yes) { return }
  @yeses.retain(other => other.key != yes.key)
  @yeses.push(yes)
  @note(cause, yes, if yes.suspended is none { outcome } else { "suspended" })
}

fn Model.end(edit self, cause: Str, is_ended: fn(YesKey) -> Bool) {
  for yes in @yeses.filter(yes => is_ended(yes.key)) { @note(cause, yes, "ended") }
  @yeses.retain(yes => not is_ended(yes.key))
}

// Each choice is an account and its data types. If one is refused, none is saved.
pub fn Model.agree(
  edit self,
  who: Int,
  app: Int,
  choices: [(Int, List<DataType>)],
  end: Text?,
) -> Int {
  target = copy @apps[app - 1]
  if not target.is_live { return 409 }
  if not choices.all(choice => @holders.has((choice.0, who))) { return 404 }
  if not choices.all(choice => choice.1.all(wanted => target.asks_for.has(wanted))) { return 422 }
  if @has_passed(end) { return 422 }

  for (account, wanted) in choices {
    @end(
      "consent_given",
      key => (key.who, key.app, key.account) == (who, app, account)
        and not wanted.has(key.data_type),
    )
    for data_type in wanted {
      key = YesKey { who, app, account, data_type }
      @put("consent_given", Yes { key, company: target.owner, given_at: @now, end })
    }
  }

  200
}

pub fn Model.renew(edit self, who: Int, app: Int, end: Text?) -> Int {
  if not @apps[app - 1].is_live { return 409 }
  if @has_passed(end) { return 422 }

  renewed = @yeses
    .filter(yes => yes.key.who == who and yes.key.app == app)
    .filter(yes => @status_of(yes) is "active" | "expired")
  for yes in renewed { @put("consent_renewed", Yes { ..yes, given_at: @now, end }) }
  if renewed.is_empty() { 404 } else { 204 }
}

pub fn Model.withdraw(edit self, who: Int, app: Int, accounts: [Int]) -> Int {
  if not @apps[app - 1].is_live { return 409 }
  had = @yeses.size
  @end("consent_withdrawn", key => key.who == who and key.app == app and accounts.has(key.account))
  if @yeses.size < had { 204 } else { 404 }
}

pub fn Model.change_holders(edit self, account: Int, joining: [Int], leaving: [Int]) -> Int {
  before = copy self
  if joining.any(who => before.holders.has((account, who))) { return 409 }
  if not leaving.all(who => before.holders.has((account, who))) { return 409 }

  @holders.retain(pair => pair.0 != account or not leaving.has(pair.1))
  for who in joining { @holders.push((account, who)) }
  @end("holders_changed", key => key.account == account and leaving.has(key.who))
  for yes in @yeses.filter(yes => @is_seen(yes) and not before.is_seen(yes)) {
    @put("holders_changed", Yes { ..yes, suspended: "holder_left" })
  }

  for yes in @yeses.filter(yes => yes.key.account == account and @is_seen(yes)) {
    @put("holders_changed", Yes { ..yes, end: before.stop_of(yes) }, "shortened")
  }

  204
}

pub fn Model.sell(edit self, app: Int, buyer: Company) -> Int {
  if not @apps[app - 1].is_live { return 409 }
  @apps[app - 1].owner = buyer
  for yes in @yeses.filter(yes => yes.key.app == app) {
    @put("app_sold", Yes { ..yes, suspended: "app_sold" })
  }

  200
}

pub fn Model.merge(edit self, from: Int, into: Int) -> Int {
  before = copy self
  (absorbed, survivor) = (before.apps[from - 1], before.apps[into - 1])
  if from == into { return 400 }
  if not absorbed.is_live or not survivor.is_live { return 409 }

  @apps[from - 1].is_live = false
  @end("app_merged", key => key.app == from)
  for yes in before.yeses.filter(yes => yes.key.app == from) {
    key = YesKey { ..yes.key, app: into }
    if not survivor.asks_for.has(key.data_type) or before.counts(key) { continue }
    was_read = before.is_seen(yes) and absorbed.owner == survivor.owner
    if was_read {
      @put("app_merged", Yes { ..yes, key, end: before.stop_of(yes) })
    } else {
      @put("app_merged", Yes { ..yes, key, suspended: "app_merged" })
    }
  }

  200
}

pub fn Model.ask_for(edit self, app: Int, wanted: [DataType]) -> Int {
  if not @apps[app - 1].is_live { return 409 }
  @apps[app - 1].asks_for = copy wanted
  @end("app_narrowed", key => key.app == app and not wanted.has(key.data_type))
  200
}

pub fn Model.retire(edit self, app: Int) -> Int {
  if not @apps[app - 1].is_live { return 409 }
  @apps[app - 1].is_live = false
  @end("app_retired", key => key.app == app)
  204
}

// The rest gives whole replies, so anything more that the server sends is a difference.
pub fn name_of(party: Int) -> Str { ["Ann", "Bo", "Cy", "Acme", "Zeta"][party - 2] }

fn page_of(items: [Text]) -> Text { "\{\"items\":[{items.join(",")}]}" }

data Permission is Json { account_id: Int, data_types: List<DataType>, shared_until: Text? }

pub fn Model.permission(self, app: Int, account_id: Int) -> Text {
  data_types = DataType.all.filter(data_type => @sees(app, account_id, data_type))
  shared_until = @seen_until(app, account_id, data_types)
  json.encode(Permission { account_id, data_types, shared_until })
}

pub fn Model.accounts_seen_by(self, app: Int) -> List<Int> {
  [1, 2].filter(account => DataType.all.any(data_type => @sees(app, account, data_type)))
}

pub fn Model.permissions(self, app: Int) -> Text {
  page_of(@accounts_seen_by(app).map(account => @permission(app, account)))
}

data Due is Json { account_id: Int, data_types: List<DataType>, expires_at: Text }

// Returns the items of all of the pages.
pub fn Model.expiring(self, app: Int, before: Text) -> List<Text> {
  [1, 2].filter_map(account_id => {
    data_types = DataType.all
      .filter(data_type => @sees(app, account_id, data_type))
      .filter(data_type => @seen_until(app, account_id, [data_type]) is some(end) and end < before)
    expires_at = try @seen_until(app, account_id, data_types)
    json.encode(Due { account_id, data_types, expires_at })
  })
}

data Consent is Json { app_id: Int, approvals: List<Approval> }

data Approval {
  account_id: Int,
  data_type: DataType,
  provider_id: Int,
  status: Text,
  given_at: Text,
  expires_at: Text?,
}

pub fn Model.consents(self, who: Int) -> Text {
  page_of([1, 2, 3].filter_map(app_id => {
    approvals = @yeses
      .filter(yes => yes.key.who == who and yes.key.app == app_id)
      .sorted_by(yes => (yes.key.account, yes.key.data_type.name))
      .map(yes => Approval {
        account_id: yes.key.account,
        data_type: yes.key.data_type,
        provider_id: yes.company,
        status: @status_of(yes),
        given_at: yes.given_at,
        expires_at: yes.end,
      })

    if approvals.is_empty() { return none }
    json.encode(Consent { app_id, approvals })
  }))
}

data Named {
  id: Int,
  name: Text,
  given_at: Text? = none,
  expires_at: Text? = none,
  suspended: Text? = none,
}

data AccessView {
  company: Named,
  app: Named,
  data_type: DataType,
  shared_until: Text? = none,
  approved_by: List<Named> = [],
  waiting_for: List<Named> = [],
}

data AccountView is Json {
  id: Int,
  number: Text,
  holders: List<Named>,
  shared: List<AccessView> = [],
  pending: List<AccessView> = [],
}

fn named(id: Int) -> Named { Named { id, name: name_of(id) } }

pub fn Model.overview(self, who: Int) -> Text {
  held = [1, 2].filter(account => @holders.has((account, who)))
  page_of(held.map(account => json.encode(@account_view(account))))
}

fn Model.account_view(self, account: Int) -> AccountView {
  holders = @holders_of(account)
  var view = AccountView { id: account, number: "{account}", holders: holders.map(named) }
  for app in 1..=3 {
    for data_type in DataType.all {
      company = named(@owner_of(app))
      var entry = AccessView { company, app: Named { id: app, name: "App {app}" }, data_type }
      for who in holders {
        found = @find(YesKey { who, app, account, data_type })
        if found is some(yes) and @counts(yes.key) {
          entry.approved_by.push(Named {
            ..named(who),
            given_at: yes.given_at,
            expires_at: yes.end,
          })
        } else {
          entry.waiting_for.push(Named {
            ..named(who),
            suspended: found.map(yes => @status_of(yes)),
          })
        }
      }

      if @sees(app, account, data_type) {
        entry.shared_until = @seen_until(app, account, [data_type])
        view.shared.push(entry)
      } else if holders.any(who => @find(YesKey { who, app, account, data_type }) is not none) {
        view.pending.push(entry)
      }
    }
  }

  view
}

// Returns each entry as "TIME CAUSE ACCOUNT APP COMPANY TYPE OUTCOME", with any end after that.
// They're sorted, since the entries of one change may come in any order.
pub fn Model.history_of(self, who: Int) -> List<Text> {
  @history.filter(pair => pair.0 == who).map(pair => copy pair.1).sorted()
}
