// Compares the whole server with a plain model, which is written from SPEC.md and NOTES.md and
// calls none of the server's code.
import json
import keys
import server/scenarios { kill, start }
import ./scenes { Actor, enroll, with_server }
import ./sharing { DataType }

with scenarios
with Keys, keys.KeyChecks = scenes.server_keys()

// The world is small, so that actions often meet. Each of these is an id.
type Who = Int where 2 <= it <= 4
type Company = Int where 5 <= it <= 6
type WhichApp = Int where 1 <= it <= 3
type WhichAccount = Int where 1 <= it <= 2
type Kinds = balances | transactions | both

table types_in(kinds: Kinds) -> List<DataType> {
  :balances     => [:balances]
  :transactions => [:transactions]
  :both         => [:balances, :transactions]
}

type Action =
  | agree(Who, WhichApp, WhichAccount, Kinds)
  | all_agree(WhichApp, WhichAccount, Kinds)
  | withdraw(Who, WhichApp)
  | join_or_leave(Who, WhichAccount)
  | sell(WhichApp)
  | merge(WhichApp, WhichApp)
  | ask_for(WhichApp, Kinds)
  | crash

type Actions = List<Action> where it.size <= 14

// A customer's yes that still counts. The model forgets one that's suspended.
data Yes { who: Int, app: Int, account: Int, data_type: DataType }
data ModelApp { owner: Company, asks_for: List<DataType> = types_in(:both), is_live: Bool = true }

data Model {
  holders: List<(Int, Int)> = [(1, 2), (2, 2), (2, 3)],  // an account, and who holds it
  apps: List<ModelApp> = [ModelApp { owner: 5 }, ModelApp { owner: 5 }, ModelApp { owner: 6 }],
  yeses: List<Yes> = [],
}

fn Model.holders_of(self, account: Int) -> List<Int> {
  @holders.filter(pair => pair.0 == account).map(pair => pair.1).sorted()
}

fn Model.sees(self, app: Int, account: Int, data_type: DataType) -> Bool {
  holders = @holders_of(account)
  holders.size > 0 and holders.all(who => @yeses.has(Yes { who, app, account, data_type }))
}

fn Model.is_seen(self, yes: Yes) -> Bool { @sees(yes.app, yes.account, yes.data_type) }

// Does the action on the server and in the model, and checks that they agree on whether it's
// allowed.
fn Model.act(edit self, cast: Map<Int, Actor>, action: Action) {
  before = copy self
  match action {
    :agree(who, app, account, kinds) => {
      (wanted, target) = (types_in(kinds), before.apps[app - 1])
      is_allowed = target.is_live
        and @holders.has((account, who))
        and wanted.all(data_type => target.asks_for.has(data_type))
      reply = scenes.try_consent(cast[who], app, cast[target.owner], [(account, wanted)])
      expect (reply.status() == 200) == is_allowed
      if not is_allowed { return }

      @yeses.retain(yes => (yes.who, yes.app, yes.account) != (who, app, account))
      for data_type in wanted { @yeses.push(Yes { who, app, account, data_type }) }
    }
    :all_agree(app, account, kinds) => for who in before.holders_of(account) {
      @act(cast, :agree(who, app, account, kinds))
    }
    :withdraw(who, app) => {
      // The model forgets suspended approvals, so this goes by the customer's own list.
      had_consent = scenes.approvals_of(cast[who]).any(line => line.starts_with("{app} "))
      status = cast[who].client.delete("/consents/{app}").status()
      if not @apps[app - 1].is_live {
        expect status == 409
      } else {
        expect status == if had_consent { 204 } else { 404 }
      }

      @yeses.retain(yes => (yes.who, yes.app) != (who, app))
    }
    :join_or_leave(who, account) => if @holders.has((account, who)) {
      scenes.change_holders(account, leaving: [cast[who]])
      @holders.retain(pair => pair != (account, who))
      @yeses.retain(yes => (yes.who, yes.account) != (who, account))
      after = copy self
      @yeses.retain(yes => before.is_seen(yes) or not after.is_seen(yes))
    } else {
      scenes.change_holders(account, joining: [cast[who]])
      @holders.push((account, who))
    }
    :sell(app) => {
      sold = before.apps[app - 1]
      buyer = if sold.owner == 5 { 6 } else { 5 }
      expect (scenes.try_sell(app, cast[sold.owner], cast[buyer]).status() == 200) == sold.is_live
      if not sold.is_live { return }

      @apps[app - 1].owner = buyer
      @yeses.retain(yes => yes.app != app)
    }
    :merge(from, into) => {
      (absorbed, survivor) = (before.apps[from - 1], before.apps[into - 1])
      is_allowed = from != into and absorbed.is_live and survivor.is_live
      expect (scenes.try_merge(from, into).status() == 200) == is_allowed
      if not is_allowed { return }

      @apps[from - 1].is_live = false
      @yeses.retain(yes => yes.app != from)
      for yes in before.yeses {
        if yes.app == from
            and before.is_seen(yes)
            and absorbed.owner == survivor.owner
            and survivor.asks_for.has(yes.data_type) {
          @yeses.push(Yes { ..yes, app: into })
        }
      }
    }
    :ask_for(app, kinds) => {
      (wanted, target) = (types_in(kinds), before.apps[app - 1])
      body = json.object().put("data_types", wanted).finish()
      expect (cast[target.owner].client.patch("/apps/{app}", body).status() == 200)
        == target.is_live
      @apps[app - 1].asks_for = wanted
      @yeses.retain(yes => yes.app != app or wanted.has(yes.data_type))
    }
    :crash => {
      kill()
      start([])
    }
  }
}

fn Model.check_permissions(self, cast: Map<Int, Actor>) {
  for app in 1..=3 {
    var expected = List<Text>()
    for account in 1..=2 {
      for data_type in DataType.all {
        if @sees(app, account, data_type) { expected.push("{account} {data_type.name}") }
      }
    }

    expect scenes.permitted(cast[@apps[app - 1].owner], app) == expected
  }
}

fn Model.check_overview(self, customer: Actor) {
  var expected = List<Text>()
  for account in 1..=2 {
    if not @holders.has((account, customer.id)) { continue }
    for app in 1..=3 {
      for data_type in DataType.all {
        if not @sees(app, account, data_type) { continue }
        expected.push("{account} {@apps[app - 1].owner} {data_type.name} {@holders_of(account)}")
      }
    }
  }

  var shown = List<Text>()
  overview = json.parse(customer.client.get("/overview").body)
  for account in overview.at("items").items() {
    for entry in account.at("shared").items() {
      who_sees = "{account.at("id").int()} {entry.at("company").at("id").int()}"
      approvers = entry.at("approved_by").items().map(holder => holder.at("id").int())
      shown.push("{who_sees} {entry.at("data_type").text()} {approvers}")
    }
  }

  expect shown == expected
}

fn set_up(model: Model) -> Map<Int, Actor> {
  customers = ["Ann", "Bo", "Cy"].map(name => enroll(name, :customer))
  providers = ["Acme", "Zeta"].map(name => enroll(name, :provider))
  cast = Map.of(customers + providers, actor => (actor.id, actor))
  for app in model.apps { _ = scenes.add_app(cast[app.owner], "App", app.asks_for) }
  for account in 1..=2 {
    _ = scenes.open_account("{account}", model.holders_of(account).map(who => cast[who]))
  }

  cast
}

// The joint account starts with a whole approval, and with halves that are split between apps.
const opening: List<Action> = [
  :agree(2, 1, 2, :both),
  :agree(3, 1, 2, :balances),
  :agree(3, 2, 2, :transactions),
  :agree(2, 3, 1, :both),
]

fn compare(actions: [Action]) {
  with_server(() => {
    var model = Model {}
    cast = set_up(model)
    for action in opening { model.act(cast, action) }
    for action in actions {
      model.act(cast, action)
      model.check_permissions(cast)
    }

    for who in 2..=4 { model.check_overview(cast[who]) }
  })
}

test "the server agrees with a plain model" (actions: Actions) {
  set_time_limit(10m)
  compare(actions)
}

// Generated actions seldom line up for a merger that matters.
test "every merger agrees with the model, after each kind of change" {
  set_time_limit(10m)
  earlier = each(
    Action.all_agree(2, 2, :both),
    :sell(1),
    :join_or_leave(3, 2),
    :join_or_leave(4, 2),
    :ask_for(2, :transactions),
  )
  (from, into) = each((1, 2), (2, 1), (1, 3), (3, 1))
  compare([earlier, :merge(from, into), :agree(3, into, 2, :transactions)])
}
