// Compares the whole server with the plain model in model.tests, after each of a list of actions.
import json
import keys
import time
import server/scenarios { kill, start, wait }
import ./model { Kinds, Model, WhichAccount, WhichApp, Who, types_in }
import ./scenes { Actor, enroll, with_server }
import ./sharing { DataType }

with scenarios
with Keys, keys.KeyChecks = scenes.server_keys()

type Minutes = Int where 0 <= it <= 9

type Action =
  | agree(Who, WhichApp, WhichAccount, Kinds)
  | agree_for(Minutes, Who, WhichApp, WhichAccount, Kinds)
  | all_agree(WhichApp, WhichAccount, Kinds)
  | agree_on_both(Who, WhichApp, Kinds, Kinds)
  | renew(Minutes?, Who, WhichApp)
  | withdraw(Who, WhichApp)
  | withdraw_account(Who, WhichApp, WhichAccount)
  | join_or_leave(Who, WhichAccount)
  | swap(WhichAccount, joining: Who, leaving: Who)
  | sell(WhichApp)
  | merge(WhichApp, WhichApp)
  | ask_for(WhichApp, Kinds)
  | retire(WhichApp)
  | crash
  | pass(Minutes)

type Actions = List<Action> where it.size <= 14

// The parties, by their ids.
type Cast = Map<Int, Actor>

// Does the action on the server and in the model, and checks that they give the same status. Each
// action has a minute of its own, so that a time in a reply says which action it came from.
fn act(edit expected: Model, cast: Cast, action: Action) {
  wait(Duration.from_seconds(60 - Clock.now().seconds() % 60))
  expected.now = minute_of(Clock.now())
  match action {
    :agree(who, app, account, kinds) => {
      agree(edit expected, cast, who, app, [(account, types_in(kinds))])
    }
    :agree_for(minutes, who, app, account, kinds) => {
      agree(edit expected, cast, who, app, [(account, types_in(kinds))], end_after(minutes))
    }
    :agree_on_both(who, app, first, second) => {
      agree(edit expected, cast, who, app, [(1, types_in(first)), (2, types_in(second))])
    }
    :all_agree(app, account, kinds) => for who in expected.holders_of(account) {
      act(edit expected, cast, :agree(who, app, account, kinds))
    }
    :renew(minutes, who, app) => {
      end = minutes.map(end_after)
      reply = scenes.try_renew(cast[who], app, cast[expected.owner_of(app)], end)
      expect reply.status() == expected.renew(who, app, end.map(minute_of))
    }
    :withdraw(who, app) => {
      reply = cast[who].client.delete("/consents/{app}")
      expect reply.status() == expected.withdraw(who, app, [1, 2])
    }
    :withdraw_account(who, app, account) => {
      reply = cast[who].client.delete("/consents/{app}/accounts/{account}")
      expect reply.status() == expected.withdraw(who, app, [account])
    }
    :join_or_leave(who, account) => if expected.holders.has((account, who)) {
      change_holders(edit expected, cast, account, [], [who])
    } else {
      change_holders(edit expected, cast, account, [who], [])
    }
    :swap(account, joining, leaving) => {
      change_holders(edit expected, cast, account, [joining], [leaving])
    }
    :sell(app) => {
      seller = expected.owner_of(app)
      buyer = if seller == 5 { 6 } else { 5 }
      expect scenes.try_sell(app, cast[seller], cast[buyer]).status() == expected.sell(app, buyer)
    }
    :merge(from, into) => expect scenes.try_merge(from, into).status() == expected.merge(from, into)
    :ask_for(app, kinds) => {
      body = json.object().put("data_types", types_in(kinds)).finish()
      reply = cast[expected.owner_of(app)].client.patch("/apps/{app}", body)
      expect reply.status() == expected.ask_for(app, types_in(kinds))
    }
    :retire(app) => {
      reply = cast[expected.owner_of(app)].client.delete("/apps/{app}")
      expect reply.status() == expected.retire(app)
    }
    :crash => {
      kill()
      start([])
    }
    :pass(minutes) => {
      wait(1m * minutes)
      expected.now = minute_of(Clock.now())
    }
  }
}

// An end is at the very start of some action's minute.
fn end_after(minutes: Minutes) -> Moment { Clock.now().round_down(1m) + 1m * minutes }

fn minute_of(moment: Moment) -> Text { to_minute(time.format(moment)) }

fn agree(
  edit expected: Model,
  cast: Cast,
  who: Int,
  app: Int,
  choices: [(Int, List<DataType>)],
  end: Moment? = none,
) {
  reply = scenes.try_consent(cast[who], app, cast[expected.owner_of(app)], choices, end)
  expect reply.status() == expected.agree(who, app, choices, end.map(minute_of))
}

fn change_holders(edit expected: Model, cast: Cast, account: Int, joining: [Int], leaving: [Int]) {
  reply =
    scenes.try_change_holders(account, joining.map(who => cast[who]), leaving.map(who => cast[who]))
  expect reply.status() == expected.change_holders(account, joining, leaving)
}

// Cuts the seconds off a time, and leaves any other text alone.
fn to_minute(text: Str) -> Text {
  if text.starts_with("2027-") { text.first_bytes(16) } else { text }
}

fn cut_times(json_text: Str) -> Text { json_text.split('"').map(to_minute).join("\"") }

fn read(actor: Actor, path: Str) -> Text { cut_times(actor.client.get(path).body) }

// Returns the history as the model writes it.
fn history_lines(customer: Actor) -> List<Text> {
  entries = scenes.history_of(customer)
  expect entries.reversed().map(entry => entry.at).is_sorted()
  lines = entries.map(entry => {
    ids = "{entry.account_id} {entry.app_id} {entry.provider_id}"
    until = if entry.expires_at is some(end) { " until {minute_of(end)}" } else { "" }
    "{minute_of(entry.at)} {entry.cause} {ids} {entry.data_type} {entry.outcome}{until}"
  })

  lines.sorted()
}

// Returns the items as JSON, by asking for one at a time.
fn expiring(owner: Actor, app: Int, before: Moment) -> List<Text> {
  pages =
    scenes.pages_of<json.RawJson>(owner.client, "/apps/{app}/expiring", "before={before}&limit=1")
  expect pages[1..].all(page => page.size == 1)
  pages.flat_map(page => page.map(item => cut_times(item.text())))
}

fn check_replies(expected: Model, cast: Cast) {
  for app in 1..=3 {
    owner = cast[expected.owner_of(app)]
    expect read(owner, "/apps/{app}/permissions") == expected.permissions(app)
    expect read(owner, "/apps/{app}/permissions/2") == expected.permission(app, 2)
    expect read(owner, "/apps/{app}/permissions?limit=1").contains("next")
      == (expected.accounts_seen_by(app).size > 1)
    for before in [end_after(3), end_after(9)] {
      expect expiring(owner, app, before) == expected.expiring(app, minute_of(before))
    }
  }

  for who in 2..=4 {
    expect read(cast[who], "/consents") == expected.consents(who)
    expect read(cast[who], "/overview") == expected.overview(who)
  }
}

fn set_up(expected: Model) -> Cast {
  customers = [2, 3, 4].map(id => enroll(model.name_of(id), :customer))
  providers = [5, 6].map(id => enroll(model.name_of(id), :provider))
  cast = Map.of(customers + providers, actor => (actor.id, actor))
  for index, app in expected.apps {
    _ = scenes.add_app(cast[app.owner], "App {index + 1}", app.asks_for)
  }

  for account in 1..=2 {
    _ = scenes.open_account("{account}", expected.holders_of(account).map(who => cast[who]))
  }

  cast
}

// The joint account starts with a whole approval, and with halves that are split between apps.
const opening: List<Action> = [
  :agree(2, 1, 2, :both),
  :agree(3, 1, 2, :balances),
  :agree(3, 2, 2, :transactions),
  :agree(2, 3, 1, :both),
]

fn compare(actions: [Action]) {
  with_server(() => {
    var expected = model.new()
    cast = set_up(expected)
    for action in opening { act(edit expected, cast, action) }
    check_replies(expected, cast)
    for action in actions {
      act(edit expected, cast, action)
      check_replies(expected, cast)
    }

    for who in 2..=4 { expect history_lines(cast[who]) == expected.history_of(who) }
  })
}

test "the server agrees with a plain model" (actions: Actions) {
  set_time_limit(10m)
  compare(actions)
}

// Generated actions seldom line up for a merger that matters.
test "every merger agrees with the model, after each kind of change" {
  set_time_limit(10m)
  earlier = each(
    Action.all_agree(2, 2, :both),
    :sell(1),
    :join_or_leave(3, 2),
    :join_or_leave(4, 2),
    :ask_for(2, :transactions),
  )
  (from, into) = each((1, 2), (2, 1), (1, 3), (3, 1))
  compare([earlier, :merge(from, into), :agree(3, into, 2, :transactions)])
}

// Nor do they often reach a suspended approval, so this tries each kind of action on each kind.
test "every kind of action agrees with the model, after each kind of suspension" {
  set_time_limit(10m)
  suspension = each(Action.sell(1), :merge(3, 1), :join_or_leave(3, 2))
  action = each(
    Action.agree_on_both(2, 1, :transactions, :balances),
    :agree_on_both(3, 1, :balances, :balances),
    :renew(9, 2, 1),
    :withdraw(2, 1),
    :withdraw_account(2, 1, 1),
    :withdraw_account(2, 1, 2),
    :swap(2, 4, 2),
    :swap(2, 4, 3),
    :sell(1),
    :merge(1, 2),
    :merge(2, 1),
    :ask_for(1, :balances),
    :retire(1),
  )
  compare([suspension, action])
}

test "a swap of holders agrees with the model, and the newcomer then approves" {
  compare([:swap(2, 4, each(2, 3)), :agree(4, 1, 2, :both), :agree(4, 2, 2, :both)])
}

test "a consent for two accounts agrees with the model when either is refused" {
  who = each(2, 3, 4)
  (first, second) = each((Kinds.both, Kinds.balances), (:balances, :both))
  compare([:swap(1, 4, 2), :ask_for(1, :balances), :agree_on_both(who, 1, first, second)])
}

// Ann's end comes first, then Bo's and then Cy's. The wait decides how many of them have passed.
test "a change of holders agrees with the model, whoever's approval has run out" {
  set_time_limit(10m)
  compare([
    :join_or_leave(4, 2),
    :agree_for(5, 2, 1, 2, :both),
    :agree_for(5, 3, 1, 2, :balances),
    :agree_for(9, 4, 1, 2, :both),
    :pass(each(0, 1, 2)),
    :join_or_leave(each(2, 3, 4), 2),
    :renew(none, 3, 1),
    :swap(2, 2, 3),
  ])
}

// Ann's end for the second app comes first, then hers for the first app, and then Bo's.
test "each change to an app agrees with the model, whichever approvals have run out" {
  set_time_limit(10m)
  compare([
    :agree_for(4, 2, 2, 2, :balances),
    :agree_for(4, 2, 1, 2, :both),
    :agree_for(4, 3, 1, 2, :both),
    :pass(each(0, 1, 2)),
    each(
      Action.merge(1, 2),
      :merge(2, 1),
      :merge(1, 3),
      :sell(1),
      :ask_for(1, :balances),
      :retire(1),
    ),
  ])
}

test "what's due agrees with the model, as two accounts come due and run out in turn" {
  compare([
    :agree_for(6, 2, 1, 1, :both),
    :agree_for(3, 3, 1, 2, :both),
    :pass(0),
    :pass(1),
    :renew(2, 3, 1),
    :pass(0),
  ])
}
