import keys
import tasks
import server/scenarios
import server/test_db
import ./main
import ./scenes { Actor, Bank, admin, consent, with_bank }

with scenarios
with Keys, keys.KeyChecks = scenes.server_keys()

// Returns each entry as "CAUSE APP OUTCOME", oldest first.
fn outcomes_for(customer: Actor) -> List<Text> {
  scenes.history_of(customer)
    .reversed()
    .map(entry => "{entry.cause} {entry.app_id} {entry.outcome}")
}

test "a customer's history says what became of each approval, and why" {
  with_bank((Bank { ann, bo, acme, zeta, budget, joint, .. }) => {
    tax = scenes.add_app(zeta, "Tax", [:balances])
    consent(ann, budget, acme, [(joint, [:balances])])
    scenes.sell(budget, acme, zeta)
    for holder in [ann, bo] { consent(holder, budget, zeta, [(joint, [:balances])]) }
    scenes.merge(budget, tax)
    scenes.change_holders(joint, leaving: [bo])
    _ = ann.client.delete("/consents/{tax}")

    expect outcomes_for(ann) == [
      "consent_given 1 approved",
      "app_sold 1 suspended",
      "consent_given 1 approved",
      "app_merged 1 ended",
      "app_merged 2 approved",
      "consent_withdrawn 2 ended",
    ]
    expect outcomes_for(bo).size == 4 and outcomes_for(bo).last() == "holders_changed 2 ended"
  })
}

test "staff see who recorded what, and a refused change leaves no record" {
  with_bank((Bank { ann, bo, acme, zeta, budget, own, .. }) => {
    scenes.sell(budget, acme, zeta)
    expect scenes.try_change_holders(own, leaving: [bo]).status() == 409
    expect ann.client.delete("/consents/{budget}").status() == 404

    events = admin().get("/events")
    expect events.int_at("items.size") == 7  // for four tokens, two accounts and the sale
    expect events.int_at("items.0.actor_id") == 1
    expect events.json_at("items.0.details")
      == `{"kind":"app_sold","app_id":1,"seller_id":4,"buyer_id":5}`
    expect events.json_at("items.1.details")
      == `{"kind":"holders_changed","account_id":2,"joining":[2,3],"leaving":[]}`
    expect ann.client.get("/events").status() == 403
  })
}

test "a history comes in pages, which only its own customer can turn" {
  with_bank((Bank { ann, bo, acme, budget, own, joint, .. }) => {
    for id in [own, joint] {
      consent(ann, budget, acme, [(id, [:balances, :transactions])])
    }

    whole = ann.client.get("/history?limit=4")
    first = ann.client.get("/history?limit=3")
    next = "/history?limit=3&after={first.text_at("next")}"
    expect first.int_at("items.size") == 3 and not whole.contains("next")
    expect ann.client.get(next).body == "\{\"items\":[{whole.json_at("items.3")}]}"

    expect bo.client.get(next).status() == 400
    expect ann.client.get("/history?after=1").status() == 400
  })
}

// Each of these changes the joint account, and has a kind of event to itself.
type Deed =
  | consent_given
  | consent_renewed
  | consent_withdrawn
  | holders_changed
  | app_sold
  | app_merged
  | app_narrowed
  | app_retired

fn carry_out(deed: Deed, bank: Bank, app: Int) {
  Bank { ann, bo, acme, zeta, budget, joint, .. } = bank
  match deed {
    :consent_given => consent(ann, app, acme, [(joint, [:balances])])
    :consent_renewed => scenes.renew(ann, app, acme)
    :consent_withdrawn => expect ann.client.delete("/consents/{app}").status() == 204
    :holders_changed => scenes.change_holders(joint, leaving: [bo])
    :app_sold => scenes.sell(app, acme, zeta)
    :app_merged => scenes.merge(app, budget)
    :app_narrowed =>
      expect acme.client.patch("/apps/{app}", `{"data_types":["details"]}`).status() == 200
    :app_retired => expect acme.client.delete("/apps/{app}").status() == 204
  }
}

test "any two changes that race for an account are recorded in the order in which they had it" {
  set_time_limit(10m)
  (one, other) = (each(Deed.all), each(Deed.all))
  if Int(one) >= Int(other) { return }
  with_bank(bank => {
    Bank { ann, bo, acme, joint, .. } = bank

    // Each has an app of its own, so that they only meet at the account.
    apps = ["One", "Other"].map(name => scenes.add_app(acme, name, [:details, :balances]))
    for app in apps {
      consent(ann, app, acme, [(joint, [:balances])])
      consent(bo, app, acme, [(joint, [:balances])], until: Clock.now() + 1h)
    }

    _ = simulate(
      only: [],
      () => tasks.all(() => carry_out(one, bank, apps[0]), () => carry_out(other, bank, apps[1])),
    )

    // Effects are added under the account's lock, so the last one tells which change came second.
    [[some(second)]] = test_db.rows("""
      select details ->> 'kind' from effect join event on event.id = event_id
      order by effect.id desc limit 1
      """)
      else panic("there are effects")
    events = scenes.events().reversed().map(event => (event.at, event.kind()))
    expect events.last()?.1 == second and events.map(event => event.0).is_sorted()

    var entries = scenes.history_of(ann).reversed().map(entry => (entry.at, entry.cause))
    entries.dedup()
    expect entries.last_items(2) == events.last_items(2)
  })
}

test "a later change isn't dated earlier, even if the clock has been set back" {
  with_bank((Bank { ann, acme, zeta, budget, own, .. }) => {
    consent(ann, budget, acme, [(own, [:balances])])
    scenarios.move_clock(-1h)
    scenes.sell(budget, acme, zeta)
    expect scenes.events().reversed().map(event => event.at).is_sorted()
    expect outcomes_for(ann) == ["consent_given 1 approved", "app_sold 1 suspended"]
  })
}

test "entries from before they had random ids are each given one" {
  old_rows: Sql = """
    insert into event (at, actor_id, details) values (now(), 1, '\{}');
    insert into effect (event_id, account_id, app_id, data_type, customer_id, provider_id, outcome)
      select 1, 1, 1, 'balances', 1, 1, 'ended' from generate_series(1, 10001)
    """
  old_steps = scenes.migrations_before("alter table effect add public_id")
  test_db.run(main.main, old_steps, inserts: [old_rows], () => {
    expect test_db.rows("select count(distinct public_id) from effect") == [["10001"]]
  })
}

test "a record from before events had numbers keeps its ids, times and order, below what's new" {
  // Event 7 is a sale that took effect after event 8.
  old_rows: Sql = """
    insert into party (name, role) values ('Ann', 'customer');
    insert into event values
      (7, '2027-01-01Z', 1, '\{"kind": "app_sold", "app_id": 9, "seller_id": 8, "buyer_id": 9}'),
      (8, '2027-01-02Z', 2, '\{"kind": "consent_renewed", "app_id": 9}');
    select setval('event_id_seq', 8);
    insert into effect (event_id, account_id, app_id, data_type, customer_id, provider_id, outcome)
      values (8, 9, 9, 'balances', 2, 8, 'approved'), (7, 9, 9, 'balances', 2, 8, 'suspended')
    """
  old_steps = scenes.migrations_before("create view account_lock")
  test_db.run(main.main, old_steps, inserts: [old_rows], () => {
    (ann, acme) = (scenes.sign_in(2, "Ann"), scenes.enroll("Acme", :provider))
    app = scenes.add_app(acme, "Budget", [:details, :balances])
    consent(ann, app, acme, [(scenes.open_account("1001", [ann]), [:details, :balances])])
    scenes.renew(ann, app, acme)

    limit = each(1, 2, 3, 4, 5, 6)
    events = scenes.events(limit)
    expect events.map(event => event.id) == [13, 12, 11, 10, 9, 8, 7]
    expect events.last_items(2).map(event => "{event.at}")
      == ["2027-01-02T00:00:00.000Z", "2027-01-01T00:00:00.000Z"]
    expect admin().get("/events").text_at("items.6.at") == "2027-01-01T00:00:00.000Z"
    expect scenes.history_of(ann, limit) == scenes.history_of(ann)
    expect outcomes_for(ann) == [
      "consent_renewed 9 approved",
      "app_sold 9 suspended",
      "consent_given 1 approved",
      "consent_given 1 approved",
      "consent_renewed 1 approved",
      "consent_renewed 1 approved",
    ]
  })
}
