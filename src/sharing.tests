const ann = PartyId(1)
const bo = PartyId(2)
const acme = PartyId(11)
const zeta = PartyId(12)

fn app_of(id: Int, provider_id: PartyId) -> App {
  App {
    id: AppId(id),
    provider_id,
    name: "app",
    data_types: [:balances, :transactions],
    state: :live,
  }
}

fn held_by(holders: [PartyId]) -> Account { Account(Set.of(holders), Map(), Moment.epoch()) }

fn Account.agree(edit self, customer_id: PartyId, app: App, data_types: [DataType]) {
  @approve(customer_id, app, data_types, Period { given_at: @now, expires_at: none })
}

test "a joint account shares only the data types that both holders approve" {
  budget = app_of(1, acme)
  var joint = held_by([ann, bo])
  joint.agree(ann, budget, [:balances, :transactions])
  expect joint.shared_with(budget).is_empty()

  joint.agree(bo, budget, [:balances])
  expect joint.shared_with(budget) == [:balances]
  expect joint.shared_with(app_of(2, acme)).is_empty()
    and joint.shared_with(app_of(1, zeta)).is_empty()

  joint.withdraw(ann, budget.id)
  expect joint.shared_with(budget).is_empty()
}

test "only a holder approves, and only what the app asks for" {
  var sole = held_by([ann])
  expect sole.agree(bo, app_of(1, acme), [:balances]) fails :not_a_holder
  expect sole.agree(ann, app_of(1, acme), [:balances, :statements]) fails :not_asked_for
  expect sole.approvals.is_empty()
}

expect held_by([]).shared_with(app_of(1, acme)).is_empty()

test "an approval stops counting at the very instant of its end" {
  (budget, end) = (app_of(1, acme), Moment.epoch() + 1h)
  var sole = held_by([ann])
  sole.approve(ann, budget, [:balances], Period { given_at: sole.now, expires_at: end })
  expect Account(sole.holders, sole.approvals, end - 1us).shared_with(budget) == [:balances]
  expect Account(sole.holders, sole.approvals, end).shared_with(budget).is_empty()
  expect status_at(end - 1us, :active, end) == :active and status_at(end, :active, end) == :expired
  expect status_at(end, :app_sold, end) == :app_sold
}
