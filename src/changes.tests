import ./sharing { Approval, ApprovalKey }

const acme = PartyId(0)
const now = Moment.epoch()

fn app_of(id: Int) -> App {
  App { id: AppId(id), provider_id: acme, name: "app", data_types: DataType.all, state: :live }
}

// Parties 1 to `count` hold it, and all of them have approved everything for app 1. Each has
// their own end, and the first's is the earliest.
fn shared_by_all(count: Int) -> Account {
  var holders = Set<PartyId>(), approvals = Map<ApprovalKey, Approval>()
  for id in 1..=count {
    holders.add(PartyId(id))
    for data_type in DataType.all {
      key = ApprovalKey { app_id: AppId(1), data_type, customer_id: PartyId(id) }
      approvals[key] = Approval {
        provider_id: acme,
        status: :active,
        given_at: now,
        expires_at: now + 1h * id,
      }
    }
  }

  Account(holders, approvals, now)
}

// One that asked every holder about each approval would take minutes, and run out of time.
test "every kind of change is quick on an account with very many holders" {
  (id, first, app) = (AccountId(1), PartyId(1), app_of(1))
  chosen = Map<AccountId, DataTypes>.of_pairs([(id, [:balances])])
  period = Period { given_at: now, expires_at: none }
  (change, reader, readable) = each(
    (Change.consent(Consent { customer_id: first, app, chosen, period }), 1, 1),
    (:renewal(first, app, period), 1, 6),
    (:withdrawal(first, app.id), 1, 0),
    (:holders([], [first]), 1, 6),
    (:holders([PartyId(-1)], []), 1, 0),
    (:sale(app.id), 1, 0),
    (:narrowing(app.id, [:balances, :details]), 1, 2),
    (:merger(app, app_of(2)), 2, 6),
  )

  var account = shared_by_all(20_000)
  change.apply(id, edit account)
  expect account.shared_with(app_of(reader)).size == readable
}
