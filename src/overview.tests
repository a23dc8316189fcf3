import keys
import server/scenarios
import ./scenes { Bank, admin, consent, with_bank }

with scenarios
with Keys, keys.KeyChecks = scenes.server_keys()

test "the overview shows which company sees an account, and on whose approval" {
  with_bank((Bank { ann, bo, acme, budget, joint, .. }) => {
    consent(ann, budget, acme, [(joint, [:balances, :transactions])])
    consent(bo, budget, acme, [(joint, [:balances])])

    overview = bo.client.get("/overview")
    expect overview.text_at("items.0.number") == "1002"
    expect overview.json_at("items.0.holders") == `[{"id":2,"name":"Ann"},{"id":3,"name":"Bo"}]`

    expect overview.int_at("items.0.shared.size") == 1
    expect overview.json_at("items.0.shared.0.company") == `{"id":4,"name":"Acme"}`
    expect overview.json_at("items.0.shared.0.app") == `{"id":1,"name":"Budget"}`
    expect overview.text_at("items.0.shared.0.data_type") == "balances"
    expect overview.text_at("items.0.shared.0.approved_by.0.name") == "Ann"
    expect overview.text_at("items.0.shared.0.approved_by.1.name") == "Bo"
    expect overview.is_time_near("items.0.shared.0.approved_by.1.given_at", 0s)

    expect overview.int_at("items.0.pending.size") == 1
    expect overview.text_at("items.0.pending.0.data_type") == "transactions"
    expect overview.json_at("items.0.pending.0.waiting_for") == `[{"id":3,"name":"Bo"}]`

    expect admin().get("/accounts/{joint}").body == overview.json_at("items.0")
  })
}

test "a joint holder doesn't see the other's own accounts" {
  with_bank((Bank { ann, bo, acme, budget, own, .. }) => {
    consent(ann, budget, acme, [(own, [:balances])])
    expect ann.client.get("/overview").int_at("items.size") == 2
    expect bo.client.get("/overview").int_at("items.size") == 1
    expect not bo.client.get("/overview").contains("Budget")
    expect bo.client.get("/accounts/{own}").status() == 403
    expect acme.client.get("/overview").status() == 403
  })
}
