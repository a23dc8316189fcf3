import keys
import server/scenarios
import ./scenes { Bank, admin, consent, permitted, with_bank }

with scenarios
with Keys, keys.KeyChecks = scenes.server_keys()

test "a withdrawal or a retirement that has a query ends nothing" {
  with_bank((Bank { ann, bo, acme, budget, own, joint, .. }) => {
    consent(ann, budget, acme, [(own, [:balances]), (joint, [:balances])])
    consent(bo, budget, acme, [(joint, [:balances])])
    events = admin().get("/events").body
    expect ann.client.delete("/consents/1?account_id=2").status() == 400
    expect acme.client.delete("/apps/1?data_type=balances").status() == 400
    expect permitted(acme, budget) == ["1 balances", "2 balances"]
    expect admin().get("/events").body == events
    expect ann.client.get("/consents?colour=red").body == ann.client.get("/consents").body

    expect ann.client.delete("/consents/1/accounts/2").status() == 204
    expect permitted(acme, budget) == ["1 balances"]
  })
}
