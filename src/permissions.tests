import keys
import server/scenarios
import ./scenes { Bank, admin, consent, permitted, with_bank }

with scenarios
with Keys, keys.KeyChecks = scenes.server_keys()

test "a joint account is shared only while both holders approve" {
  with_bank((Bank { ann, bo, acme, budget, own, joint, .. }) => {
    consent(ann, budget, acme, [(own, [:balances]), (joint, [:balances, :transactions])])
    expect permitted(acme, budget) == ["1 balances"]

    consent(bo, budget, acme, [(joint, [:transactions])])
    expect permitted(acme, budget) == ["1 balances", "2 transactions"]
    expect admin().get("/apps/{budget}/permissions/{joint}").body
      == `{"account_id":2,"data_types":["transactions"]}`

    _ = bo.client.delete("/consents/{budget}")
    expect permitted(acme, budget) == ["1 balances"]
  })
}

test "only the app's owner and staff may ask" {
  with_bank((Bank { ann, acme, zeta, budget, own, .. }) => {
    consent(ann, budget, acme, [(own, [:balances])])
    for path in ["/apps/{budget}/permissions", "/apps/{budget}/permissions/{own}"] {
      expect zeta.client.get(path).status() == 403 and ann.client.get(path).status() == 403
      expect acme.client.get(path).status() == 200 and admin().get(path).status() == 200
    }
  })
}

test "a provider can't tell that one holder has approved, or that an account exists" {
  with_bank((Bank { ann, bo, acme, budget, own, joint, .. }) => {
    consent(ann, budget, acme, [(own, [:balances])])
    first_page = acme.client.get("/apps/{budget}/permissions?limit=1").body

    consent(ann, budget, acme, [(joint, [:balances])])
    consent(bo, budget, acme, [(joint, [:transactions])])
    expect acme.client.get("/apps/{budget}/permissions?limit=1").body == first_page
    for id in [joint, 99] {
      expect acme.client.get("/apps/{budget}/permissions/{id}").json_at("data_types") == "[]"
    }
  })
}

test "permissions come in pages" {
  with_bank((Bank { ann, acme, budget, own, joint, .. }) => {
    savings = scenes.open_account("1003", [ann])
    consent(ann, budget, acme, [(own, [:balances]), (joint, [:balances]), (savings, [:balances])])
    first = acme.client.get("/apps/{budget}/permissions?limit=1")
    second = acme.client.get("/apps/{budget}/permissions?limit=1&after={first.text_at("next")}")
    expect first.int_at("items.0.account_id") == own
    expect second.int_at("items.0.account_id") == savings and not second.contains("next")
    expect acme.client.get("/apps/{budget}/permissions?after=x").status() == 400
  })
}
