import keys
import server/scenarios
import server/test_db
import ./scenes { Bank, admin, approvals_of, consent, enroll, permitted, with_bank, with_server }

with scenarios
with Keys, keys.KeyChecks = scenes.server_keys()

test "a provider adds an app, and a customer can look it up" {
  with_server(() => {
    (acme, zeta) = (enroll("Acme", :provider), enroll("Zeta", :provider))
    id = scenes.add_app(acme, "Budget", [:transactions, :balances, :balances])
    _ = scenes.add_app(zeta, "Tax", [:statements])

    ann = enroll("Ann", :customer).client
    expect ann.get("/apps/{id}").int_at("provider_id") == acme.id
    expect ann.get("/apps/{id}").json_at("data_types") == `["balances","transactions"]`
    expect ann.get("/apps").int_at("items.size") == 2
    expect ann.get("/apps?provider_id={zeta.id}").text_at("items.0.name") == "Tax"
    expect ann.get("/apps/99").status() == 404
    expect ann.get("/providers").json_at("items")
      == `[{"id":2,"name":"Acme"},{"id":3,"name":"Zeta"}]`
  })
}

test "only a provider adds an app, which has to ask for known data types" {
  with_server(() => {
    for client in [admin(), enroll("Ann", :customer).client] {
      expect client.post("/apps", `{"name":"Budget","data_types":["balances"]}`).status() == 403
    }

    acme = enroll("Acme", :provider).client
    expect acme.post("/apps", `{"name":"Budget","data_types":[]}`).status() == 400
    expect acme.post("/apps", `{"name":"Budget","data_types":["pin"]}`).status() == 400
  })
}

test "dropping a data type narrows consents, and asking for it again doesn't widen them" {
  with_bank((Bank { ann, acme, budget, own, .. }) => {
    consent(ann, budget, acme, [(own, [:balances, :transactions])])
    expect acme.client.patch("/apps/{budget}", `{"name":"Budget+"}`).text_at("name") == "Budget+"
    expect permitted(acme, budget) == ["1 balances", "1 transactions"]

    expect acme.client.patch("/apps/{budget}", `{"data_types":["balances"]}`).status() == 200
    expect approvals_of(ann) == ["1 1 balances active"]

    wider = `{"data_types":["details","balances","transactions"]}`
    expect acme.client.patch("/apps/{budget}", wider).int_at("data_types.size") == 3
    expect permitted(acme, budget) == ["1 balances"]
  })
}

test "retiring an app ends its consents for good" {
  with_bank((Bank { ann, acme, zeta, budget, own, .. }) => {
    consent(ann, budget, acme, [(own, [:balances])])
    expect acme.client.delete("/apps/{budget}").status() == 204
    expect approvals_of(ann).is_empty() and permitted(acme, budget).is_empty()
    expect ann.client.get("/apps/{budget}").text_at("state") == "retired"

    refused = scenes.try_consent(ann, budget, acme, [(own, [:balances])])
    expect refused.text_at("code") == "app_retired"
    expect scenes.try_sell(budget, acme, zeta).status() == 409
    expect acme.client.patch("/apps/{budget}", `{"name":"Back"}`).status() == 409
  })
}

test "only its present owner manages an app, and can't hand it over" {
  with_bank((Bank { acme, zeta, budget, .. }) => {
    expect acme.client.patch("/apps/{budget}", "\{\"provider_id\":{zeta.id}}").status() == 400
    scenes.sell(budget, acme, zeta)
    expect acme.client.patch("/apps/{budget}", `{"name":"Mine"}`).status() == 403
    expect acme.client.delete("/apps/{budget}").status() == 403
    expect zeta.client.patch("/apps/{budget}", `{"name":"Mine"}`).status() == 200
  })
}

test "an app can only be narrowed 20 times an hour, though its other changes go on" {
  with_bank((Bank { acme, budget, .. }) => {
    tax = scenes.add_app(acme, "Tax", [:balances, :transactions])
    (narrow, wide) = (`{"data_types":["balances"]}`, `{"data_types":["details","balances"]}`)
    for _ in 0..20 {
      for body in [narrow, wide] {
        expect acme.client.patch("/apps/{budget}", body).status() == 200
      }
    }

    for body in [narrow, `{"data_types":["statements"]}`] {
      expect acme.client.patch("/apps/{budget}", body).status() == 429
    }

    expect acme.client.patch("/apps/{budget}", `{"name":"Budget+"}`).int_at("data_types.size") == 2
    expect acme.client.patch("/apps/{tax}", narrow).status() == 200

    scenarios.wait(61m)
    expect acme.client.patch("/apps/{budget}", narrow).status() == 200
  })
}

test "a provider that's over its quota of writes can still retire an app" {
  set_time_limit(2m)
  with_bank((Bank { ann, zeta, own, .. }) => {
    app = scenes.add_app(zeta, "Tax", [:balances])
    consent(ann, app, zeta, [(own, [:balances])])
    (path, renaming) = ("/apps/{app}", `{"name":"Tax+"}`)
    for _ in 0..999 { expect zeta.client.patch(path, renaming).status() == 200 }
    expect zeta.client.patch(path, renaming).status() == 429
    expect zeta.client.delete(path).status() == 204

    withdrawal = ann.client.delete("/consents/{app}")
    expect withdrawal.status() == 409 and withdrawal.text_at("code") == "app_retired"
  })
}

test "an app's name can't look blank" {
  with_bank((Bank { acme, budget, .. }) => {
    for name in [`\u200b`, `\u3164`, `\ufeff \u00ad`, `\u2800`] {
      expect acme.client.patch("/apps/{budget}", "\{\"name\":\"{name}\"}").status() == 400
    }
  })
}

test "an edit keeps what it leaves out, even a stored name that would now be refused" {
  with_bank((Bank { acme, budget, .. }) => {
    with db.Pool = db.new_pool(), db.Db = test_db.of_scene() {
      expect db.execute(db.unchecked("update app set name = {"\u{200b}"}")) == 1
    }

    path = "/apps/{budget}"
    expect acme.client.patch(path, `{"data_types":["balances"]}`).text_at("name") == "\u{200b}"
    expect acme.client.patch(path, `{"name":"Budget"}`).json_at("data_types") == `["balances"]`
    for body in [`{"name":null}`, `{"data_types":null}`, `{"data_types":[]}`] {
      expect acme.client.patch(path, body).status() == 400
    }
  })
}
