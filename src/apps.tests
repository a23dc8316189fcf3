import keys
import server/scenarios
import ./scenes { admin, enroll, with_server }

with scenarios
with Keys, keys.KeyChecks = scenes.server_keys()

test "a provider adds an app, and a customer can look it up" {
  with_server(() => {
    (acme, zeta) = (enroll("Acme", :provider), enroll("Zeta", :provider))
    id = scenes.add_app(acme, "Budget", [:transactions, :balances, :balances])
    _ = scenes.add_app(zeta, "Tax", [:statements])

    ann = enroll("Ann", :customer).client
    expect ann.get("/apps/{id}").int_at("provider_id") == acme.id
    expect ann.get("/apps/{id}").json_at("data_types") == `["balances","transactions"]`
    expect ann.get("/apps").int_at("items.size") == 2
    expect ann.get("/apps?provider_id={zeta.id}").text_at("items.0.name") == "Tax"
    expect ann.get("/apps/99").status() == 404
    expect ann.get("/providers").json_at("items")
      == `[{"id":2,"name":"Acme"},{"id":3,"name":"Zeta"}]`
  })
}

test "only a provider adds an app, which has to ask for known data types" {
  with_server(() => {
    for client in [admin(), enroll("Ann", :customer).client] {
      expect client.post("/apps", `{"name":"Budget","data_types":["balances"]}`).status() == 403
    }

    acme = enroll("Acme", :provider).client
    expect acme.post("/apps", `{"name":"Budget","data_types":[]}`).status() == 400
    expect acme.post("/apps", `{"name":"Budget","data_types":["pin"]}`).status() == 400
  })
}
