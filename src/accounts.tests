import keys
import server/scenarios
import ./scenes { admin, enroll, with_server }

with scenarios
with Keys, keys.KeyChecks = scenes.server_keys()

test "staff record an account once, and find it by its number" {
  with_server(() => {
    ann = enroll("Ann", :customer)
    _ = scenes.open_account("1001", [ann])
    id = scenes.open_account("1002", [ann, ann])
    expect admin().get("/accounts").int_at("items.size") == 2
    expect admin().get("/accounts?number=1002").int_at("items.0.id") == id

    again = admin().post("/accounts", "\{\"number\":\"1001\",\"holder_ids\":[{ann.id}]}")
    expect again.status() == 409 and again.text_at("code") == "number_taken"
    expect ann.client.get("/accounts").status() == 403
  })
}

test "an account's holders have to be customers" {
  with_server(() => {
    expect admin().post("/accounts", `{"number":"1001","holder_ids":[]}`).status() == 400
    for id in [enroll("Acme", :provider).id, 1, 99] {
      expect admin().post("/accounts", "\{\"number\":\"1\",\"holder_ids\":[{id}]}").status() == 422
    }

    expect admin().get("/accounts").int_at("items.size") == 0
  })
}
