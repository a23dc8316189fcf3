import keys
import server/scenarios { TestClient }
import server/test_db
import ./scenes { Bank, admin, consent, permitted, with_bank }

with scenarios
with Keys, keys.KeyChecks = scenes.server_keys()

test "a withdrawal or a retirement that has a query ends nothing" {
  with_bank((Bank { ann, bo, acme, budget, own, joint, .. }) => {
    consent(ann, budget, acme, [(own, [:balances]), (joint, [:balances])])
    consent(bo, budget, acme, [(joint, [:balances])])
    events = admin().get("/events").body
    expect ann.client.delete("/consents/1?account_id=2").status() == 400
    expect acme.client.delete("/apps/1?data_type=balances").status() == 400
    expect permitted(acme, budget) == ["1 balances", "2 balances"]
    expect admin().get("/events").body == events
    expect ann.client.get("/consents?colour=red").body == ann.client.get("/consents").body

    expect ann.client.delete("/consents/1/accounts/2").status() == 204
    expect permitted(acme, budget) == ["1 balances"]
  })
}

test "every write that has a query gets 400 and changes nothing, though it works without it" {
  with_bank((Bank { ann, acme, .. }) => {
    staff = admin()
    choices =
      `[{"account_id":1,"data_types":["balances"]},{"account_id":2,"data_types":["balances"]}]`
    writes: List<(TestClient, Str, Str, Text)> = [
      (ann.client, "POST", "/consents/1", "\{\"provider_id\":4,\"accounts\":{choices}}"),
      (ann.client, "POST", "/consents/1/renewal", `{"provider_id":4}`),
      (ann.client, "DELETE", "/consents/1/accounts/2", ""),
      (ann.client, "DELETE", "/consents/1", ""),
      (acme.client, "POST", "/apps", `{"name":"Tax","data_types":["balances"]}`),
      (acme.client, "PATCH", "/apps/1", `{"data_types":["balances"]}`),
      (staff, "POST", "/apps/1/sale", `{"seller_id":4,"buyer_id":5}`),
      (staff, "POST", "/apps/1/merger", `{"into_app_id":2}`),
      (acme.client, "DELETE", "/apps/2", ""),
      (staff, "POST", "/accounts", `{"number":"1003","holder_ids":[2]}`),
      (staff, "POST", "/accounts/2/holders", `{"leaving":[3]}`),
      (staff, "POST", "/parties", `{"name":"Cy","role":"customer"}`),
      (staff, "POST", "/parties/3/token", ""),
      (staff, "DELETE", "/parties/3/token", ""),
    ]
    for (client, method, path, body) in writes {
      before = stored_rows()
      for query in ["account_id=2", "limit=1&after=", "dry_run", "=", "%ff", ""] {
        expect client.call(method, "{path}?{query}", body).status() == 400
      }

      expect stored_rows() == before
      expect client.call(method, path, body).status() < 300
    }
  })
}

test "a write's query is refused after a missing token, and before the wrong role" {
  with_bank((Bank { acme, .. }) => {
    expect scenarios.anonymous().delete("/consents/1?x=1").status() == 401
    expect acme.client.delete("/consents/1?x=1").status() == 400
    expect acme.client.delete("/consents/1").status() == 403
  })
}

fn stored_rows() -> List<List<Text?>> {
  test_db.rows("""
    select party::text from party union select app::text from app
    union select account::text from account union select holder::text from holder
    union select approval::text from approval union select event::text from event order by 1
    """)
}
