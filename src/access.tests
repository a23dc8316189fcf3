// These find each route by themselves, including any that's added later.
import keys
import time
import server/access_test
import server/request_search
import server/scenarios
import server/test_db
import ./scenes { admin, consent, enroll }
import ./sharing { DataType }

with scenarios
with Keys, keys.KeyChecks = scenes.server_keys()

// It starts with a provider, so that the list of them has two pages for both customers.
fn with_server(scene: fn()) {
  scenes.with_server(() => {
    _ = enroll("The first company", :provider)
    scene()
  })
}

// A customer, and the provider whose app they use. Names of providers and apps are public, so those
// don't have `name` in them.
fn set_up_customer(name: Str) -> access_test.Customer {
  (customer, provider) = (enroll(name, :customer), enroll("A company", :provider))
  accounts = ["current", "savings"].map(kind => scenes.open_account("{name} {kind}", [customer]))
  apps = ["Budget", "Tax"].map(app => scenes.add_app(provider, app, DataType.all))
  for app in apps {
    consent(customer, app, provider, accounts.map(id => (id, copy DataType.all)))
    scenes.renew(customer, app, provider)
  }

  scenes.renew(customer, apps[0], provider, until: time.parse("2030-01-01T00:00:00Z"))

  seller = enroll("A seller", :provider)
  scenes.sell(scenes.add_app(seller, "Loans", [:balances]), seller, provider)
  scenes.change_holders(scenes.open_account("{name} old", [customer]), leaving: [customer])

  for path in ["/overview", "/consents", "/history", "/apps", "/providers"] {
    read_two_pages(customer.client, path)
  }

  read_two_pages(provider.client, "/apps/{apps[0]}/permissions")
  read_two_pages(provider.client, "/apps/{apps[0]}/expiring", "&before=2031-01-01T00:00:00Z")
  read_two_pages(admin(), "/events")
  access_test.Customer {
    people: [customer.client, provider.client],
    staff: [admin()],
    staff_only: ["/parties/*", "/accounts/*", "/events", "/apps/:id/sale", "/apps/:id/merger"],
    never_sees: [([provider.client], "select number from account")],
    never_changes: [
      ([customer.client, provider.client], "select * from holder"),
      ([customer.client], "select * from app"),
    ],
  }
}

fn read_two_pages(client: scenarios.TestClient, path: Str, query: Str = "") {
  first = client.get("{path}?limit=1{query}")
  _ = client.get("{path}?after={first.text_at("next")}{query}")
}

test "each route keeps customers and providers apart" {
  set_time_limit(10m)
  access_test.run(with_server, set_up_customer, read_rows: test_db.rows, except: [
    // Anyone may look an app up, and any customer may consent to it and renew that.
    :shared("/providers"),
    :shared_reply("GET /apps"),
    :shared_input("GET /apps", "provider_id"),
    :shared_input("GET /apps/:id", "id"),
    :shared_input("POST /consents/:app_id", "app_id"),
    :shared_input("POST /consents/:app_id", "provider_id"),
    :shared_input("POST /consents/:app_id/renewal", "app_id"),
    :shared_input("POST /consents/:app_id/renewal", "provider_id"),
  ])
}

test "no sequence of requests panics or gets a 500" (seed: request_search.Seed) {
  set_time_limit(10m)
  request_search.run(with_server, seed, set_up_customer)
}
