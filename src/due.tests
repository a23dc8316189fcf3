import json
import keys
import server/scenarios
import ./scenes { Actor, Bank, admin, consent, four_ends, with_bank }

with scenarios
with Keys, keys.KeyChecks = scenes.server_keys()

// Returns the only page of what's due, each item as "ACCOUNT TYPES END".
fn due(owner: Actor, app_id: Int, before: Moment) -> List<Text> {
  page = json.decode<Page<Due>>(owner.client.get("/apps/{app_id}/expiring?before={before}").body)
  expect page.next is none
  page.items.map(item => {
    data_types = item.data_types.map(data_type => data_type.name).join(",")
    "{item.account_id.value} {data_types} {item.expires_at}"
  })
}

test "what ends before a time is listed in pages, in order of id, and asking changes nothing" {
  with_bank((Bank { ann, acme, budget, own, .. }) => {
    (t1, t2, _, t4) = four_ends()
    (savings, endless) = (scenes.open_account("1003", [ann]), scenes.open_account("1004", [ann]))
    consent(ann, budget, acme, [(own, [:balances])], until: t2)
    consent(ann, budget, acme, [(savings, [:balances])], until: t1)
    consent(ann, budget, acme, [(endless, [:balances])])
    records = records_of(ann)

    expect due(acme, budget, t1).is_empty()
    expect due(acme, budget, t2) == ["3 balances {t1}"]
    expect due(acme, budget, t4) == ["1 balances {t2}", "3 balances {t1}"]

    path = "/apps/{budget}/expiring?before={t4}&limit=1"
    first = acme.client.get(path)
    second = acme.client.get("{path}&after={first.text_at("next")}")
    expect first.int_at("items.size") == 1 and first.int_at("items.0.account_id") == own
    expect second.int_at("items.size") == 1 and second.int_at("items.0.account_id") == savings
    expect not second.contains("next")
    expect records_of(ann) == records
  })
}

fn records_of(customer: Actor) -> List<Text> {
  replies = [
    admin().get("/events"),
    customer.client.get("/history"),
    customer.client.get("/consents"),
  ]
  replies.map(reply => reply.body)
}

test "a joint account is due once, at the earliest of its holders' ends" {
  with_bank((Bank { ann, bo, acme, budget, joint, .. }) => {
    (t1, t2, t3, t4) = four_ends()
    consent(ann, budget, acme, [(joint, [:balances])], until: t3)
    consent(bo, budget, acme, [(joint, [:balances])], until: t1)
    for before in [t2, t4] { expect due(acme, budget, before) == ["2 balances {t1}"] }

    scenes.renew(bo, budget, acme, until: each(some(t4), none))
    expect due(acme, budget, t2).is_empty()
    expect due(acme, budget, t4) == ["2 balances {t3}"]
  })
}

test "just the data types that are due are listed, and none for a merged or retired app" {
  with_bank((Bank { ann, acme, budget, own, .. }) => {
    (t1, t2, t3, t4) = four_ends()
    saver = scenes.add_app(acme, "Saver", [:balances, :transactions])
    consent(ann, budget, acme, [(own, [:transactions])], until: t1)
    consent(ann, saver, acme, [(own, [:balances])], until: t3)
    scenes.merge(budget, saver)
    expect due(acme, budget, t4).is_empty()
    expect due(acme, saver, t2) == ["1 transactions {t1}"]
    expect due(acme, saver, t4) == ["1 balances,transactions {t1}"]

    // What has run out is no longer due.
    scenarios.wait(t1 - Clock.now())
    expect due(acme, saver, t1 - 1h).is_empty() and due(acme, saver, t2).is_empty()
    expect due(acme, saver, t4) == ["1 balances {t3}"]

    expect acme.client.delete("/apps/{saver}").status() == 204
    expect due(acme, saver, t4).is_empty()
  })
}

test "staff are told the same of what's due, however the time is written, until it's withdrawn" {
  with_bank((Bank { ann, acme, budget, own, .. }) => {
    hour = Clock.now().round_down(1h)
    consent(ann, budget, acme, [(own, [:balances])], until: hour + 10m)
    for before in [
      "2027-03-01T09:20:00Z",
      "2027-03-01T04:20:00-05:00",
      "2027-03-01T11:20:00%2B02:00",
      "2027-03-01T09:10:00.000000001Z",
      "9999-12-31T23:59:59.999999999Z",
    ] {
      for client in [acme.client, admin()] {
        expect client.get("/apps/{budget}/expiring?before={before}").body
          == `{"items":[{"account_id":1,"data_types":["balances"],"expires_at":"2027-03-01T09:10:00.000Z"}]}`
      }
    }

    for before in ["2027-03-01T11:10:00%2B02:00", "0000-01-01T00:00:00Z"] {
      expect admin().get("/apps/{budget}/expiring?before={before}").body == `{"items":[]}`
    }

    _ = ann.client.delete("/consents/{budget}")
    expect due(acme, budget, hour + 20m).is_empty()
  })
}

test "only the app's owner and staff may ask what's due, and they have to give a time" {
  with_bank((Bank { ann, acme, zeta, budget, .. }) => {
    malformed = [
      "", "?before=", "?before=soon", "?before=2030-01-01", "?before=2030-01-01T00:00:00",
    ]
    for query in malformed {
      expect acme.client.get("/apps/{budget}/expiring{query}").status() == 400
    }

    for query in ["?before=2030-01-01T00:00:00Z", ""] {
      path = "/apps/{budget}/expiring{query}"
      expect zeta.client.get(path).status() == 403 and ann.client.get(path).status() == 403
      expect scenarios.anonymous().get(path).status() == 401
      expect acme.client.get("/apps/99/expiring{query}").status() == 404
    }

    for paging in ["after=x", "limit=0", "limit=101"] {
      expect acme.client.get("/apps/{budget}/expiring?before=2030-01-01T00:00:00Z&{paging}").body
        == acme.client.get("/apps/{budget}/permissions?{paging}").body
    }
  })
}

test "an approval that isn't being shared isn't due, and doesn't show in next" {
  with_bank((Bank { ann, acme, zeta, budget, own, joint, .. }) => {
    (t1, t2, _, _) = four_ends()
    consent(ann, budget, acme, [(own, [:balances]), (joint, [:balances])], until: t1)
    expect due(acme, budget, t2) == ["1 balances {t1}"]
    expect not acme.client.get("/apps/{budget}/expiring?before={t2}&limit=1").contains("next")

    scenes.sell(budget, acme, zeta)
    expect due(zeta, budget, t2).is_empty()
    expect acme.client.get("/apps/{budget}/expiring?before={t2}").status() == 403
  })
}
