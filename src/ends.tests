// Approvals that run out, and their renewal.
import keys
import sql
import time
import server/db { Schema }
import server/scenarios { checkpoint, kill, start, wait }
import server/test_db
import ./database
import ./main
import ./scenes {
  Bank, admin, approvals_of, consent, four_ends, permitted, renew, shared_until, try_consent,
  try_renew, with_bank,
}
import ./sharing { DataType }

with scenarios
with Keys, keys.KeyChecks = scenes.server_keys()

fn wait_until(end: Moment) { wait(end - Clock.now()) }

test "an approval runs out while no server is running, and that isn't recorded" {
  with_bank((Bank { ann, acme, budget, own, .. }) => {
    (t1, _, _, _) = four_ends()
    consent(ann, budget, acme, [(own, [:balances])], until: t1)
    expect permitted(acme, budget) == ["1 balances"] and shared_until(budget, own) == t1
    expect ann.client.get("/overview").text_at("items.0.shared.0.shared_until") == "{t1}"
    expect ann.client.get("/history").text_at("items.0.expires_at") == "{t1}"
    expect approvals_of(ann) == ["1 1 balances active until {t1}"]
    records = (admin().get("/events").body, ann.client.get("/history").body)

    kill()
    wait_until(t1)
    start([])
    expect permitted(acme, budget).is_empty()
    expect acme.client.get("/apps/{budget}/permissions/{own}").body
      == `{"account_id":1,"data_types":[]}`
    expect approvals_of(ann) == ["1 1 balances expired until {t1}"]

    overview = ann.client.get("/overview")
    expect overview.json_at("items.0.shared") == "[]"
    expect overview.json_at("items.0.pending.0.waiting_for")
      == `[{"id":2,"name":"Ann","suspended":"expired"}]`
    expect (admin().get("/events").body, ann.client.get("/history").body) == records

    expect ann.client.delete("/consents/{budget}").status() == 204
    expect try_renew(ann, budget, acme).status() == 404
    expect approvals_of(ann).is_empty()
  })
}

test "an end has to be an RFC 3339 time in the future, and is shown in UTC" {
  with_bank((Bank { ann, bo, acme, budget, own, .. }) => {
    for malformed in [
      `"soon"`,
      `""`,
      `1900000000`,
      `"2030-01-01"`,
      `"2030-01-01T00:00:00"`,
      `"2030-02-30T00:00:00Z"`,
      `"9999-12-31T23:59:59-05:00"`,
    ] {
      expect ann.client.post("/consents/{budget}", agreement_until(malformed)).status() == 400
    }

    past = try_consent(ann, budget, acme, [(own, [:balances])], until: Clock.now())
    expect past.status() == 422 and past.text_at("code") == "already_past"
    expect try_consent(bo, budget, acme, [(own, [:balances])], until: Clock.now()).status() == 404
    expect approvals_of(ann).is_empty()

    given = ann.client.post("/consents/{budget}", agreement_until(`"2030-01-01T02:00:00+02:00"`))
    expect given.text_at("approvals.0.expires_at") == "2030-01-01T00:00:00.000Z"
    endless = ann.client.post("/consents/{budget}", agreement_until("null"))
    expect endless.status() == 200 and not endless.contains("expires_at")
  })
}

test "an end is kept to the microsecond, and its offset needs no colon" {
  with_bank((Bank { ann, acme, budget, own, .. }) => {
    body = agreement_until(`"2031-01-01T02:00:00.1234569+0200"`)
    (given, end) = (ann.client.post("/consents/{budget}", body), "2031-01-01T00:00:00.123456Z")
    expect given.status() == 200 and given.text_at("approvals.0.expires_at") == end
    expect approvals_of(ann) == ["1 1 balances active until {end}"]
    expect acme.client.get("/apps/{budget}/permissions/{own}").text_at("shared_until") == end
  })
}

// Ann's own balances, for Acme. `end` is JSON.
fn agreement_until(end: Str) -> Text {
  accounts = `[{"account_id":1,"data_types":["balances"]}]`
  "\{\"provider_id\":4,\"accounts\":{accounts},\"expires_at\":{end}}"
}

test "when a holder leaves before their end, the other's approval is cut back to it" {
  with_bank((Bank { ann, bo, acme, budget, joint, .. }) => {
    (t1, _, _, _) = four_ends()
    given = try_consent(ann, budget, acme, [(joint, [:balances, :transactions])])
    consent(bo, budget, acme, [(joint, [:balances])], until: t1)
    wait(1s)
    scenes.change_holders(joint, leaving: [bo])
    expect shared_until(budget, joint) == t1
    expect approvals_of(ann) == ["1 2 balances active until {t1}", "1 2 transactions holder_left"]
    expect ann.client.get("/consents").text_at("items.0.approvals.0.given_at")
      == given.text_at("approvals.0.given_at")

    renew(ann, budget, acme)
    expect permitted(acme, budget) == ["2 balances"] and shared_until(budget, joint) is none
  })
}

test "only an approval that's cut back gets a history entry" {
  with_bank((Bank { ann, bo, acme, budget, joint, .. }) => {
    (t1, _, _, _) = four_ends()
    cy = scenes.enroll("Cy", :customer)
    scenes.change_holders(joint, joining: [cy])
    consent(ann, budget, acme, [(joint, [:balances])])
    for holder in [bo, cy] {
      consent(holder, budget, acme, [(joint, [:balances])], until: t1)
    }

    scenes.change_holders(joint, leaving: [bo])

    history = ann.client.get("/history")
    expect ["outcome", "cause", "expires_at"].map(field => history.text_at("items.0.{field}"))
      == ["shortened", "holders_changed", "{t1}"]
    expect cy.client.get("/history").int_at("items.size") == 1
  })
}

test "when a holder leaves after their end, sharing doesn't start again" {
  with_bank((Bank { ann, bo, acme, budget, joint, .. }) => {
    (t1, _, _, _) = four_ends()
    consent(ann, budget, acme, [(joint, [:balances])])
    consent(bo, budget, acme, [(joint, [:balances])], until: t1)
    wait_until(t1)
    scenes.change_holders(joint, leaving: [bo])
    expect permitted(acme, budget).is_empty() and approvals_of(ann) == ["1 2 balances holder_left"]
    expect try_renew(ann, budget, acme).status() == 404
  })
}

test "a merger doesn't share a joint account for longer than the absorbed app would have" {
  with_bank((Bank { ann, bo, acme, budget, joint, .. }) => {
    (t1, t2, t3, _) = four_ends()
    saver = scenes.add_app(acme, "Saver", [:balances])
    consent(ann, budget, acme, [(joint, [:balances])], until: t1)
    consent(ann, saver, acme, [(joint, [:balances])], until: t3)
    consent(bo, budget, acme, [(joint, [:balances])], until: t2)

    is_late = each(false, true)
    if is_late { wait_until(t1) }
    scenes.merge(budget, saver)
    expect approvals_of(ann) == ["2 2 balances active until {t3}"]
    if is_late {
      expect approvals_of(bo) == ["2 2 balances app_merged until {t2}"]
      expect permitted(acme, saver).is_empty()
    } else {
      expect approvals_of(bo) == ["2 2 balances active until {t1}"]
      expect shared_until(saver, joint) == t1
    }
  })
}

test "a permission has the earliest end among its data types" {
  with_bank((Bank { ann, acme, budget, own, .. }) => {
    (t1, _, t3, _) = four_ends()
    saver = scenes.add_app(acme, "Saver", [:balances, :transactions])
    consent(ann, budget, acme, [(own, [:transactions])], until: t1)
    consent(ann, saver, acme, [(own, [:balances])], until: t3)
    scenes.merge(budget, saver)
    expect permitted(acme, saver) == ["1 balances", "1 transactions"]
    expect shared_until(saver, own) == t1

    wait_until(t1)
    expect permitted(acme, saver) == ["1 balances"] and shared_until(saver, own) == t3
  })
}

test "each joint holder has their own end, and renews only their own approval" {
  with_bank((Bank { ann, bo, acme, budget, joint, .. }) => {
    (t1, t2, t3, _) = four_ends()
    consent(ann, budget, acme, [(joint, [:balances])], until: t2)
    consent(bo, budget, acme, [(joint, [:balances])], until: t1)
    expect shared_until(budget, joint) == t1
    overview = bo.client.get("/overview")
    expect overview.text_at("items.0.shared.0.approved_by.0.expires_at") == "{t2}"
    expect overview.text_at("items.0.shared.0.approved_by.1.expires_at") == "{t1}"

    wait_until(t1)
    expect permitted(acme, budget).is_empty()
    expect approvals_of(ann) == ["1 2 balances active until {t2}"]

    renew(ann, budget, acme, until: t3)
    expect permitted(acme, budget).is_empty()
    expect approvals_of(bo) == ["1 2 balances expired until {t1}"]

    renew(bo, budget, acme, until: t2)
    expect shared_until(budget, joint) == t2
    events = admin().get("/events")
    for at, id in [bo.id, ann.id] {
      expect events.int_at("items.{at}.actor_id") == id
      expect events.json_at("items.{at}.details") == `{"kind":"consent_renewed","app_id":1}`
    }
  })
}

test "a sale suspends expired approvals, and a renewal doesn't bring them back" {
  with_bank((Bank { ann, acme, zeta, budget, own, .. }) => {
    (t1, t2, t3, _) = four_ends()
    savings = scenes.open_account("1003", [ann])
    consent(ann, budget, acme, [(own, [:balances]), (savings, [:balances])], until: t1)
    wait_until(t1)
    scenes.sell(budget, acme, zeta)
    expect approvals_of(ann)
      == ["1 1 balances app_sold until {t1}", "1 3 balances app_sold until {t1}"]

    stale = try_renew(ann, budget, acme)
    expect stale.status() == 409 and stale.text_at("code") == "not_the_owner"
    expect try_renew(ann, budget, zeta).status() == 404

    consent(ann, budget, zeta, [(own, [:balances])], until: t2)
    renew(ann, budget, zeta, until: t3)
    expect shared_until(budget, own) == t3
    expect approvals_of(ann)
      == ["1 1 balances active until {t3}", "1 3 balances app_sold until {t1}"]
    for outsider in [zeta, scenes.enroll("clerk", :staff)] {
      expect try_renew(outsider, budget, zeta).status() == 403
    }
  })
}

test "a renewal may bring an end forward, but not into the past" {
  with_bank((Bank { ann, acme, budget, own, .. }) => {
    (t1, _, _, _) = four_ends()
    consent(ann, budget, acme, [(own, [:balances])])
    malformed = `{"provider_id":4,"expires_at":"soon"}`
    expect ann.client.post("/consents/{budget}/renewal", malformed).status() == 400
    expect try_renew(ann, budget, acme, until: Clock.now()).text_at("code") == "already_past"
    expect try_renew(ann, 99, acme, until: t1).status() == 404
    expect shared_until(budget, own) is none

    renew(ann, budget, acme, until: t1)
    expect shared_until(budget, own) == t1
  })
}

test "a consent that's repeated after its end gets its first reply, and shares nothing" {
  with_bank((Bank { ann, acme, budget, own, .. }) => {
    (t1, _, _, _) = four_ends()
    first = try_consent(ann.with_key("k"), budget, acme, [(own, [:balances])], until: t1)
    wait_until(t1)
    again = try_consent(ann.with_key("k"), budget, acme, [(own, [:balances])], until: t1)
    expect again.status() == 200 and again.body == first.body
    expect again.text_at("approvals.0.status") == "active"
    expect approvals_of(ann) == ["1 1 balances expired until {t1}"]
    expect permitted(acme, budget).is_empty()

    afresh = try_consent(ann, budget, acme, [(own, [:balances])], until: t1)
    expect afresh.status() == 422 and afresh.text_at("code") == "already_past"
  })
}

test "a repeated renewal doesn't undo a later one, and adds no event" {
  with_bank((Bank { ann, acme, budget, own, .. }) => {
    (later, sooner) = (time.parse("2032-01-01T00:00:00Z"), time.parse("2031-01-01T00:00:00Z"))
    consent(ann, budget, acme, [(own, [:balances])])
    renew(ann.with_key("k"), budget, acme, until: later)
    renew(ann, budget, acme, until: sooner)
    events = admin().get("/events").body

    renew(ann.with_key("k"), budget, acme, until: later)
    expect admin().get("/events").body == events
    expect approvals_of(ann) == ["1 1 balances active until 2031-01-01T00:00:00.000Z"]
  })
}

test "a merger replaces an expired approval, even with one that arrives suspended" {
  with_bank((Bank { ann, acme, zeta, own, .. }) => {
    (t1, _, _, _) = four_ends()
    saver = scenes.add_app(acme, "Saver", [:balances])
    budget = scenes.add_app(zeta, "Budget", [:balances])
    consent(ann, saver, acme, [(own, [:balances])], until: t1)
    consent(ann, budget, zeta, [(own, [:balances])], until: t1)
    wait_until(t1)
    scenes.merge(budget, saver)
    expect approvals_of(ann) == ["{saver} 1 balances app_merged until {t1}"]
    expect ann.client.get("/consents").int_at("items.0.approvals.0.provider_id") == zeta.id
    expect try_renew(ann, saver, acme).status() == 404
    expect permitted(acme, saver).is_empty()
  })
}

test "a term caps each new end and is the default one, but leaves an old approval alone" {
  old_rows: Sql = """
    insert into party (name, role) values ('Bo', 'customer'), ('Acme', 'provider');
    insert into app (provider_id, name, data_types) values (3, 'Budget', '\{balances}');
    insert into account (number) values ('1001');
    insert into holder values (1, 2);
    insert into approval values (1, 1, 'balances', 2, 3, 'active', now() - interval '1 year')
    """
  old_steps = scenes.migrations_before("alter table approval add expires_at")
  test_db.run(main.main, old_steps, settings: ["CONSENT_TERM=1h"], inserts: [old_rows], () => {
    (bo, acme, budget) = (scenes.sign_in(2, "Bo"), scenes.sign_in(3, "Acme"), 1)
    expect shared_until(budget, 1) is none

    ann = scenes.enroll("Ann", :customer)
    chosen: List<(Int, List<DataType>)> = [(scenes.open_account("1002", [ann]), [:balances])]
    expect ann.client.post("/consents/{budget}", agreement_until(`"soon"`)).status() == 400
    for (ahead, code) in [(-1m, "already_past"), (2h, "too_long")] {
      until = Clock.now() + ahead
      for reply in [
        try_consent(ann, budget, acme, chosen, until),
        try_renew(bo, budget, acme, until),
      ] {
        expect reply.status() == 422 and reply.text_at("code") == code
      }
    }

    expect approvals_of(ann).is_empty() and approvals_of(bo) == ["1 1 balances active"]

    consent(ann, budget, acme, chosen)
    renew(bo, budget, acme)
    for customer in [ann, bo] {
      consents = customer.client.get("/consents")
      expect consents.is_time_near("items.0.approvals.0.given_at", 0s)
      expect time.parse(consents.text_at("items.0.approvals.0.given_at")) is some(given_at)
        and consents.text_at("items.0.approvals.0.expires_at") == "{given_at + 1h}"
    }

    stored = approvals_of(ann)
    start(["CONSENT_TERM=1s"])
    wait(2s)
    expect approvals_of(ann) == stored

    start(["CONSENT_TERM="])  // An empty setting isn't set.
    renew(bo, budget, acme)
    expect shared_until(budget, 1) is none
  })
}

test "an end may be anything from just after now to the very end of the term" {
  (now, term) = (Moment.epoch(), Term.at_most(1h))
  for end in [now + 1us, now + 1h] { expect period_for(end, now, term).expires_at == end }
  for end in [now, now + 1h + 1us] {
    expect period_for(end, now, term) fails error.Error { status: 422, .. }
  }
}

test "the server refuses to start with a zero or malformed term" {
  test_db.run(main.main, database.Migrations.steps, autostart: false, () => {
    since = checkpoint()
    start(["CONSENT_TERM={each("0", "0d", "-1h", "180", "soon")}"])
    expect since.exit_codes() == [2] and since.was_logged("CONSENT_TERM")
  })
}
