// Rule 7 of NOTES.md. Each test plays a scene in two worlds that differ in a secret. The outsiders
// then try every route, including any that's added later, and have to be sent the same bytes.
import keys
import server/scenarios { anonymous }
import server/two_worlds
import ./scenes {
  Bank, change_holders, consent, enroll, new_bank, open_account, try_consent, with_server,
}

with scenarios
with Keys, keys.KeyChecks = scenes.server_keys()

test "a joint holder, a former holder and another company learn nothing of someone's own accounts" {
  set_time_limit(10m)
  two_worlds.run(with_server, worlds => {
    Bank { ann, bo, acme, zeta, budget, own, joint } = new_bank()
    (former, newcomer) = (enroll("Cy", :customer), enroll("Di", :customer))
    (savings, closed) = (open_account("1003", [ann, former]), open_account("1004", [ann]))
    consent(ann, budget, acme, [joint, savings, closed].map(id => (id, [:balances])))
    consent(bo, budget, acme, [(joint, [:balances])])
    consent(former, budget, acme, [(savings, [:balances])])
    change_holders(savings, leaving: [former])

    outsiders = [bo.client, former.client, zeta.client, anonymous()]
    _ = worlds.secretly(owner: ann.client, outsiders, () => {
      consent(ann, budget, acme, [(own, [:balances, :transactions])])
      change_holders(own, joining: [newcomer])
      change_holders(closed, leaving: [ann])
      _ = open_account("1005", [ann])
      ann.client.delete("/consents/{budget}/accounts/{savings}")
    })

    // The first of these mustn't be numbered by what came before it. The rest name Ann's accounts,
    // one of which is only in the first world, beside a choice that's refused for another reason.
    consent(bo, budget, acme, [(joint, [:balances, :transactions])])
    for id in [own, savings, closed, closed + 1] {
      _ = try_consent(bo, budget, acme, [(joint, [:details]), (id, [:balances])])
    }

    worlds.also_get(["/history?limit=1", "/consents?limit=1", "/overview?limit=1"])
  })
}

test "a provider learns nothing of approvals that don't let it read" {
  set_time_limit(10m)
  two_worlds.run(with_server, worlds => {
    Bank { ann, bo, acme, zeta, budget, own, joint } = new_bank()
    (bought, rival) =
      (scenes.add_app(zeta, "Tax", [:balances]), scenes.add_app(zeta, "Pay", [:balances]))
    (left, joined) = (open_account("1003", [ann, bo]), open_account("1004", [ann]))
    (withdrawn, last) = (open_account("1005", [ann]), open_account("1006", [ann, bo]))
    for holder in [ann, bo] { consent(holder, budget, acme, [(joint, [:balances])]) }

    _ = worlds.secretly(owner: ann.client, outsiders: [acme.client], () => {
      // Ann approves these alone, and Bo approves something else on the last.
      consent(ann, budget, acme, [(joint, [:balances, :transactions]), (last, [:balances])])
      consent(bo, budget, acme, [(last, [:transactions])])

      consent(ann, budget, acme, [left, joined, withdrawn].map(id => (id, [:balances])))
      change_holders(left, leaving: [bo])
      change_holders(joined, joining: [bo])
      _ = ann.client.delete("/consents/{budget}/accounts/{withdrawn}")

      consent(ann, bought, zeta, [(own, [:balances])])
      try_consent(ann, rival, zeta, [(own, [:balances])])
    })

    scenes.sell(bought, zeta, acme)
    worlds.also_get(["/apps/{budget}/permissions?limit=1"])
  })
}

test "a provider learns neither the number nor the holders of an account that it may read" {
  set_time_limit(10m)
  two_worlds.run(with_server, worlds => {
    Bank { ann, bo, acme, budget, joint, .. } = new_bank()
    _ = worlds.secretly_either(
      owner: ann.client,
      outsiders: [acme.client],
      () => share_new_account("1003", [ann], budget, acme),
      () => share_new_account("2004", [ann, bo], budget, acme),
    )
    expect scenes.permitted(acme, budget) == ["{joint + 1} balances"]
  })
}

fn share_new_account(
  number: Str,
  holders: [scenes.Actor],
  app: Int,
  owner: scenes.Actor,
) -> scenarios.Reply {
  account = open_account(number, holders)
  for holder in holders { consent(holder, app, owner, [(account, [:balances])]) }
  scenes.admin().get("/accounts/{account}")
}

test "a provider learns no end but the one at which it has to stop reading" {
  set_time_limit(10m)
  two_worlds.run(with_server, worlds => {
    Bank { ann, bo, acme, budget, own, joint, .. } = new_bank()
    hour = Clock.now().round_down(1h)
    consent(ann, budget, acme, [(joint, [:balances])])
    consent(bo, budget, acme, [(joint, [:balances])], until: hour + 48h)
    pending = open_account("1003", [ann, bo])

    _ = worlds.secretly(owner: ann.client, outsiders: [acme.client], () => {
      consent(ann, budget, acme, [(own, [:balances])], until: hour + 5m)
      consent(ann, budget, acme, [(pending, [:balances])], until: hour + 24h)
      try_consent(ann, budget, acme, [(joint, [:balances, :transactions])], until: hour + 72h)
    })

    scenarios.wait(5m)
    worlds.also_get(["/apps/{budget}/permissions?limit=1"])
    worlds.also_get(
      [1h, 25h, 49h, 73h].map(ahead => "/apps/{budget}/expiring?before={hour + ahead}&limit=1")
    )
  })
}
