import keys
import server/scenarios
import ./scenes { Bank, approvals_of, consent, try_consent, with_bank }

with scenarios
with Keys, keys.KeyChecks = scenes.server_keys()

test "a consent has its own data types for each account" {
  with_bank((Bank { ann, bo, acme, budget, own, joint, .. }) => {
    consent(ann, budget, acme, [(own, [:balances]), (joint, [:transactions])])
    expect approvals_of(ann) == ["1 1 balances active", "1 2 transactions active"]
    expect approvals_of(bo).is_empty()

    consent(ann, budget, acme, [(own, [:transactions])])
    expect approvals_of(ann) == ["1 1 transactions active", "1 2 transactions active"]
  })
}

test "a customer withdraws one account, or all of them, and only their own approvals" {
  with_bank((Bank { ann, bo, acme, budget, own, joint, .. }) => {
    consent(ann, budget, acme, [(own, [:balances]), (joint, [:balances])])
    consent(bo, budget, acme, [(joint, [:balances])])

    expect bo.client.delete("/consents/{budget}/accounts/{own}").status() == 404
    expect ann.client.delete("/consents/{budget}/accounts/{joint}").status() == 204
    expect approvals_of(ann) == ["1 1 balances active"]

    expect ann.client.delete("/consents/{budget}").status() == 204
    expect approvals_of(ann).is_empty() and approvals_of(bo) == ["1 2 balances active"]
  })
}

test "a consent that's refused saves none of its accounts" {
  with_bank((Bank { ann, bo, acme, zeta, budget, own, joint }) => {
    anothers = try_consent(bo, budget, acme, [(joint, [:balances]), (own, [:balances])])
    expect anothers.status() == 404
    expect try_consent(bo, budget, acme, [(99, [:balances])]).body == anothers.body
    expect try_consent(ann, 99, acme, [(own, [:balances])]).status() == 404
    expect try_consent(ann, budget, zeta, [(own, [:balances])]).status() == 409
    expect try_consent(ann, budget, acme, [(own, [:balances]), (joint, [:details])]).status() == 422
    expect try_consent(ann, budget, acme, [(own, [:balances]), (own, [:balances])]).status() == 400
    expect try_consent(ann, budget, acme, [(own, [])]).status() == 400
    expect try_consent(ann, budget, acme, []).status() == 400
    expect approvals_of(ann).is_empty() and approvals_of(bo).is_empty()
  })
}

test "a refusal doesn't say whether someone else's account exists" {
  with_bank((Bank { ann, bo, acme, budget, joint, .. }) => {
    for id in [scenes.open_account("1003", [ann]), 99] {
      expect try_consent(bo, budget, acme, [(joint, [:details]), (id, [:balances])]).status() == 404
    }
  })
}

test "staff and providers can't give consent" {
  with_bank(bank => {
    for actor in [scenes.enroll("clerk", :staff), bank.acme] {
      expect try_consent(actor, bank.budget, bank.acme, [(bank.own, [:balances])]).status() == 403
    }
  })
}

test "a customer who is over their quota of writes can still withdraw" {
  set_time_limit(2m)
  with_bank((Bank { ann, bo, acme, budget, own, joint, .. }) => {
    consent(ann, budget, acme, [(own, [:balances])])
    for _ in 1..1000 { expect try_consent(ann, budget, acme, []).status() == 400 }
    expect try_consent(ann, budget, acme, [(joint, [:balances])]).status() == 429
    expect scenes.try_renew(ann, budget, acme).status() == 429
    expect ann.client.delete("/consents/{budget}").status() == 204
    consent(bo, budget, acme, [(joint, [:balances])])
  })
}
