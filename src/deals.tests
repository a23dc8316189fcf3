import keys
import server/scenarios
import ./scenes {
  Bank, approvals_of, consent, merge, permitted, sell, try_consent, try_merge, try_sell, with_bank,
}

with scenarios
with Keys, keys.KeyChecks = scenes.server_keys()

test "a buyer gets nothing until each holder agrees again, and the seller loses the app" {
  with_bank((Bank { ann, bo, acme, zeta, budget, own, joint }) => {
    consent(ann, budget, acme, [(own, [:balances]), (joint, [:balances])])
    consent(bo, budget, acme, [(joint, [:balances])])
    sell(budget, acme, zeta)
    expect permitted(zeta, budget).is_empty()
    expect acme.client.get("/apps/{budget}/permissions").status() == 403
    expect approvals_of(ann) == ["1 1 balances app_sold", "1 2 balances app_sold"]

    overview = ann.client.get("/overview")
    expect overview.json_at("items.0.shared") == "[]"
    expect overview.text_at("items.0.pending.0.company.name") == "Zeta"
    expect overview.text_at("items.0.pending.0.waiting_for.0.suspended") == "app_sold"

    consent(ann, budget, zeta, [(joint, [:balances])])
    expect permitted(zeta, budget).is_empty()
    consent(bo, budget, zeta, [(joint, [:balances])])
    expect permitted(zeta, budget) == ["2 balances"]
  })
}

test "a consent that was meant for the seller doesn't go to the buyer" {
  with_bank((Bank { ann, acme, zeta, budget, own, .. }) => {
    sell(budget, acme, zeta)
    expect try_consent(ann, budget, acme, [(own, [:balances])]).text_at("code") == "not_the_owner"
    expect permitted(zeta, budget).is_empty()
  })
}

test "selling an app back doesn't restore its consents, and other apps keep theirs" {
  with_bank((Bank { ann, acme, zeta, budget, own, .. }) => {
    tax = scenes.add_app(acme, "Tax", [:balances])
    for app in [budget, tax] { consent(ann, app, acme, [(own, [:balances])]) }
    sell(budget, acme, zeta)
    sell(budget, zeta, acme)
    expect permitted(acme, budget).is_empty() and permitted(acme, tax) == ["1 balances"]
  })
}

test "only staff record a sale, from the owner to another provider" {
  with_bank((Bank { ann, acme, zeta, budget, own, .. }) => {
    consent(ann, budget, acme, [(own, [:balances])])
    body = "\{\"seller_id\":{acme.id},\"buyer_id\":{zeta.id}}"
    expect acme.client.post("/apps/{budget}/sale", body).status() == 403
    expect try_sell(budget, zeta, acme).status() == 409
    expect try_sell(budget, acme, acme).status() == 400
    expect try_sell(budget, acme, ann).status() == 422
    expect try_sell(99, acme, zeta).status() == 404
    expect permitted(acme, budget) == ["1 balances"]
  })
}

test "a merger combines pairings, and doesn't cross accounts with data types" {
  with_bank((Bank { ann, acme, budget, own, .. }) => {
    savings = scenes.open_account("1003", [ann])
    tax = scenes.add_app(acme, "Tax", [:transactions, :statements])
    consent(ann, budget, acme, [(own, [:balances])])
    consent(ann, tax, acme, [(savings, [:transactions, :statements])])
    merge(tax, budget)
    expect permitted(acme, budget) == ["1 balances", "3 transactions"]
    expect permitted(acme, tax).is_empty()
    expect approvals_of(ann) == ["1 1 balances active", "1 3 transactions active"]
  })
}

test "joint holders who each approved a different app haven't approved the merged one" {
  with_bank((Bank { ann, bo, acme, budget, joint, .. }) => {
    tax = scenes.add_app(acme, "Tax", [:balances, :transactions])
    consent(ann, budget, acme, [(joint, [:balances])])
    consent(ann, tax, acme, [(joint, [:transactions])])
    consent(bo, tax, acme, [(joint, [:balances, :transactions])])
    merge(tax, budget)
    expect permitted(acme, budget) == ["2 transactions"]
    expect approvals_of(bo) == ["1 2 balances app_merged", "1 2 transactions active"]

    consent(bo, budget, acme, [(joint, [:balances, :transactions])])
    expect permitted(acme, budget) == ["2 balances", "2 transactions"]
  })
}

test "a merger into another company's app suspends what it would gain, and keeps what it had" {
  with_bank((Bank { ann, acme, zeta, budget, own, .. }) => {
    tax = scenes.add_app(zeta, "Tax", [:balances, :transactions])
    consent(ann, budget, acme, [(own, [:balances, :transactions])])
    consent(ann, tax, zeta, [(own, [:balances])])
    merge(budget, tax)
    expect permitted(zeta, tax) == ["1 balances"]
    expect approvals_of(ann) == ["2 1 balances active", "2 1 transactions app_merged"]
  })
}

test "a merger doesn't revive what a sale suspended" {
  with_bank((Bank { ann, acme, zeta, budget, own, .. }) => {
    tax = scenes.add_app(acme, "Tax", [:balances])
    consent(ann, budget, acme, [(own, [:balances])])
    sell(budget, acme, zeta)
    sell(budget, zeta, acme)
    merge(budget, tax)
    expect permitted(acme, tax).is_empty()
  })
}

test "a merger shares what its owner was reading, even through an app that was withdrawn from" {
  with_bank((Bank { ann, acme, budget, own, .. }) => {
    saver = scenes.add_app(acme, "Saver", [:balances])
    for app in [budget, saver] { consent(ann, app, acme, [(own, [:balances])]) }
    expect ann.client.delete("/consents/{saver}").status() == 204
    merge(budget, saver)
    expect permitted(acme, saver) == ["1 balances"]
  })
}

test "a merged app takes no more changes, and a withdrawal from it isn't reported as done" {
  with_bank((Bank { ann, acme, budget, own, .. }) => {
    tax = scenes.add_app(acme, "Tax", [:balances])
    consent(ann, tax, acme, [(own, [:balances])])
    expect acme.client.post("/apps/{tax}/merger", `{"into_app_id":1}`).status() == 403
    expect try_merge(tax, tax).status() == 400 and try_merge(tax, 99).status() == 404

    merge(tax, budget)
    expect try_merge(tax, budget).status() == 409 and try_merge(budget, tax).status() == 409
    expect try_consent(ann, tax, acme, [(own, [:balances])]).status() == 409
    expect ann.client.delete("/consents/{tax}").text_at("code") == "app_merged"
  })
}
