import keys
import server/scenarios
import ./scenes { Bank, approvals_of, consent, permitted, sell, try_consent, try_sell, with_bank }

with scenarios
with Keys, keys.KeyChecks = scenes.server_keys()

test "a buyer gets nothing until each holder agrees again, and the seller loses the app" {
  with_bank((Bank { ann, bo, acme, zeta, budget, own, joint }) => {
    consent(ann, budget, acme, [(own, [:balances]), (joint, [:balances])])
    consent(bo, budget, acme, [(joint, [:balances])])
    sell(budget, acme, zeta)
    expect permitted(zeta, budget).is_empty()
    expect acme.client.get("/apps/{budget}/permissions").status() == 403
    expect approvals_of(ann) == ["1 1 balances app_sold", "1 2 balances app_sold"]

    overview = ann.client.get("/overview")
    expect overview.json_at("items.0.shared") == "[]"
    expect overview.text_at("items.0.pending.0.company.name") == "Zeta"
    expect overview.text_at("items.0.pending.0.waiting_for.0.suspended") == "app_sold"

    consent(ann, budget, zeta, [(joint, [:balances])])
    expect permitted(zeta, budget).is_empty()
    consent(bo, budget, zeta, [(joint, [:balances])])
    expect permitted(zeta, budget) == ["2 balances"]
  })
}

test "a consent that was meant for the seller doesn't go to the buyer" {
  with_bank((Bank { ann, acme, zeta, budget, own, .. }) => {
    sell(budget, acme, zeta)
    expect try_consent(ann, budget, acme, [(own, [:balances])]).text_at("code") == "not_the_owner"
    expect permitted(zeta, budget).is_empty()
  })
}

test "selling an app back doesn't restore its consents, and other apps keep theirs" {
  with_bank((Bank { ann, acme, zeta, budget, own, .. }) => {
    tax = scenes.add_app(acme, "Tax", [:balances])
    for app in [budget, tax] { consent(ann, app, acme, [(own, [:balances])]) }
    sell(budget, acme, zeta)
    sell(budget, zeta, acme)
    expect permitted(acme, budget).is_empty() and permitted(acme, tax) == ["1 balances"]
  })
}

test "only staff record a sale, from the owner to another provider" {
  with_bank((Bank { ann, acme, zeta, budget, own, .. }) => {
    consent(ann, budget, acme, [(own, [:balances])])
    body = "\{\"seller_id\":{acme.id},\"buyer_id\":{zeta.id}}"
    expect acme.client.post("/apps/{budget}/sale", body).status() == 403
    expect try_sell(budget, zeta, acme).status() == 409
    expect try_sell(budget, acme, acme).status() == 400
    expect try_sell(budget, acme, ann).status() == 422
    expect try_sell(99, acme, zeta).status() == 404
    expect permitted(acme, budget) == ["1 balances"]
  })
}
