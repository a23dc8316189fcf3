// Changes that meet each other, or a failure.
import keys
import tasks
import server/db
import server/scenarios { kill, start }
import server/test_db
import ./scenes { Bank, admin, approvals_of, consent, permitted, try_consent, with_bank }

with scenarios
with Keys, keys.KeyChecks = scenes.server_keys()

test "a consent that races a sale never reaches the buyer" {
  with_bank((Bank { ann, acme, zeta, budget, own, .. }) => {
    (consented, _) = simulate(
      only: [],
      () => tasks.all(
        () => try_consent(ann, budget, acme, [(own, [:balances])]).status(),
        () => scenes.sell(budget, acme, zeta),
      ),
    )
    expect permitted(zeta, budget).is_empty()
    if consented == 200 {
      expect approvals_of(ann) == ["1 1 balances app_sold"]
    } else {
      expect consented == 409 and approvals_of(ann).is_empty()
    }
  })
}

test "a withdrawal that races a merger either stops the sharing or says that it didn't" {
  with_bank((Bank { ann, acme, budget, own, .. }) => {
    tax = scenes.add_app(acme, "Tax", [:balances])
    consent(ann, tax, acme, [(own, [:balances])])
    head_start = each(0s, 10ms, 30ms, 100ms)  // A merger has more locks to take.
    (withdrew, _) = simulate(
      only: [],
      () => tasks.all(
        () => {
          _ = tasks.sleep(head_start)
          ann.client.delete("/consents/{tax}").status()
        },
        () => scenes.merge(tax, budget),
      ),
    )
    if withdrew == 204 {
      expect permitted(acme, budget).is_empty()
    } else {
      expect withdrew == 409 and permitted(acme, budget) == ["1 balances"]
    }
  })
}

test "a withdrawal that races its customer's own consent ends all of that or none" {
  with_bank((Bank { ann, acme, budget, own, joint, .. }) => {
    consent(ann, budget, acme, [(joint, [:balances])])
    _ = simulate(
      only: [],
      () => tasks.all(
        () => consent(ann, budget, acme, [(own, [:balances]), (joint, [:balances])]),
        () => {
          expect ann.client.delete("/consents/{budget}").status() == 204
        },
      ),
    )
    newest = admin().get("/events").text_at("items.0.details.kind")
    expect approvals_of(ann).size == if newest == "consent_given" { 2 } else { 0 }
  })
}

test "two holders who hadn't approved leave at once, and sharing doesn't start" {
  with_bank((Bank { ann, bo, acme, budget, joint, .. }) => {
    cy = scenes.enroll("Cy", :customer)
    scenes.change_holders(joint, joining: [cy])
    consent(ann, budget, acme, [(joint, [:balances])])
    _ = simulate(
      only: [],
      () => tasks.all(
        () => scenes.change_holders(joint, leaving: [bo]),
        () => scenes.change_holders(joint, leaving: [cy]),
      ),
    )
    expect approvals_of(ann) == ["1 2 balances holder_left"]
  })
}

test "when two apps are merged into each other at once, one survives with both consents" {
  with_bank((Bank { ann, acme, budget, own, .. }) => {
    tax = scenes.add_app(acme, "Tax", [:balances, :transactions])
    consent(ann, budget, acme, [(own, [:balances])])
    consent(ann, tax, acme, [(own, [:transactions])])
    statuses = simulate(
      only: [],
      () => tasks.all(
        () => scenes.try_merge(tax, budget).status(),
        () => scenes.try_merge(budget, tax).status(),
      ),
    )
    expect statuses == (200, 409) or statuses == (409, 200)
    survivor = if statuses.0 == 200 { budget } else { tax }
    expect permitted(acme, survivor) == ["1 balances", "1 transactions"]
  })
}

test "a sale is saved whole or not at all, whatever fails, and its retry is recorded once" {
  set_time_limit(10m)
  with_bank((Bank { ann, acme, zeta, budget, own, .. }) => {
    consent(ann, budget, acme, [(own, [:balances])])
    clerk = admin().with_header("idempotency-key", "sale")
    body = "\{\"seller_id\":{acme.id},\"buyer_id\":{zeta.id}}"
    _ = simulate(() => clerk.post("/apps/{budget}/sale", body))
    kill()
    start([])

    is_sold = admin().get("/apps/{budget}").int_at("provider_id") == zeta.id
    expect approvals_of(ann)
      == [if is_sold { "1 1 balances app_sold" } else { "1 1 balances active" }]
    expect clerk.post("/apps/{budget}/sale", body).status() == 200
    expect ann.client.get("/history").int_at("items.size") == 2
  })
}

test "a renewal that races a sale or a withdrawal doesn't undo it" {
  with_bank((Bank { ann, acme, zeta, budget, own, .. }) => {
    consent(ann, budget, acme, [(own, [:balances])])
    is_sale = each(true, false)
    (renewed, _) = simulate(
      only: [],
      () => tasks.all(
        () => scenes.try_renew(ann, budget, acme).status(),
        () => if is_sale {
          scenes.try_sell(budget, acme, zeta)
        } else {
          ann.client.delete("/consents/{budget}")
        },
      ),
    )
    if is_sale {
      expect renewed is 204 | 409 and approvals_of(ann) == ["1 1 balances app_sold"]
    } else {
      expect renewed is 204 | 404 and approvals_of(ann).is_empty()
    }
  })
}

test "a renewal that races a holder's leaving either comes first or says that it renewed nothing" {
  with_bank((Bank { ann, bo, acme, budget, joint, .. }) => {
    consent(ann, budget, acme, [(joint, [:balances])])
    end = Clock.now() + 1h
    (renewed, _) = simulate(
      only: [],
      () => tasks.all(
        () => scenes.try_renew(ann, budget, acme, until: end).status(),
        () => scenes.change_holders(joint, leaving: [bo]),
      ),
    )
    if renewed == 204 {
      expect approvals_of(ann) == ["1 2 balances holder_left until {end}"]
    } else {
      expect renewed == 404 and approvals_of(ann) == ["1 2 balances holder_left"]
    }
  })
}

test "a late retry of a consent doesn't undo its withdrawal" {
  with_bank((Bank { ann, acme, budget, own, .. }) => {
    retrying = ann.with_key("k")
    consent(retrying, budget, acme, [(own, [:balances])])
    _ = ann.client.delete("/consents/{budget}")
    consent(retrying, budget, acme, [(own, [:balances])])
    expect permitted(acme, budget).is_empty()
  })
}

test "the database refuses to leave an approval with a new owner, or without its holder" {
  with_bank((Bank { ann, acme, zeta, budget, own, .. }) => {
    consent(ann, budget, acme, [(own, [:balances])])
    with db.Pool = db.new_pool(), db.Db = test_db.of_scene() {
      expect db.execute(db.unchecked("update app set provider_id = {zeta.id}")) fails error.Error {
        status: 409,
        ..,
      }

      expect db.execute(
        db.unchecked("delete from holder where account_id = {own}")
      ) fails error.Error { status: 409, .. }
    }
  })
}

test "the database refuses to narrow or end an app that would keep an approval" {
  with_bank((Bank { ann, acme, budget, own, .. }) => {
    consent(ann, budget, acme, [(own, [:balances])])
    with db.Pool = db.new_pool(), db.Db = test_db.of_scene() {
      for change in [
        "data_types = '\{transactions}'",
        "state = 'retired'",
        "state = 'merged', merged_into = id",
      ] {
        expect db.execute(db.unchecked("update app set {change}")) fails error.Error {
          status: 500,
          ..,
        }
      }

      expect db.execute(db.unchecked("update app set data_types = '\{balances}'")) == 1
    }

    expect permitted(acme, budget) == ["1 balances"]
  })
}

type HolderCount = Int where 0 <= it <= 2 * holders_per_batch

test "a batch only has too many holders if it's a single account" (counts: List<HolderCount>) {
  accounts =
    List.filled_by(counts.size, at => Counted { id: AccountId(at), holder_count: counts[at] })
  for batch in in_batches(accounts) {
    expect batch.size == 1 or batch.sum(id => Int(counts[id.value])) <= holders_per_batch
  }
}
