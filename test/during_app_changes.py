#!/usr/bin/env python3
"""Checks what still works while a change to a whole app is under way. To keep one under way for as
long as a check needs, psql holds the lock of an account that it has to change."""
import time
from concurrent.futures import ThreadPoolExecutor, wait
from itertools import combinations

from harness import (
    ADMIN, DATA_TYPES, LARGE, add_accounts, add_app, agreement, call, changes_to, count_waiting,
    enroll, newest_events, succeed, two_servers, under_way,
)

LOCK_TIMEOUT = 0.5


def add_approved_app(token, provider, accounts, holder_token):
    """Adds an app that the holder has approved on all of these accounts."""
    app = add_app(token)
    succeed(holder_token, "POST", f"/consents/{app}", agreement(provider, accounts))
    return app


def check_idle_narrowing():
    """A provider can't hold a withdrawal off by dropping a data type that nobody approved."""
    (ann, ann_token), (acme, acme_token) = enroll("Ann", "customer"), enroll("Acme", "provider")
    first, last = add_accounts(2, ann)
    app = add_app(acme_token, DATA_TYPES + ["details"])
    succeed(ann_token, "POST", f"/consents/{app}", agreement(acme, [first, last]))
    with under_way([last], acme_token, "PATCH", f"/apps/{app}", {"data_types": DATA_TYPES}):
        status, _ = call(ann_token, "DELETE", f"/consents/{app}/accounts/{first}")
        assert status == 204, status


def check_what_providers_lock():
    """Whatever a provider does to its app, it only locks accounts on which that ends an approval.
    It can't put those back, so it can't keep any account busy for long."""
    (ann, ann_token), (acme, acme_token) = enroll("Ann", "customer"), enroll("Acme", "provider")
    asked_for = ["details", "balances", "transactions"]
    subsets = [set(chosen) for size in range(4) for chosen in combinations(asked_for, size)]
    approved = dict(zip(add_accounts(len(subsets), ann), subsets))
    choices = [{"account_id": id, "data_types": list(types)} for id, types in approved.items() if types]

    for kept in subsets:
        app = add_app(acme_token, asked_for)
        succeed(ann_token, "POST", f"/consents/{app}", {"provider_id": acme, "accounts": choices})
        method, body = ("PATCH", {"data_types": list(kept)}) if kept else ("DELETE", None)
        unaffected = [id for id, types in approved.items() if types <= kept]
        with under_way(unaffected, acme_token, method, f"/apps/{app}", body) as change:
            assert change.done(), f"keeping {kept} waited for an account that it doesn't change"

        left = succeed(acme_token, "GET", f"/apps/{app}/permissions")["items"]
        assert {item["account_id"]: set(item["data_types"]) for item in left} == {
            id: types & kept for id, types in approved.items() if types & kept
        }


def check_tokens_during(kind):
    """No change to an app keeps anyone's token from being replaced or revoked, whether they're
    making the change, or it's about them. So staff can shut out a thief who is retiring an app.
    Both events are listed at once."""
    roles = ["customer", "provider", "provider", "staff"]
    parties = [enroll("Someone", role) for role in roles]
    (ann, ann_token), (acme, acme_token), (zeta, _), (_, clerk_token) = parties
    accounts = add_accounts(LARGE, ann)
    app, other = add_approved_app(acme_token, acme, accounts, ann_token), add_app(acme_token)
    request = changes_to(app, other, acme, acme_token, zeta, clerk_token)[kind]
    with under_way(accounts[-1:], *request) as change:
        for (party, token), role in zip(parties, roles):
            status, replaced = call(ADMIN, "POST", f"/parties/{party}/token")
            assert status == 201, f"replacing a {role}'s token during a {kind} got {status}"
            assert call(ADMIN, "DELETE", f"/parties/{party}/token")[0] == 204
            assert [call(old, "GET", "/apps")[0] for old in [token, replaced["token"]]] == [401, 401]
            assert [event["details"] for event in newest_events(2)] == [
                {"kind": done, "party_id": party} for done in ["token_revoked", "token_issued"]
            ]
        assert not change.done()


def check_reads_behind_waiting_changes():
    """Reads go on during a sale, even if more apps are being retired than there are connections."""
    (ann, ann_token), (acme, acme_token) = enroll("Ann", "customer"), enroll("Acme", "provider")
    accounts = add_accounts(LARGE, ann)
    app = add_approved_app(acme_token, acme, accounts, ann_token)
    small = [add_approved_app(acme_token, acme, accounts[:1], ann_token) for _ in range(24)]
    sale = {"seller_id": acme, "buyer_id": enroll("Zeta", "provider")[0]}
    with ThreadPoolExecutor(len(small) + 1) as pool:
        with under_way(accounts[-1:], ADMIN, "POST", f"/apps/{app}/sale", sale):
            wait([pool.submit(call, acme_token, "DELETE", f"/apps/{id}") for id in small], timeout=1)
            read = pool.submit(succeed, ADMIN, "GET", f"/apps/{app}/permissions/{accounts[0]}")
            assert read.result(timeout=20)["data_types"] == DATA_TYPES


def writes_to(app, other_app, accounts, holder, owner, buyer):
    """Returns a request for each kind of write to this app or these accounts."""
    (ann, ann_token), (acme, acme_token) = holder, owner
    return changes_to(app, other_app, acme, acme_token, buyer) | {
        "consent": (ann_token, "POST", f"/consents/{app}", agreement(acme, accounts)),
        "renewal": (ann_token, "POST", f"/consents/{app}/renewal", {"provider_id": acme}),
        "withdrawal": (ann_token, "DELETE", f"/consents/{app}"),
        "withdrawal of one": (ann_token, "DELETE", f"/consents/{app}/accounts/{accounts[0]}"),
        "change of holders": (ADMIN, "POST", f"/accounts/{accounts[0]}/holders", {"leaving": [ann]}),
    }


def check_refused(writes):
    """A crowd could send any of these, so none may keep a connection while it waits for a lock. The
    only one that waits is the change that's under way. The 503 still mustn't hurry a retry."""
    time.sleep(LOCK_TIMEOUT)
    with ThreadPoolExecutor(1) as pool:
        for n, (kind, request) in enumerate(writes.items()):
            began, reply = time.monotonic(), pool.submit(call, *request, copy=n % 2)
            while not reply.done():
                assert count_waiting() == 1, f"a {kind} waits for a long change"
                time.sleep(0.05)
            assert reply.result()[0] == 503, (kind, reply.result())
            assert time.monotonic() - began >= LOCK_TIMEOUT


def check_nothing_waits_for_a_sale(size):
    """Every kind of write gives up on a sale, rather than keep a connection until it ends. That's
    so for another app with this many of its accounts, and on either copy."""
    ann, acme = enroll("Ann", "customer"), enroll("Acme", "provider")
    zeta, accounts = enroll("Zeta", "provider").id, add_accounts(LARGE, ann.id)
    sold = add_approved_app(acme.token, acme.id, accounts, ann.token)
    app, other = add_approved_app(acme.token, acme.id, accounts[:size], ann.token), add_app(acme.token)
    writes = writes_to(app, other, accounts[:size], ann, acme, zeta)
    with under_way(accounts[-1:], *changes_to(sold, other, *acme, zeta)["sale"]) as selling:
        check_refused(writes)
        assert not selling.done()

    succeed(*writes["sale"])


def check_nothing_waits_for_its_app(kind):
    """Nor does any wait for the app that's being changed, or for its own turn to be a long change."""
    ann, acme, zeta = enroll("Ann", "customer"), enroll("Acme", "provider"), enroll("Zeta", "provider")
    accounts, other = add_accounts(LARGE, ann.id), add_app(acme.token)
    app = add_approved_app(acme.token, acme.id, accounts, ann.token)
    large = add_approved_app(zeta.token, zeta.id, add_accounts(LARGE, ann.id), ann.token)
    writes = writes_to(app, other, accounts, ann, acme, zeta.id) | {
        "renaming": (acme.token, "PATCH", f"/apps/{app}", {"name": "New"}),
        "stranger's retirement": (zeta.token, "DELETE", f"/apps/{app}"),
        "merger into it": (ADMIN, "POST", f"/apps/{other}/merger", {"into_app_id": app}),
        "second long change": (zeta.token, "DELETE", f"/apps/{large}"),
    }
    with under_way(accounts[-1:], *writes[kind]):
        check_refused(writes)


def check_withdrawing_beside(kind):
    """A large renewal or withdrawal goes through during a long change to an app that has none of its
    accounts."""
    (ann, ann_token), (bo, bo_token) = enroll("Ann", "customer"), enroll("Bo", "customer")
    (acme, acme_token), (zeta, _) = enroll("Acme", "provider"), enroll("Zeta", "provider")
    accounts, bos_app = add_accounts(LARGE, ann), add_app(acme_token)
    app, other = add_approved_app(acme_token, acme, accounts, ann_token), add_app(acme_token)
    with under_way(accounts[-1:], *changes_to(app, other, acme, acme_token, zeta)[kind]) as change:
        for _ in range(4):
            consent = agreement(acme, add_accounts(LARGE, bo))
            assert call(bo_token, "POST", f"/consents/{bos_app}", consent)[0] == 200
        assert call(bo_token, "POST", f"/consents/{bos_app}/renewal", {"provider_id": acme})[0] == 204
        assert call(bo_token, "DELETE", f"/consents/{bos_app}")[0] == 204
        assert not change.done()


with two_servers():
    check_idle_narrowing()
    check_what_providers_lock()
    for kind in ["sale", "merger", "narrowing", "retirement"]:
        check_tokens_during(kind)
        check_withdrawing_beside(kind)
        check_nothing_waits_for_its_app(kind)
    check_reads_behind_waiting_changes()
    for size in [1, LARGE]:
        check_nothing_waits_for_a_sale(size)
