#!/usr/bin/env python3
"""Checks what still works while a change to a whole app is under way. To keep one under way for as
long as a check needs, psql holds the lock of an account that it has to change."""
import time
from concurrent.futures import ThreadPoolExecutor, wait
from itertools import combinations

from harness import (
    ADMIN, DATA_TYPES, LARGE, Consent, Party, add_accounts, add_app, call, changes_to, count_waiting,
    enroll, new_consent, newest_events, succeed, two_servers, under_way,
)

LOCK_TIMEOUT = 0.5


def check_idle_narrowing():
    """A provider can't hold a withdrawal off by dropping a data type that nobody approved."""
    ann, acme = enroll("Ann", "customer"), enroll("Acme", "provider")
    first, last = add_accounts(2, ann)
    app = add_app(acme, DATA_TYPES + ["details"])
    Consent(app, acme, ann, [first, last]).give()
    with under_way([last], acme, "PATCH", f"/apps/{app}", {"data_types": DATA_TYPES}):
        status, _ = call(ann, "DELETE", f"/consents/{app}/accounts/{first}")
        assert status == 204, status


def check_what_providers_lock():
    """Whatever a provider does to its app, it only locks accounts on which that ends an approval.
    It can't put those back, so it can't keep any account busy for long."""
    ann, acme = enroll("Ann", "customer"), enroll("Acme", "provider")
    asked_for = ["details", "balances", "transactions"]
    subsets = [set(chosen) for size in range(4) for chosen in combinations(asked_for, size)]
    approved = dict(zip(add_accounts(len(subsets), ann), subsets))
    choices = [{"account_id": id, "data_types": list(types)} for id, types in approved.items() if types]

    for kept in subsets:
        app = add_app(acme, asked_for)
        succeed(ann, "POST", f"/consents/{app}", {"provider_id": acme.id, "accounts": choices})
        method, body = ("PATCH", {"data_types": list(kept)}) if kept else ("DELETE", None)
        unaffected = [id for id, types in approved.items() if types <= kept]
        with under_way(unaffected, acme, method, f"/apps/{app}", body) as change:
            assert change.done(), f"keeping {kept} waited for an account that it doesn't change"

        left = succeed(acme, "GET", f"/apps/{app}/permissions")["items"]
        assert {item["account_id"]: set(item["data_types"]) for item in left} == {
            id: types & kept for id, types in approved.items() if types & kept
        }


def check_tokens_during(kind):
    """No change to an app keeps anyone's token from being replaced or revoked, whether they're
    making the change, or it's about them. So staff can shut out a thief who is retiring an app.
    Both events are listed at once."""
    roles = ["customer", "provider", "provider", "staff"]
    parties = [enroll("Someone", role) for role in roles]
    ann, acme, zeta, clerk = parties
    anns = Consent(add_app(acme), acme, ann, add_accounts(LARGE, ann)).give()
    request = changes_to(anns.app, add_app(acme), acme, zeta, clerk)[kind]
    with under_way(anns.accounts[-1:], *request) as change:
        for party, role in zip(parties, roles):
            status, body = call(ADMIN, "POST", f"/parties/{party.id}/token")
            assert status == 201, f"replacing a {role}'s token during a {kind} got {status}"
            replaced = Party(party.id, body["token"])
            assert call(ADMIN, "DELETE", f"/parties/{party.id}/token")[0] == 204
            assert [call(old, "GET", "/apps")[0] for old in [party, replaced]] == [401, 401]
            assert [event["details"] for event in newest_events(2)] == [
                {"kind": done, "party_id": party.id} for done in ["token_revoked", "token_issued"]
            ]
        assert not change.done()


def check_reads_behind_waiting_changes():
    """Reads go on during a sale, even if more apps are being retired than there are connections."""
    acme, zeta = enroll("Acme", "provider"), enroll("Zeta", "provider")
    sold = new_consent(add_app(acme), acme, LARGE).give()
    first = sold.accounts[0]
    small = [Consent(add_app(acme), acme, sold.customer, [first]).give().app for _ in range(24)]
    with ThreadPoolExecutor(len(small) + 1) as pool:
        with under_way(sold.accounts[-1:], *changes_to(sold.app, None, acme, zeta)["sale"]):
            wait([pool.submit(call, acme, "DELETE", f"/apps/{id}") for id in small], timeout=1)
            read = pool.submit(succeed, ADMIN, "GET", f"/apps/{sold.app}/permissions/{first}")
            assert read.result(timeout=20)["data_types"] == DATA_TYPES


def writes_to(consent, other_app, buyer):
    """Returns a request for each kind of write to this consent's app or its accounts."""
    app, ann, first = consent.app, consent.customer, consent.accounts[0]
    return changes_to(app, other_app, consent.provider, buyer) | consent.writes() | {
        "withdrawal of one": (ann, "DELETE", f"/consents/{app}/accounts/{first}"),
        "change of holders": (ADMIN, "POST", f"/accounts/{first}/holders", {"leaving": [ann.id]}),
    }


def check_refused(writes):
    """A crowd could send any of these, so none may keep a connection while it waits for a lock. The
    only one that waits is the change that's under way. The 503 still mustn't hurry a retry."""
    time.sleep(LOCK_TIMEOUT)
    with ThreadPoolExecutor(1) as pool:
        for n, (kind, request) in enumerate(writes.items()):
            began, reply = time.monotonic(), pool.submit(call, *request, copy=n % 2)
            while not reply.done():
                assert count_waiting() == 1, f"a {kind} waits for a long change"
                time.sleep(0.05)
            assert reply.result()[0] == 503, (kind, reply.result())
            assert time.monotonic() - began >= LOCK_TIMEOUT


def check_nothing_waits_for_a_sale(size):
    """Every kind of write gives up on a sale, rather than keep a connection until it ends. That's
    so for another app with this many of its accounts, and on either copy."""
    acme, zeta = enroll("Acme", "provider"), enroll("Zeta", "provider")
    sold = new_consent(add_app(acme), acme, LARGE).give()
    overlapping = Consent(add_app(acme), acme, sold.customer, sold.accounts[:size]).give()
    other = add_app(acme)
    writes = writes_to(overlapping, other, zeta)
    with under_way(sold.accounts[-1:], *changes_to(sold.app, other, acme, zeta)["sale"]) as selling:
        check_refused(writes)
        assert not selling.done()

    succeed(*writes["sale"])


def check_nothing_waits_for_its_app(kind):
    """Nor does any wait for the app that's being changed, or for its own turn to be a long change."""
    acme, zeta = enroll("Acme", "provider"), enroll("Zeta", "provider")
    other, anns = add_app(acme), new_consent(add_app(acme), acme, LARGE).give()
    app, ann = anns.app, anns.customer
    large = Consent(add_app(zeta), zeta, ann, add_accounts(LARGE, ann)).give().app
    writes = writes_to(anns, other, zeta) | {
        "renaming": (acme, "PATCH", f"/apps/{app}", {"name": "New"}),
        "stranger's retirement": (zeta, "DELETE", f"/apps/{app}"),
        "merger into it": (ADMIN, "POST", f"/apps/{other}/merger", {"into_app_id": app}),
        "second long change": (zeta, "DELETE", f"/apps/{large}"),
    }
    with under_way(anns.accounts[-1:], *writes[kind]):
        check_refused(writes)


def check_withdrawing_beside(kind):
    """A large renewal or withdrawal goes through during a long change to an app that has none of its
    accounts."""
    acme, zeta, bo = enroll("Acme", "provider"), enroll("Zeta", "provider"), enroll("Bo", "customer")
    bos_app, anns = add_app(acme), new_consent(add_app(acme), acme, LARGE).give()
    with under_way(anns.accounts[-1:], *changes_to(anns.app, add_app(acme), acme, zeta)[kind]) as change:
        for _ in range(4):
            bos = Consent(bos_app, acme, bo, add_accounts(LARGE, bo)).writes()
            assert call(*bos["consent"])[0] == 200
        assert call(*bos["renewal"])[0] == 204
        assert call(*bos["withdrawal"])[0] == 204
        assert not change.done()


with two_servers():
    check_idle_narrowing()
    check_what_providers_lock()
    for kind in ["sale", "merger", "narrowing", "retirement"]:
        check_tokens_during(kind)
        check_withdrawing_beside(kind)
        check_nothing_waits_for_its_app(kind)
    check_reads_behind_waiting_changes()
    for size in [1, LARGE]:
        check_nothing_waits_for_a_sale(size)
