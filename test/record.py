#!/usr/bin/env python3
"""The events and the histories have changes in the order in which they took effect."""
from concurrent.futures import ThreadPoolExecutor
from datetime import datetime, timezone

from harness import (
    ADMIN, LARGE, Consent, add_accounts, add_app, add_joint_account, call, changes_to, enroll, items_of,
    new_consent, newest_events, newest_first, succeed, time_of, two_servers, under_way,
)


def history_of(customer):
    return newest_first(items_of(customer, "/history"))


def check_joining_and_leaving(copy):
    ann, bo = enroll("Ann", "customer"), enroll("Bo", "customer")
    with ThreadPoolExecutor(2) as pool:
        for account in add_accounts(1000, ann):
            path = f"/accounts/{account}/holders"
            joining = pool.submit(call, ADMIN, "POST", path, {"joining": [bo.id]})
            leaving = pool.submit(call, ADMIN, "POST", path, {"leaving": [bo.id]}, copy=copy)
            if (joining.result()[0], leaving.result()[0]) == (204, 204):
                assert [event["details"]["leaving"] for event in newest_events(2)] == [[bo.id], []]


def check_leaving_during_a_sale():
    acme, zeta = enroll("Acme", "provider"), enroll("Zeta", "provider")
    app = new_consent(add_app(acme), acme, LARGE).give().app
    ann, bo, joint = add_joint_account(app, acme)

    with under_way([joint - 1], *changes_to(app, None, acme, zeta)["sale"]):
        assert call(ADMIN, "POST", f"/accounts/{joint}/holders", {"leaving": [bo.id]})[0] == 204
        resumed = datetime.now(timezone.utc)

    sale, leaving = newest_events(2)
    assert [sale["details"]["kind"], leaving["details"]["kind"]] == ["app_sold", "holders_changed"]
    entries = history_of(ann)
    assert [entry["outcome"] for entry in entries] == ["suspended", "shortened", "approved"]
    assert entries[0]["at"] == sale["at"] and time_of(sale) >= resumed


def check_overtaken(kind):
    """A long change is listed above whatever finished during it, though it had already passed one of
    Ann's accounts. Her history has it in one piece."""
    ann, acme, zeta = enroll("Ann", "customer"), enroll("Acme", "provider"), enroll("Zeta", "provider")
    app, survivor, saver = (add_app(acme) for _ in range(3))
    spare, *accounts = add_accounts(1 + LARGE, ann)
    changes = changes_to(app, survivor, acme, zeta) | Consent(app, acme, ann, accounts).give().writes()
    with under_way(accounts[-1:], *changes[kind]):
        succeed(*Consent(saver, acme, ann, [spare]).writes()["consent"], copy=1)
        events, entries, resumed = newest_events(9), history_of(ann), datetime.now(timezone.utc)

    event, *older = newest_events(10)
    assert older == events and event["id"] > events[0]["id"], f"a {kind} is below what was read"
    assert time_of(event) >= resumed
    history = history_of(ann)
    assert history[-len(entries) :] == entries
    assert {entry["at"] for entry in history[: -len(entries)]} == {event["at"]}


# The limit on a wait is raised, so that a customer's write stays under way for as long as it's held.
with two_servers(LOCK_TIMEOUT="5m"):
    for kind in ["sale", "merger", "narrowing", "retirement", "renewal", "withdrawal"]:
        check_overtaken(kind)
    check_leaving_during_a_sale()
    for copy in [0, 1]:
        check_joining_and_leaving(copy)
