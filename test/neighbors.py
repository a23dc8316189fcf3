#!/usr/bin/env python3
"""Stops each kind of write by Ann halfway, and checks that Cy, who holds none of her accounts, never
waits for it. The limit on a wait is raised, so that hers stays where it is."""
import time
from concurrent.futures import ThreadPoolExecutor, wait
from contextlib import contextmanager

from harness import (
    DATA_TYPES, LARGE, Consent, add_accounts, add_app, call, changes_to, count_waiting, enroll, holding,
    new_consent, two_servers,
)

KINDS = ["consent", "renewal", "withdrawal"]
pool = ThreadPoolExecutor(32)


def approvals_locked(account, apps=1):
    return holding(f"select from approval where account_id = {account} for update", apps * len(DATA_TYPES))


@contextmanager
def stopped_at(account, *requests):
    """Sends each once the last is waiting. They have to succeed when the block ends."""
    replies = []
    with approvals_locked(account):
        for request in requests:
            replies.append(pool.submit(call, *request))
            while count_waiting() < len(replies):
                assert not replies[-1].done()
                time.sleep(0.02)
        yield
    assert all(reply.result()[0] < 300 for reply in replies)


def check_prompt(writes, behind, copy=1):
    for kind, request in writes.items():
        reply = pool.submit(call, *request, copy=copy)
        assert wait([reply], timeout=30).done, f"a {kind} waits for someone else's {behind}"
        assert reply.result()[0] < 300, (kind, reply.result())


def check_connections(acme):
    """Ann can't take all of a copy's connections, by writing to more apps than there are of those."""
    ann, apps = enroll("Ann", "customer"), [add_app(acme) for _ in range(20)]
    [account] = add_accounts(1, ann)
    anns = [Consent(app, acme, ann, [account]).give() for app in apps]
    cys = new_consent(apps[0], acme).give()
    with approvals_locked(account, len(apps)):
        replies = [pool.submit(call, *consent.writes()["withdrawal"]) for consent in anns]
        assert not wait(replies, timeout=1).done
        check_prompt(cys.writes(), "connections", copy=0)
    assert [reply.result()[0] for reply in replies] == [204] * len(apps)


with two_servers(LOCK_TIMEOUT="5m"):
    acme, zeta = enroll("Acme", "provider"), enroll("Zeta", "provider")
    check_connections(acme)
    for kind in KINDS:
        for size in [1, LARGE]:
            app = add_app(acme)
            anns = new_consent(app, acme, size).give()
            others = [new_consent(app, acme, other_size).give() for other_size in [1, LARGE]]
            widening = (acme, "PATCH", f"/apps/{app}", {"data_types": DATA_TYPES + ["details"]})
            with stopped_at(anns.accounts[-1], anns.writes()[kind]):
                for cys in others:
                    check_prompt(cys.writes(), kind)
                check_prompt({"widening": widening}, kind)

        # Nor does he wait behind a change to the app that's waiting for her.
        for change in ["sale", "merger", "narrowing", "retirement"]:
            app, other = add_app(acme), add_app(acme)
            anns, cys = new_consent(app, acme, LARGE).give(), new_consent(app, acme).give()
            waiting = changes_to(app, other, acme, zeta)[change]
            with stopped_at(anns.accounts[-1], anns.writes()[kind], waiting):
                check_prompt(cys.writes(), f"{kind}, behind a {change}")
