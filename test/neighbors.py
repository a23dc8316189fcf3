#!/usr/bin/env python3
"""Stops each kind of write by Ann halfway, and checks that Cy, who holds none of her accounts, never
waits for it. The limit on a wait is raised, so that hers stays where it is."""
import time
from concurrent.futures import ThreadPoolExecutor, wait
from contextlib import contextmanager

from harness import (
    DATA_TYPES, LARGE, add_accounts, add_app, agreement, call, changes_to, count_waiting, enroll,
    holding, succeed, two_servers,
)

KINDS = ["consent", "renewal", "withdrawal"]
pool = ThreadPoolExecutor(32)


def add_customer(app, provider, size):
    """Returns the last of their accounts, which they have all shared, and each kind of write."""
    customer = enroll("Someone", "customer")
    accounts, path = add_accounts(size, customer.id), f"/consents/{app}"
    writes = {
        "consent": (customer.token, "POST", path, agreement(provider, accounts)),
        "renewal": (customer.token, "POST", f"{path}/renewal", {"provider_id": provider}),
        "withdrawal": (customer.token, "DELETE", path),
    }
    succeed(*writes["consent"])
    return accounts[-1], writes


def approvals_locked(account, apps=1):
    return holding(f"select from approval where account_id = {account} for update", apps * len(DATA_TYPES))


@contextmanager
def stopped_at(account, *requests):
    """Sends each once the last is waiting. They have to succeed when the block ends."""
    replies = []
    with approvals_locked(account):
        for request in requests:
            replies.append(pool.submit(call, *request))
            while count_waiting() < len(replies):
                assert not replies[-1].done()
                time.sleep(0.02)
        yield
    assert all(reply.result()[0] < 300 for reply in replies)


def check_prompt(writes, behind, copy=1):
    for kind, request in writes.items():
        reply = pool.submit(call, *request, copy=copy)
        assert wait([reply], timeout=30).done, f"a {kind} waits for someone else's {behind}"
        assert reply.result()[0] < 300, (kind, reply.result())


def check_connections(acme):
    """Ann can't take all of a copy's connections, by writing to more apps than there are of those."""
    ann, apps = enroll("Ann", "customer"), [add_app(acme.token) for _ in range(20)]
    [account] = add_accounts(1, ann.id)
    for app in apps:
        succeed(ann.token, "POST", f"/consents/{app}", agreement(acme.id, [account]))
    _, cys = add_customer(apps[0], acme.id, 1)
    with approvals_locked(account, len(apps)):
        replies = [pool.submit(call, ann.token, "DELETE", f"/consents/{app}") for app in apps]
        assert not wait(replies, timeout=1).done
        check_prompt(cys, "connections", copy=0)
    assert [reply.result()[0] for reply in replies] == [204] * len(apps)


with two_servers(LOCK_TIMEOUT="5m"):
    acme, zeta = enroll("Acme", "provider"), enroll("Zeta", "provider")
    check_connections(acme)
    for kind in KINDS:
        for size in [1, LARGE]:
            app = add_app(acme.token)
            last, anns = add_customer(app, acme.id, size)
            others = [add_customer(app, acme.id, other_size)[1] for other_size in [1, LARGE]]
            widening = (acme.token, "PATCH", f"/apps/{app}", {"data_types": DATA_TYPES + ["details"]})
            with stopped_at(last, anns[kind]):
                for cys in others:
                    check_prompt(cys, kind)
                check_prompt({"widening": widening}, kind)

        # Nor does he wait behind a change to the app that's waiting for her.
        for change in ["sale", "merger", "narrowing", "retirement"]:
            app, other = add_app(acme.token), add_app(acme.token)
            (last, anns), (_, cys) = add_customer(app, acme.id, LARGE), add_customer(app, acme.id, 1)
            with stopped_at(last, anns[kind], changes_to(app, other, *acme, zeta.id)[change]):
                check_prompt(cys, f"{kind}, behind a {change}")
