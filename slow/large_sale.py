#!/usr/bin/env python3
"""Sells an app that has 300,000 accounts, while 1,000 of its customers keep trying to write, and a
holder leaves the last account. Run it as slow/large_customer.py is run. Its arguments are
`withdrawals` or `renewals`, and then the number of copies that the callers use, which is 1 or 2.
"""
import sys
import time
from concurrent.futures import ThreadPoolExecutor, wait
from pathlib import Path

sys.path.insert(0, str(Path(__file__).parent.parent / "test"))
from harness import (
    ADMIN, add_accounts, add_app, add_joint_account, agreement, call, enroll, link_accounts, sql,
    succeed, time_of, two_servers,
)

writes, copies = sys.argv[1], int(sys.argv[2])


def keep_trying(*request, copy):
    while (status := call(*request, copy=copy)[0]) == 503:
        time.sleep(1)
    return status


def seconds_for(*request, copy=0):
    """It has to succeed at its first try, within 2 s."""
    began = time.monotonic()
    status, _ = call(*request, copy=copy)
    seconds = time.monotonic() - began
    assert status < 300 and seconds < 2, (request[1:3], status, seconds)
    return seconds


with two_servers():
    (acme, acme_token), (zeta, zeta_token) = enroll("Acme", "provider"), enroll("Zeta", "provider")
    (sam, sam_token), (cy, cy_token) = enroll("Sam", "staff"), enroll("Cy", "customer")
    budget, saver = add_app(acme_token), add_app(zeta_token)
    link_accounts(budget, acme, 300_000)
    ann, bo, joint = add_joint_account(budget, acme)
    [account] = add_accounts(1, cy)
    crowd = sql("select id from party where name like 'bulk %' and id % 300 = 0").split()
    tokens = [succeed(ADMIN, "POST", f"/parties/{id}/token")["token"] for id in crowd]
    write, in_the_end = {
        "withdrawals": (("DELETE", f"/consents/{budget}"), 204),
        "renewals": (("POST", f"/consents/{budget}/renewal", {"provider_id": acme}), 409),
    }[writes]
    others = [
        (cy_token, "POST", f"/consents/{saver}", agreement(zeta, [account])),
        (zeta_token, "GET", f"/apps/{saver}/permissions/{account}"),
        (cy_token, "GET", "/overview"),
        (cy_token, "DELETE", f"/consents/{saver}"),
        (ADMIN, "DELETE", f"/parties/{sam}/token"),
    ]

    with ThreadPoolExecutor(len(tokens) + 2) as pool:
        began, slowest = time.monotonic(), 0
        deal = {"seller_id": acme, "buyer_id": zeta}
        sale = pool.submit(call, sam_token, "POST", f"/apps/{budget}/sale", deal)
        time.sleep(0.1)
        tries = [pool.submit(keep_trying, token, *write, copy=n % copies) for n, token in enumerate(tokens)]
        leaving = (ADMIN, "POST", f"/accounts/{joint}/holders", {"leaving": [bo.id]})
        left = pool.submit(lambda: time.sleep(2) or seconds_for(*leaving))
        while not sale.done():
            for copy in range(copies):
                slowest = max(slowest, *(seconds_for(*request, copy=copy) for request in others))
            wait([sale], timeout=0.5)
        answered = time.time()
        print(f"sale: {time.monotonic() - began:.0f} s, slowest other request: {slowest:.2f} s")

    assert sale.result()[0] == 200
    assert [tried.result() for tried in tries] == [in_the_end] * 1000
    left.result()
    entries = succeed(ann.token, "GET", "/history")["items"]
    assert [entry["outcome"] for entry in entries] == ["suspended", "shortened", "approved"]
    assert 0 <= answered - time_of(entries[0]).timestamp() < 2
