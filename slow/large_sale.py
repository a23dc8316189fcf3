#!/usr/bin/env python3
"""Sells an app that has 300,000 accounts, while 1,000 of its customers keep trying to write, and a
holder leaves the last account. Run it as slow/large_customer.py is run. Its arguments are
`withdrawals` or `renewals`, and then the number of copies that the callers use, which is 1 or 2.
"""
import sys
import time
from concurrent.futures import ThreadPoolExecutor, wait
from pathlib import Path

sys.path.insert(0, str(Path(__file__).parent.parent / "test"))
from harness import (
    ADMIN, Consent, add_app, add_joint_account, call, changes_to, enroll, link_accounts, new_consent,
    sign_in, sql, succeed, time_of, two_servers,
)

kind, in_the_end = {"withdrawals": ("withdrawal", 204), "renewals": ("renewal", 409)}[sys.argv[1]]
copies = int(sys.argv[2])


def keep_trying(*request, copy):
    while (status := call(*request, copy=copy)[0]) == 503:
        time.sleep(1)
    return status


def seconds_for(*request, copy=0):
    """It has to succeed at its first try, within 2 s."""
    began = time.monotonic()
    status, _ = call(*request, copy=copy)
    seconds = time.monotonic() - began
    assert status < 300 and seconds < 2, (request[1:3], status, seconds)
    return seconds


with two_servers():
    acme, zeta, sam = enroll("Acme", "provider"), enroll("Zeta", "provider"), enroll("Sam", "staff")
    budget, saver = add_app(acme), add_app(zeta)
    link_accounts(budget, acme, 300_000)
    ann, bo, joint = add_joint_account(budget, acme)
    cys = new_consent(saver, zeta)
    ids = sql("select id from party where name like 'bulk %' and id % 300 = 0").split()
    crowd = [Consent(budget, acme, sign_in(int(id)), accounts=[]).writes()[kind] for id in ids]
    others = [
        cys.writes()["consent"],
        (zeta, "GET", f"/apps/{saver}/permissions/{cys.accounts[0]}"),
        (cys.customer, "GET", "/overview"),
        cys.writes()["withdrawal"],
        (ADMIN, "DELETE", f"/parties/{sam.id}/token"),
    ]

    with ThreadPoolExecutor(len(crowd) + 2) as pool:
        began, slowest = time.monotonic(), 0
        sale = pool.submit(call, *changes_to(budget, None, acme, zeta, sam)["sale"])
        time.sleep(0.1)
        tries = [pool.submit(keep_trying, *write, copy=n % copies) for n, write in enumerate(crowd)]
        leaving = (ADMIN, "POST", f"/accounts/{joint}/holders", {"leaving": [bo.id]})
        left = pool.submit(lambda: time.sleep(2) or seconds_for(*leaving))
        while not sale.done():
            for copy in range(copies):
                slowest = max(slowest, *(seconds_for(*request, copy=copy) for request in others))
            wait([sale], timeout=0.5)
        answered = time.time()
        print(f"sale: {time.monotonic() - began:.0f} s, slowest other request: {slowest:.2f} s")

    assert sale.result()[0] == 200
    assert [tried.result() for tried in tries] == [in_the_end] * 1000
    left.result()
    entries = succeed(ann, "GET", "/history")["items"]
    assert [entry["outcome"] for entry in entries] == ["suspended", "shortened", "approved"]
    assert 0 <= answered - time_of(entries[0]).timestamp() < 2
