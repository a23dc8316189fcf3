#!/usr/bin/env python3
r"""Has one customer give every consent by a request, and then tries each kind of request at that size.
It needs an empty database, and takes minutes, so the gate doesn't run it:

    PROGRAM=tmp/main PORT=9000 DATA=$(mktemp -d) kit/bin/with-database \
        slow/large_customer.py ACCOUNTS APPS OTHER_HOLDERS

There have to be at least four apps, and at most 1,000 consents of 500 accounts, which is her quota.
"""
import sys
import time
from pathlib import Path

sys.path.insert(0, str(Path(__file__).parent.parent / "test"))
from harness import two_servers
from portfolio import Portfolio

accounts, apps, other_holders = map(int, sys.argv[1:])
with two_servers():
    portfolio = Portfolio(accounts, apps, other_holders)
    if other_holders:
        portfolio.store_consents(portfolio.apps, portfolio.accounts)

    began = time.monotonic()
    for app in portfolio.apps:
        assert portfolio.agree(app, portfolio.accounts) == 6 * accounts
    print(f"consents: {time.monotonic() - began:.0f} s in all", flush=True)

    portfolio.check_withdrawal(portfolio.apps[0])
    assert portfolio.permitted(portfolio.apps[1]) == portfolio.accounts
    portfolio.check_other_requests(*portfolio.apps[1:4])
