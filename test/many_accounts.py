#!/usr/bin/env python3
"""A customer approves everything on 20,000 accounts for each of five apps."""
from harness import two_servers
from portfolio import Portfolio

with two_servers():
    ann = Portfolio(accounts=20_000, apps=5)
    ann.store_consents(ann.apps, ann.accounts[:-500])
    for app in ann.apps:
        assert ann.agree(app, ann.accounts[-500:]) == 120_000
    ann.check_withdrawal(ann.apps[0])
    assert ann.permitted(ann.apps[1]) == ann.accounts
