#!/usr/bin/env python3
"""A customer holds 500 accounts with 200 others, and all of them approve everything for one app."""
from harness import two_servers
from portfolio import Portfolio

with two_servers():
    ann = Portfolio(accounts=500, apps=1, other_holders=200)
    ann.store_consents(ann.apps, ann.accounts)
    assert ann.agree(ann.apps[0], ann.accounts) == 3000
    ann.check_withdrawal(ann.apps[0])
