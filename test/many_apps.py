#!/usr/bin/env python3
"""A customer approves everything on 500 accounts for each of 250 apps."""
from harness import two_servers
from portfolio import Portfolio

with two_servers():
    ann = Portfolio(accounts=500, apps=250)
    ann.store_consents(ann.apps[:-1], ann.accounts)
    assert ann.agree(ann.apps[-1], ann.accounts) == 3000
    ann.check_withdrawal(ann.apps[0])
    assert ann.permitted(ann.apps[1]) == ann.accounts
    ann.check_other_requests(*ann.apps[1:4])
