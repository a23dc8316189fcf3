#!/usr/bin/env python3
"""A customer approves everything on 500 accounts for each of 250 apps."""
from harness import two_servers
from portfolio import Portfolio

with two_servers():
    portfolio = Portfolio(accounts=500, apps=250)
    portfolio.store_consents(portfolio.apps[:-1], portfolio.accounts)
    assert portfolio.agree(portfolio.apps[-1], portfolio.accounts) == 3000
    portfolio.check_withdrawal(portfolio.apps[0])
    assert portfolio.permitted(portfolio.apps[1]) == portfolio.accounts
    portfolio.check_other_requests(*portfolio.apps[1:4])
