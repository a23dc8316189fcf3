#!/usr/bin/env python3
"""A customer holds 500 accounts with 200 others, and all of them approve everything for one app."""
from harness import two_servers
from portfolio import Portfolio

with two_servers():
    portfolio = Portfolio(accounts=500, apps=1, other_holders=200)
    portfolio.store_consents(portfolio.apps, portfolio.accounts)
    assert portfolio.agree(portfolio.apps[0], portfolio.accounts) == 3000
    portfolio.check_withdrawal(portfolio.apps[0])
