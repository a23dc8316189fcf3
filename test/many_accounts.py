#!/usr/bin/env python3
"""A customer approves everything on 20,000 accounts for each of five apps."""
from harness import two_servers
from portfolio import Portfolio

with two_servers():
    portfolio = Portfolio(accounts=20_000, apps=5)
    portfolio.store_consents(portfolio.apps, portfolio.accounts[:-500])
    for app in portfolio.apps:
        assert portfolio.agree(app, portfolio.accounts[-500:]) == 120_000
    portfolio.check_withdrawal(portfolio.apps[0])
    assert portfolio.permitted(portfolio.apps[1]) == portfolio.accounts
