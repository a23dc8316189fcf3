#!/usr/bin/env python3
"""A reply can list a million approvals, even if each has an end."""
from harness import timed, two_servers
from portfolio import Portfolio

with two_servers():
    portfolio = Portfolio(accounts=166_667, apps=1)
    portfolio.store_consents(portfolio.apps, portfolio.accounts, end="now() + interval '1 day'")
    assert portfolio.agree(portfolio.apps[0], portfolio.accounts[:1]) == 1_000_002
    [consent] = timed("list", portfolio.customer, "GET", "/consents")["items"]
    assert len(consent["approvals"]) == 1_000_002
