#!/usr/bin/env python3
"""Lists 128 accounts with 2,001 holders each, whose approvals don't all fit in a request's memory.
Run it as slow/large_customer.py is run, but with no arguments.
"""
import sys
from pathlib import Path

sys.path.insert(0, str(Path(__file__).parent.parent / "test"))
from harness import timed, two_servers
from portfolio import Portfolio

with two_servers():
    portfolio = Portfolio(accounts=128, apps=1, other_holders=2000)
    portfolio.store_consents(portfolio.apps, portfolio.accounts, end="'2991-01-01Z'")
    for route in ["permissions", "expiring?before=2992-01-01T00:00:00Z"]:
        page = timed(route, portfolio.provider, "GET", f"/apps/{portfolio.apps[0]}/{route}")
        assert [item["account_id"] for item in page["items"]] == portfolio.accounts[:100]
