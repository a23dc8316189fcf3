#!/usr/bin/env python3
"""Very many approvals run out and are renewed, or are cut back."""
from harness import ADMIN, add_accounts, agreement, enroll, sql, succeed, timed, two_servers
from portfolio import ALL_TYPES, Portfolio


def check_renewal():
    """All of a customer's approvals on 20,000 accounts have expired, and a later account's haven't."""
    portfolio = Portfolio(accounts=20_000, apps=1)
    [app] = portfolio.apps
    portfolio.store_consents(portfolio.apps, portfolio.accounts, end="now()")
    bo = enroll("Bo", "customer")
    [later] = add_accounts(1, bo)
    succeed(bo, "POST", f"/consents/{app}", agreement(portfolio.provider, [later], ALL_TYPES))

    page = timed("first page", portfolio.provider, "GET", f"/apps/{app}/permissions")
    assert page == {"items": [{"account_id": later, "data_types": ALL_TYPES}]}, page
    portfolio.check_renewal(app)
    assert portfolio.permitted(app) == portfolio.accounts + [later]


def check_cutting_back(apps, other_holders):
    """The only holder who gave an end leaves an account, so every other approval is cut back."""
    portfolio = Portfolio(1, apps, other_holders)
    [account], end = portfolio.accounts, "2998-01-01T00:00:00.000Z"
    ann = portfolio.customer
    only_hers = f"case customer_id when {ann.id} then timestamptz '{end}' end"
    portfolio.store_consents(portfolio.apps, [account], only_hers)
    timed("leaving", ADMIN, "POST", f"/accounts/{account}/holders", {"leaving": [ann.id]})

    permission = succeed(ADMIN, "GET", f"/apps/{portfolio.apps[-1]}/permissions/{account}")
    assert permission["shared_until"] == end
    cut = sql(f"select count(*) from effect where account_id = {account} and outcome = 'shortened'")
    assert int(cut) == apps * other_holders * len(ALL_TYPES)


with two_servers():
    check_renewal()
    check_cutting_back(apps=1, other_holders=5000)
    check_cutting_back(apps=250, other_holders=200)
