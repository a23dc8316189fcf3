#!/usr/bin/env python3
"""Very many approvals run out and are renewed, or are cut back."""
from harness import ADMIN, add_accounts, agreement, enroll, sql, succeed, timed, two_servers
from portfolio import ALL_TYPES, Portfolio


def check_renewal():
    """All of a customer's approvals on 20,000 accounts have expired, and a later account's haven't."""
    ann = Portfolio(accounts=20_000, apps=1)
    [app] = ann.apps
    ann.store_consents(ann.apps, ann.accounts, end="now()")
    bo, bo_token = enroll("Bo", "customer")
    [later] = add_accounts(1, bo)
    succeed(bo_token, "POST", f"/consents/{app}", agreement(ann.acme, [later], ALL_TYPES))

    page = timed("first page", ann.acme_token, "GET", f"/apps/{app}/permissions")
    assert page == {"items": [{"account_id": later, "data_types": ALL_TYPES}]}, page
    ann.check_renewal(app)
    assert ann.permitted(app) == ann.accounts + [later]


def check_cutting_back(apps, other_holders):
    """The only holder who gave an end leaves an account, so every other approval is cut back."""
    ann = Portfolio(1, apps, other_holders)
    [account], end = ann.accounts, "2998-01-01T00:00:00.000Z"
    ann.store_consents(ann.apps, [account], f"case customer_id when {ann.ann} then timestamptz '{end}' end")
    timed("leaving", ADMIN, "POST", f"/accounts/{account}/holders", {"leaving": [ann.ann]})

    assert succeed(ADMIN, "GET", f"/apps/{ann.apps[-1]}/permissions/{account}")["shared_until"] == end
    cut = sql(f"select count(*) from effect where account_id = {account} and outcome = 'shortened'")
    assert int(cut) == apps * other_holders * len(ALL_TYPES)


with two_servers():
    check_renewal()
    check_cutting_back(apps=1, other_holders=5000)
    check_cutting_back(apps=250, other_holders=200)
