#!/usr/bin/env python3
"""The list of what's due, among very many accounts that aren't due or aren't shared."""
from harness import add_accounts, agreement, enroll, items_of, sql, succeed, timed, two_servers
from portfolio import ALL_TYPES, Portfolio

T1, T2, T3, T4 = (f"299{year}-01-01T00:00:00.000Z" for year in range(1, 5))


def due(account, data_types, end):
    return {"account_id": account, "data_types": data_types, "expires_at": end}


def check_list(accounts, other_holders):
    portfolio = Portfolio(accounts, 1, other_holders)
    ann, acme, [app] = portfolio.customer, portfolio.provider, portfolio.apps
    portfolio.store_consents(portfolio.apps, portfolio.accounts, end=f"'{T3}'")
    bo = enroll("Bo", "customer")
    [later] = add_accounts(1, bo)
    body = {**agreement(acme, [later], ["balances"]), "expires_at": T1}
    succeed(bo, "POST", f"/consents/{app}", body)
    path, last = f"/apps/{app}/expiring?before=", due(later, ["balances"], T1)

    assert timed("past those that aren't due", acme, "GET", path + T2) == {"items": [last]}

    items = items_of(acme, f"/apps/{app}/expiring", before=T4)
    assert items == [due(account, ALL_TYPES, T3) for account in portfolio.accounts] + [last]

    # Bo joins all of Ann's accounts, so they wait for his approval.
    sql(f"insert into holder select account_id, {bo.id} from holder where customer_id = {ann.id}")
    assert timed("past those that aren't shared", acme, "GET", path + T4) == {"items": [last]}


with two_servers():
    check_list(accounts=20_000, other_holders=0)
    check_list(accounts=200, other_holders=200)
