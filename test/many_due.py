#!/usr/bin/env python3
"""The list of what's due, among very many accounts that aren't due or aren't shared."""
from harness import add_accounts, agreement, enroll, items_of, sql, succeed, timed, two_servers
from portfolio import ALL_TYPES, Portfolio

T1, T2, T3, T4 = (f"299{year}-01-01T00:00:00.000Z" for year in range(1, 5))


def due(account, data_types, end):
    return {"account_id": account, "data_types": data_types, "expires_at": end}


def check_list(accounts, other_holders):
    ann = Portfolio(accounts, 1, other_holders)
    [app] = ann.apps
    ann.store_consents(ann.apps, ann.accounts, end=f"'{T3}'")
    bo, bo_token = enroll("Bo", "customer")
    [later] = add_accounts(1, bo)
    body = {**agreement(ann.acme, [later], ["balances"]), "expires_at": T1}
    succeed(bo_token, "POST", f"/consents/{app}", body)
    path, last = f"/apps/{app}/expiring?before=", due(later, ["balances"], T1)

    assert timed("past those that aren't due", ann.acme_token, "GET", path + T2) == {"items": [last]}

    items = items_of(ann.acme_token, f"/apps/{app}/expiring", before=T4)
    assert items == [due(account, ALL_TYPES, T3) for account in ann.accounts] + [last]

    # Bo joins all of Ann's accounts, so they wait for his approval.
    sql(f"insert into holder select account_id, {bo} from holder where customer_id = {ann.ann}")
    assert timed("past those that aren't shared", ann.acme_token, "GET", path + T4) == {"items": [last]}


with two_servers():
    check_list(accounts=20_000, other_holders=0)
    check_list(accounts=200, other_holders=200)
