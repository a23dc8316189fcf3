#!/usr/bin/env python3
"""Runs two copies of the built server on one database. It sends the largest consent, and then
merges and sells an app that's linked to many accounts, while customers keep writing."""
import json
import os
import time
from concurrent.futures import ThreadPoolExecutor

from harness import (
    ADMIN, DATA_TYPES, accounts_locked, add_accounts, add_app, agreement, all_consents_locked, call,
    enroll, link_accounts, permitted, sql, succeed, timed, two_servers,
)

ACCOUNTS = int(os.environ.get("ACCOUNTS", 10_000))


def check_skipped_accounts(app, owner):
    """Pages pass over accounts that wait for a new holder, whether scattered or in a long run."""
    bo = enroll("Bo", "customer")
    waiting = set(sql(f"""
        insert into holder select id, {bo.id} from account where id % 3 = 0 or id between 500 and 1500
        returning account_id""").split())
    every_account = sql("select id from account order by id").split()
    assert permitted(owner, app) == [int(id) for id in every_account if id not in waiting]
    sql(f"delete from holder where customer_id = {bo.id}")


def send_largest_consent(app, provider):
    """Returns how many accounts it shared."""
    ann = enroll("Ann", "customer")
    accounts = add_accounts(1200, ann)
    assert call(ann, "POST", f"/consents/{app}", agreement(provider, accounts))[0] == 413
    while len(json.dumps(agreement(provider, accounts), separators=(",", ":"))) > 65_536:
        accounts.pop()

    timed("largest consent", ann, "POST", f"/consents/{app}", agreement(provider, accounts))
    assert len(timed("overview", ann, "GET", "/overview")["items"][0]["shared"]) == 2
    return len(accounts)


def check_busy_app(app, provider, customer, account):
    """While something else has shut the app's customers out, a write gives up and a read goes through."""
    with all_consents_locked(app):
        assert call(customer, "POST", f"/consents/{app}", agreement(provider, [account]))[0] == 503
        assert succeed(ADMIN, "GET", f"/apps/{app}/permissions/{account}")["data_types"] == []


def check_busy_account(app, provider, customer, account, stranger):
    """Only an account's holder can tell that it's being changed."""
    request = ("POST", f"/consents/{app}", agreement(provider, [account]))
    with accounts_locked(account):
        assert call(customer, *request)[0] == 503
        assert call(stranger, *request)[0] == 404


def check():
    acme, zeta = enroll("Acme", "provider"), enroll("Zeta", "provider")
    budget, tax = add_app(acme), add_app(acme)
    link_accounts(tax, acme, ACCOUNTS)
    check_skipped_accounts(tax, acme)
    shared = ACCOUNTS + send_largest_consent(tax, acme)

    racers = []
    for n in range(40):
        customer = enroll(f"Racer {n}", "customer")
        new = {"number": f"racer {n}", "holder_ids": [customer.id]}
        racers.append((customer, succeed(ADMIN, "POST", "/accounts", new)["id"]))

    def race(name, app, path, body):
        """Records a deal while the racers consent to the app. Returns how many got in first."""
        with ThreadPoolExecutor(len(racers) + 1) as pool:
            consents = []
            for n, (customer, account) in enumerate(racers):
                if n == 5:
                    deal = pool.submit(timed, name, ADMIN, "POST", path, body)
                request = (customer, "POST", f"/consents/{app}", agreement(acme, [account]))
                consents.append(pool.submit(call, *request, copy=1))
                time.sleep(0.002)

            slowest = 0
            while not deal.done():
                began = time.monotonic()
                succeed(ADMIN, "GET", f"/apps/{app}/permissions/1", copy=1)
                slowest = max(slowest, time.monotonic() - began)
                time.sleep(0.05)

        deal.result()
        statuses = [consent.result()[0] for consent in consents]
        print(f"  slowest read: {slowest:.2f} s, consents: {sorted(set(statuses))}")
        assert set(statuses) <= {200, 409, 503}, statuses  # 503 is for giving up on the lock.
        return statuses.count(200)

    check_busy_app(tax, acme, *racers[0])
    check_busy_account(tax, acme, *racers[0], racers[1][0])
    shared += race("merger", tax, f"/apps/{tax}/merger", {"into_app_id": budget})
    assert len(permitted(acme, budget)) == shared
    assert sql(f"select count(*) from approval where app_id = {tax}") == "0"

    race("sale", budget, f"/apps/{budget}/sale", {"seller_id": acme.id, "buyer_id": zeta.id})
    assert timed("buyer's list", zeta, "GET", f"/apps/{budget}/permissions")["items"] == []
    assert sql("select count(*) from approval where status <> 'app_sold'") == "0"

    timed("retirement", zeta, "DELETE", f"/apps/{budget}")
    assert sql("select count(*) from approval") == "0"


def check_many_holders():
    """One of a syndicate's members leaves its account, which all of them share."""
    acme = enroll("Acme", "provider")
    app = add_app(acme)
    members = [int(id) for id in sql("""
        insert into party (name, role) select 'member', 'customer' from generate_series(1, 5000)
        returning id""").split()]
    account = succeed(ADMIN, "POST", "/accounts", {"number": "club", "holder_ids": members})["id"]
    sql(f"""
        insert into approval select account_id, {app}, data_type, customer_id, {acme.id}, 'active', now()
        from holder, unnest(array{DATA_TYPES}) data_type where account_id = {account}""")
    timed("leaving", ADMIN, "POST", f"/accounts/{account}/holders", {"leaving": members[:1]})
    assert permitted(acme, app) == [account]


with two_servers():
    check()
    check_many_holders()
