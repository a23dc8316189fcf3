#!/usr/bin/env python3
"""Runs two copies of the built server on one database. It sends the largest consent, and then
merges and sells an app that's linked to many accounts, while customers keep writing."""
import json
import os
import subprocess
import time
import urllib.error
import urllib.request
from concurrent.futures import ThreadPoolExecutor
from contextlib import contextmanager

ACCOUNTS = int(os.environ.get("ACCOUNTS", 10_000))
PORTS = [int(os.environ["PORT"]), int(os.environ["PORT"]) + 1]
ADMIN = "the-admin-token-for-this-script"
DATA_TYPES = ["balances", "transactions"]


def call(token, method, path, body=None, copy=0):
    request = urllib.request.Request(
        f"http://127.0.0.1:{PORTS[copy]}{path}",
        method=method,
        data=None if body is None else json.dumps(body, separators=(",", ":")).encode(),
        headers={"authorization": f"Bearer {token}", "content-type": "application/json"},
    )
    try:
        with urllib.request.urlopen(request, timeout=900) as reply:
            return reply.status, json.loads(reply.read() or "null")
    except urllib.error.HTTPError as refusal:
        return refusal.code, json.loads(refusal.read())


def succeed(*args, **options):
    for _ in range(20):
        status, body = call(*args, **options)
        if status != 503:  # A write that couldn't get a lock is to be sent again.
            break
    assert status < 300, (args[1:3], status, body)
    return body


def timed(name, *args):
    began = time.monotonic()
    body = succeed(*args)
    print(f"{name}: {time.monotonic() - began:.2f} s", flush=True)
    return body


def sql(statement):
    command = ["psql", os.environ["DATABASE_URL"], "-qAt", "-v", "ON_ERROR_STOP=1", "-c", statement]
    return subprocess.check_output(command, text=True).strip()


def enroll(name, role):
    party = succeed(ADMIN, "POST", "/parties", {"name": name, "role": role})["id"]
    return party, succeed(ADMIN, "POST", f"/parties/{party}/token")["token"]


def agreement(provider, accounts):
    choices = [{"account_id": account, "data_types": DATA_TYPES} for account in accounts]
    return {"provider_id": provider, "accounts": choices}


def permitted(token, app):
    accounts, after = [], ""
    while after is not None:
        page = succeed(token, "GET", f"/apps/{app}/permissions?after={after}")
        assert all(item["data_types"] == DATA_TYPES for item in page["items"])
        accounts += [item["account_id"] for item in page["items"]]
        after = page.get("next")
    return accounts


def wait_until_up(copy):
    for _ in range(600):
        try:
            urllib.request.urlopen(f"http://127.0.0.1:{PORTS[copy]}/healthz").close()
            return
        except OSError:
            time.sleep(0.1)
    raise AssertionError("the server didn't start")


def link_accounts(app, provider):
    """Adds ACCOUNTS accounts, each with its own holder, who has approved the app."""
    sql(f"""
        insert into party (name, role)
          select 'bulk ' || n, 'customer' from generate_series(1, {ACCOUNTS}) n;
        insert into account (number) select name from party where name like 'bulk %';
        insert into holder select account.id, party.id from account join party on name = number;
        insert into approval
          select account_id, {app}, data_type, customer_id, {provider}, 'active', now()
          from holder join account on id = account_id, unnest(array{DATA_TYPES}) data_type
          where number like 'bulk %';
        analyze party, account, holder, approval""")


def check_skipped_accounts(app, token):
    """Pages pass over accounts that wait for a new holder, whether scattered or in a long run."""
    bo, _ = enroll("Bo", "customer")
    waiting = set(sql(f"""
        insert into holder select id, {bo} from account where id % 3 = 0 or id between 500 and 1500
        returning account_id""").split())
    every_account = sql("select id from account order by id").split()
    assert permitted(token, app) == [int(id) for id in every_account if id not in waiting]
    sql(f"delete from holder where customer_id = {bo}")


def send_largest_consent(app, provider):
    """Returns how many accounts it shared."""
    ann, token = enroll("Ann", "customer")
    ids = sql(f"""
        with added as (
          insert into account (number) select 'ann ' || n from generate_series(1, 1200) n
          returning id)
        insert into holder select id, {ann} from added returning account_id""").split()
    accounts = [int(id) for id in ids]
    assert call(token, "POST", f"/consents/{app}", agreement(provider, accounts))[0] == 413
    while len(json.dumps(agreement(provider, accounts), separators=(",", ":"))) > 65_536:
        accounts.pop()

    timed("largest consent", token, "POST", f"/consents/{app}", agreement(provider, accounts))
    assert len(timed("overview", token, "GET", "/overview")["items"][0]["shared"]) == 2
    return len(accounts)


@contextmanager
def locked(table, id):
    """Holds a row's lock, as a long change does."""
    command = ["psql", os.environ["DATABASE_URL"], "-qAt"]
    with subprocess.Popen(command, stdin=subprocess.PIPE, stdout=subprocess.PIPE, text=True) as psql:
        psql.stdin.write(f"begin; select id from {table} where id = {id} for no key update;\n")
        psql.stdin.flush()
        assert psql.stdout.readline() == f"{id}\n"
        yield


def check_busy_app(app, provider, token, account):
    """While something else has the app's lock, a write gives up and a read goes through."""
    with locked("app", app):
        assert call(token, "POST", f"/consents/{app}", agreement(provider, [account]))[0] == 503
        assert succeed(ADMIN, "GET", f"/apps/{app}/permissions/{account}")["data_types"] == []


def check_busy_account(app, provider, token, account, strangers_token):
    """Only an account's holder can tell that it's being changed."""
    request = ("POST", f"/consents/{app}", agreement(provider, [account]))
    with locked("account", account):
        assert call(token, *request)[0] == 503
        assert call(strangers_token, *request)[0] == 404


def check():
    (acme, acme_token), (zeta, zeta_token) = enroll("Acme", "provider"), enroll("Zeta", "provider")
    budget, tax = (
        succeed(acme_token, "POST", "/apps", {"name": name, "data_types": DATA_TYPES})["id"]
        for name in ["Budget", "Tax"]
    )
    link_accounts(tax, acme)
    check_skipped_accounts(tax, acme_token)
    shared = ACCOUNTS + send_largest_consent(tax, acme)

    racers = []
    for n in range(40):
        customer, token = enroll(f"Racer {n}", "customer")
        new = {"number": f"racer {n}", "holder_ids": [customer]}
        racers.append((token, succeed(ADMIN, "POST", "/accounts", new)["id"]))

    def race(name, app, path, body):
        """Records a deal while the racers consent to the app. Returns how many got in first."""
        with ThreadPoolExecutor(len(racers) + 1) as pool:
            consents = []
            for n, (token, account) in enumerate(racers):
                if n == 5:
                    deal = pool.submit(timed, name, ADMIN, "POST", path, body)
                request = (token, "POST", f"/consents/{app}", agreement(acme, [account]))
                consents.append(pool.submit(call, *request, copy=1))
                time.sleep(0.002)

            slowest = 0
            while not deal.done():
                began = time.monotonic()
                succeed(ADMIN, "GET", f"/apps/{app}/permissions/1", copy=1)
                slowest = max(slowest, time.monotonic() - began)
                time.sleep(0.05)

        deal.result()
        statuses = [consent.result()[0] for consent in consents]
        print(f"  slowest read: {slowest:.2f} s, consents: {sorted(set(statuses))}")
        assert set(statuses) <= {200, 409, 503}, statuses  # 503 is for giving up on the lock.
        return statuses.count(200)

    check_busy_app(tax, acme, *racers[0])
    check_busy_account(tax, acme, *racers[0], racers[1][0])
    shared += race("merger", tax, f"/apps/{tax}/merger", {"into_app_id": budget})
    assert len(permitted(acme_token, budget)) == shared
    assert sql(f"select count(*) from approval where app_id = {tax}") == "0"

    race("sale", budget, f"/apps/{budget}/sale", {"seller_id": acme, "buyer_id": zeta})
    assert timed("buyer's list", zeta_token, "GET", f"/apps/{budget}/permissions")["items"] == []
    assert sql("select count(*) from approval where status <> 'app_sold'") == "0"

    timed("retirement", zeta_token, "DELETE", f"/apps/{budget}")
    assert sql("select count(*) from approval") == "0"


servers = [
    subprocess.Popen(
        [os.environ["PROGRAM"]], env={**os.environ, "PORT": str(port), "ADMIN_TOKEN": ADMIN}
    )
    for port in PORTS
]
try:
    for copy in range(len(servers)):
        wait_until_up(copy)
    check()
finally:
    for server in servers:
        server.terminate()
        server.wait()
