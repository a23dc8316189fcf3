"""What the scripts share, to run two copies of the built server on one database and call them."""
import json
import os
import subprocess
import time
import urllib.error
import urllib.request
from collections import namedtuple
from concurrent.futures import ThreadPoolExecutor
from contextlib import contextmanager
from datetime import datetime
from urllib.parse import urlencode

PORTS = [int(os.environ["PORT"]), int(os.environ["PORT"]) + 1]
ADMIN = "the-admin-token-for-this-script"
DATA_TYPES = ["balances", "transactions"]
LARGE = 600  # more accounts than the server changes at once
ROW_WAITS = ["transactionid"]  # what Postgres calls being first in line for a row

Party = namedtuple("Party", ["id", "token"])


def call(token, method, path, body=None, copy=0):
    request = urllib.request.Request(
        f"http://127.0.0.1:{PORTS[copy]}{path}",
        method=method,
        data=None if body is None else json.dumps(body, separators=(",", ":")).encode(),
        headers={"authorization": f"Bearer {token}", "content-type": "application/json"},
    )
    try:
        with urllib.request.urlopen(request, timeout=900) as reply:
            return reply.status, json.loads(reply.read() or "null")
    except urllib.error.HTTPError as refusal:
        return refusal.code, json.loads(refusal.read())


def succeed(*args, **options):
    for _ in range(20):
        status, body = call(*args, **options)
        if status != 503:  # A write that couldn't get a lock is to be sent again.
            break
    assert status < 300, (args[1:3], status, body)
    return body


def timed(name, *args):
    began = time.monotonic()
    body = succeed(*args)
    print(f"{name}: {time.monotonic() - began:.2f} s", flush=True)
    return body


def sql(statement):
    command = ["psql", os.environ["DATABASE_URL"], "-qAt", "-v", "ON_ERROR_STOP=1", "-c", statement]
    return subprocess.check_output(command, text=True).strip()


def enroll(name, role):
    party = succeed(ADMIN, "POST", "/parties", {"name": name, "role": role})["id"]
    return Party(party, succeed(ADMIN, "POST", f"/parties/{party}/token")["token"])


def add_app(token, data_types=DATA_TYPES):
    return succeed(token, "POST", "/apps", {"name": "App", "data_types": data_types})["id"]


def add_accounts(count, holder):
    ids = sql(f"""
        with added as (
          insert into account (number) select gen_random_uuid() from generate_series(1, {count})
          returning id)
        insert into holder select id, {holder} from added returning account_id""").split()
    return sorted(int(id) for id in ids)


def agreement(provider, accounts, data_types=DATA_TYPES):
    choices = [{"account_id": account, "data_types": data_types} for account in accounts]
    return {"provider_id": provider, "accounts": choices}


def add_joint_account(app, provider):
    """Ann and Bo share its balances, but only he gives an end."""
    ann, bo = enroll("Ann", "customer"), enroll("Bo", "customer")
    joint = succeed(ADMIN, "POST", "/accounts", {"number": "joint", "holder_ids": [ann.id, bo.id]})["id"]
    for holder, end in [(ann, None), (bo, "2999-01-01T00:00:00Z")]:
        consent = agreement(provider, [joint], ["balances"]) | {"expires_at": end}
        succeed(holder.token, "POST", f"/consents/{app}", consent)
    return ann, bo, joint


def time_of(item):
    return datetime.strptime(item["at"], "%Y-%m-%dT%H:%M:%S.%f%z")


def newest_first(items):
    times = [time_of(item) for item in items]
    assert times == sorted(times, reverse=True), "a time rises on the way down"
    return items


def newest_events(count):
    return newest_first(succeed(ADMIN, "GET", f"/events?limit={count}")["items"])


def changes_to(app, other_app, owner, owner_token, buyer, staff_token=ADMIN):
    """Returns a request for each kind of change to a whole app."""
    return {
        "sale": (staff_token, "POST", f"/apps/{app}/sale", {"seller_id": owner, "buyer_id": buyer}),
        "merger": (staff_token, "POST", f"/apps/{app}/merger", {"into_app_id": other_app}),
        "narrowing": (owner_token, "PATCH", f"/apps/{app}", {"data_types": DATA_TYPES[:1]}),
        "retirement": (owner_token, "DELETE", f"/apps/{app}"),
    }


def items_of(token, path, **query):
    """Returns the whole of a list, by following `next`."""
    items, after = [], ""
    while after is not None:
        page = succeed(token, "GET", f"{path}?{urlencode(query | {'after': after})}")
        items += page["items"]
        after = page.get("next")
    return items


def permitted(token, app, data_types=DATA_TYPES):
    """Returns the accounts that the app may read, each of which has to share just these types."""
    items = items_of(token, f"/apps/{app}/permissions")
    assert all(item["data_types"] == data_types for item in items)
    return [item["account_id"] for item in items]


def link_accounts(app, provider, count):
    """Adds `count` accounts, each with its own holder, who has approved the app."""
    sql(f"""
        insert into party (name, role)
          select 'bulk ' || n, 'customer' from generate_series(1, {count}) n;
        insert into account (number) select name from party where name like 'bulk %';
        insert into holder select account.id, party.id from account join party on name = number;
        insert into approval
          select account_id, {app}, data_type, customer_id, {provider}, 'active', now()
          from holder join account on id = account_id, unnest(array{DATA_TYPES}) data_type
          where number like 'bulk %';
        analyze party, account, holder, approval""")


def accounts_locked(*ids):
    return holding(f"select from account where id = any(array{list(ids)}) for no key update", len(ids))


def all_consents_locked(app):
    """Shuts out the app's customers, as a change to it does."""
    key = f"hashtextextended(current_schema() || ' all consents {app}', 0)"
    return holding(f"select pg_advisory_xact_lock({key})", 1)


@contextmanager
def holding(rows, count):
    command = ["psql", os.environ["DATABASE_URL"], "-qAt"]
    with subprocess.Popen(command, stdin=subprocess.PIPE, stdout=subprocess.PIPE, text=True) as psql:
        psql.stdin.write(f"begin; select count(*) from ({rows}) held;\n")
        psql.stdin.flush()
        assert psql.stdout.readline() == f"{count}\n"
        yield


def count_waiting(waits=ROW_WAITS + ["advisory", "tuple"]):
    """Returns how many transactions are waiting for a lock, in any of these ways."""
    return int(sql(f"""
        select count(*) from pg_stat_activity
        where datname = current_database() and wait_event = any(array{waits})"""))


@contextmanager
def under_way(accounts, *request):
    """Sends a change, which can't get past any of these accounts until the block ends."""
    with ThreadPoolExecutor(1) as pool:
        with accounts_locked(*accounts):
            change = pool.submit(succeed, *request)
            while not change.done() and count_waiting(ROW_WAITS) == 0:
                time.sleep(0.02)
            yield change
        change.result()


def wait_until_up(copy):
    for _ in range(600):
        try:
            urllib.request.urlopen(f"http://127.0.0.1:{PORTS[copy]}/healthz").close()
            return
        except OSError:
            time.sleep(0.1)
    raise AssertionError("the server didn't start")


@contextmanager
def two_servers(**settings):
    env = {**os.environ, "ADMIN_TOKEN": ADMIN, **settings}
    servers = [subprocess.Popen([env["PROGRAM"]], env={**env, "PORT": str(port)}) for port in PORTS]
    try:
        for copy in range(len(servers)):
            wait_until_up(copy)
        yield
    finally:
        for server in servers:
            server.terminate()
            server.wait()
