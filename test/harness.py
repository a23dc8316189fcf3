"""What the scripts share, to run two copies of the built server on one database and call them."""
import json
import os
import subprocess
import time
import urllib.error
import urllib.request
from concurrent.futures import ThreadPoolExecutor
from contextlib import contextmanager
from dataclasses import dataclass
from datetime import datetime
from urllib.parse import urlencode

PORTS = [int(os.environ["PORT"]), int(os.environ["PORT"]) + 1]
DATA_TYPES = ["balances", "transactions"]
LARGE = 600  # enough accounts for a long change or a large write, and more than one step
ROW_WAITS = ["transactionid"]  # what Postgres calls being first in line for a row


@dataclass(frozen=True)
class Party:
    id: int
    token: str


ADMIN = Party(1, "the-admin-token-for-this-script")


def call(party, method, path, body=None, copy=0):
    """Returns the status and the body. A "request" is a tuple of these arguments."""
    request = urllib.request.Request(
        f"http://127.0.0.1:{PORTS[copy]}{path}",
        method=method,
        data=None if body is None else json.dumps(body, separators=(",", ":")).encode(),
        headers={"authorization": f"Bearer {party.token}", "content-type": "application/json"},
    )
    try:
        with urllib.request.urlopen(request, timeout=900) as reply:
            return reply.status, json.loads(reply.read() or "null")
    except urllib.error.HTTPError as refusal:
        return refusal.code, json.loads(refusal.read())


def succeed(*args, **options):
    for _ in range(20):
        status, body = call(*args, **options)
        if status != 503:  # A write that couldn't get a lock is to be sent again.
            break
    assert status < 300, (args[1:3], status, body)
    return body


def timed(name, *args):
    began = time.monotonic()
    body = succeed(*args)
    print(f"{name}: {time.monotonic() - began:.2f} s", flush=True)
    return body


def sql(statement):
    command = ["psql", os.environ["DATABASE_URL"], "-qAt", "-v", "ON_ERROR_STOP=1", "-c", statement]
    return subprocess.check_output(command, text=True).strip()


def sign_in(id):
    return Party(id, succeed(ADMIN, "POST", f"/parties/{id}/token")["token"])


def enroll(name, role):
    return sign_in(succeed(ADMIN, "POST", "/parties", {"name": name, "role": role})["id"])


def add_app(provider, data_types=DATA_TYPES):
    return succeed(provider, "POST", "/apps", {"name": "App", "data_types": data_types})["id"]


def add_accounts(count, holder):
    ids = sql(f"""
        with added as (
          insert into account (number) select gen_random_uuid() from generate_series(1, {count})
          returning id)
        insert into holder select id, {holder.id} from added returning account_id""").split()
    return sorted(int(id) for id in ids)


def agreement(provider, accounts, data_types=DATA_TYPES):
    choices = [{"account_id": account, "data_types": data_types} for account in accounts]
    return {"provider_id": provider.id, "accounts": choices}


@dataclass(frozen=True)
class Consent:
    """A customer's sharing of these accounts with the provider's app, once it's given."""

    app: int
    provider: Party
    customer: Party
    accounts: list

    def writes(self):
        """Returns a request for each kind of write by the customer."""
        path = f"/consents/{self.app}"
        return {
            "consent": (self.customer, "POST", path, agreement(self.provider, self.accounts)),
            "renewal": (self.customer, "POST", f"{path}/renewal", {"provider_id": self.provider.id}),
            "withdrawal": (self.customer, "DELETE", path),
        }

    def give(self):
        succeed(*self.writes()["consent"])
        return self


def new_consent(app, provider, size=1):
    """Adds a customer with this many accounts, who hasn't yet given it."""
    customer = enroll("Someone", "customer")
    return Consent(app, provider, customer, add_accounts(size, customer))


def add_joint_account(app, provider):
    """Ann and Bo share its balances, but only he gives an end."""
    ann, bo = enroll("Ann", "customer"), enroll("Bo", "customer")
    joint = succeed(ADMIN, "POST", "/accounts", {"number": "joint", "holder_ids": [ann.id, bo.id]})["id"]
    for holder, end in [(ann, None), (bo, "2999-01-01T00:00:00Z")]:
        consent = agreement(provider, [joint], ["balances"]) | {"expires_at": end}
        succeed(holder, "POST", f"/consents/{app}", consent)
    return ann, bo, joint


def time_of(item):
    return datetime.strptime(item["at"], "%Y-%m-%dT%H:%M:%S.%f%z")


def newest_first(items):
    times = [time_of(item) for item in items]
    assert times == sorted(times, reverse=True), "a time rises on the way down"
    return items


def newest_events(count):
    return newest_first(succeed(ADMIN, "GET", f"/events?limit={count}")["items"])


def changes_to(app, other_app, owner, buyer, staff=ADMIN):
    """Returns a request for each kind of change to a whole app."""
    return {
        "sale": (staff, "POST", f"/apps/{app}/sale", {"seller_id": owner.id, "buyer_id": buyer.id}),
        "merger": (staff, "POST", f"/apps/{app}/merger", {"into_app_id": other_app}),
        "narrowing": (owner, "PATCH", f"/apps/{app}", {"data_types": DATA_TYPES[:1]}),
        "retirement": (owner, "DELETE", f"/apps/{app}"),
    }


def items_of(party, path, **query):
    """Returns the whole of a list, by following `next`."""
    items, after = [], ""
    while after is not None:
        page = succeed(party, "GET", f"{path}?{urlencode(query | {'after': after})}")
        items += page["items"]
        after = page.get("next")
    return items


def permitted(party, app, data_types=DATA_TYPES):
    """Returns the accounts that the app may read, each of which has to share just these types."""
    items = items_of(party, f"/apps/{app}/permissions")
    assert all(item["data_types"] == data_types for item in items)
    return [item["account_id"] for item in items]


def link_accounts(app, provider, count):
    """Adds `count` accounts, each with its own holder, who has approved the app."""
    sql(f"""
        insert into party (name, role)
          select 'bulk ' || n, 'customer' from generate_series(1, {count}) n;
        insert into account (number) select name from party where name like 'bulk %';
        insert into holder select account.id, party.id from account join party on name = number;
        insert into approval
          select account_id, {app}, data_type, customer_id, {provider.id}, 'active', now()
          from holder join account on id = account_id, unnest(array{DATA_TYPES}) data_type
          where number like 'bulk %';
        analyze party, account, holder, approval""")


def accounts_locked(*ids):
    return holding(f"select from account where id = any(array{list(ids)}) for no key update", len(ids))


def all_consents_locked(app):
    """Shuts out the app's customers, as a change to it does."""
    key = f"hashtextextended(current_schema() || ' all consents {app}', 0)"
    return holding(f"select pg_advisory_xact_lock({key})", 1)


@contextmanager
def holding(rows, count):
    command = ["psql", os.environ["DATABASE_URL"], "-qAt"]
    with subprocess.Popen(command, stdin=subprocess.PIPE, stdout=subprocess.PIPE, text=True) as psql:
        psql.stdin.write(f"begin; select count(*) from ({rows}) held;\n")
        psql.stdin.flush()
        assert psql.stdout.readline() == f"{count}\n"
        yield


def count_waiting(waits=ROW_WAITS + ["advisory", "tuple"]):
    """Returns how many transactions are waiting for a lock, in any of these ways."""
    return int(sql(f"""
        select count(*) from pg_stat_activity
        where datname = current_database() and wait_event = any(array{waits})"""))


@contextmanager
def under_way(accounts, *request):
    """Sends a change, which can't get past any of these accounts until the block ends."""
    with ThreadPoolExecutor(1) as pool:
        with accounts_locked(*accounts):
            change = pool.submit(succeed, *request)
            while not change.done() and count_waiting(ROW_WAITS) == 0:
                time.sleep(0.02)
            yield change
        change.result()


def wait_until_up(copy):
    for _ in range(600):
        try:
            urllib.request.urlopen(f"http://127.0.0.1:{PORTS[copy]}/healthz").close()
            return
        except OSError:
            time.sleep(0.1)
    raise AssertionError("the server didn't start")


@contextmanager
def two_servers(**settings):
    env = {**os.environ, "ADMIN_TOKEN": ADMIN.token, **settings}
    servers = [subprocess.Popen([env["PROGRAM"]], env={**env, "PORT": str(port)}) for port in PORTS]
    try:
        for copy in range(len(servers)):
            wait_until_up(copy)
        yield
    finally:
        for server in servers:
            server.terminate()
            server.wait()
