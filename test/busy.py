#!/usr/bin/env python3
"""Checks what still works while a change to a whole app is under way. To keep one under way for as
long as a check needs, psql holds the lock of an account that it has to change."""
import time
from concurrent.futures import ThreadPoolExecutor
from contextlib import contextmanager

from harness import (
    ADMIN, DATA_TYPES, agreement, call, enroll, locked, sql, succeed, two_servers,
)


def add_app(token, data_types=DATA_TYPES):
    return succeed(token, "POST", "/apps", {"name": "App", "data_types": data_types})["id"]


def add_accounts(count, holder):
    ids = sql(f"""
        with added as (
          insert into account (number) select gen_random_uuid() from generate_series(1, {count})
          returning id)
        insert into holder select id, {holder} from added returning account_id""").split()
    return sorted(int(id) for id in ids)


def is_anything_waiting():
    return "0" != sql("""
        select count(*) from pg_stat_activity
        where datname = current_database() and wait_event_type = 'Lock'""")


@contextmanager
def under_way(account, *request):
    """Sends a change, which can't get past this account until the block ends."""
    with ThreadPoolExecutor(1) as pool:
        with locked("account", account):
            change = pool.submit(succeed, *request)
            while not change.done() and not is_anything_waiting():
                time.sleep(0.02)
            yield change
        change.result()


def check_idle_narrowing():
    """A provider can't hold a withdrawal off by dropping a data type that nobody approved."""
    (ann, ann_token), (acme, acme_token) = enroll("Ann", "customer"), enroll("Acme", "provider")
    first, last = add_accounts(2, ann)
    app = add_app(acme_token, DATA_TYPES + ["details"])
    succeed(ann_token, "POST", f"/consents/{app}", agreement(acme, [first, last]))
    with under_way(last, acme_token, "PATCH", f"/apps/{app}", {"data_types": DATA_TYPES}):
        status, _ = call(ann_token, "DELETE", f"/consents/{app}/accounts/{first}")
        assert status == 204, status


with two_servers():
    check_idle_narrowing()
