#!/usr/bin/env python3
"""Races changes of tokens against each other, on one copy of the built server and on two."""
import time
from concurrent.futures import ThreadPoolExecutor

from harness import ADMIN, Party, call, enroll, newest_events, two_servers


def works(party):
    return {200: True, 401: False}[call(party, "GET", "/apps")[0]]


def who_did_what(count):
    return [(event["actor_id"], event["details"]) for event in newest_events(count)]


def check_outlasting(method, copy):
    """Sam keeps replacing his own token, while the admin revokes or replaces it once."""
    sam = enroll("Sam", "staff")
    logins, path, answered = [sam], f"/parties/{sam.id}/token", False

    def keep_replacing():
        while not answered:
            status, body = call(logins[-1], "POST", path, copy=copy)
            if status == 401:
                return
            logins.append(Party(sam.id, body["token"]))

    with ThreadPoolExecutor(1) as pool:
        replacing = pool.submit(keep_replacing)
        time.sleep(0.02)
        status, body = call(ADMIN, method, path)
        answered = True
        replacing.result()

    assert status == 204 if method == "DELETE" else works(Party(sam.id, body["token"]))
    assert not any(works(login) for login in logins), f"Sam outlasted a {method}"
    kind = "token_revoked" if method == "DELETE" else "token_issued"
    assert who_did_what(1) == [(ADMIN.id, {"kind": kind, "party_id": sam.id})]


def check_revoking_each_other(copy):
    sam, tom = enroll("Sam", "staff"), enroll("Tom", "staff")
    before = who_did_what(1)
    with ThreadPoolExecutor(2) as pool:
        by_sam = pool.submit(call, sam, "DELETE", f"/parties/{tom.id}/token")
        by_tom = pool.submit(call, tom, "DELETE", f"/parties/{sam.id}/token", copy=copy)

    statuses = [by_sam.result()[0], by_tom.result()[0]]
    assert sorted(statuses) == [204, 401], statuses
    assert [works(sam), works(tom)] == [status == 204 for status in statuses]
    winner, loser = (sam, tom) if statuses[0] == 204 else (tom, sam)
    assert who_did_what(2) == [(winner.id, {"kind": "token_revoked", "party_id": loser.id})] + before


# The limit on a wait is raised, so that a slow machine can't turn an answer into 503.
with two_servers(LOCK_TIMEOUT="5m"):
    for copy in [0, 1]:
        for _ in range(40):
            check_outlasting("DELETE", copy)
            check_outlasting("POST", copy)
            check_revoking_each_other(copy)
