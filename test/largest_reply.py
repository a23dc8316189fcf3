#!/usr/bin/env python3
"""A reply can list a million approvals, even if each has an end."""
from harness import timed, two_servers
from portfolio import Portfolio

with two_servers():
    ann = Portfolio(accounts=166_667, apps=1)
    ann.store_consents(ann.apps, ann.accounts, end="now() + interval '1 day'")
    assert ann.agree(ann.apps[0], ann.accounts[:1]) == 1_000_002
    [consent] = timed("list", ann.ann_token, "GET", "/consents")["items"]
    assert len(consent["approvals"]) == 1_000_002
