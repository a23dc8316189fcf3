#!/usr/bin/env python3
"""An app's customers write to it all at once, and it's sold while they do."""
from concurrent.futures import ThreadPoolExecutor
from contextlib import contextmanager

from harness import Consent, add_app, call, changes_to, enroll, new_consent, permitted, two_servers
from portfolio import Portfolio


@contextmanager
def repeating(requests):
    """Sends each over and over, until the block ends. It gives the statuses as they come."""
    statuses, is_over = [], False

    def repeat(request, copy):
        while not is_over:
            statuses.append(call(*request, copy=copy)[0])

    with ThreadPoolExecutor(len(requests)) as pool:
        clients = [pool.submit(repeat, request, n % 2) for n, request in enumerate(requests)]
        try:
            yield statuses
        finally:
            is_over = True
        for client in clients:
            client.result()


def check_sale(app, seller):
    buyer = enroll("Zeta", "provider")
    assert call(*changes_to(app, None, seller, buyer)["sale"])[0] == 200
    assert permitted(buyer, app) == []


def check_large_renewals():
    """Ann keeps renewing 20,000 accounts, which holds off neither Cy nor a sale."""
    portfolio = Portfolio(accounts=20_000, apps=1)
    portfolio.store_consents(portfolio.apps, portfolio.accounts)
    acme, [app] = portfolio.provider, portfolio.apps
    anns, cys = Consent(app, acme, portfolio.customer, portfolio.accounts), new_consent(app, acme)
    with repeating([anns.writes()["renewal"]] * 2) as renewed:
        for n in range(20):
            statuses = {kind: call(*request, copy=n % 2)[0] for kind, request in cys.writes().items()}
            assert statuses == {"consent": 200, "renewal": 204, "withdrawal": 204}, statuses
        check_sale(app, acme)

    assert 204 in renewed and set(renewed) <= {204, 409, 503}, set(renewed)


def check_selling_a_busy_app():
    acme = enroll("Acme", "provider")
    app = add_app(acme)
    consents = [new_consent(app, acme).writes()["consent"] for _ in range(8)]
    with repeating(consents):
        while len(permitted(acme, app)) < 8:
            pass
        check_sale(app, acme)
        assert [call(*consent)[0] for consent in consents] == [409] * 8


def check_withdrawing_at_once():
    acme = enroll("Acme", "provider")
    app = add_app(acme)
    crowd = [new_consent(app, acme).writes() for _ in range(100)]
    assert [call(*writes["consent"])[0] for writes in crowd] == [200] * 100
    with ThreadPoolExecutor(100) as pool:
        replies = [pool.submit(call, *writes["withdrawal"], copy=n % 2) for n, writes in enumerate(crowd)]
    assert [reply.result()[0] for reply in replies] == [204] * 100


with two_servers():
    check_selling_a_busy_app()
    check_withdrawing_at_once()
    check_large_renewals()
