#!/usr/bin/env python3
"""An app's customers write to it all at once, and it's sold while they do."""
from concurrent.futures import ThreadPoolExecutor
from contextlib import contextmanager

from harness import ADMIN, add_accounts, add_app, agreement, call, enroll, permitted, two_servers
from portfolio import Portfolio


@contextmanager
def repeating(requests):
    """Sends each over and over, until the block ends. It gives the statuses as they come."""
    statuses, is_over = [], False

    def repeat(request, copy):
        while not is_over:
            statuses.append(call(*request, copy=copy)[0])

    with ThreadPoolExecutor(len(requests)) as pool:
        clients = [pool.submit(repeat, request, n % 2) for n, request in enumerate(requests)]
        try:
            yield statuses
        finally:
            is_over = True
        for client in clients:
            client.result()


def new_consent(app, provider):
    """Returns the request by which a new customer would share a new account."""
    customer = enroll("Cy", "customer")
    return customer.token, "POST", f"/consents/{app}", agreement(provider, add_accounts(1, customer.id))


def check_sale(app, seller):
    buyer = enroll("Zeta", "provider")
    sale = {"seller_id": seller, "buyer_id": buyer.id}
    assert call(ADMIN, "POST", f"/apps/{app}/sale", sale)[0] == 200
    assert permitted(buyer.token, app) == []


def check_large_renewals():
    """Ann keeps renewing 20,000 accounts, which holds off neither Cy nor a sale."""
    ann = Portfolio(accounts=20_000, apps=1)
    ann.store_consents(ann.apps, ann.accounts)
    [app] = ann.apps
    renewal = ("POST", f"/consents/{app}/renewal", {"provider_id": ann.acme})
    cy_token, *consent = new_consent(app, ann.acme)
    with repeating([(ann.ann_token, *renewal)] * 2) as renewed:
        for n in range(20):
            requests = [consent, renewal, ("DELETE", f"/consents/{app}")]
            statuses = [call(cy_token, *request, copy=n % 2)[0] for request in requests]
            assert statuses == [200, 204, 204], statuses
        check_sale(app, ann.acme)

    assert 204 in renewed and set(renewed) <= {204, 409, 503}, set(renewed)


def check_selling_a_busy_app():
    acme = enroll("Acme", "provider")
    app = add_app(acme.token)
    consents = [new_consent(app, acme.id) for _ in range(8)]
    with repeating(consents):
        while len(permitted(acme.token, app)) < 8:
            pass
        check_sale(app, acme.id)
        assert [call(*consent)[0] for consent in consents] == [409] * 8


def check_withdrawing_at_once():
    acme = enroll("Acme", "provider")
    app = add_app(acme.token)
    consents = [new_consent(app, acme.id) for _ in range(100)]
    assert [call(*consent)[0] for consent in consents] == [200] * 100
    with ThreadPoolExecutor(100) as pool:
        replies = [
            pool.submit(call, token, "DELETE", path, copy=n % 2)
            for n, (token, _, path, _) in enumerate(consents)
        ]
    assert [reply.result()[0] for reply in replies] == [204] * 100


with two_servers():
    check_selling_a_busy_app()
    check_withdrawing_at_once()
    check_large_renewals()
