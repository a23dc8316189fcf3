"""A customer with very many approvals, and the checks that the scripts make on one."""
import time
from concurrent.futures import ThreadPoolExecutor

from harness import (
    ADMIN, accounts_locked, add_accounts, add_app, agreement, call, changes_to, enroll, permitted, sql,
    timed,
)

ALL_TYPES = ["details", "balances", "transactions", "standing_orders", "direct_debits", "statements"]
AT_ONCE = 500  # about as many accounts as fit in one request


class Portfolio:
    """Ann holds the accounts, and Acme owns the apps. Nothing is approved yet."""

    def __init__(self, accounts, apps, other_holders=0):
        self.customer, self.provider = enroll("Ann", "customer"), enroll("Acme", "provider")
        self.accounts = add_accounts(accounts, self.customer)
        self.apps = [add_app(self.provider, ALL_TYPES) for _ in range(apps)]
        sql(f"""
            with added as (
              insert into party (name, role)
              select 'Partner', 'customer' from generate_series(1, {other_holders}) returning id)
            insert into holder select account_id, id from holder, added
            where customer_id = {self.customer.id}""")

    def store_consents(self, apps, accounts, end="null"):
        """Has every holder approve everything, which is quicker by SQL than by requests."""
        sql(f"""
            insert into approval
              (account_id, app_id, data_type, customer_id, provider_id, status, given_at, expires_at)
            select account_id, app.id, data_type, customer_id, provider_id, 'active', now(), {end}
            from holder, app, unnest(data_types) data_type
            where app.id between {apps[0]} and {apps[-1]}
              and account_id between {accounts[0]} and {accounts[-1]}""")

    def agree(self, app, accounts):
        """Returns how many approvals the last reply listed."""
        for at in range(0, len(accounts), AT_ONCE):
            body = agreement(self.provider, accounts[at : at + AT_ONCE], ALL_TYPES)
            status, consent = call(self.customer, "POST", f"/consents/{app}", body)
            assert status == 200, (status, consent)
        return len(consent["approvals"])

    def permitted(self, app):
        return permitted(ADMIN, app, ALL_TYPES)

    def count_rows(self):
        """Returns how many approvals there are, and how many entries in all of the histories."""
        return [int(sql(f"select count(*) from {table}")) for table in ["approval", "effect"]]

    def check_whole_change(self, name, request, ends_approvals):
        """It saves nothing if it fails at the last account, and otherwise adds a history entry for
        each of Ann's approvals for one app. Another customer's reads go on meanwhile."""
        approvals, entries = self.count_rows()
        with accounts_locked(self.accounts[-1]):
            assert call(*request)[0] == 503
        assert self.count_rows() == [approvals, entries]

        cy = enroll("Cy", "customer")
        add_accounts(1, cy)
        began, slowest = time.monotonic(), 0
        with ThreadPoolExecutor(1) as pool:
            change = pool.submit(call, *request)
            while not change.done():
                asked = time.monotonic()
                assert call(cy, "GET", "/overview")[0] == 200
                slowest = max(slowest, time.monotonic() - asked)
                time.sleep(0.02)

        print(f"{name}: {time.monotonic() - began:.2f} s, slowest read: {slowest:.2f} s", flush=True)
        assert change.result()[0] == 204, change.result()
        changed = len(self.accounts) * len(ALL_TYPES)
        ended = changed if ends_approvals else 0
        assert self.count_rows() == [approvals - ended, entries + changed]

    def check_renewal(self, app):
        end = "2999-01-01T00:00:00Z"
        body = {"provider_id": self.provider.id, "expires_at": end}
        request = (self.customer, "POST", f"/consents/{app}/renewal", body)
        self.check_whole_change("renewal", request, ends_approvals=False)
        renewed = int(sql(f"select count(*) from approval where expires_at = '{end}'"))
        assert renewed == len(self.accounts) * len(ALL_TYPES)

    def check_withdrawal(self, app):
        request = (self.customer, "DELETE", f"/consents/{app}")
        self.check_whole_change("withdrawal", request, ends_approvals=True)
        assert self.permitted(app) == [] and call(*request)[0] == 404

    def check_other_requests(self, kept, absorbed, retired):
        """Every other request on these accounts works too, and what it leaves can be withdrawn."""
        for path in ["/overview", "/consents", "/history"]:
            timed(path, self.customer, "GET", path)

        self.check_renewal(absorbed)
        first = self.accounts[0]
        timed("withdrawing one", self.customer, "DELETE", f"/consents/{absorbed}/accounts/{first}")
        di, zeta = enroll("Di", "customer"), enroll("Zeta", "provider")
        timed("joining", ADMIN, "POST", f"/accounts/{first}/holders", {"joining": [di.id]})
        changed = {"retirement": retired, "narrowing": absorbed, "merger": absorbed, "sale": kept}
        for kind, app in changed.items():
            assert self.permitted(kept) == self.accounts[1:]
            timed(kind, *changes_to(app, kept, self.provider, zeta)[kind])

        assert self.permitted(kept) == []
        self.check_withdrawal(kept)
