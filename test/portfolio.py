"""A customer with very many approvals, and the checks that the scripts make on one."""
import time
from concurrent.futures import ThreadPoolExecutor

from harness import add_accounts, add_app, agreement, call, enroll, permitted, sql

ALL_TYPES = ["details", "balances", "transactions", "standing_orders", "direct_debits", "statements"]
AT_ONCE = 500  # about as many accounts as fit in one request


class Portfolio:
    """Ann holds the accounts, and Acme owns the apps. Nothing is approved yet."""

    def __init__(self, accounts, apps):
        self.ann, self.ann_token = enroll("Ann", "customer")
        self.acme, self.acme_token = enroll("Acme", "provider")
        self.accounts = add_accounts(accounts, self.ann)
        self.apps = [add_app(self.acme_token, ALL_TYPES) for _ in range(apps)]

    def store_consents(self, apps, accounts):
        """Has every holder approve everything, which is quicker by SQL than by requests."""
        sql(f"""
            insert into approval
            select account_id, app.id, data_type, customer_id, provider_id, 'active', now()
            from holder, app, unnest(data_types) data_type
            where app.id between {apps[0]} and {apps[-1]}
              and account_id between {accounts[0]} and {accounts[-1]}""")

    def agree(self, app, accounts):
        """Returns how many approvals the last reply listed."""
        for at in range(0, len(accounts), AT_ONCE):
            body = agreement(self.acme, accounts[at : at + AT_ONCE], ALL_TYPES)
            status, consent = call(self.ann_token, "POST", f"/consents/{app}", body)
            assert status == 200, (status, consent)
        return len(consent["approvals"])

    def permitted(self, app):
        return permitted(self.acme_token, app, ALL_TYPES)

    def count_ended(self):
        return int(sql(f"select count(*) from effect where customer_id = {self.ann} and outcome = 'ended'"))

    def check_withdrawal(self, app, other_app):
        """It ends just that consent, and another customer's reads go on meanwhile."""
        cy, cy_token = enroll("Cy", "customer")
        add_accounts(1, cy)
        ended, began, slowest = self.count_ended(), time.monotonic(), 0
        with ThreadPoolExecutor(1) as pool:
            withdrawal = pool.submit(call, self.ann_token, "DELETE", f"/consents/{app}")
            while not withdrawal.done():
                asked = time.monotonic()
                assert call(cy_token, "GET", "/overview")[0] == 200
                slowest = max(slowest, time.monotonic() - asked)
                time.sleep(0.02)

        print(f"withdrawal: {time.monotonic() - began:.2f} s, slowest read: {slowest:.2f} s", flush=True)
        assert withdrawal.result()[0] == 204, withdrawal.result()
        assert self.permitted(app) == [] and self.permitted(other_app) == self.accounts
        assert self.count_ended() - ended == len(self.accounts) * len(ALL_TYPES)
