// Customers give and withdraw consent. A customer has at most one consent for each app.
import error
import json { Json }
import settings
import sql { Row }
import time { Timestamp }
import server/db { Page, Tx }
import server/http
import server/owned
import server/verbs { Verbs }
import ./access { Customer, Login, PartyId }
import ./apps { AppId, DataTypes }
import ./changes
import ./ends { Period, Term }
import ./history { OfApp }
import ./register { AccountId, ApprovalRow }
import ./requests
import ./sharing { DataType, Status }

pub fn add_routes(edit router: http.Router<Login>) {
  // Writing out the largest page that fits in memory takes longer than the usual 250 ms.
  router.with(http.Options { cpu: 2s }, group => group.query("GET /consents", list_consents))
  router.with(requests.bulk_limits, group => {
    group.change("POST /consents/:app_id", give)
    group.change("POST /consents/:app_id/renewal", renew)
    group.change("DELETE /consents/:app_id", withdraw)
    group.change("DELETE /consents/:app_id/accounts/:account_id", withdraw_account)
  })
}

data Consent is Json { app_id: AppId, approvals: List<ShownApproval> }

data ShownApproval is Json, Row {
  account_id: AccountId,
  data_type: DataType,
  provider_id: PartyId,
  status: Status,
  given_at: Moment,
  expires_at: Moment?,
}

data ConsentedApp is Row { app_id: AppId }

fn list_consents(customer: Customer, edit tx: Tx, paging: owned.Wanted<100>) -> Page<Consent> {
  rows: sql.Rows<ConsentedApp> = "select distinct app_id from {register.approvals_by(customer)}"
  page = tx.page<ConsentedApp>(rows, "app_id", paging.page())
  now = Clock.now()
  items = page.items.map(row => consent_to(edit tx, customer, row.app_id, now))
  Page { items, next: page.next }
}

fn consent_to(edit tx: Tx, customer: Customer, app_id: AppId, now: Moment) -> Consent {
  var approvals = tx.all<ShownApproval>("""
    select * from {register.approvals_by(customer)} where app_id = {app_id}
    order by account_id, data_type
    """)
  for edit approval in approvals {
    approval.status = sharing.status_at(now, approval.status, approval.expires_at)
  }

  Consent { app_id, approvals }
}

data Choice is Json { account_id: AccountId, data_types: DataTypes }
type Choices = List<Choice> where not it.is_empty(), "must have at least one account"

// It names the company, so that a sale which the customer hasn't seen can't redirect it.
data Agreement is Json { provider_id: PartyId, accounts: Choices, expires_at: Timestamp? = none }

// This is also how a joint holder approves, and how a customer agrees again. Their approvals on
// other accounts stay as they are.
fn give(customer: Customer, edit tx: Tx, app_id: AppId, agreement: Agreement) -> Consent {
  // It's the caller's, and it goes to the company that they named.
  claim before register.change(_, _, _, wanted) {
    wanted is :consent(given)
      and given.customer_id == customer.id
      and given.app.provider_id == agreement.provider_id
  }

  // It has no account that they didn't list, and for each just the data types that they listed.
  claim before register.change(_, _, _, wanted) {
    wanted is :consent(given) and every id, data_types in given.chosen {
      any choice in agreement.accounts {
        choice.account_id == id and choice.data_types == data_types
      }
    }
  }

  claim before register.change(_, _, _, wanted) {
    wanted is :consent(given) and is_as_asked(given.period, agreement.expires_at)
  }

  chosen = Map.of(agreement.accounts, choice => (choice.account_id, copy choice.data_types))
  if chosen.size != agreement.accounts.size { fail error.bad_request("List each account once.") }

  app = apps.lock_consent(edit tx, app_id, customer.id)
  app.check_owner(agreement.provider_id)
  check_holds(edit tx, customer, chosen.keys())

  period = period_until(agreement.expires_at)
  consent = changes.Consent { customer_id: customer.id, app, chosen, period }
  history.record(edit tx, customer.id, :consent_given(OfApp { app_id }), (same, event) => {
    register.change(edit same, event, chosen.keys(), :consent(consent))
    consent_to(edit same, customer, app_id, Clock.now())
  })
}

// A request's end is a `Timestamp`, since a `Moment` could be too late for RFC 3339 to show.
fn period_until(wanted: Timestamp?) -> Period {
  ends.period_for(wanted.map(end => end.moment()), Clock.now(), settings.Given<Term>.get())
}

spec fn is_as_asked(period: Period, wanted: Timestamp?) -> Bool {
  any ends.period_for(asked, _, _) returned allowed {
    allowed == period and asked == wanted.map(end => end.moment())
  }
}

// Someone else's account has to look like one that doesn't exist. So it's refused before any other
// account can be, and before waiting for its lock would show that it's being changed.
fn check_holds(edit tx: Tx, customer: Customer, ids: [AccountId]) {
  held =
    tx.all<AccountId>("select id from {register.accounts_held_by(customer)} where id = any({ids})")
  if held.size != ids.size { fail error.not_found() }
}

data Renewal is Json { provider_id: PartyId, expires_at: Timestamp? = none }

fn renew(customer: Customer, edit tx: Tx, app_id: AppId, renewal: Renewal) {
  // It's the caller's, for the company and the end that they named.
  claim before register.change(_, _, _, wanted) {
    wanted is :renewal(customer_id, renewed, given)
      and customer_id == customer.id
      and renewed.provider_id == renewal.provider_id
      and is_as_asked(given, renewal.expires_at)
  }

  app = apps.lock_consent(edit tx, app_id, customer.id)
  app.check_owner(renewal.provider_id)
  period = period_until(renewal.expires_at)

  renewable = register.approvals_by(customer).where("app_id = {app.id} and status = 'active'")
  walk = walk_or_refuse(edit tx, renewable)
  history.record(edit tx, customer.id, :consent_renewed(OfApp { app_id }), (same, event) => {
    register.change_all(edit same, event, walk, :renewal(customer.id, copy app, period))

    // A change of holders doesn't lock the consent, so it may have left nothing to renew by the
    // time that the accounts were locked.
    _ = walk_or_refuse(edit same, renewable)
  })
}

// Fails with 404 if there are none of these approvals.
fn walk_or_refuse(edit tx: Tx, approvals: sql.Rows<ApprovalRow>) -> register.Walk {
  walk = register.walk_over(edit tx, approvals)
  if walk.is_empty() { fail error.not_found() }
  walk
}

fn withdraw(customer: Customer, edit tx: Tx, app_id: AppId) {
  withdraw_from(edit tx, customer, app_id, register.approvals_by(customer))
}

fn withdraw_account(customer: Customer, edit tx: Tx, app_id: AppId, account_id: AccountId) {
  approvals = register.approvals_by(customer).where("account_id = {account_id}")
  withdraw_from(edit tx, customer, app_id, approvals)
}

// If the app has just been merged, this fails with 409. Otherwise the customer would be told that
// the sharing had stopped, while it went on through the surviving app.
fn withdraw_from(edit tx: Tx, customer: Customer, app_id: AppId, approvals: sql.Rows<ApprovalRow>) {
  app = apps.lock_consent(edit tx, app_id, customer.id)
  walk = walk_or_refuse(edit tx, approvals.where("app_id = {app.id}"))
  history.record(edit tx, customer.id, :consent_withdrawn(OfApp { app_id }), (same, event) => {
    register.change_all(edit same, event, walk, :withdrawal(customer.id, app.id))
  })
}
