// The stored accounts, holders and approvals. Only this module can write those tables, and every
// change to an account goes through `change`, which applies one of those in changes.stet.
part register/batches, register/locking, register/saving, register/walks

import error
import json { Json }
import sql { Row }
import server/db { Tx }
import server/row_ids { Id }
import server/tables
import ./access { PartyId }
import ./apps { AppId }
import ./changes { Change, Scope }
import ./history { Effect, EventId, Outcome }
import ./locks
import ./names { NewNumber }
import ./sharing { Account, Approval, ApprovalKey, DataType }

pub type Accounts {}
Accounts is tables.Shared { name = "account" }

pub Accounts is row_ids.Table {
  Key = Int
  fn column() -> row_ids.Column { Accounts.whole().ids_in("id") }
}

pub type AccountId = Id<Accounts>

// `number` is what the bank and its customers call the account. An old one may not be a
// `NewNumber`.
pub data AccountRow is Json, Row { id: AccountId, number: Text }

data Holder { account_id: AccountId, customer_id: PartyId }
Holder is Row { keyed_by = ["account_id", "customer_id"] }
Holder is tables.Shared { name = "holder" }

pub data ApprovalRow is Row { account_id: AccountId, key: ApprovalKey, approval: Approval }
ApprovalRow is tables.Shared { name = "approval" }

pub fn accounts() -> sql.Rows<Accounts> { Accounts.rows().read_only() }

pub fn accounts_held_by(customer: access.Customer) -> sql.Rows<Accounts> {
  accounts().where("""
    id in (select holder.account_id from {Holder.rows()} where holder.customer_id = {customer.id})
    """)
}

pub fn approvals_by(customer: access.Customer) -> sql.Rows<ApprovalRow> {
  ApprovalRow.rows().where("customer_id = {customer.id}").read_only()
}

// An account is only shared with the app if it has one of these. `Account.shares` decides if it is.
pub fn approvals_that_count(app_id: AppId, now: Moment) -> sql.Rows<ApprovalRow> {
  ApprovalRow.rows()
    .where("app_id = {app_id} and status = 'active' and (expires_at is null or expires_at > {now})")
    .read_only()
}

// It has no holders until a `change` adds them.
pub fn open_account(edit tx: Tx, number: NewNumber) -> AccountRow {
  tx.execute_one<AccountRow>("""
    insert into {Accounts.rows()} (number) values ({number})
    on conflict (number) do nothing returning *
    """)
    else fail error.conflict("An account already has that number.", code: "number_taken")
}

// Returns an account for each of `ids`, with all of its holders and just these apps' approvals. One
// that doesn't exist has no holders.
pub fn load(edit tx: Tx, ids: [AccountId], scope: Scope, now: Moment) -> Map<AccountId, Account> {
  var holders = Map.of(ids, id => (id, Set<PartyId>()))
  for row in tx.all<Holder>("""
    select * from {Holder.rows()} where account_id = any({ids}) order by customer_id
    """) {
    holders[row.account_id].add(row.customer_id)
  }

  var rows = ApprovalRow.rows().where("account_id = any({ids})")
  if scope is :apps(app_ids) { rows = rows.where("app_id = any({app_ids})") }

  var approvals = Map.of(ids, id => (id, Map<ApprovalKey, Approval>()))
  for row in tx.all<ApprovalRow>("select * from {rows}") {
    approvals[row.account_id][row.key] = row.approval
  }

  Map.of(ids, id => (id, Account(holders[id], approvals[id], now)))
}

// Locks the accounts, applies `wanted` to each, and saves the difference as the effects of
// `event_id`. It fails with 404 if one of them doesn't exist.
pub fn change(edit tx: Tx, event_id: EventId, ids: [AccountId], wanted: Change) {
  claim before load(_, loading, scope, _) {
    last lock(_, ids) returned locked
      and in_batches(locked).has(loading)
      and scope == wanted.scope()
  }

  // The clock is read once the locks are held, since an approval may run out during the wait.
  claim before load(_, _, _, now) { last Clock.now returned time and now == time }
  claim before Clock.now() { lock returned _ }

  // What's saved is a step that keeps the rules, from the account as it was read under its lock.
  claim before Difference.add(_, id, before, after) {
    last load returned accounts
      and accounts.has(id)
      and identical(accounts[id], before)
      and wanted.keeps_the_rules(id, before, after)
  }

  // Every batch is saved.
  claim if succeeds {
    last lock returned locked
      and Difference.save.calls.size == in_batches(locked).size
      and Difference.save never failed
  }

  counted = lock(edit tx, ids)
  holder_count = counted.sum(row => row.holder_count)
  if wanted.customers_app() is some(app_id) and holder_count >= locks.large_write_holders {
    locks.begin_large_write(edit tx, app_id)
  }

  // All that a change of holders does to an approval that stays active is to cut it back.
  if_active: Outcome = if wanted is :holders(_, _) { :shortened } else { :approved }
  for batch in in_batches(counted) {
    var difference = Difference { event_id, if_active }
    for id, before in load(edit tx, batch, wanted.scope(), Clock.now()) {
      var after = copy before
      wanted.apply(id, edit after)
      difference.add(id, before, after)
    }

    difference.save(edit tx)
  }
}
