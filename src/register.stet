// The stored accounts, holders and approvals. Only this module can write those tables, and every
// change to an account goes through `change`, which applies one of those in changes.stet.
import error
import json { Json }
import sql { Row }
import server/db { Tx }
import server/row_ids { Id }
import server/tables
import ./access { PartyId }
import ./apps { AppId }
import ./changes { Change, Scope }
import ./history { Effect, EventId, Outcome }
import ./locks
import ./names { NewNumber }
import ./sharing { Account, Approval, ApprovalKey, DataType }

pub type Accounts {}
Accounts is tables.Shared { name = "account" }

pub Accounts is row_ids.Table {
  Key = Int
  fn column() -> row_ids.Column { Accounts.whole().ids_in("id") }
}

pub type AccountId = Id<Accounts>

// `number` is what the bank and its customers call the account. An old one may not be a
// `NewNumber`.
pub data AccountRow is Json, Row { id: AccountId, number: Text }

data Holder { account_id: AccountId, customer_id: PartyId }
Holder is Row { keyed_by = ["account_id", "customer_id"] }
Holder is tables.Shared { name = "holder" }

pub data ApprovalRow is Row { account_id: AccountId, key: ApprovalKey, approval: Approval }
ApprovalRow is tables.Shared { name = "approval" }

pub fn accounts() -> sql.Rows<Accounts> { Accounts.rows().read_only() }

pub fn accounts_held_by(customer: access.Customer) -> sql.Rows<Accounts> {
  accounts().where("""
    id in (select holder.account_id from {Holder.rows()} where holder.customer_id = {customer.id})
    """)
}

pub fn approvals_by(customer: access.Customer) -> sql.Rows<ApprovalRow> {
  ApprovalRow.rows().where("customer_id = {customer.id}").read_only()
}

// Returns the next few accounts on which anyone has an approval that counts for this app. No other
// account can be shared with it, and `Account.shares` decides which of these are. With
// `ending_before`, that approval has to end before then, or else the sharing can't. They come in
// batches that are small enough to load.
pub fn accounts_approving(
  edit tx: Tx,
  app_id: AppId,
  after: AccountId,
  now: Moment,
  ending_before: Moment?,
) -> List<List<AccountId>> {
  var rows = ApprovalRow.rows()
  if ending_before is some(time) { rows = rows.where("expires_at < {time}") }
  in_batches(tx.all<Counted>("""
    select id,
      (select count(*) from {Holder.rows()} where holder.account_id = found.id) as holder_count
    from (
      select distinct account_id as id from {rows}
      where app_id = {app_id} and status = 'active' and account_id > {after}
        and (expires_at is null or expires_at > {now})
      order by account_id limit 128) found
    order by id
    """))
}

// It has no holders until a `change` adds them.
pub fn open_account(edit tx: Tx, number: NewNumber) -> AccountRow {
  tx.execute_one<AccountRow>("""
    insert into {Accounts.rows()} (number) values ({number})
    on conflict (number) do nothing returning *
    """)
    else fail error.conflict("An account already has that number.", code: "number_taken")
}

// Returns an account for each of `ids`, with all of its holders and just these apps' approvals. One
// that doesn't exist has no holders.
pub fn load(edit tx: Tx, ids: [AccountId], scope: Scope, now: Moment) -> Map<AccountId, Account> {
  var holders = Map.of(ids, id => (id, Set<PartyId>()))
  for row in tx.all<Holder>("""
    select * from {Holder.rows()} where account_id = any({ids}) order by customer_id
    """) {
    holders[row.account_id].add(row.customer_id)
  }

  var rows = ApprovalRow.rows().where("account_id = any({ids})")
  if scope is :apps(app_ids) { rows = rows.where("app_id = any({app_ids})") }

  var approvals = Map.of(ids, id => (id, Map<ApprovalKey, Approval>()))
  for row in tx.all<ApprovalRow>("select * from {rows}") {
    approvals[row.account_id][row.key] = row.approval
  }

  Map.of(ids, id => (id, Account(holders[id], approvals[id], now)))
}

// Locks the accounts, applies `wanted` to each, and saves the difference as the effects of
// `event_id`. It fails with 404 if one of them doesn't exist.
pub fn change(edit tx: Tx, event_id: EventId, ids: [AccountId], wanted: Change) {
  claim before load(_, loading, scope, _) {
    last lock(_, ids) returned locked
      and in_batches(locked).has(loading)
      and scope == wanted.scope()
  }

  // The clock is read once the locks are held, since an approval may run out during the wait.
  claim before load(_, _, _, now) { last Clock.now returned time and now == time }
  claim before Clock.now() { lock returned _ }

  // What's saved is a step that keeps the rules, from the account as it was read under its lock.
  claim before Difference.add(_, id, before, after) {
    last load returned accounts
      and accounts.has(id)
      and identical(accounts[id], before)
      and wanted.keeps_the_rules(id, before, after)
  }

  // Every batch is saved.
  claim if succeeds {
    last lock returned locked
      and Difference.save.calls.size == in_batches(locked).size
      and Difference.save never failed
  }

  counted = lock(edit tx, ids)
  holder_count = counted.sum(row => row.holder_count)
  if wanted.customers_app() is some(app_id) and holder_count >= locks.large_write_holders {
    locks.begin_large_write(edit tx, app_id)
  }

  // All that a change of holders does to an approval that stays active is to cut it back.
  if_active: Outcome = if wanted is :holders(_, _) { :shortened } else { :approved }
  for batch in in_batches(counted) {
    var difference = Difference { event_id, if_active }
    for id, before in load(edit tx, batch, wanted.scope(), Clock.now()) {
      var after = copy before
      wanted.apply(id, edit after)
      difference.add(id, before, after)
    }

    difference.save(edit tx)
  }
}

data Counted is Row { id: AccountId, holder_count: Int }

// Returns the accounts in order, which is how they're locked.
fn lock(edit tx: Tx, ids: [AccountId]) -> List<Counted> {
  if is_any_held_up(edit tx, ids) { fail locks.busy() }
  locked = tx.all<Counted>("""
    select id,
      (select count(*) from {Holder.rows()} where holder.account_id = account.id) as holder_count
    from {Accounts.rows()} where id = any({ids}) order by id for no key update
    """)
  if locked.size != Set.of(ids).size { fail error.not_found() }
  locked
}

fn is_any_held_up(edit tx: Tx, ids: [AccountId]) -> Bool {
  slow = locks.slow_transactions(edit tx)
  if slow.is_empty() { return false }
  held = tx.one<AccountId>("""
    select id from account_lock where id = any({ids}) and locked_by = any({slow}) limit 1
    """)
  held is not none
}

const holders_per_batch = 1000

// A holder has only a few approvals for each app, so this limits how many rows are in memory. An
// account that has more holders than that is a batch by itself.
fn in_batches(accounts: [Counted]) -> List<List<AccountId>> {
  claim result.flat_map(batch => batch) == accounts.map(account => account.id)

  var batches = List<List<AccountId>>(), batch = List<AccountId>(), holders = 0
  for account in accounts {
    if not batch.is_empty() and holders + account.holder_count > holders_per_batch {
      batches.push(batch)
      batch = []
      holders = 0
    }

    batch.push(account.id)
    holders += account.holder_count
  }

  batches.push(batch)
  batches
}

// A walk over the accounts that have any of some approvals, in the order that they're locked. A
// popular app, or a large customer, has too many to list at once, so it goes a step at a time.
pub type Walk { approvals: sql.Rows<ApprovalRow>, first_step: List<AccountId> }

// The first step has to be enough to show that a change is long, or that a write is large.
const accounts_per_step = max(locks.long_change_accounts, locks.large_write_holders)

pub fn walk_over(edit tx: Tx, take approvals: sql.Rows<ApprovalRow>) -> Walk {
  Walk { first_step: step_after(edit tx, approvals, AccountId(0)), approvals }
}

pub fn Walk.is_empty(self) -> Bool { @first_step.is_empty() }

fn step_after(edit tx: Tx, approvals: sql.Rows<ApprovalRow>, after: AccountId) -> List<AccountId> {
  tx.all<AccountId>("""
    select distinct account_id from {approvals} where account_id > {after}
    order by account_id limit {accounts_per_step}
    """)
}

// Like `change`, for every account on the walk.
pub fn change_all(edit tx: Tx, event_id: EventId, take walk: Walk, wanted: Change) {
  var ids = take walk.first_step
  while ids.last() is some(last) {
    // A customer's write is never a long change, or any other app's sale could get it refused.
    if wanted.customers_app() is none and ids.size >= locks.long_change_accounts {
      locks.begin_long_change(edit tx)
    }

    change(edit tx, event_id, ids, wanted)
    ids = step_after(edit tx, walk.approvals, last)
  }
}

// Like `change`, for every account that has an approval for this app, unless `wanted` spares it.
// The caller has to hold the lock of each app that `wanted` names.
pub fn change_for_app(edit tx: Tx, event_id: EventId, app_id: AppId, wanted: Change) {
  if wanted.scope() is :apps(app_ids) { locks.exclude_customers(edit tx, app_ids) }

  // If it locked accounts that it doesn't alter, a provider could keep them from withdrawing, by
  // dropping a data type that nobody has approved over and over.
  spared: List<DataType> = if wanted is :narrowing(_, kept) { kept } else { [] }
  approvals = ApprovalRow.rows().where("app_id = {app_id} and data_type <> all({spared}::text[])")
  walk = walk_over(edit tx, approvals.read_only())
  change_all(edit tx, event_id, walk, wanted)
}

// The rows to delete and to insert. An approval that has changed is in both lists.
type Difference {
  event_id: EventId,
  if_active: Outcome,  // what the history says of an approval that's saved as active
  effects: List<Effect> = [],
  old_holders: List<Holder> = [],
  new_holders: List<Holder> = [],
  old_approvals: List<ApprovalRow> = [],
  new_approvals: List<ApprovalRow> = [],
}

fn Difference.add(edit self, account_id: AccountId, before: Account, after: Account) {
  // Just the rows that the account has lost are deleted, and just those that it has gained are
  // added.
  claim @old_holders == old @old_holders + holders_only_in(account_id, before, after)
  claim @new_holders == old @new_holders + holders_only_in(account_id, after, before)
  claim @old_approvals == old @old_approvals + approvals_only_in(account_id, before, after)
  claim @new_approvals == old @new_approvals + approvals_only_in(account_id, after, before)

  @old_holders.append(holders_only_in(account_id, before, after))
  @new_holders.append(holders_only_in(account_id, after, before))

  for row in approvals_only_in(account_id, before, after) {
    if not after.approvals.has(row.key) { @add_effect(row, :ended) }
    @old_approvals.push(row)
  }

  for row in approvals_only_in(account_id, after, before) {
    @add_effect(row, if row.approval.status is :active { @if_active } else { :suspended })
    @new_approvals.push(row)
  }
}

fn Difference.add_effect(edit self, row: ApprovalRow, outcome: Outcome) {
  ApprovalRow { account_id, key, approval } = row
  provider_id = approval.provider_id
  expires_at = if outcome is :approved | :shortened { approval.expires_at } else { none }
  @effects.push(Effect { event_id: @event_id, account_id, key, provider_id, outcome, expires_at })
}

fn holders_only_in(account_id: AccountId, one: Account, other: Account) -> List<Holder> {
  claim every row: Holder {
    result.has(row)
      == (row.account_id == account_id
        and one.holders.has(row.customer_id)
        and not other.holders.has(row.customer_id))
  }

  one.holders.difference(other.holders).map(customer_id => Holder { account_id, customer_id })
}

fn approvals_only_in(account_id: AccountId, one: Account, other: Account) -> List<ApprovalRow> {
  claim every row: ApprovalRow {
    result.has(row)
      == (row.account_id == account_id
        and one.approvals.get(row.key) == row.approval
        and other.approvals.get(row.key) != row.approval)
  }

  one.approvals.filter_map((key, approval) => {
    if other.approvals.get(key) == approval { return none }
    ApprovalRow { account_id, key, approval }
  })
}

fn Difference.save(self, edit tx: Tx) {
  if not @old_approvals.is_empty() {
    tx.execute("""
      delete from {ApprovalRow.rows()}
      where (account_id, app_id, data_type, customer_id) in (select * from unnest(
        {@old_approvals.map(row => row.account_id)}::bigint[],
        {@old_approvals.map(row => row.key.app_id)}::bigint[],
        {@old_approvals.map(row => row.key.data_type)}::text[],
        {@old_approvals.map(row => row.key.customer_id)}::bigint[]))
      """)
  }

  for holder in @old_holders { tx.delete(Holder.rows(), holder) }
  _ = tx.insert_all(Holder.rows(), @new_holders)
  _ = tx.insert_all(ApprovalRow.rows(), @new_approvals)
  history.record_effects(edit tx, @effects)
}
