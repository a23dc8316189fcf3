// Changing more accounts than can be listed at once, as a popular app or a large customer has.
part of register

// A walk goes over the accounts that have any of these approvals, a step at a time, in the order
// that they're locked.
pub type Walk { approvals: sql.Rows<ApprovalRow>, first_step: List<AccountId> }

// The first step has to be enough to show that a change is long, or that a write is large.
const accounts_per_step = max(locks.long_change_accounts, locks.large_write_holders)

pub fn walk_over(edit tx: Tx, take approvals: sql.Rows<ApprovalRow>) -> Walk {
  Walk { first_step: step_after(edit tx, approvals, AccountId(0)), approvals }
}

pub fn Walk.is_empty(self) -> Bool { @first_step.is_empty() }

fn step_after(edit tx: Tx, approvals: sql.Rows<ApprovalRow>, after: AccountId) -> List<AccountId> {
  tx.all<AccountId>("""
    select distinct account_id from {approvals} where account_id > {after}
    order by account_id limit {accounts_per_step}
    """)
}

// Like `change`, for every account on the walk.
pub fn change_all(edit tx: Tx, event_id: EventId, take walk: Walk, wanted: Change) {
  var ids = take walk.first_step
  while ids.last() is some(last) {
    // A customer's write is never a long change, or any other app's sale could get it refused.
    if wanted.customers_app() is none and ids.size >= locks.long_change_accounts {
      locks.begin_long_change(edit tx)
    }

    change(edit tx, event_id, ids, wanted)
    ids = step_after(edit tx, walk.approvals, last)
  }
}

// Like `change`, for every account that has an approval for this app, unless `wanted` spares it.
// The caller has to hold the lock of each app that `wanted` names.
pub fn change_for_app(edit tx: Tx, event_id: EventId, app_id: AppId, wanted: Change) {
  if wanted.scope() is :apps(app_ids) { locks.exclude_customers(edit tx, app_ids) }

  // If it locked accounts that it doesn't alter, a provider could keep them from withdrawing, by
  // dropping a data type that nobody has approved over and over.
  spared: List<DataType> = if wanted is :narrowing(_, kept) { kept } else { [] }
  approvals = ApprovalRow.rows().where("app_id = {app_id} and data_type <> all({spared}::text[])")
  walk = walk_over(edit tx, approvals.read_only())
  change_all(edit tx, event_id, walk, wanted)
}
