// Locking accounts' rows. Every other lock is in locks.stet.
part of register

// Returns the accounts in order, which is how they're locked.
fn lock(edit tx: Tx, ids: [AccountId]) -> List<Counted> {
  if is_any_held_up(edit tx, ids) { fail locks.busy() }
  locked = tx.all<Counted>("""
    select id,
      (select count(*) from {Holder.rows()} where holder.account_id = account.id) as holder_count
    from {Accounts.rows()} where id = any({ids}) order by id for no key update
    """)
  if locked.size != Set.of(ids).size { fail error.not_found() }
  locked
}

fn is_any_held_up(edit tx: Tx, ids: [AccountId]) -> Bool {
  slow = locks.slow_transactions(edit tx)
  if slow.is_empty() { return false }
  held = tx.one<AccountId>("""
    select id from account_lock where id = any({ids}) and locked_by = any({slow}) limit 1
    """)
  held is not none
}
