// Dividing accounts into batches that are small enough to load.
part of register

data Counted is Row { id: AccountId, holder_count: Int }

// Returns the next accounts that have any of these approvals, in order. There are a few more than
// fill a page of a list.
pub fn next_batches(
  edit tx: Tx,
  approvals: sql.Rows<ApprovalRow>,
  after: AccountId,
) -> List<List<AccountId>> {
  in_batches(tx.all<Counted>("""
    select id,
      (select count(*) from {Holder.rows()} where holder.account_id = found.id) as holder_count
    from (
      select distinct account_id as id from {approvals} where account_id > {after}
      order by account_id limit 128) found
    order by id
    """))
}

const holders_per_batch = 1000

// A holder has only a few approvals for each app, so this limits how many rows are in memory. An
// account that has more holders than that is a batch by itself.
fn in_batches(accounts: [Counted]) -> List<List<AccountId>> {
  claim result.flat_map(batch => batch) == accounts.map(account => account.id)

  var batches = List<List<AccountId>>(), batch = List<AccountId>(), holders = 0
  for account in accounts {
    if not batch.is_empty() and holders + account.holder_count > holders_per_batch {
      batches.push(batch)
      batch = []
      holders = 0
    }

    batch.push(account.id)
    holders += account.holder_count
  }

  batches.push(batch)
  batches
}
