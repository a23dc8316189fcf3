// Dividing accounts into batches that are small enough to load.
part of register

data Counted is Row { id: AccountId, holder_count: Int }

const holders_per_batch = 1000

// A holder has only a few approvals for each app, so this limits how many rows are in memory. An
// account that has more holders than that is a batch by itself.
fn in_batches(accounts: [Counted]) -> List<List<AccountId>> {
  claim result.flat_map(batch => batch) == accounts.map(account => account.id)

  var batches = List<List<AccountId>>(), batch = List<AccountId>(), holders = 0
  for account in accounts {
    if not batch.is_empty() and holders + account.holder_count > holders_per_batch {
      batches.push(batch)
      batch = []
      holders = 0
    }

    batch.push(account.id)
    holders += account.holder_count
  }

  batches.push(batch)
  batches
}
