// Working out which rows a change alters, and saving them.
part of register

// The rows to delete and to insert. An approval that has changed is in both lists.
type Difference {
  event_id: EventId,
  if_active: Outcome,  // what the history says of an approval that's saved as active
  effects: List<Effect> = [],
  old_holders: List<Holder> = [],
  new_holders: List<Holder> = [],
  old_approvals: List<ApprovalRow> = [],
  new_approvals: List<ApprovalRow> = [],
}

fn Difference.add(edit self, account_id: AccountId, before: Account, after: Account) {
  // Just the rows that the account has lost are deleted, and just those that it has gained are
  // added.
  claim @old_holders == old @old_holders + holders_only_in(account_id, before, after)
  claim @new_holders == old @new_holders + holders_only_in(account_id, after, before)
  claim @old_approvals == old @old_approvals + approvals_only_in(account_id, before, after)
  claim @new_approvals == old @new_approvals + approvals_only_in(account_id, after, before)

  @old_holders.append(holders_only_in(account_id, before, after))
  @new_holders.append(holders_only_in(account_id, after, before))

  for row in approvals_only_in(account_id, before, after) {
    if not after.approvals.has(row.key) { @add_effect(row, :ended) }
    @old_approvals.push(row)
  }

  for row in approvals_only_in(account_id, after, before) {
    @add_effect(row, if row.approval.status is :active { @if_active } else { :suspended })
    @new_approvals.push(row)
  }
}

fn Difference.add_effect(edit self, row: ApprovalRow, outcome: Outcome) {
  ApprovalRow { account_id, key, approval } = row
  provider_id = approval.provider_id
  expires_at = if outcome is :approved | :shortened { approval.expires_at } else { none }
  @effects.push(Effect { event_id: @event_id, account_id, key, provider_id, outcome, expires_at })
}

fn holders_only_in(account_id: AccountId, one: Account, other: Account) -> List<Holder> {
  claim every row: Holder {
    result.has(row)
      == (row.account_id == account_id
        and one.holders.has(row.customer_id)
        and not other.holders.has(row.customer_id))
  }

  one.holders.difference(other.holders).map(customer_id => Holder { account_id, customer_id })
}

fn approvals_only_in(account_id: AccountId, one: Account, other: Account) -> List<ApprovalRow> {
  claim every row: ApprovalRow {
    result.has(row)
      == (row.account_id == account_id
        and one.approvals.get(row.key) == row.approval
        and other.approvals.get(row.key) != row.approval)
  }

  one.approvals.filter_map((key, approval) => {
    if other.approvals.get(key) == approval { return none }
    ApprovalRow { account_id, key, approval }
  })
}

fn Difference.save(self, edit tx: Tx) {
  if not @old_approvals.is_empty() {
    tx.execute("""
      delete from {ApprovalRow.rows()}
      where (account_id, app_id, data_type, customer_id) in (select * from unnest(
        {@old_approvals.map(row => row.account_id)}::bigint[],
        {@old_approvals.map(row => row.key.app_id)}::bigint[],
        {@old_approvals.map(row => row.key.data_type)}::text[],
        {@old_approvals.map(row => row.key.customer_id)}::bigint[]))
      """)
  }

  for holder in @old_holders { tx.delete(Holder.rows(), holder) }
  _ = tx.insert_all(Holder.rows(), @new_holders)
  _ = tx.insert_all(ApprovalRow.rows(), @new_approvals)
  history.record_effects(edit tx, @effects)
}
