// What permissions.stet and due.stet have in common. Each tells an app's owner, or staff, about the
// accounts that are shared with it. One that isn't shared looks the same as one that doesn't exist.
import error
import sql
import server/db { Page, Tx }
import server/http { MaybeStaff }
import server/owned
import ./access { Login }
import ./apps { App, AppId }
import ./register { AccountId, ApprovalRow }
import ./sharing { Account }

pub fn app_for(user: MaybeStaff<Login>, edit tx: Tx, app_id: AppId) -> App {
  claim if succeeds {
    user.staff is not none or result.provider_id == access.party_id(user.caller)
  }

  app = apps.find(edit tx, app_id)
  if user.staff is none and app.provider_id != access.party_id(user.caller) {
    fail error.forbidden()
  }

  app
}

// What a list says about one account.
pub trait Item { account(self) -> AccountId }

pub fn cursor_after(id: AccountId) -> Text { "{id.value}" }

// Loads the accounts that have any of these approvals, until `items_in` has made a page of them. It
// doesn't use `db.page`, whose `next` could name an account that isn't shared.
pub inline fn page_of<T: Item + Owned>(
  edit tx: Tx,
  app_id: AppId,
  approvals: sql.Rows<ApprovalRow>,
  now: Moment,
  paging: owned.Wanted<100>,
  items_in: fn(Map<AccountId, Account>) -> List<T>,
) -> Page<T> {
  wanted = paging.page()
  start = (wanted.after else "0").to_int()
    else fail error.bad_request("after has to be the value of next from an earlier page.")

  // One more than the limit shows that there's another page.
  var found = List<T>(), after = AccountId(start)
  while found.size <= wanted.limit {
    batches = register.next_batches(edit tx, approvals, after)
    after = batches.last()?.last() else break
    for ids in batches {
      found.append(items_in(register.load(edit tx, ids, :apps([app_id]), now)))
    }
  }

  if found.size <= wanted.limit { return Page { items: found, next: none } }

  found.truncate(wanted.limit)
  Page { next: cursor_after(found[wanted.limit - 1].account()), items: found }
}
