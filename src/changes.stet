// Every change that a route can make to a stored account. It's data and not a closure, so that
// claims can say what any of them may do, and who may ask for which.
import error
import ./access { PartyId }
import ./apps { App, AppId, DataTypes }
import ./ends { Period, is_before }
import ./register { AccountId }
import ./sharing { Access, Account, ApprovalKey, DataType }

pub type Change =
  | consent(Consent)
  | renewal(customer_id: PartyId, app: App, period: Period)
  | withdrawal(customer_id: PartyId, app_id: AppId)
  | holders(joining: List<PartyId>, leaving: List<PartyId>)
  | sale(AppId)
  | narrowing(AppId, kept: List<DataType>)
  | merger(absorbed: App, survivor: App)

pub data Consent {
  customer_id: PartyId,
  app: App,
  chosen: Map<AccountId, DataTypes>,
  period: Period,
}

// Whose approvals to load. An account may have them for any number of apps.
pub type Scope = all_apps | apps(List<AppId>)

pub spec fn Scope.covers(self, app_id: AppId) -> Bool {
  if self is :apps(app_ids) { app_ids.has(app_id) } else { true }
}

pub fn Change.scope(self) -> Scope {
  match self {
    :consent(consent) => :apps([consent.app.id])
    :renewal(_, app, _) => :apps([app.id])
    :withdrawal(_, app_id) | :sale(app_id) | :narrowing(app_id, _) => :apps([app_id])
    :merger(absorbed, survivor) => :apps([absorbed.id, survivor.id])
    :holders(_, _) => :all_apps
  }
}

// Returns the app, if this is a customer's change to their own consent.
pub fn Change.customers_app(self) -> AppId? {
  match self {
    :consent(consent) => consent.app.id
    :renewal(_, app, _) => app.id
    :withdrawal(_, app_id) => app_id
    :holders(_, _) | :sale(_) | :narrowing(_, _) | :merger(_, _) => none
  }
}

pub fn Change.apply(self, id: AccountId, edit account: Account) {
  claim account.now == old account.now
  claim if succeeds { @starts_no_other_sharing(id, old account, account) }
  claim if succeeds { @approves_for_nobody_else(id, old account, account) }
  claim if succeeds { @leaves_a_buyer_nothing(account) }
  claim if succeeds { @waits_for_every_holder(old account, account) }

  // Other apps' approvals needn't be loaded, since it would leave them alone.
  claim if succeeds { @stays_in_scope(old account, account) }

  // Only a consent or a change of holders is ever refused.
  claim succeeds or self is :consent(_) | :holders(_, _)

  match self {
    :consent(Consent { customer_id, app, chosen, period }) => {
      account.approve(customer_id, app, chosen[id], period) catch refusal {
        fail error_for(refusal)
      }
    }
    :renewal(customer_id, app, period) => account.renew(customer_id, app, period)
    :withdrawal(customer_id, app_id) => account.withdraw(customer_id, app_id)
    :holders(joining, leaving) => account.change_holders(joining, leaving) catch refusal {
      fail error.conflict("That doesn't match the account's holders.", code: "{refusal}")
    }
    :sale(app_id) => account.sell_app(app_id)
    :narrowing(app_id, kept) => account.narrow_app(app_id, kept)
    :merger(absorbed, survivor) => account.merge_apps(absorbed, survivor)
  }
}

table error_for(refusal: sharing.Refusal) -> error.Error {
  :not_a_holder  => error.not_found()  // as if the account didn't exist
  :not_asked_for => error.new(422, "The app doesn't ask for that data type.", code: "not_asked_for")
}

// If a change keeps the rules in the part of an account that's in its scope, it keeps them in the
// whole.
pub proof fn Change.scope_is_enough(
  self,
  id: AccountId,
  before: Account,
  after: Account,
  loaded: Account,
  saved: Account,
) {
  require @scope().picks(loaded, before) and @scope().picks(saved, after)
  require @stays_in_scope(before, after) and @keeps_the_rules(id, loaded, saved)

  claim @keeps_the_rules(id, before, after)
}

spec fn Change.stays_in_scope(self, before: Account, after: Account) -> Bool {
  every key: ApprovalKey {
    @scope().covers(key.app_id) or after.approvals.get(key) == before.approvals.get(key)
  }
}

spec fn Scope.picks(self, part: Account, whole: Account) -> Bool {
  identical(part.holders, whole.holders) and part.now == whole.now and every key: ApprovalKey {
    part.approvals.get(key) == if @covers(key.app_id) { whole.approvals.get(key) } else { none }
  }
}

// The rules in SPEC.md, and those about ends in NOTES.md, for a change that takes account `id` from
// `before` to `after`.
pub spec fn Change.keeps_the_rules(self, id: AccountId, before: Account, after: Account) -> Bool {
  after.now == before.now
    and @starts_no_other_sharing(id, before, after)
    and @approves_for_nobody_else(id, before, after)
    and @leaves_a_buyer_nothing(after)
    and @waits_for_every_holder(before, after)
}

// An app only starts to read, or reads for longer, what a holder has just chosen or renewed, or
// what the same company would then have been reading of this account through the app that it
// absorbs.
spec fn Change.starts_no_other_sharing(
  self,
  id: AccountId,
  before: Account,
  after: Account,
) -> Bool {
  every time: Moment, access: Access {
    if after.will_share(time, access) and not before.will_share(time, access) {
      any holder in before.holders { @is_choice_of(holder, id, before, time, access) }
        or @inherits(before, time, access)
    }
  }
}

// An approval only comes to count, or counts for longer, in one of those ways, and by that same
// holder's choice.
spec fn Change.approves_for_nobody_else(
  self,
  id: AccountId,
  before: Account,
  after: Account,
) -> Bool {
  every time: Moment, holder: PartyId, access: Access {
    if after.will_count(time, holder, access) and not before.will_count(time, holder, access) {
      before.holders.has(holder)
        and (@is_choice_of(holder, id, before, time, access) or @inherits(before, time, access))
    }
  }
}

spec fn Change.leaves_a_buyer_nothing(self, after: Account) -> Bool {
  every holder: PartyId, access: Access {
    if self is :sale(app_id) and access.app_id == app_id {
      not after.shares(access) and not after.is_approved_by(holder, access)
    }
  }
}

// Every holder counts, including one who has just joined, until a change says that they've left.
spec fn Change.waits_for_every_holder(self, before: Account, after: Account) -> Bool {
  every holder: PartyId, access: Access {
    holds = if self is :holders(joining, leaving) {
      joining.has(holder) or (before.holders.has(holder) and not leaving.has(holder))
    } else {
      before.holders.has(holder)
    }

    after.holders.has(holder) == holds
      and if holds and after.shares(access) { after.is_approved_by(holder, access) }
  }
}

spec fn Change.is_choice_of(
  self,
  holder: PartyId,
  id: AccountId,
  before: Account,
  time: Moment,
  access: Access,
) -> Bool {
  match self {
    :consent(consent) => consent.customer_id == holder
      and consent.app.id == access.app_id
      and consent.app.provider_id == access.provider_id
      and consent.chosen.get(id) is some(data_types)
      and data_types.has(access.data_type)
      and is_before(time, consent.period.expires_at)
    :renewal(customer_id, app, period) => {
      key = ApprovalKey { app_id: app.id, data_type: access.data_type, customer_id }
      customer_id == holder
        and app.id == access.app_id
        and app.provider_id == access.provider_id
        and before.approvals.get(key)?.status == :active
        and is_before(time, period.expires_at)
    }
    else => false
  }
}

spec fn Change.inherits(self, before: Account, time: Moment, access: Access) -> Bool {
  self is :merger(absorbed, survivor)
    and access.app_id == survivor.id
    and before.will_share(time, Access { ..access, app_id: absorbed.id })
}
