// The rules of sharing, as plain values with no database.
//
// A customer's consent to an app is their approvals for it. Each approval is of one data type on
// one account, so a consent is never a list of accounts times a list of types. Every rule is about
// a single account, and is a method of `Account`.
import json { Json }
import sql { Row }
import ./access { PartyId }
import ./apps { App, AppId }
import ./ends { Period, is_before }

pub type DataType = details | balances | transactions | standing_orders | direct_debits | statements
pub DataType is Json
pub DataType is Row

// A company reading one type of an account's data through an app.
pub data Access { app_id: AppId, provider_id: PartyId, data_type: DataType }

pub fn access_of(app: App, data_type: DataType) -> Access {
  Access { app_id: app.id, provider_id: app.provider_id, data_type }
}

pub data ApprovalKey is Row { app_id: AppId, data_type: DataType, customer_id: PartyId }

// Only an active approval counts. An expired one is stored as active, and `status_at` tells them
// apart. The others are suspended, for the reason that they name, until the customer agrees again.
pub type Status = active | expired | app_sold | app_merged | holder_left
pub Status is Json
pub Status is Row

pub fn status_at(time: Moment, stored: Status, expires_at: Moment?) -> Status {
  if stored is :active and not is_before(time, expires_at) { :expired } else { stored }
}

// `provider_id` is the company that the customer agreed to.
pub data Approval is Row {
  provider_id: PartyId,
  status: Status,
  given_at: Moment,
  expires_at: Moment?,
}

// An account as it stands at the instant `now`, which decides what has run out.
pub type Account {
  pub readonly holders: Set<PartyId>,
  pub readonly approvals: Map<ApprovalKey, Approval>,
  pub readonly now: Moment,
}
  // Whoever has left has no approval here, and whoever joins starts with none.
  claim every key, _ in @approvals { @holders.has(key.customer_id) }

  // Only a holder's approval or renewal starts sharing, or makes it last longer. A merger moves it
  // between apps, and has its own claims.
  claim every method except [approve, renew, merge_apps] {
    every time: Moment, access: Access {
      if @will_share(time, access) { (old self).will_share(time, access) }
    }
  }

  // An approval that was suspended, withdrawn or never given doesn't come to count by itself.
  claim every method except [approve, renew, merge_apps] {
    every holder: PartyId, access: Access {
      if @is_approved_by(holder, access) { (old self).is_approved_by(holder, access) }
    }
  }

pub fn Account.new(
  take holders: Set<PartyId>,
  take approvals: Map<ApprovalKey, Approval>,
  now: Moment,
) -> Account {
  require approvals.all((key, _) => holders.has(key.customer_id))

  Account { holders, approvals, now }
}

pub fn Account.is_approved_by(self, customer_id: PartyId, access: Access) -> Bool {
  key = ApprovalKey { app_id: access.app_id, data_type: access.data_type, customer_id }
  @approvals.get(key) is some(approval)
    and approval.status is :active
    and approval.provider_id == access.provider_id
    and is_before(@now, approval.expires_at)
}

pub fn Account.shares(self, access: Access) -> Bool {
  // Every current holder has an active approval of this data type, for this app and this company,
  // and none of those has reached its end.
  claim every customer_id in @holders {
    if result {
      key = ApprovalKey { app_id: access.app_id, data_type: access.data_type, customer_id }
      @approvals.has(key)
        and @approvals[key].status == :active
        and @approvals[key].provider_id == access.provider_id
        and if @approvals[key].expires_at is some(end) { @now < end }
    }
  }

  // That's all it takes, except that an account which nobody holds is never shared.
  claim result
    == (not @holders.is_empty() and every holder in @holders { @is_approved_by(holder, access) })

  not @holders.is_empty() and @holders.all(holder => @is_approved_by(holder, access))
}

// The approval will count at `time`, which is now or later, if nothing changes until then.
pub spec fn Account.will_count(self, time: Moment, customer_id: PartyId, access: Access) -> Bool {
  key = ApprovalKey { app_id: access.app_id, data_type: access.data_type, customer_id }
  time >= @now
    and @is_approved_by(customer_id, access)
    and if @approvals[key].expires_at is some(end) { time < end }
}

// What's shared is just what will be shared at `@now`, so a claim about every time covers the
// present.
pub spec fn Account.will_share(self, time: Moment, access: Access) -> Bool {
  claim if time == @now { result == @shares(access) }

  not @holders.is_empty() and every holder in @holders { @will_count(time, holder, access) }
}

// Returns when the sharing of `access` will stop, which only means something if it's shared.
pub fn Account.shared_until(self, access: Access) -> Moment? {
  claim every time: Moment {
    @will_share(time, access) == (@shares(access) and time >= @now and is_before(time, result))
  }

  claim every key, approval in @approvals {
    if key.app_id == access.app_id and key.data_type == access.data_type {
      ends.earlier(approval.expires_at, result) == result
    }
  }

  claim if @shares(access) { is_before(@now, result) }

  ends.earliest(@holders.map(customer_id => {
    key = ApprovalKey { app_id: access.app_id, data_type: access.data_type, customer_id }
    @approvals.get(key)?.expires_at
  }))
}

// Returns when the app will have to stop reading the first of these, which it may read now.
pub fn Account.first_stop(self, app: App, data_types: [DataType]) -> Moment? {
  proved require every data_type in data_types { @shares(access_of(app, data_type)) }
  claim @is_first_stop(result, app, data_types)

  ends.earliest(data_types.map(data_type => @shared_until(access_of(app, data_type))))
}

// The app may read all of these until `end`, and no longer.
pub spec fn Account.is_first_stop(self, end: Moment?, app: App, data_types: [DataType]) -> Bool {
  if data_types.is_empty() { return end is none }
  every time: Moment {
    if time >= @now {
      is_before(time, end)
        == every data_type in data_types { @will_share(time, access_of(app, data_type)) }
    }
  }
}

// Returns what the app may read, under its present owner.
pub fn Account.shared_with(self, app: App) -> List<DataType> {
  claim every data_type: DataType {
    result.has(data_type)
      == @shares(Access { app_id: app.id, provider_id: app.provider_id, data_type })
  }

  DataType.all.filter(data_type => @shares(access_of(app, data_type)))
}

// That says nothing of who holds the account, or of approvals that don't let the app read. So one
// that shares nothing looks like one that doesn't exist.
pub proof fn only_what_is_shared_shows(one: Account, other: Account, app: App) {
  require every data_type: DataType {
    one.shares(access_of(app, data_type)) == other.shares(access_of(app, data_type))
  }

  claim one.shared_with(app) == other.shared_with(app)
}

// Returns what the app may read now, but will have to stop reading before `deadline`.
pub fn Account.due_before(self, app: App, deadline: Moment) -> List<DataType> {
  claim every data_type: DataType {
    result.has(data_type) == @will_stop_before(deadline, access_of(app, data_type))
  }

  DataType.all.filter(data_type => @is_due(access_of(app, data_type), deadline))
}

fn Account.is_due(self, access: Access, deadline: Moment) -> Bool {
  claim result == @will_stop_before(deadline, access)

  // Any one holder's end is enough, whatever the others chose.
  claim every key, approval in @approvals {
    if @shares(access) and access_approved(key, approval) == access {
      if approval.expires_at is some(own_end) and own_end < deadline { result }
    }
  }

  if not @shares(access) { return false }
  end = @shared_until(access) else return false
  end < deadline
}

pub spec fn Account.will_stop_before(self, deadline: Moment, access: Access) -> Bool {
  @shares(access) and any time: Moment { @now <= time < deadline and not @will_share(time, access) }
}

// Where an access stands with the account's holders.
pub data Standing {
  access: Access,
  is_shared: Bool,
  approved_by: List<PartyId>,
  waiting_for: List<PartyId>,
}

pub fn Account.standing(self, access: Access) -> Standing {
  claim result.access == access and result.is_shared == @shares(access)
  claim every party: PartyId {
    result.approved_by.has(party) == (@holders.has(party) and @is_approved_by(party, access))
  }

  claim every party: PartyId {
    result.waiting_for.has(party) == (@holders.has(party) and not @is_approved_by(party, access))
  }

  holders = @holders.keys()
  Standing {
    access,
    is_shared: @shares(access),
    approved_by: holders.filter(holder => @is_approved_by(holder, access)),
    waiting_for: holders.filter(holder => not @is_approved_by(holder, access)),
  }
}

// Returns the app's accesses that any holder has an approval for, even a suspended one.
pub fn Account.accesses_to_show(self, app: App) -> List<Access> {
  claim every access in result { access == access_of(app, access.data_type) }

  // Nothing that's shared is left out.
  claim every data_type: DataType {
    if @shares(access_of(app, data_type)) { result.has(access_of(app, data_type)) }
  }

  DataType.all
    .filter(data_type => @holders.any(customer_id => {
      @approvals.has(ApprovalKey { app_id: app.id, data_type, customer_id })
    }))
    .map(data_type => access_of(app, data_type))
}

pub type Refusal = not_a_holder | not_asked_for

// Replaces the customer's approvals for `app` with `data_types`, given to its present owner.
pub fn Account.approve(
  edit self,
  customer_id: PartyId,
  app: App,
  data_types: [DataType],
  period: Period,
) {
  claim succeeds
    == (@holders.has(customer_id) and every wanted in data_types { app.data_types.has(wanted) })
  claim if fails { identical(self, old self) }

  // The customer approves just what they said, and only for this company.
  claim every access: Access {
    if succeeds and access.app_id == app.id {
      @is_approved_by(customer_id, access)
        == (access.provider_id == app.provider_id
          and data_types.has(access.data_type)
          and is_before(@now, period.expires_at))
    }
  }

  // Each has the period that they gave.
  claim every data_type: DataType {
    Period { given_at, expires_at } = period
    given = Approval { provider_id: app.provider_id, status: :active, given_at, expires_at }
    if succeeds {
      @approvals.get(ApprovalKey { app_id: app.id, data_type, customer_id })
        == if data_types.has(data_type) { given } else { none }
    }
  }

  // Nobody approves for someone else, or for another app.
  claim identical(@holders, old @holders)
  claim every key: ApprovalKey {
    if key.customer_id != customer_id or key.app_id != app.id {
      @approvals.get(key) == (old @approvals).get(key)
    }
  }

  if not @holders.has(customer_id) { fail Refusal.not_a_holder }
  if not data_types.all(wanted => app.data_types.has(wanted)) { fail Refusal.not_asked_for }

  @withdraw(customer_id, app.id)
  for data_type in data_types {
    @approvals[ApprovalKey { app_id: app.id, data_type, customer_id }] = Approval {
      provider_id: app.provider_id,
      status: :active,
      given_at: period.given_at,
      expires_at: period.expires_at,
    }
  }
}

// Gives the customer's active and expired approvals for the app a new period.
pub fn Account.renew(edit self, customer_id: PartyId, app: App, period: Period) {
  // Nothing that was withdrawn or suspended comes back, and nobody else's approval is touched.
  claim identical(@holders, old @holders)
  claim every key: ApprovalKey { @approvals.has(key) == (old @approvals).has(key) }
  claim every key, was in old @approvals {
    is_theirs = key.customer_id == customer_id and key.app_id == app.id
    @approvals[key]
      == if is_theirs and was.status == :active and was.provider_id == app.provider_id {
        Approval { ..was, given_at: period.given_at, expires_at: period.expires_at }
      } else {
        was
      }
  }

  for key, edit approval in @approvals {
    if key.customer_id != customer_id or key.app_id != app.id { continue }
    if approval.status is :active and approval.provider_id == app.provider_id {
      approval.given_at = period.given_at
      approval.expires_at = period.expires_at
    }
  }
}

pub fn Account.withdraw(edit self, customer_id: PartyId, app_id: AppId) {
  // One holder can stop the sharing alone.
  claim every access: Access {
    if @holders.has(customer_id) and access.app_id == app_id { not @shares(access) }
  }

  claim identical(@holders, old @holders)
  claim every key: ApprovalKey {
    is_theirs = key.customer_id == customer_id and key.app_id == app_id
    @approvals.get(key) == if is_theirs { none } else { (old @approvals).get(key) }
  }

  @approvals.retain((key, _) => key.customer_id != customer_id or key.app_id != app_id)
}

pub type HolderRefusal = already_a_holder | not_a_holder

// Whoever joins has approved nothing, so all sharing waits for them. Whoever leaves takes their
// approvals along. If they were all that held an access back, the others have to agree to it again.
// If their end was the earliest, the others' are cut back to it.
pub fn Account.change_holders(edit self, joining: [PartyId], leaving: [PartyId]) {
  claim succeeds
    == (joining.all(id => not (old @holders).has(id)) and leaving.all(id => (old @holders).has(id)))
  claim if fails { identical(self, old self) }
  claim every id: PartyId {
    if succeeds {
      @holders.has(id) == (joining.has(id) or ((old @holders).has(id) and not leaving.has(id)))
    }
  }

  // Just the approvals of those who stay are left.
  claim every key: ApprovalKey {
    stays = (old @holders).has(key.customer_id) and not leaving.has(key.customer_id)
    if succeeds { @approvals.has(key) == (stays and (old @approvals).has(key)) }
  }

  // If someone joins, those approvals are just as they were.
  claim every key, approval in @approvals {
    if succeeds and not joining.is_empty() { (old @approvals).get(key) == approval }
  }

  // Otherwise one is suspended if, and only if, it's for something that would start to be shared.
  // One for something that was shared ends when that would have stopped.
  claim every key, was in old @approvals {
    access = access_approved(key, was)
    would_start = not (old self).shares(access)
      and every holder in @holders { (old self).is_approved_by(holder, access) }
    if succeeds and joining.is_empty() and @approvals.has(key) {
      @approvals[key]
        == if would_start {
          Approval { ..was, status: :holder_left }
        } else if (old self).shares(access) {
          Approval { ..was, expires_at: (old self).shared_until(access) }
        } else {
          was
        }
    }
  }

  // Nothing is shared that a new holder hasn't approved.
  claim every access: Access {
    if succeeds and not joining.is_empty() { not @shares(access) }
  }

  // What was shared goes on being shared, if nobody joins and somebody stays.
  claim every access: Access {
    if succeeds and joining.is_empty() and not @holders.is_empty() and (old self).shares(access) {
      @shares(access)
    }
  }

  if joining.any(id => @holders.has(id)) { fail HolderRefusal.already_a_holder }
  if not leaving.all(id => @holders.has(id)) { fail HolderRefusal.not_a_holder }

  before = copy self
  @holders.retain(id => not leaving.has(id))
  @approvals.retain((key, _) => @holders.has(key.customer_id))
  @holders.extend(joining)
  proof sharing_waits_just_for_newcomers(before, self, joining, leaving)

  @suspend_unless_shared_in(before)
  @cut_back_to(before)
  proof sharing_lasts_no_longer(before, self)
}

// Once the holders have changed, and before any approval is suspended or cut back, a newcomer has
// stopped all sharing and a leaver has stopped none.
proof fn sharing_waits_just_for_newcomers(
  before: Account,
  after: Account,
  joining: [PartyId],
  leaving: [PartyId],
) {
  require after.now == before.now and every id in joining { not before.holders.has(id) }
  require every id: PartyId {
    after.holders.has(id) == (joining.has(id) or (before.holders.has(id) and not leaving.has(id)))
  }

  require every key: ApprovalKey {
    after.approvals.get(key)
      == if leaving.has(key.customer_id) { none } else { before.approvals.get(key) }
  }

  claim every access: Access, holder: PartyId {
    after.is_approved_by(holder, access)
      == (before.holders.has(holder)
        and not leaving.has(holder)
        and before.is_approved_by(holder, access))
  }

  claim every access: Access {
    if joining.is_empty() and not after.holders.is_empty() {
      after.shares(access)
        == every holder in after.holders { before.is_approved_by(holder, access) }
    }
  }

  claim every access: Access {
    if not joining.is_empty() { not after.shares(access) }
  }

  claim every access: Access {
    if joining.is_empty() and not after.holders.is_empty() and before.shares(access) {
      after.shares(access)
    }
  }

  // Any one newcomer is enough to stop it.
  prove if not joining.is_empty() {
    after.holders.has(joining[0]) and not before.holders.has(joining[0])
  }
}

// If nothing new is shared, and each approval of what's shared has been cut back, no sharing
// outlasts what it was.
proof fn sharing_lasts_no_longer(before: Account, after: Account) {
  require after.now == before.now
  require every access: Access {
    if after.shares(access) { before.shares(access) }
  }

  require every time: Moment, holder: PartyId, access: Access {
    if after.shares(access) and after.will_count(time, holder, access) {
      is_before(time, before.shared_until(access))
    }
  }

  claim every time: Moment, access: Access {
    if after.will_share(time, access) { before.will_share(time, access) }
  }
}

// Has whatever is shared stop no later than it would have in `before`.
fn Account.cut_back_to(edit self, before: Account) {
  claim identical(@holders, old @holders)
  claim every access: Access {
    if (old self).shares(access) and before.shares(access) and before.now == @now {
      @shares(access)
    }
  }

  claim every key: ApprovalKey { @approvals.has(key) == (old @approvals).has(key) }
  claim every key, was in old @approvals {
    access = access_approved(key, was)
    @approvals[key]
      == if (old self).shares(access) {
        Approval { ..was, expires_at: ends.earlier(was.expires_at, before.shared_until(access)) }
      } else {
        was
      }
  }

  stops = Map.of(@all_shared().keys(), access => (access, before.shared_until(access)))
  prove every access: Access {
    stops.has(access) == @shares(access)
      and if stops.has(access) { stops[access] == before.shared_until(access) }
  }

  for key, edit approval in @approvals {
    if stops.get(access_approved(key, approval)) is some(stop) {
      approval.expires_at = ends.earlier(approval.expires_at, stop)
    }
  }
}

fn Account.suspend_unless_shared_in(edit self, before: Account) {
  claim identical(@holders, old @holders)
  claim every key: ApprovalKey { @approvals.has(key) == (old @approvals).has(key) }
  claim every access: Access {
    @shares(access) == ((old self).shares(access) and before.shares(access))
  }

  claim every key, was in old @approvals {
    access = access_approved(key, was)
    is_new = (old self).shares(access) and not before.shares(access)
    @approvals[key] == if is_new { Approval { ..was, status: :holder_left } } else { was }
  }

  changed = copy self
  var started = @all_shared()
  started.retain(access => not before.shares(access))
  prove every access: Access {
    started.has(access) == (changed.shares(access) and not before.shares(access))
  }

  for key, approval in changed.approvals {
    invariant identical(@holders, changed.holders)
    invariant every each: ApprovalKey { @approvals.has(each) == changed.approvals.has(each) }
    invariant every each, was in changed.approvals {
      approved = access_approved(each, was)
      if not _rest.has(each) and changed.shares(approved) and not before.shares(approved) {
        @approvals[each] == Approval { ..was, status: :holder_left }
      } else {
        @approvals[each] == was
      }
    }

    if started.has(access_approved(key, approval)) {
      @approvals[key] = Approval { ..approval, status: :holder_left }
    }
  }

  prove every access: Access, holder: PartyId {
    if @holders.has(holder) {
      @is_approved_by(holder, access)
        == (changed.is_approved_by(holder, access)
          and (before.shares(access) or not changed.shares(access)))
    }
  }
}

// It asks the holders once about each access, and not once for each approval.
fn Account.all_shared(self) -> Set<Access> {
  claim every access: Access { result.has(access) == @shares(access) }

  var accesses = Set.of(@approvals.map((key, approval) => access_approved(key, approval)))
  accesses.retain(access => @shares(access))
  accesses
}

fn access_approved(key: ApprovalKey, approval: Approval) -> Access {
  Access { app_id: key.app_id, provider_id: approval.provider_id, data_type: key.data_type }
}

// Suspends every approval for an app that's being sold.
pub fn Account.sell_app(edit self, app_id: AppId) {
  // No company gets anything through it, even one that owned it before.
  claim every access: Access {
    if access.app_id == app_id { not @shares(access) }
  }

  // Each holder has to agree again.
  claim every key, approval in @approvals {
    if key.app_id == app_id { approval.status != :active }
  }

  // Each approval is kept, with the company and the time that it was given, and none is added.
  claim every key: ApprovalKey { @approvals.has(key) == (old @approvals).has(key) }
  claim every key, was in old @approvals {
    if key.app_id == app_id { @approvals.get(key) == Approval { ..was, status: :app_sold } }
  }

  // Other apps aren't affected.
  claim identical(@holders, old @holders)
  claim every key: ApprovalKey {
    if key.app_id != app_id { @approvals.get(key) == (old @approvals).get(key) }
  }

  for key, edit approval in @approvals {
    if key.app_id == app_id { approval.status = :app_sold }
  }
}

// Ends the app's approvals, except for the data types that it still asks for.
pub fn Account.narrow_app(edit self, app_id: AppId, kept: [DataType]) {
  claim identical(@holders, old @holders)
  claim every key: ApprovalKey {
    is_dropped = key.app_id == app_id and not kept.has(key.data_type)
    @approvals.get(key) == if is_dropped { none } else { (old @approvals).get(key) }
  }

  @approvals.retain((key, _) => key.app_id != app_id or kept.has(key.data_type))
}

// Moves the approvals for `absorbed` to `survivor`, and ends those for data types that it doesn't
// ask for. One stays active only if its company was already reading that data. Otherwise the
// survivor's owner would get what was given to another, or two holders' halves would add up to a
// whole. It ends when that reading would have stopped, since the holder whose end came first may
// have a later one for the survivor.
pub fn Account.merge_apps(edit self, absorbed: App, survivor: App) {
  require absorbed.id != survivor.id

  // No company can read anything that it couldn't read before, or read anything for longer.
  claim every time: Moment, access: Access {
    if @will_share(time, access) {
      (old self).will_share(time, access)
        or (access.app_id == survivor.id
          and (old self).will_share(time, Access { ..access, app_id: absorbed.id }))
    }
  }

  // The survivor reads just what it did, and what it asks for of what its owner read by the other
  // app.
  claim every data_type: DataType {
    is_inherited = absorbed.provider_id == survivor.provider_id
      and survivor.data_types.has(data_type)
      and (old self).shares(access_of(absorbed, data_type))
    @shares(access_of(survivor, data_type))
      == ((old self).shares(access_of(survivor, data_type)) or is_inherited)
  }

  // An approval only comes to count for the survivor if it asks for that data type, and its owner
  // was reading that through the other app. So one joint holder's lone approval doesn't.
  claim every holder: PartyId, access: Access {
    if @is_approved_by(holder, access) and not (old self).is_approved_by(holder, access) {
      absorbed.provider_id == survivor.provider_id
        and access.app_id == survivor.id
        and survivor.data_types.has(access.data_type)
        and (old self).is_approved_by(holder, Access { ..access, app_id: absorbed.id })
        and (old self).shares(Access { ..access, app_id: absorbed.id })
    }
  }

  // Just what becomes of each approval, whether it counts or not.
  claim every customer_id: PartyId, data_type: DataType {
    @approvals.get(ApprovalKey { app_id: survivor.id, data_type, customer_id })
      == (old self).approval_after_merger(absorbed, survivor, customer_id, data_type)
  }

  // The absorbed app has no approvals left, and other apps aren't affected.
  claim identical(@holders, old @holders)
  claim every key: ApprovalKey {
    if key.app_id != survivor.id {
      @approvals.get(key)
        == if key.app_id == absorbed.id { none } else { (old @approvals).get(key) }
    }
  }

  before = copy self
  read_until = Map.of(@shared_with(absorbed), data_type => {
    (data_type, before.shared_until(access_of(absorbed, data_type)))
  })

  @narrow_app(absorbed.id, [])
  for key, approval in before.approvals {
    invariant identical(@holders, before.holders)
    invariant every customer_id: PartyId, data_type: DataType {
      source = ApprovalKey { app_id: absorbed.id, data_type, customer_id }
      target = ApprovalKey { ..source, app_id: survivor.id }
      @approvals.get(target)
        == if _rest.has(source) {
          before.approvals.get(target)
        } else {
          before.approval_after_merger(absorbed, survivor, customer_id, data_type)
        }
    }

    if key.app_id != absorbed.id or not survivor.data_types.has(key.data_type) { continue }
    if before.is_approved_by(key.customer_id, access_of(survivor, key.data_type)) { continue }

    stays_active = absorbed.provider_id == survivor.provider_id and read_until.has(key.data_type)
    @approvals[ApprovalKey { ..key, app_id: survivor.id }] = if stays_active {
      Approval { ..approval, expires_at: read_until[key.data_type] }
    } else {
      Approval { ..approval, status: :app_merged }
    }
  }

  prove every holder: PartyId, access: Access {
    if access.app_id != survivor.id {
      @is_approved_by(holder, access)
        == (access.app_id != absorbed.id and before.is_approved_by(holder, access))
    }
  }

  prove every holder: PartyId, access: Access {
    if access.app_id == survivor.id and access.provider_id != survivor.provider_id {
      if @is_approved_by(holder, access) { before.is_approved_by(holder, access) }
    }
  }

  prove every holder: PartyId, data_type: DataType {
    is_moved = absorbed.provider_id == survivor.provider_id
      and survivor.data_types.has(data_type)
      and before.shares(access_of(absorbed, data_type))
      and before.holders.has(holder)
    @is_approved_by(holder, access_of(survivor, data_type))
      == (before.is_approved_by(holder, access_of(survivor, data_type)) or is_moved)
  }

  // An approval only counts for longer if the absorbed app would still have been reading then.
  prove every time: Moment, holder: PartyId, access: Access {
    if @will_count(time, holder, access) and not before.will_count(time, holder, access) {
      access.app_id == survivor.id
        and before.will_share(time, Access { ..access, app_id: absorbed.id })
    }
  }
}

// The approval that a customer is to have for `survivor`, once `absorbed` has been merged into it.
spec fn Account.approval_after_merger(
  self,
  absorbed: App,
  survivor: App,
  customer_id: PartyId,
  data_type: DataType,
) -> Approval? {
  own = @approvals.get(ApprovalKey { app_id: survivor.id, data_type, customer_id })
  moved =
    @approvals.get(ApprovalKey { app_id: absorbed.id, data_type, customer_id }) else return own
  if not survivor.data_types.has(data_type) { return own }
  if @is_approved_by(customer_id, access_of(survivor, data_type)) { return own }

  was_read =
    absorbed.provider_id == survivor.provider_id and @shares(access_of(absorbed, data_type))
  if not was_read { return Approval { ..moved, status: :app_merged } }
  Approval { ..moved, expires_at: @shared_until(access_of(absorbed, data_type)) }
}
