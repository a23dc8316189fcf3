// What was recorded, by whom, and what it did to each approval. Nothing that has been committed
// ever changes.
import error
import json { Json }
import sql { Row, Sql }
import uuid { Uuid }
import server/db { Page, Tx }
import server/http { Staff }
import server/owned
import server/row
import server/tables
import server/verbs { Verbs }
import ./access { Customer, Login, PartyId }
import ./apps { AppId }
import ./register { AccountId }
import ./sharing { ApprovalKey, DataType }

pub fn add_routes(edit router: http.Router<Login>) {
  router.read("GET /events", list_events)
  router.query("GET /history", list_own_history)
}

pub type Details =
  | consent_given(OfApp)
  | consent_renewed(OfApp)
  | consent_withdrawn(OfApp)
  | app_narrowed(OfApp)
  | app_retired(OfApp)
  | app_sold(Sale)
  | app_merged(Merger)
  | holders_changed(HolderChange)
  | token_issued(OfParty)
  | token_revoked(OfParty)

pub Details is Json {
  tag = :member("kind")
  is_saved = true
}

pub data OfApp { app_id: AppId }
pub data OfParty { party_id: PartyId }
pub data Sale { app_id: AppId, seller_id: PartyId, buyer_id: PartyId }
pub data Merger { app_id: AppId, into_app_id: AppId }
pub data HolderChange { account_id: AccountId, joining: List<PartyId>, leaving: List<PartyId> }

// It's given out as a change begins, so it's only for referring to the event in the database.
pub type EventId = distinct Int
pub EventId is Row

// `id` is the event's `number`, which it gets as it takes effect. An event from before those had
// numbers shows its `EventId`.
data Event is Json, Row { id: Int, at: Moment, actor_id: PartyId, details: json.AsText<Details> }

Event is tables.Shared { name = "event" }

pub type Outcome = approved | shortened | suspended | ended
pub Outcome is Json
pub Outcome is Row

// What an event did to one approval. `provider_id` is the company that the approval was given to.
// It only has an `expires_at` if it leaves the approval active.
pub data Effect is Row {
  event_id: EventId,
  account_id: AccountId,
  key: ApprovalKey,
  provider_id: PartyId,
  outcome: Outcome,
  expires_at: Moment?,
}

Effect is tables.Shared { name = "effect" }

// Runs `work`, and records it as one event. That's numbered and dated last, while the change still
// has all of its locks, so whatever takes one of them next comes later in the record.
pub inline fn record<R>(
  edit tx: Tx,
  actor_id: PartyId,
  take details: Details,
  work: fn(edit Tx, EventId) -> R fails error.Error,
) -> R {
  id = begin(edit tx, actor_id, details)
  done = work(edit tx, id)
  finish(edit tx, id)
  done
}

fn begin(edit tx: Tx, actor_id: PartyId, take details: Details) -> EventId {
  row.required(tx.execute_one<EventId>("""
    insert into {Event.rows()} (number, at, actor_id, details)
    values (null, now(), {actor_id}, {json.AsText(details)}) returning id
    """))
}

// It goes by the database's clock, since the copies' may differ. If that has been set back, the
// time stays at the newest event's.
fn finish(edit tx: Tx, id: EventId) {
  tx.execute("""
    update {Event.rows()} set number = default, at = greatest(clock_timestamp(), (
      select newest.at from {Event.rows()} newest where newest.id <> {id}
      order by coalesce(newest.number, newest.id) desc limit 1))
    where id = {id}
    """)
}

pub fn record_effects(edit tx: Tx, effects: [Effect]) { _ = tx.insert_all(Effect.rows(), effects) }

pub fn count_narrowings(edit tx: Tx, app_id: AppId, since: Moment) -> Int {
  row.required(tx.one<Int>("""
    select count(*) from {Event.rows()}
    where details ->> 'kind' = 'app_narrowed' and at > {since}
      and (details ->> 'app_id')::bigint = {app_id}
    """))
}

fn list_events(_: Staff<Login>, paging: owned.Wanted<100>) -> Page<Event> {
  events: sql.Rows<Event> =
    "select coalesce(number, id) as id, at, actor_id, details from {Event.rows()}"
  db.page<Event>(events, "id desc", paging.page())
}

// `cause` is the event's kind. The rest of the event may be about other people, so it isn't shown.
// `id` is random, since the gaps in a serial number would count what happened to other people.
data Entry is Json, Row {
  id: Uuid,
  at: Moment,
  cause: Text,
  account_id: AccountId,
  app_id: AppId,
  provider_id: PartyId,
  data_type: DataType,
  outcome: Outcome,
  expires_at: Moment?,
}

const entry_columns: Sql = """
  public_id as id, at, details ->> 'kind' as cause,
  account_id, app_id, provider_id, data_type, outcome, expires_at
  """

// Entries are sorted by their event's number, and then by the order in which they were added. Those
// whose events have no number are the oldest.
data Position is Row { number: Int?, serial: Int }

// This doesn't use `db.page`, whose `next` would show a `Position`.
fn list_own_history(customer: Customer, edit tx: Tx, paging: owned.Wanted<100>) -> Page<Entry> {
  wanted = paging.page()
  effects = Effect.rows().where("customer_id = {customer.id}").read_only()
  before = if wanted.after is some(next) {
    position_of(edit tx, effects, next)
  } else {
    Position { number: Int.max_value(), serial: Int.max_value() }
  }

  var entries = entries_before(edit tx, effects, before, wanted.limit + 1)
  if entries.size <= wanted.limit { return Page { items: entries, next: none } }

  entries.truncate(wanted.limit)
  Page { next: "{entries[wanted.limit - 1].id}", items: entries }
}

fn position_of(edit tx: Tx, effects: sql.Rows<Effect>, next: Str) -> Position {
  id = uuid.parse(next) else uuid.nil
  tx.one<Position>("""
    select number, serial from {Event.rows()} join (
      select id as serial, event_id from {effects} where public_id = {id} order by id desc limit 1
    ) entry on event.id = event_id
    """)
    else fail error.bad_request("after has to be the value of next from an earlier page.")
}

// One event may have millions of effects. So `caused_by` skips from each event to the next, and
// only the newest events' effects are read. With a plain `event_id = cause.id`, Postgres may sort
// all of an event's.
fn entries_before(
  edit tx: Tx,
  effects: sql.Rows<Effect>,
  before: Position,
  count: Int,
) -> List<Entry> {
  number = before.number else return unnumbered_entries(edit tx, effects, before.serial, count)
  entries = tx.all<Entry>("""
    with recursive caused_by (id) as (
      select max(event_id) from {effects}
      union all
      select (select max(event_id) from {effects} where event_id < caused_by.id)
      from caused_by where id is not null)
    select {entry_columns} from (
      select * from caused_by join {Event.rows()} using (id)
      where number <= {number} order by number desc limit {count + 1}
    ) cause, lateral (
      select * from {effects} where event_id >= cause.id and (event_id, effect.id)
        < (cause.id, case cause.number when {number} then {before.serial} else {Int.max_value()} end)
      order by event_id desc, effect.id desc limit {count}
    ) entry
    order by number desc, entry.id desc limit {count}
    """)
  if entries.size == count { return entries }
  entries + unnumbered_entries(edit tx, effects, Int.max_value(), count - entries.size)
}

// With a plain `number is null`, Postgres may sort the whole history.
fn unnumbered_entries(
  edit tx: Tx,
  effects: sql.Rows<Effect>,
  before: Int,
  count: Int,
) -> List<Entry> {
  tx.all<Entry>("""
    select {entry_columns} from {effects} join {Event.rows()} on event.id = effect.event_id
    where effect.id < {before}
      and (select cause.number is null from {Event.rows()} cause where cause.id = effect.event_id)
    order by effect.id desc limit {count}
    """)
}
