// What was recorded, by whom, and what it did to each approval. Rows are only ever added.
import error
import json { Json }
import sql { Row }
import uuid { Uuid }
import server/db { Page, Tx }
import server/http { Staff }
import server/owned
import server/row
import server/tables
import server/verbs { Verbs }
import ./access { Customer, Login, PartyId }
import ./apps { AppId }
import ./register { AccountId }
import ./sharing { ApprovalKey, DataType }

pub fn add_routes(edit router: http.Router<Login>) {
  router.read("GET /events", list_events)
  router.query("GET /history", list_own_history)
}

pub type Details =
  | consent_given(OfApp)
  | consent_renewed(OfApp)
  | consent_withdrawn(OfApp)
  | app_narrowed(OfApp)
  | app_retired(OfApp)
  | app_sold(Sale)
  | app_merged(Merger)
  | holders_changed(HolderChange)
  | token_issued(OfParty)
  | token_revoked(OfParty)

pub Details is Json {
  tag = :member("kind")
  is_saved = true
}

pub data OfApp { app_id: AppId }
pub data OfParty { party_id: PartyId }
pub data Sale { app_id: AppId, seller_id: PartyId, buyer_id: PartyId }
pub data Merger { app_id: AppId, into_app_id: AppId }
pub data HolderChange { account_id: AccountId, joining: List<PartyId>, leaving: List<PartyId> }

pub type EventId = distinct Int
pub EventId is Json
pub EventId is Row

data Event is Json, Row {
  id: EventId,
  at: Moment,
  actor_id: PartyId,
  details: json.AsText<Details>,
}

Event is tables.Shared { name = "event" }

pub type Outcome = approved | shortened | suspended | ended
pub Outcome is Json
pub Outcome is Row

// What an event did to one approval. `provider_id` is the company that the approval was given to.
// It only has an `expires_at` if it leaves the approval active.
pub data Effect is Row {
  event_id: EventId,
  account_id: AccountId,
  key: ApprovalKey,
  provider_id: PartyId,
  outcome: Outcome,
  expires_at: Moment?,
}

Effect is tables.Shared { name = "effect" }

pub fn record(edit tx: Tx, actor_id: PartyId, take details: Details) -> EventId {
  row.required(tx.execute_one<EventId>("""
    insert into {Event.rows()} (at, actor_id, details)
    values ({Clock.now()}, {actor_id}, {json.AsText(details)}) returning id
    """))
}

pub fn record_effects(edit tx: Tx, effects: [Effect]) { _ = tx.insert_all(Effect.rows(), effects) }

pub fn count_narrowings(edit tx: Tx, app_id: AppId, since: Moment) -> Int {
  row.required(tx.one<Int>("""
    select count(*) from {Event.rows()}
    where details ->> 'kind' = 'app_narrowed' and at > {since}
      and (details ->> 'app_id')::bigint = {app_id}
    """))
}

fn list_events(_: Staff<Login>, paging: owned.Wanted<100>) -> Page<Event> {
  db.page<Event>(Event.rows(), "id desc", paging.page())
}

// `cause` is the event's kind. The rest of the event may be about other people, so it isn't shown.
// `id` is random, since the gaps in a serial number would count what happened to other people.
data Entry is Json, Row {
  id: Uuid,
  at: Moment,
  cause: Text,
  account_id: AccountId,
  app_id: AppId,
  provider_id: PartyId,
  data_type: DataType,
  outcome: Outcome,
  expires_at: Moment?,
}

// This doesn't use `db.page`, whose `next` would show the serial number that entries are sorted by.
fn list_own_history(customer: Customer, edit tx: Tx, paging: owned.Wanted<100>) -> Page<Entry> {
  wanted = paging.page()
  effects = Effect.rows().where("customer_id = {customer.id}").read_only()
  before = if wanted.after is some(next) {
    serial_of(edit tx, effects, next)
  } else {
    Int.max_value()
  }

  var entries = tx.all<Entry>("""
    select public_id as id, at, details ->> 'kind' as cause,
      account_id, app_id, provider_id, data_type, outcome, expires_at
    from {effects} join {Event.rows()} on event.id = effect.event_id
    where effect.id < {before} order by effect.id desc limit {wanted.limit + 1}
    """)
  if entries.size <= wanted.limit { return Page { items: entries, next: none } }

  entries.truncate(wanted.limit)
  Page { next: "{entries[wanted.limit - 1].id}", items: entries }
}

fn serial_of(edit tx: Tx, effects: sql.Rows<Effect>, next: Str) -> Int {
  id = uuid.parse(next) else uuid.nil
  tx.one<Int>("select id from {effects} where public_id = {id} order by id desc limit 1")
    else fail error.bad_request("after has to be the value of next from an earlier page.")
}
