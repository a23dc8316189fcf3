// What was recorded, by whom, and what it did to each approval. Rows are only ever added.
import json { Json }
import sql { Row }
import server/db { Page, Tx }
import server/http { Staff }
import server/owned
import server/row
import server/tables
import server/verbs { Verbs }
import ./access { Customer, PartyId }
import ./apps { AppId }
import ./register { AccountId }
import ./sharing { ApprovalKey, DataType }

pub fn add_routes(edit router: http.Router<Text>) {
  router.read("GET /events", list_events)
  router.read("GET /history", list_own_history)
}

pub type Details =
  | consent_given(OfApp)
  | consent_withdrawn(OfApp)
  | app_narrowed(OfApp)
  | app_retired(OfApp)
  | app_sold(Sale)
  | app_merged(Merger)
  | holders_changed(HolderChange)

pub Details is Json {
  tag = :member("kind")
  is_saved = true
}

pub data OfApp { app_id: AppId }
pub data Sale { app_id: AppId, seller_id: PartyId, buyer_id: PartyId }
pub data Merger { app_id: AppId, into_app_id: AppId }
pub data HolderChange { account_id: AccountId, joining: List<PartyId>, leaving: List<PartyId> }

pub type EventId = distinct Int
pub EventId is Json
pub EventId is Row

data Event is Json, Row {
  id: EventId,
  at: Moment,
  actor_id: PartyId,
  details: json.AsText<Details>,
}

Event is tables.Shared { name = "event" }

pub type Outcome = approved | suspended | ended
pub Outcome is Json
pub Outcome is Row

// What an event did to one approval. `provider_id` is the company that the approval was given to.
pub data Effect is Row {
  event_id: EventId,
  account_id: AccountId,
  key: ApprovalKey,
  provider_id: PartyId,
  outcome: Outcome,
}

Effect is tables.Shared { name = "effect" }

pub fn record(edit tx: Tx, actor_id: PartyId, take details: Details) -> EventId {
  row.required(tx.execute_one<EventId>("""
    insert into {Event.rows()} (at, actor_id, details)
    values ({Clock.now()}, {actor_id}, {json.AsText(details)}) returning id
    """))
}

pub fn record_effects(edit tx: Tx, effects: [Effect]) { _ = tx.insert_all(Effect.rows(), effects) }

fn list_events(_: Staff<Text>, paging: owned.Wanted<100>) -> Page<Event> {
  db.page<Event>(Event.rows(), "id desc", paging.page())
}

// `cause` is the event's kind. The rest of the event may be about other people, so it isn't shown.
data Entry is Json, Row {
  id: Int,
  at: Moment,
  cause: Text,
  account_id: AccountId,
  app_id: AppId,
  provider_id: PartyId,
  data_type: DataType,
  outcome: Outcome,
}

fn list_own_history(customer: Customer, paging: owned.Wanted<100>) -> Page<Entry> {
  entries: sql.Rows<Entry> = """
    select effect.*, event.at, event.details ->> 'kind' as cause
    from {Effect.rows()} join {Event.rows()} on event.id = effect.event_id
    where effect.customer_id = {customer.id}
    """
  db.page<Entry>(entries, "id desc", paging.page())
}
