// What was recorded, by whom, and what it did to each approval. Nothing that has been committed
// ever changes.
part history/reading

import error
import json { Json }
import sql { Row, Sql }
import uuid { Uuid }
import server/db { Page, Tx }
import server/http { Staff }
import server/owned
import server/row
import server/tables
import server/verbs { Verbs }
import ./access { Customer, Login, PartyId }
import ./apps { AppId }
import ./register { AccountId }
import ./sharing { ApprovalKey, DataType }

pub type Details =
  | consent_given(OfApp)
  | consent_renewed(OfApp)
  | consent_withdrawn(OfApp)
  | app_narrowed(OfApp)
  | app_retired(OfApp)
  | app_sold(Sale)
  | app_merged(Merger)
  | holders_changed(HolderChange)
  | token_issued(OfParty)
  | token_revoked(OfParty)

pub Details is Json {
  tag = :member("kind")
  is_saved = true
}

pub data OfApp { app_id: AppId }
pub data OfParty { party_id: PartyId }
pub data Sale { app_id: AppId, seller_id: PartyId, buyer_id: PartyId }
pub data Merger { app_id: AppId, into_app_id: AppId }
pub data HolderChange { account_id: AccountId, joining: List<PartyId>, leaving: List<PartyId> }

// An event has an `id` from when its change begins, by which other rows refer to it. Its place in
// the record is its `number`, which it gets as the change ends.
pub type EventId = distinct Int
pub EventId is Row

type Events {}
Events is tables.Shared { name = "event" }

pub type Outcome = approved | shortened | suspended | ended
pub Outcome is Json
pub Outcome is Row

// What an event did to one approval. `provider_id` is the company that the approval was given to.
// It only has an `expires_at` if it leaves the approval active.
pub data Effect is Row {
  event_id: EventId,
  account_id: AccountId,
  key: ApprovalKey,
  provider_id: PartyId,
  outcome: Outcome,
  expires_at: Moment?,
}

Effect is tables.Shared { name = "effect" }

// Runs `work`, and records it as one event. That's numbered and dated last, while the change still
// has all of its locks, so whatever takes one of them next comes later in the record.
pub inline fn record<R>(
  edit tx: Tx,
  actor_id: PartyId,
  take details: Details,
  work: fn(edit Tx, EventId) -> R fails error.Error,
) -> R {
  id = begin(edit tx, actor_id, details)
  done = work(edit tx, id)
  finish(edit tx, id)
  done
}

fn begin(edit tx: Tx, actor_id: PartyId, take details: Details) -> EventId {
  row.required(tx.execute_one<EventId>("""
    insert into {Events.rows()} (number, at, actor_id, details)
    values (null, now(), {actor_id}, {json.AsText(details)}) returning id
    """))
}

// It goes by the database's clock, since the copies' may differ. If that has been set back, the
// time stays at the newest event's.
fn finish(edit tx: Tx, id: EventId) {
  tx.execute("""
    update {Events.rows()} set number = default, at = greatest(clock_timestamp(), (
      select newest.at from {Events.rows()} newest where newest.id <> {id}
      order by coalesce(newest.number, newest.id) desc limit 1))
    where id = {id}
    """)
}

pub fn record_effects(edit tx: Tx, effects: [Effect]) { _ = tx.insert_all(Effect.rows(), effects) }

pub fn count_narrowings(edit tx: Tx, app_id: AppId, since: Moment) -> Int {
  row.required(tx.one<Int>("""
    select count(*) from {Events.rows()}
    where details ->> 'kind' = 'app_narrowed' and at > {since}
      and (details ->> 'app_id')::bigint = {app_id}
    """))
}
