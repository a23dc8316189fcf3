// Listing the events and a customer's history. Callers see an event's `number` and an effect's
// `public_id`, each as "id", and never the ids of those rows.
part of history

pub fn add_routes(edit router: http.Router<Login>) {
  router.read("GET /events", list_events)
  router.query("GET /history", list_own_history)
}

// An event from before they had numbers takes its `EventId` as one. The new ones go on from those.
data Event { number: Int, at: Moment, actor_id: PartyId, details: json.AsText<Details> }
Event is Json { number as "id" }

// A page's `next` depends on this column's name, so renaming it would spoil those that callers
// hold.
Event is Row { number as "id" }

fn list_events(_: Staff<Login>, paging: owned.Wanted<100>) -> Page<Event> {
  events: sql.Rows<Event> =
    "select coalesce(number, id) as id, at, actor_id, details from {Events.rows()}"
  db.page<Event>(events, "id desc", paging.page())
}

// An effect, as its customer sees it. `cause` is the event's kind. The rest of the event may be
// about other people, so it isn't shown. `public_id` is random, since the gaps in the effects' own
// ids would count what happened to other people.
data Entry is Row {
  public_id: Uuid,
  at: Moment,
  cause: Text,
  account_id: AccountId,
  app_id: AppId,
  provider_id: PartyId,
  data_type: DataType,
  outcome: Outcome,
  expires_at: Moment?,
}

Entry is Json { public_id as "id" }

const entry_columns: Sql = """
  public_id, at, details ->> 'kind' as cause,
  account_id, app_id, provider_id, data_type, outcome, expires_at
  """

// A place in a history. Entries are sorted by their event's number, and then by their effect's id,
// which counts up. Those whose events have no number are the oldest.
data Position is Row { number: Int?, effect_id: Int }

// Every entry is before this.
const top = Position { number: Int.max_value(), effect_id: Int.max_value() }

// This doesn't use `db.page`, whose `next` would show a `Position`.
fn list_own_history(customer: Customer, edit tx: Tx, paging: owned.Wanted<100>) -> Page<Entry> {
  wanted = paging.page()
  effects = Effect.rows().where("customer_id = {customer.id}").read_only()
  before = if wanted.after is some(next) { position_of(edit tx, effects, next) } else { top }

  var entries = entries_before(edit tx, effects, before, wanted.limit + 1)
  if entries.size <= wanted.limit { return Page { items: entries, next: none } }

  entries.truncate(wanted.limit)
  Page { next: "{entries[wanted.limit - 1].public_id}", items: entries }
}

fn position_of(edit tx: Tx, effects: sql.Rows<Effect>, next: Str) -> Position {
  public_id = uuid.parse(next) else uuid.nil
  tx.one<Position>("""
    select number, effect_id from {Events.rows()} join (
      select id as effect_id, event_id from {effects} where public_id = {public_id}
      order by id desc limit 1
    ) entry on event.id = event_id
    """)
    else fail error.bad_request("after has to be the value of next from an earlier page.")
}

// Returns up to `count` entries, newest first.
fn entries_before(
  edit tx: Tx,
  effects: sql.Rows<Effect>,
  before: Position,
  count: Int,
) -> List<Entry> {
  if before.number is none { return unnumbered_entries(edit tx, effects, before, count) }
  entries = numbered_entries(edit tx, effects, before, count)
  if entries.size == count { return entries }
  entries + unnumbered_entries(edit tx, effects, top, count - entries.size)
}

// One event may have millions of effects. So `caused_by` skips from each event to the next, and
// only the newest events' effects are read. The event that `before` is in is read from there, and
// any other from its top. With a plain `event_id = cause.id`, Postgres may sort all of an event's.
fn numbered_entries(
  edit tx: Tx,
  effects: sql.Rows<Effect>,
  before: Position,
  count: Int,
) -> List<Entry> {
  tx.all<Entry>("""
    with recursive caused_by (id) as (
      select max(event_id) from {effects}
      union all
      select (select max(event_id) from {effects} where event_id < caused_by.id)
      from caused_by where id is not null)
    select {entry_columns} from (
      select * from caused_by join {Events.rows()} using (id)
      where number <= {before.number} order by number desc limit {count + 1}
    ) cause, lateral (
      select * from {effects} where event_id >= cause.id and (event_id, effect.id) < (cause.id,
        case cause.number when {before.number} then {before.effect_id} else {top.effect_id} end)
      order by event_id desc, effect.id desc limit {count}
    ) entry
    order by number desc, entry.id desc limit {count}
    """)
}

// With a plain `number is null`, Postgres may sort the whole history.
fn unnumbered_entries(
  edit tx: Tx,
  effects: sql.Rows<Effect>,
  before: Position,
  count: Int,
) -> List<Entry> {
  tx.all<Entry>("""
    select {entry_columns} from {effects} join {Events.rows()} on event.id = effect.event_id
    where effect.id < {before.effect_id}
      and (select cause.number is null from {Events.rows()} cause where cause.id = effect.event_id)
    order by effect.id desc limit {count}
    """)
}
