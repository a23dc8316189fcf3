// The tables.
import server/db
import server/db_rules
import server/idempotency_sql

pub type Migrations {}

// At startup the server runs any of these that it hasn't run before. To change a table, add a step
// at the end, and never edit one that has run.
pub Migrations is db.Schema {
  steps = [
    db.app_id("21a49a5566f02a88"),
    idempotency_sql.create_table,
    db.step(
      "create_party",
      """
        create table party (
          id bigserial primary key,
          name text not null,
          role text not null check (role in ('customer', 'provider', 'staff')),
          token_hash bytea unique);
        insert into party (name, role) values ('admin', 'staff')
        """,
    ),
    db.step(
      "create_app",
      """
        create table app (
          id bigserial primary key,
          provider_id bigint not null references party,
          name text not null,
          data_types text[] not null);
        create index app_by_provider on app (provider_id, id)
        """,
    ),
    db.step(
      "create_account",
      """
        create table account (id bigserial primary key, number text not null unique);
        create table holder (
          account_id bigint not null references account,
          customer_id bigint not null references party,
          primary key (account_id, customer_id));
        create index holder_by_customer on holder (customer_id, account_id)
        """,
    ),
    db.step(
      "create_approval",
      """
        alter table app add unique (id, provider_id);
        create table approval (
          account_id bigint not null,
          app_id bigint not null references app,
          data_type text not null,
          customer_id bigint not null,
          provider_id bigint not null references party,
          status text not null,
          given_at timestamptz not null,
          active_provider_id bigint
            generated always as (case when status = 'active' then provider_id end) stored,
          primary key (account_id, app_id, data_type, customer_id),
          constraint given_by_a_holder foreign key (account_id, customer_id) references holder,
          constraint given_to_the_owner
            foreign key (app_id, active_provider_id) references app (id, provider_id));
        create index approval_by_app on approval (app_id, account_id);
        create index approval_by_customer on approval (customer_id, app_id, account_id)
        """,
    ),
    db.step(
      "add_app_state",
      """
        alter table app add state text not null default 'live'
        """,
    ),
    db.step(
      "add_app_merged_into",
      """
        alter table app add merged_into bigint references app,
          add check ((state = 'merged') = (merged_into is not null))
        """,
    ),
    db.step(
      "create_history",
      """
        create table event (
          id bigserial primary key,
          at timestamptz not null,
          actor_id bigint not null references party,
          details jsonb not null);
        create table effect (
          id bigserial primary key,
          event_id bigint not null references event,
          account_id bigint not null,
          app_id bigint not null,
          data_type text not null,
          customer_id bigint not null,
          provider_id bigint not null,
          outcome text not null);
        create index effect_by_customer on effect (customer_id, id)
        """,
    ),
    db.step(
      "add_effect_public_id",
      """
        alter table effect add public_id uuid;
        alter table effect alter public_id set default gen_random_uuid();
        create table filled (after_id bigint, last_id bigint);
        insert into filled values (0, 0)
        """,
    ),
    db.step(
      "fill_effect_public_id",
      """
        with batch as (
          update filled set after_id = last_id, last_id = (
            select max(id) from (select id from effect where id > last_id order by id limit 10000) ids)
          where last_id < (select max(id) from effect) returning after_id, last_id)
        update effect set public_id = coalesce(public_id, gen_random_uuid())
        where id > (select after_id from batch) and id <= (select last_id from batch)
        """,
    ).repeat_until_done(),
    db.step(
      "require_effect_public_id",
      """
        alter table effect alter public_id set not null;
        drop table filled
        """,
    ),
    // No proof shows that a change to an app found all of its accounts. `given_to_the_owner` checks
    // that for a sale, and this for the rest.
    db_rules.on_update(
      "app_keeps_only_what_it_asks_for",
      "app",
      """
        (new.state = 'live' and new.data_types @> old.data_types) or not exists (
          select 1 from approval where app_id = new.id
            and (new.state <> 'live' or data_type <> all(new.data_types)))
        """,
    ),
    db.step(
      "index_narrowings",
      """
        create index concurrently if not exists narrowing_by_time on event (at)
        where details ->> 'kind' = 'app_narrowed'
        """,
    ),
    // Postgres takes a column with a whole unique index for a key. Changing a token then has to
    // wait for every transaction that has referred to its party, such as a long sale.
    db.step(
      "index_party_by_token",
      """
        create unique index concurrently if not exists party_by_token on party (token_hash)
        where token_hash is not null
        """,
    ),
    db.step("drop_party_token_key", "alter table party drop constraint party_token_hash_key"),
    // Whichever statement sets or clears a token has to name a new event that records just that.
    db.step("add_party_token_event", "alter table party add token_event_id bigint"),
    db_rules.on_insert("party_starts_without_a_token", "party", "new.token_hash is null"),
    db_rules.on_update(
      "token_changes_with_its_event",
      "party",
      """
        new.token_hash is not distinct from old.token_hash or exists (
          select 1 from event where id = new.token_event_id and id > coalesce(old.token_event_id, 0)
            and details ->> 'party_id' = new.id::text
            and details ->> 'kind'
              = case when new.token_hash is null then 'token_revoked' else 'token_issued' end)
        """,
    ),
    // An older build would go on sharing what has run out, so it mustn't start.
    db.step("add_approval_end", "alter table approval add expires_at timestamptz").block_rollback(),
    db.step("add_effect_end", "alter table effect add expires_at timestamptz"),
    // `locked_by` is the last transaction to have locked the account, which a table's `rows()`
    // can't show. An older build doesn't take the same locks, so it mustn't start.
    db.step(
      "create_account_lock",
      "create view account_lock as select id, xmax::text as locked_by from account",
    ).block_rollback(),
    // Stored events have no number, and the new ones' go on from their ids.
    db.step(
      "add_event_number",
      """
        alter table event add number bigint;
        create sequence event_number_seq owned by event.number;
        select setval('event_number_seq', max(id)) from event;
        alter table event alter number set default nextval('event_number_seq')
        """,
    ),
    db.step(
      "index_event_by_number",
      "create index concurrently if not exists event_by_number on event ((coalesce(number, id)))",
    ),
    db.step(
      "index_effect_by_event",
      "create index concurrently if not exists effect_by_event on effect (customer_id, event_id, id)",
    ),
  ]
}
