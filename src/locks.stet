// The locks by which writes take turns, each of which is held until its transaction ends. They're
// Postgres's advisory locks, which are granted in order. A row's lock isn't, so those who share one
// could keep anyone else from ever having it.
//
// Three words have a fixed meaning. The first two go by size, and the last by time.
// - A *long change* is a sale, a merger, a narrowing or a retirement that's to at least
//   `long_change_accounts`. Only one runs at a time.
// - A *large write* is a consent, a renewal or a withdrawal whose accounts have at least
//   `large_write_holders` in all. A change to its app waits for it before shutting out small ones.
// - A *slow transaction* is any that has run for LOCK_TIMEOUT. A write that needs one of its locks
//   gets 503 without waiting. It would keep a connection while it waited, so a crowd that waited
//   for a sale would stall the whole register.
import error
import sql { Sql }
import server/db { Tx }
import server/row
import ./access { PartyId }
import ./apps { AppId }

pub const long_change_accounts = 500
pub const large_write_holders = 500

// Those that a write waits for are taken in this order, and before any account's.
pub type Lock =
  | token(PartyId)           // shared by whoever uses it to change a party
  | app(AppId)               // for changing the app itself
  | consent(AppId, PartyId)  // for changing one customer's approvals for the app
  | large_consents(AppId)    // shared by the large writes among those
  | all_consents(AppId)      // shared by all of them
  | long_change

pub type Mode = shared | exclusive

fn Lock.label(self) -> Text {
  match self {
    :token(party_id) => "token {party_id.value}"
    :app(app_id) => "app {app_id.value}"
    :consent(app_id, customer_id) => "consent {app_id.value} {customer_id.value}"
    :large_consents(app_id) => "large consents {app_id.value}"
    :all_consents(app_id) => "all consents {app_id.value}"
    :long_change => "long change"
  }
}

fn Lock.key(self) -> sql.Fragment<Lock> {
  "hashtextextended(current_schema() || ' ' || {@label()}, 0)"
}

pub fn acquire(edit tx: Tx, lock: Lock, mode: Mode) {
  if try_acquire(edit tx, lock, mode) { return }
  if is_behind_a_slow_one(edit tx, lock, mode) { fail busy() }
  _ = tx.one<Text>("""
    select case when {mode is :shared} then pg_advisory_xact_lock_shared(key)::text
      else pg_advisory_xact_lock(key)::text end
    from {lock.key()} key
    """)
}

fn try_acquire(edit tx: Tx, lock: Lock, mode: Mode) -> Bool {
  row.required(tx.one<Bool>("""
    select case when {mode is :shared} then pg_try_advisory_xact_lock_shared(key)
      else pg_try_advisory_xact_lock(key) end
    from {lock.key()} key
    """))
}

// Waits for the writes that these apps' customers have begun, however long they take, and keeps any
// more from starting. The large ones come first, so that small ones can go on during that wait.
pub fn exclude_customers(edit tx: Tx, app_ids: [AppId]) {
  usual = row.required(tx.one<Text>("select current_setting('lock_timeout')"))
  set_timeout(edit tx, no_timeout)
  for id in app_ids { acquire(edit tx, :large_consents(id), :exclusive) }
  for id in app_ids { acquire(edit tx, :all_consents(id), :exclusive) }
  set_timeout(edit tx, usual)
}

// A long change waits for a busy account, since giving up would waste all of its work so far. So
// only one may run at a time, and the others get 503. If they waited for each other instead, they'd
// use up the database's connections and stall every read. Calling this again does nothing.
pub fn begin_long_change(edit tx: Tx) {
  acquire(edit tx, :long_change, :exclusive)
  set_timeout(edit tx, no_timeout)
}

const no_timeout: Str = "0"

fn set_timeout(edit tx: Tx, timeout: Str) {
  _ = tx.one<Text>("select set_config('lock_timeout', {timeout}, true)")
}

// It can't wait, since whatever has that lock is waiting for this write to end.
pub fn begin_large_write(edit tx: Tx, app_id: AppId) {
  if not try_acquire(edit tx, :large_consents(app_id), :shared) { fail busy() }
}

pub fn busy() -> error.Error {
  error.new_with_cause(503, "a slow change has a lock that this needs", :busy)
}

pub fn is_busy(e: error.Error) -> Bool { e.cause is :busy }

// What other transactions hold or are waiting for, if they're slow. There's nothing here for one
// that has no time limit on its own waits.
const slow_locks: Sql = """
  (select * from pg_locks join pg_stat_activity using (pid)
    where datname = current_database() and pid <> pg_backend_pid()
      and xact_start + nullif(current_setting('lock_timeout'), '0')::interval
        <= (select query_start from pg_stat_activity where pid = pg_backend_pid())
  ) slow
  """

fn is_behind_a_slow_one(edit tx: Tx, lock: Lock, mode: Mode) -> Bool {
  row.required(tx.one<Bool>("""
    select exists (select 1 from {slow_locks}
      where locktype = 'advisory' and (classid::bigint << 32 | objid::bigint) = {lock.key()}
        and (mode = 'ExclusiveLock' or {mode is :exclusive}))
    """))
}

// Returns their ids, to compare with whatever has locked a row.
pub fn slow_transactions(edit tx: Tx) -> List<Text> {
  tx.all<Text>("""
    select transactionid::text from {slow_locks} where transactionid = backend_xid
    """)
}
