// The locks by which writes take turns, each of which is held until its transaction ends. They're
// Postgres's advisory locks, which are granted in order. A row's lock isn't, so those who share one
// could keep anyone else from ever having it.
//
// A write keeps a connection while it waits, so a crowd that waited for a sale would stall the
// whole register. A transaction is *slow* once it has run for LOCK_TIMEOUT, and a write that needs
// one of its locks then gets 503 without waiting.
import error
import sql { Sql }
import server/db { Tx }
import server/row
import ./access { PartyId }
import ./apps { AppId }

pub type Lock = token(PartyId) | app(AppId) | long_change

pub type Mode = shared | exclusive

fn Lock.label(self) -> Text {
  match self {
    :token(party_id) => "token {party_id.value}"
    :app(app_id) => "app {app_id.value}"
    :long_change => "long change"
  }
}

fn Lock.key(self) -> sql.Fragment<Lock> {
  "hashtextextended(current_schema() || ' ' || {@label()}, 0)"
}

pub fn acquire(edit tx: Tx, lock: Lock, mode: Mode) {
  if try_acquire(edit tx, lock, mode) { return }
  if is_behind_a_slow_one(edit tx, lock, mode) { fail busy() }
  _ = tx.one<Text>("""
    select case when {mode is :shared} then pg_advisory_xact_lock_shared(key)::text
      else pg_advisory_xact_lock(key)::text end
    from {lock.key()} key
    """)
}

fn try_acquire(edit tx: Tx, lock: Lock, mode: Mode) -> Bool {
  row.required(tx.one<Bool>("""
    select case when {mode is :shared} then pg_try_advisory_xact_lock_shared(key)
      else pg_try_advisory_xact_lock(key) end
    from {lock.key()} key
    """))
}

pub fn busy() -> error.Error {
  error.new_with_cause(503, "a slow change has a lock that this needs", :busy)
}

pub fn is_busy(e: error.Error) -> Bool { e.cause is :busy }

// What other transactions hold or are waiting for, if they're slow. There's nothing here for one
// that has no time limit on its own waits.
const slow_locks: Sql = """
  (select * from pg_locks join pg_stat_activity using (pid)
    where datname = current_database() and pid <> pg_backend_pid()
      and xact_start + nullif(current_setting('lock_timeout'), '0')::interval
        <= (select query_start from pg_stat_activity where pid = pg_backend_pid())
  ) slow
  """

fn is_behind_a_slow_one(edit tx: Tx, lock: Lock, mode: Mode) -> Bool {
  row.required(tx.one<Bool>("""
    select exists (select 1 from {slow_locks}
      where locktype = 'advisory' and (classid::bigint << 32 | objid::bigint) = {lock.key()}
        and (mode = 'ExclusiveLock' or {mode is :exclusive}))
    """))
}

// Returns their ids, to compare with whatever has locked a row.
pub fn slow_transactions(edit tx: Tx) -> List<Text> {
  tx.all<Text>("""
    select transactionid::text from {slow_locks} where transactionid = backend_xid
    """)
}
