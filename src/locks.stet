// The locks by which writes take turns, each of which is held until its transaction ends. They're
// Postgres's advisory locks, which are granted in order. A row's lock isn't, so those who share one
// could keep anyone else from ever having it.
import server/db { Tx }
import ./access { PartyId }

pub type Lock = token(PartyId)

pub type Mode = shared | exclusive

fn Lock.key(self) -> Text {
  match self {
    :token(party_id) => "token {party_id.value}"
  }
}

pub fn acquire(edit tx: Tx, lock: Lock, mode: Mode) {
  _ = tx.one<Text>("""
    select case when {mode is :shared} then pg_advisory_xact_lock_shared(key)::text
      else pg_advisory_xact_lock(key)::text end
    from hashtextextended(current_schema() || ' ' || {lock.key()}, 0) key
    """)
}
