// Locking a pool, which ends its entries and reveals its brackets.
import calls { Seen }
import server/backend { Staff, Tx }
import server/jobs
import ./access
import ./pools { Roster }
import ./state { database, State }

export mutation lock(_: Staff, edit db: State, edit tx: Tx, id: Text, seen: Seen<Roster>) {
  claim succeeds
    == ((old db).is_open(id, tx.now)
      and not seen.value.player_ids.is_empty()
      and seen.value.player_ids == access.entrants(old db, id))
  claim if succeeds { has_locked(old db, db, id, tx.now) }

  var pool = access.open_pool(db, id, tx.now, "This pool is already locked.")
  player_ids = access.entrants(db, id)
  if player_ids.is_empty() {
    fail calls.invalid("Nobody has entered yet, so there's nothing to lock.")
  }

  pools.check_roster(seen, player_ids)
  pool.locked_at = tx.now
  db.pools.put(id, pool)
}

// Runs until the server stops, and catches up on any deadline that passed while it was down.
pub fn lock_at_deadlines() {
  jobs.when_due(database, db => db.pools.times(it => it.deadline), lock_overdue)
}

fn lock_overdue(edit db: State, edit tx: Tx, id: Str) {
  spec is_overdue = (old db).pools.row(id) is some(was)
    and was.locked_at is none
    and was.is_past_deadline((old tx).now)
  claim if is_overdue { has_locked(old db, db, id, tx.now) } else { identical(db, old db) }

  pool = db.pools.get(id) else return
  if pool.is_locked() or not pool.is_past_deadline(tx.now) { return }
  db.pools.put(id, state.Pool { ..pool, locked_at: tx.now })
}

// The pool has been locked as it stood, and no other pool or bracket has changed.
spec fn has_locked(before: State, after: State, id: Str, now: Moment) -> Bool {
  before.pools.row(id) is some(was)
    and after.pools.row(id) == state.Pool { ..was, locked_at: now }
    and after.pools.differs_only_at(before.pools, id)
    and identical(after.entries, before.entries)
}
