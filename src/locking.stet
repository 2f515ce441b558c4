// Locking a pool, which ends its entries and reveals its brackets.
import calls { Seen }
import server/backend { Staff, Tx }
import server/jobs
import ./access
import ./state { database, State }

// `seen` is how many brackets the organizer was told they'd be locking in.
export mutation lock(_: Staff, edit db: State, edit tx: Tx, id: Text, seen: Seen<Int>) {
  var pool = access.open_pool(db, id, tx.now, "This pool is already locked.")
  count = access.entrants(db, id).size
  if count == 0 {
    fail calls.invalid("Nobody has entered yet, so there's nothing to lock.")
  }

  seen.check_unchanged(
    count,
    "Someone has just entered or withdrawn. Check who's in, and try again.",
  )
  pool.locked_at = tx.now
  db.pools.put(id, pool)
}

// Runs until the server stops, and catches up on any deadline that passed while it was down.
pub fn lock_at_deadlines() {
  jobs.when_due(database, db => db.pools.times(it => it.deadline), lock_overdue)
}

fn lock_overdue(edit db: State, edit tx: Tx, id: Str) {
  pool = db.pools.get(id) else return
  if pool.is_locked() or not pool.is_past_deadline(tx.now) { return }
  db.pools.put(id, state.Pool { ..pool, locked_at: tx.now })
}
