// Locking a pool, which ends its entries and reveals its brackets.
import calls { Seen }
import server/backend { Staff, Tx }
import ./access
import ./state { State }

// `seen` is how many brackets the organizer was told they'd be locking in.
export mutation lock(_: Staff, edit db: State, edit tx: Tx, id: Text, seen: Seen<Int>) {
  var pool = access.unlocked_pool(db, id)
  count = access.entrants(db, id).size
  if count == 0 {
    fail calls.invalid("Nobody has entered yet, so there's nothing to lock.")
  }

  seen.check_unchanged(
    count,
    "Someone has just entered or withdrawn. Check who's in, and try again.",
  )
  pool.locked_at = tx.now
  db.pools.put(id, pool)
}
