// Who may see and do what. Queries and mutations get their rows from these functions, and don't
// test the user themselves.
import calls
import server/backend { User }
import server/private_rows { Private }
import ./state { Entry, Pool, State }

// Everyone who is signed in may see every pool. The newest comes first, and each has its id.
pub fn pools(db: State) -> List<(Text, Pool)> { db.pools.all().reversed().to_list() }

pub fn pool(db: State, id: Str) -> Pool {
  db.pools.get(id) else fail calls.not_found("There's no such pool. It may have been deleted.")
}

// Returns a pool that's still open, or else refuses with `too_late`. The job that locks a pool at
// its deadline may run late, so this goes by the clock as well.
pub fn open_pool(db: State, id: Str, now: Moment, too_late: Str) -> Pool {
  // The rules would hold if everything were refused, so this says exactly when a pool is open.
  claim succeeds == db.is_open(id, now)

  found = pool(db, id)
  if found.is_locked() or found.is_past_deadline(now) { fail calls.invalid(too_late) }
  found
}

// Who has entered is no secret. These are their ids.
pub fn entrants(db: State, pool_id: Str) -> List<Text> {
  claim every player_id: Text {
    result.has(player_id) == db.entries.has((pool_id, player_id))
  }

  claim every i, a in result {
    every j, b in result { i == j or a != b }
  }

  claim result.strictly_sorted((a, b) => a < b)

  db.entries.all().under(pool_id).keys().map(((_, player_id)) => player_id)
}

// This is the only way to look inside a bracket. It returns none if the user may not.
pub fn entry(db: State, user: User, pool_id: Str, player_id: Str) -> Entry? {
  claim if result is not none and player_id != user.id {
    db.pools.get(pool_id)?.locked_at is not none
  }

  // It's the bracket that was asked for, and is only withheld from others before the lock.
  claim if result is some(found) {
    db.entries.row((pool_id, player_id)) == Private(player_id, found)
  }

  claim if player_id == user.id or db.pools.get(pool_id)?.locked_at is not none {
    (result is not none) == (db.entries.row((pool_id, player_id))?.owner == player_id)
  }

  // This runs for each bracket, and `get` would copy the pool's whole history each time.
  is_revealed = db.pools.read(pool_id, found => found.is_locked()) == true
  if player_id != user.id and not is_revealed { return none }
  stored = try db.entries.get((pool_id, player_id))
  copy stored.read(private_rows.read_as(player_id))
}
