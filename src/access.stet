// Who may see and do what. Queries and mutations get their rows from these functions, and don't
// test the user themselves.
import calls
import server/backend { User }
import server/private_rows
import ./state { Entry, Pool, State }

// Everyone who is signed in may see every pool. The newest comes first, and each has its id.
pub fn pools(db: State) -> List<(Text, Pool)> { db.pools.all().reversed().to_list() }

pub fn pool(db: State, id: Str) -> Pool {
  db.pools.get(id) else fail calls.not_found("There's no such pool. It may have been deleted.")
}

// Returns a pool for an organizer to change in a way that the lock rules out.
pub fn unlocked_pool(db: State, id: Str) -> Pool {
  found = pool(db, id)
  if found.is_locked() { fail calls.invalid("This pool is already locked.") }
  found
}

pub fn check_takes_entries(db: State, id: Str) {
  // The rules would hold if every bracket were refused, so this says exactly when one is let in.
  claim succeeds == (db.pools.get(id) is some(found) and found.locked_at is none)

  if pool(db, id).is_locked() {
    fail calls.invalid("This pool is locked, so brackets can't be entered, changed or withdrawn.")
  }
}

// Who has entered is no secret. These are their ids.
pub fn entrants(db: State, pool_id: Str) -> List<Text> {
  db.entries.all().under(pool_id).keys().map(((_, player_id)) => player_id)
}

// This is the only way to look inside a bracket. It returns none if the user may not.
pub fn entry(db: State, user: User, pool_id: Str, player_id: Str) -> Entry? {
  claim if result is not none { player_id == user.id }

  if player_id != user.id { return none }
  stored = try db.entries.get((pool_id, player_id))
  copy stored.read(private_rows.read_as(player_id))
}
