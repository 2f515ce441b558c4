// What an organizer does to a pool before its games begin.
import calls
import unicode
import server/backend { Staff, Tx }
import ../share/setup { Setup }
import ./state { Pool, State }

// Returns the new pool's id.
export mutation create(_: Staff, edit db: State, edit tx: Tx, setup: Setup) -> Text {
  check_setup(setup, tx.now)
  id = tx.new_id()
  db.pools.insert(id, Pool { setup })
  id
}

fn check_setup(setup: Setup, now: Moment) {
  if setup.deadline is some(deadline) and deadline <= now {
    fail calls.invalid("That deadline has already passed. Choose a later one, or leave it blank.")
  }

  var seen = Set<Text>()
  for name in setup.teams {
    if not seen.add(unicode.name_key(name)) {
      fail calls.invalid("“{name.trim()}” is in the draw twice. Give each team its own name.")
    }
  }
}
