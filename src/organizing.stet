// What an organizer does to a pool before its games begin.
import calls { Edit, Seen }
import unicode
import server/backend { Staff, Tx }
import ../share/setup { Setup }
import ./access
import ./pools { Roster }
import ./state { Pool, State }
import ./text_direction { changes_direction, direction_refusal }

// Returns the new pool's id.
export mutation create(_: Staff, edit db: State, edit tx: Tx, setup: Setup) -> Text {
  claim if succeeds {
    db.pools.row(result) == Pool { setup } and db.is_open(result, tx.now)
  }

  claim if succeeds { db.pools.differs_only_at((old db).pools, result) }
  claim if succeeds {
    not changes_direction(setup.title) and every name in setup.teams { not changes_direction(name) }
  }

  claim identical(db.entries, (old db).entries)

  check_new_names(setup, none)
  check_setup(setup, tx.now)
  id = tx.new_id()
  db.pools.insert(id, Pool { setup })
  id
}

export mutation update(
  _: Staff,
  edit db: State,
  edit tx: Tx,
  id: Text,
  change: Edit<Setup>,
) -> Setup {
  // So a deadline that has passed can't be put off, even if its pool is yet to be locked.
  claim if succeeds { (old db).is_open(id, tx.now) and db.is_open(id, tx.now) }
  claim if succeeds { db.pools.row(id)?.setup == result }
  claim db.pools.differs_only_at((old db).pools, id) and identical(db.entries, (old db).entries)

  var pool = access.open_pool(db, id, tx.now, "This pool is locked, so it can't be edited.")
  setup = change.over(pool.setup)
  if freeze_refusal(setup, pool.setup) is some(refusal) and db.entries.count_under(id) > 0 {
    fail calls.invalid(refusal)
  }

  check_new_names(setup, pool.setup)
  check_setup(setup, tx.now)
  pool.setup = setup
  db.pools.put(id, pool)
  setup
}

export mutation delete(_: Staff, edit db: State, edit tx: Tx, id: Text, seen: Seen<Roster>) {
  // No bracket goes that the organizer didn't know of.
  claim if succeeds {
    every player_id: Text {
      if (old db).entries.has((id, player_id)) { seen.value.player_ids.has(player_id) }
    }
  }

  claim if succeeds {
    not db.pools.has(id) and db.pools.differs_only_at((old db).pools, id)
  }

  claim if succeeds {
    db.entries.has_same_origin((old db).entries) and every key: (Text, Text) {
      if key.0 == id {
        not db.entries.has(key)
      } else {
        identical(db.entries.row(key), (old db).entries.row(key))
      }
    }
  }

  if db.entries.count_under(id) > 0 {
    _ = access.open_pool(db, id, tx.now, "This pool is locked, so its brackets can't be deleted.")
    pools.check_roster(seen, access.entrants(db, id))
  }

  db.pools.remove(id)
  for key in db.entries.all().under(id).keys() {
    invariant every kept: (Text, Text) {
      kept.0 == id or identical(db.entries.row(kept), (old db).entries.row(kept))
    }

    db.entries.remove(key)
  }
}

// Why this edit can't be made while the pool holds a bracket, or none if it can. The teams, the
// points and the tiebreaker all say what a bracket means.
fn freeze_refusal(setup: Setup, saved: Setup) -> Text? {
  if setup.teams != saved.teams or setup.scoring != saved.scoring {
    "Brackets are already in, so the teams and points can't change."
  } else if setup.has_tiebreaker != saved.has_tiebreaker {
    "Brackets are already in, so the tiebreaker can't be turned on or off."
  } else {
    none
  }
}

// The refusal names its field, since nobody could find the character by looking.
fn check_new_names(setup: Setup, saved: Setup?) {
  if changes_direction(setup.title) and saved?.title != setup.title {
    fail calls.invalid(direction_refusal, field: "title")
  }

  for team, name in setup.teams {
    if changes_direction(name) and saved?.teams.has(name) != true {
      fail calls.invalid(direction_refusal, field: "teams[{team}]")
    }
  }
}

fn check_setup(setup: Setup, now: Moment) {
  if setup.deadline is some(deadline) and deadline <= now {
    fail calls.invalid("That deadline has already passed. Choose a later one, or leave it blank.")
  }

  var seen = Set<Text>()
  for name in setup.teams {
    if not seen.add(unicode.name_key(name)) {
      fail calls.invalid("“{name.trim()}” is in the draw twice. Give each team its own name.")
    }
  }
}
