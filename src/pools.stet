// The pools, as every player sees them.
import unicode
import server/backend { User }
import ../share/bracket { Winners }
import ../share/favorites { Favorites }
import ../share/setup { Setup }
import ../share/standings { Player }
import ../share/tiebreaker { Total }
import ./access
import ./account
import ./state { State }

// Who has entered. An organizer sends it back to lock or delete the pool, which is refused if it
// has changed.
pub data Roster { player_ids: List<Text> }

// `entrants` has the names of those who have entered, in alphabetical order.
pub data Pool {
  key id: Text,
  setup: Setup,
  entrants: List<Text>,
  roster: Roster,
  is_entered: Bool,
  is_locked: Bool,
  results: Winners,
  total: Total?,
}

fn shown(db: State, user: User, id: Str, saved: state.Pool) -> Pool {
  player_ids = access.entrants(db, id)
  Pool {
    id,
    setup: saved.setup,
    entrants: sorted_names(db, player_ids),
    roster: Roster { player_ids },
    is_entered: player_ids.has(user.id),
    is_locked: saved.is_locked(),
    results: saved.results(),
    total: saved.total(),
  }
}

fn sorted_names(db: State, player_ids: [Text]) -> List<Text> {
  names = player_ids.map(player_id => account.name_of(db, player_id))
  names.sorted_by(name => unicode.name_key(name))
}

// A pool in the list. Only the list has the favorites, since finding them reads every bracket.
pub data Card { pool: Pool, favorites: Favorites? }

export query list(user: User, db: State) -> List<Card> {
  access.pools(db).map(((id, saved)) => card(db, user, id, saved))
}

fn card(db: State, user: User, id: Str, saved: state.Pool) -> Card {
  pool = shown(db, user, id, saved)

  // Even a count would give away sealed picks.
  if not pool.is_locked { return Card { pool, favorites: none } }
  brackets = pool.roster.player_ids.map(player_id => {
    access.entry(db, user, id, player_id)?.picks else panic("the lock reveals every bracket")
  })

  Card { pool, favorites: favorites.among(brackets) }
}

export query one(user: User, db: State, id: Text) -> Pool {
  claim succeeds == db.pools.has(id)
  claim if succeeds and db.pools.row(id) is some(saved) {
    result.setup == saved.setup
      and result.results == saved.results()
      and result.total == saved.total()
      and result.is_locked == (saved.locked_at is not none)
  }

  shown(db, user, id, access.pool(db, id))
}

// Everyone's brackets, once the pool is locked. The page works out the standings from these.
export query players(user: User, db: State, id: Text) -> List<Player> {
  spec is_locked = db.pools.row(id)?.locked_at is not none
  claim succeeds == db.pools.has(id)

  // Each entrant is listed once, with the picks and the guess that they saved.
  claim if succeeds {
    every player_id: Text {
      (any player in result { player.id == player_id })
        == (is_locked and db.entries.has((id, player_id)))
    }
  }

  claim if succeeds {
    every i, a in result {
      every j, b in result { i == j or a.id != b.id }
    }
  }

  claim if succeeds {
    every player in result {
      player.is_me == (player.id == user.id)
        and db.has_bracket(id, player.id, player.picks, player.guess)
    }
  }

  if not access.pool(db, id).is_locked() { return [] }
  access.entrants(db, id).map(player_id => {
    entry = access.entry(db, user, id, player_id) else panic("the lock reveals every bracket")
    Player {
      id: player_id,
      name: account.name_of(db, player_id),
      is_me: player_id == user.id,
      picks: entry.picks,
      guess: entry.guess,
    }
  })
}
