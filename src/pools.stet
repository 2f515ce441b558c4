// The pools, as every player sees them.
import calls { Seen }
import unicode
import server/backend { User }
import server/private_rows { Private }
import ../share/bracket { Bracket, Team, Winners }
import ../share/favorites { Favorites }
import ../share/setup { Setup }
import ../share/standings { Player }
import ../share/tiebreaker { Total }
import ./access
import ./account
import ./state { State }

// Who has entered. An organizer sends it back to lock or delete the pool.
pub data Roster { player_ids: List<Text> }

// Refuses the call unless the organizer saw just these entrants.
pub fn check_roster(seen: Seen<Roster>, take player_ids: List<Text>) {
  seen.check_unchanged(
    Roster { player_ids },
    "Someone has just entered or withdrawn. Check who's in, and try again.",
  )
}

// `entrants` has the names of those who have entered, in alphabetical order.
pub data Pool {
  key id: Text,
  setup: Setup,
  entrants: List<Text>,
  roster: Roster,
  is_entered: Bool,
  is_locked: Bool,
  results: Winners,
  total: Total?,
}

fn shown(db: State, user: User, id: Str, saved: state.Pool) -> Pool {
  player_ids = access.entrants(db, id)
  Pool {
    id,
    setup: saved.setup,
    entrants: sorted_names(db, player_ids),
    roster: Roster { player_ids },
    is_entered: player_ids.has(user.id),
    is_locked: saved.is_locked(),
    results: saved.results(),
    total: saved.total(),
  }
}

fn sorted_names(db: State, player_ids: [Text]) -> List<Text> {
  names = player_ids.map(player_id => account.name_of(db, player_id))
  names.sorted_by(name => unicode.name_key(name))
}

// A pool in the list. Only the list has the favorites, since finding them reads every bracket.
pub data Card { pool: Pool, favorites: Favorites? }

export query list(user: User, db: State) -> List<Card> {
  claim succeeds and every listed in result { has_true_favorites(db, listed) }
  claim succeeds and every id: Text {
    db.pools.has(id) == any listed in result { listed.pool.id == id }
  }

  // This lets src/secrecy.stet compare two lists a card at a time.
  claim succeeds and result.size == access.pools(db).size and every i, row in access.pools(db) {
    card(db, user, row.0, row.1) returns _ and identical(result[i], card(db, user, row.0, row.1))
  }

  access.pools(db).map(((id, saved)) => card(db, user, id, saved))
}

pub fn card(db: State, user: User, id: Str, saved: state.Pool) -> Card {
  proved require db.pools.row(id) == saved
  claim has_true_favorites(db, result)

  pool = shown(db, user, id, saved)

  // Even a count would give away sealed picks.
  if not pool.is_locked { return Card { pool, favorites: none } }
  brackets = revealed_picks(db, user, id, pool.roster.player_ids)
  prove every team: Team { favorites.backers(brackets, team) == backers(db, id, team) } by {
    same_backers(db, id, pool.roster.player_ids, brackets, team)
  }

  Card { pool, favorites: favorites.among(brackets) }
}

pub fn revealed_picks(db: State, user: User, id: Str, player_ids: [Text]) -> List<Bracket> {
  claim result.size == player_ids.size
  claim every i, picks in result {
    every team: Team {
      (picks[bracket.final] == team) == has_champion(db, id, player_ids[i], team)
    }
  }

  player_ids.map(player_id => {
    access.entry(db, user, id, player_id)?.picks else panic("the lock reveals every bracket")
  })
}

// A card has favorites just if its pool is locked and has brackets. They're all the teams that no
// other is ahead of, and its numbers are those of the saved brackets.
spec fn has_true_favorites(db: State, listed: Card) -> Bool {
  opaque

  id = listed.pool.id
  saved = db.pools.row(id) else return false
  bracket_count = access.entrants(db, id).size
  top = listed.favorites else return saved.locked_at is none or bracket_count == 0
  saved.locked_at is not none
    and listed.pool.setup == saved.setup
    and top.bracket_count == bracket_count
    and bracket_count > 0
    and not top.teams.is_empty()
    and top.teams.strictly_sorted((a, b) => a < b)
    and every team: Team {
      backers(db, id, team) <= top.picked_by
        and top.teams.has(team) == (backers(db, id, team) == top.picked_by)
    }
}

spec fn backers(db: State, id: Str, team: Team) -> Int {
  access.entrants(db, id).count(player_id => has_champion(db, id, player_id, team))
}

spec fn has_champion(db: State, id: Str, player_id: Str, team: Team) -> Bool {
  any entry: state.Entry {
    db.entries.row((id, player_id)) == Private(player_id, entry)
      and entry.picks[bracket.final] == team
  }
}

proof fn same_backers(db: State, id: Str, player_ids: [Text], brackets: [Bracket], team: Team) {
  require brackets.size == player_ids.size
  require every i, picks in brackets {
    (picks[bracket.final] == team) == has_champion(db, id, player_ids[i], team)
  }

  claim favorites.backers(brackets, team)
    == player_ids.count(player_id => has_champion(db, id, player_id, team))

  if not brackets.is_empty() { same_backers(db, id, player_ids[1..], brackets[1..], team) }
}

export query one(user: User, db: State, id: Text) -> Pool {
  claim succeeds == db.pools.has(id)
  claim if succeeds and db.pools.row(id) is some(saved) {
    result.setup == saved.setup
      and result.results == saved.results()
      and result.total == saved.total()
      and result.is_locked == (saved.locked_at is not none)
  }

  shown(db, user, id, access.pool(db, id))
}

// Everyone's brackets, once the pool is locked. The page works out the standings from these.
export query players(user: User, db: State, id: Text) -> List<Player> {
  spec is_locked = db.pools.row(id)?.locked_at is not none
  claim succeeds == db.pools.has(id)

  // Each entrant is listed once, with the picks and the guess that they saved.
  claim if succeeds {
    every player_id: Text {
      (any player in result { player.id == player_id })
        == (is_locked and db.entries.has((id, player_id)))
    }
  }

  claim if succeeds {
    every i, a in result {
      every j, b in result { i == j or a.id != b.id }
    }
  }

  claim if succeeds {
    every player in result {
      player.is_me == (player.id == user.id)
        and db.has_bracket(id, player.id, player.picks, player.guess)
    }
  }

  if not access.pool(db, id).is_locked() { return [] }
  access.entrants(db, id).map(player_id => {
    entry = access.entry(db, user, id, player_id) else panic("the lock reveals every bracket")
    Player {
      id: player_id,
      name: account.name_of(db, player_id),
      is_me: player_id == user.id,
      picks: entry.picks,
      guess: entry.guess,
    }
  })
}
