// A player's own bracket.
import calls { Seen }
import server/backend { Tx, User }
import server/private_rows { Private }
import ../share/bracket { Bracket }
import ../share/scoring { Scoring }
import ../share/setup { TeamNames }
import ../share/tiebreaker { Total }
import ./access
import ./state { Entry, State }

// What a player is looking at as they pick. They send it back with a change, which is refused if
// the teams, the points, the tiebreaker or their saved bracket are no longer what they saw.
pub data Sheet {
  teams: TeamNames,
  scoring: Scoring,
  has_tiebreaker: Bool,
  picks: Bracket?,
  guess: Total?,
}

const too_late = "This pool is locked, so brackets can't be entered, changed or withdrawn."

fn sheet_for(db: State, user: User, id: Str) -> Sheet {
  setup = access.pool(db, id).setup
  saved = access.entry(db, user, id, user.id)
  Sheet {
    teams: setup.teams,
    scoring: setup.scoring,
    has_tiebreaker: setup.has_tiebreaker,
    picks: saved?.picks,
    guess: saved?.guess,
  }
}

// The sheet has the pool's present teams, points and tiebreaker, and any bracket that's saved.
spec fn Sheet.is_current(self, db: State, id: Str, player_id: Str) -> Bool {
  db.pools.row(id) is some(pool)
    and @teams == pool.setup.teams
    and @scoring == pool.setup.scoring
    and @has_tiebreaker == pool.setup.has_tiebreaker
    and if @picks is some(picks) {
      db.has_bracket(id, player_id, picks, @guess)
    } else {
      @guess is none and db.entries.row((id, player_id))?.owner != player_id
    }
}

export query sheet(user: User, db: State, id: Text) -> Sheet {
  claim succeeds == db.pools.has(id)
  claim if succeeds { result.is_current(db, id, user.id) }

  sheet_for(db, user, id)
}

export mutation save(
  user: User,
  edit db: State,
  edit tx: Tx,
  id: Text,
  seen: Seen<Sheet>,
  picks: Bracket,
  guess: Total?,
) {
  claim succeeds
    == ((old db).is_open(id, tx.now)
      and seen.value.is_current(old db, id, user.id)
      and (guess is not none) == seen.value.has_tiebreaker)
  claim if succeeds { db.has_bracket(id, tx.user_id, picks, guess) }

  // The bracket is secret, so it's saved nowhere else, even in a table that's added later.
  claim db.entries.differs_only_at((old db).entries, (id, tx.user_id))
  claim identical(db, State { ..old db, entries: db.entries })

  pool = access.open_pool(db, id, tx.now, too_late)
  seen.check_unchanged(sheet_for(db, user, id))
  if pool.setup.has_tiebreaker and guess is none { fail calls.invalid(tiebreaker.not_a_total) }
  if not pool.setup.has_tiebreaker and guess is not none {
    fail calls.invalid("This pool has no tiebreaker, so it takes no guess.")
  }

  db.entries.put((id, tx.user_id), Private(tx.user_id, Entry { picks, guess }))
}

export mutation withdraw(user: User, edit db: State, edit tx: Tx, id: Text, seen: Seen<Sheet>) {
  claim succeeds == ((old db).is_open(id, tx.now) and seen.value.is_current(old db, id, user.id))
  claim if succeeds { not db.entries.has((id, tx.user_id)) }
  claim db.entries.differs_only_at((old db).entries, (id, tx.user_id))
  claim identical(db, State { ..old db, entries: db.entries })

  _ = access.open_pool(db, id, tx.now, too_late)
  seen.check_unchanged(sheet_for(db, user, id))
  db.entries.remove((id, tx.user_id))
}
