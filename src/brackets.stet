// A player's own bracket.
import calls { Seen }
import server/backend { Tx, User }
import server/private_rows { Private }
import ../share/bracket { Bracket }
import ../share/scoring { Scoring }
import ../share/setup { TeamNames }
import ./access
import ./state { Entry, State }

// What a player is looking at as they pick. They send it back with a change, which is refused if
// the teams, the points, the tiebreaker or their saved bracket are no longer what they saw.
pub data Sheet { teams: TeamNames, scoring: Scoring, has_tiebreaker: Bool, picks: Bracket? }

const too_late = "This pool is locked, so brackets can't be entered, changed or withdrawn."

fn sheet_for(db: State, user: User, id: Str) -> Sheet {
  setup = access.pool(db, id).setup
  Sheet {
    teams: setup.teams,
    scoring: setup.scoring,
    has_tiebreaker: setup.has_tiebreaker,
    picks: access.entry(db, user, id, user.id)?.picks,
  }
}

// The sheet has the pool's present teams, points and tiebreaker, and any bracket that's saved.
spec fn Sheet.is_current(self, db: State, id: Str, player_id: Str) -> Bool {
  db.pools.row(id) is some(pool)
    and @teams == pool.setup.teams
    and @scoring == pool.setup.scoring
    and @has_tiebreaker == pool.setup.has_tiebreaker
    and if @picks is some(picks) {
      db.has_picks(id, player_id, picks)
    } else {
      db.entries.row((id, player_id))?.owner != player_id
    }
}

export query sheet(user: User, db: State, id: Text) -> Sheet {
  claim succeeds == db.pools.has(id)
  claim if succeeds { result.is_current(db, id, user.id) }

  sheet_for(db, user, id)
}

export mutation save(
  user: User,
  edit db: State,
  edit tx: Tx,
  id: Text,
  seen: Seen<Sheet>,
  picks: Bracket,
) {
  claim succeeds == ((old db).is_open(id, tx.now) and seen.value.is_current(old db, id, user.id))
  claim if succeeds { db.has_picks(id, tx.user_id, picks) }

  // The picks are secret, so they're saved nowhere else, even in a table that's added later.
  claim db.entries.differs_only_at((old db).entries, (id, tx.user_id))
  claim identical(db, State { ..old db, entries: db.entries })

  _ = access.open_pool(db, id, tx.now, too_late)
  seen.check_unchanged(sheet_for(db, user, id))
  db.entries.put((id, tx.user_id), Private(tx.user_id, Entry { picks }))
}

export mutation withdraw(user: User, edit db: State, edit tx: Tx, id: Text, seen: Seen<Sheet>) {
  claim succeeds == ((old db).is_open(id, tx.now) and seen.value.is_current(old db, id, user.id))
  claim if succeeds { not db.entries.has((id, tx.user_id)) }
  claim db.entries.differs_only_at((old db).entries, (id, tx.user_id))
  claim identical(db, State { ..old db, entries: db.entries })

  _ = access.open_pool(db, id, tx.now, too_late)
  seen.check_unchanged(sheet_for(db, user, id))
  db.entries.remove((id, tx.user_id))
}
