// Posting results, and the history of those that have been posted.
import calls { Seen }
import server/backend { Staff, Tx, User }
import ../share/bracket { Game, Team, Winners }
import ../share/tiebreaker { Total }
import ./access
import ./account
import ./state { Pool, Posting, State }

// What an organizer is looking at as they post. A result may take back the total, so each kind of
// posting is refused if either has changed.
pub data Scoreboard { results: Winners, total: Total? }

// Posts or corrects a game's result, or takes it back if `winner` is none.
export mutation post(
  _: Staff,
  edit db: State,
  edit tx: Tx,
  id: Text,
  seen: Seen<Scoreboard>,
  game: Game,
  winner: Team?,
) {
  spec before = (old db).pools.row(id)
  claim succeeds == (before is some(was) and is_valid_posting(was, seen.value, game, winner))

  // The history gains just this posting, unless the game already had that result.
  claim if succeeds and before is some(was) {
    corrected = bracket.with_winner(was.results(), game, winner)
    total = if corrected[bracket.final] is none { none } else { was.total() }
    posting = Posting { at: tx.now, organizer_id: tx.user_id, results: corrected, total }
    db.pools.row(id) is some(saved)
      and saved.results() == corrected
      and if was.results()[game] == winner {
        saved.history == was.history
      } else {
        saved.history == was.history + [posting]
      }
  }

  claim db.pools.differs_only_at((old db).pools, id) and identical(db.entries, (old db).entries)

  var pool = pool_to_post_in(db, id, seen)
  current = pool.results()
  if winner is some(team)
      and not (bracket.is_ready(current, game) and bracket.is_playing(current, game, team)) {
    fail calls.invalid("A game needs both of its teams, and one of those has to be the winner.")
  }

  if winner == current[game] { return }
  results = bracket.with_winner(current, game, winner)
  total = tiebreaker.total_left(pool.total(), results)
  pool.history.push(Posting { at: tx.now, organizer_id: tx.user_id, results, total })
  db.pools.put(id, pool)
}

// Any result may be taken back, and either team may be named the winner once both are known.
spec fn is_valid_posting(pool: Pool, seen: Scoreboard, game: Game, winner: Team?) -> Bool {
  (top, bottom) = bracket.sides(seen.results, game)
  may_post_in(pool, seen)
    and (winner is none
      or (top is not none and bottom is not none and (winner == top or winner == bottom)))
}

// Posts or corrects the final's total, or takes it back if `total` is none.
export mutation post_total(
  _: Staff,
  edit db: State,
  edit tx: Tx,
  id: Text,
  seen: Seen<Scoreboard>,
  total: Total?,
) {
  spec before = (old db).pools.row(id)
  claim succeeds
    == (before is some(was)
      and may_post_in(was, seen.value)
      and was.setup.has_tiebreaker
      and was.results()[bracket.final] is not none)

  // The history gains just this posting, unless that was already the total.
  claim if succeeds and before is some(was) {
    posting = Posting { at: tx.now, organizer_id: tx.user_id, results: was.results(), total }
    db.pools.row(id) is some(saved)
      and saved.results() == was.results()
      and saved.total() == total
      and if was.total() == total {
        saved.history == was.history
      } else {
        saved.history == was.history + [posting]
      }
  }

  claim db.pools.differs_only_at((old db).pools, id) and identical(db.entries, (old db).entries)

  var pool = pool_to_post_in(db, id, seen)
  if not pool.setup.has_tiebreaker {
    fail calls.invalid("This pool has no tiebreaker, so it takes no total.")
  }

  results = pool.results()
  if results[bracket.final] is none {
    fail calls.invalid("Post the final's winner before its total.")
  }

  if total == pool.total() { return }
  pool.history.push(Posting { at: tx.now, organizer_id: tx.user_id, results, total })
  db.pools.put(id, pool)
}

fn pool_to_post_in(db: State, id: Str, seen: Seen<Scoreboard>) -> Pool {
  pool = access.pool(db, id)
  if not pool.is_locked() {
    fail calls.invalid("Lock the entries before you post a result.")
  }

  current = Scoreboard { results: pool.results(), total: pool.total() }
  seen.check_unchanged(current, "The results have just changed. Check them, and try again.")
  pool
}

spec fn may_post_in(pool: Pool, seen: Scoreboard) -> Bool {
  pool.locked_at is not none and seen.results == pool.results() and seen.total == pool.total()
}

pub data ResultChange { game: Game, from: Team?, to: Team? }
pub data TotalChange { from: Total?, to: Total? }

pub data HistoryItem {
  key number: Int,
  at: Moment,
  organizer: Text,
  changes: List<ResultChange>,
  total_change: TotalChange?,
}

// The newest comes first.
export query history(_: User, db: State, id: Text) -> List<HistoryItem> {
  claim succeeds == db.pools.has(id)
  claim if succeeds and db.pools.row(id) is some(pool) {
    result.size == pool.history.size and every i, posting in pool.history {
      item = result[result.size - 1 - i]
      item.at == posting.at and item.organizer == account.name_of(db, posting.organizer_id)
    }
  }

  var items = List<HistoryItem>(), previous = bracket.undecided, previous_total: Total? = none
  for number, posting in access.pool(db, id).history {
    organizer = account.name_of(db, posting.organizer_id)
    changes = changes_between(previous, posting.results)
    total_change = if posting.total == previous_total {
      none
    } else {
      some(TotalChange { from: previous_total, to: posting.total })
    }

    items.push(HistoryItem { number, at: posting.at, organizer, changes, total_change })
    (previous, previous_total) = (posting.results, posting.total)
  }

  items.reversed()
}

fn changes_between(before: Winners, after: Winners) -> List<ResultChange> {
  changed = bracket.games.filter(game => before[game] != after[game])
  changed.map(game => ResultChange { game, from: before[game], to: after[game] })
}
