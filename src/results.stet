// Posting results, and the history of those that have been posted.
import calls { Seen }
import server/backend { Staff, Tx, User }
import ../share/bracket { Game, Team, Winners }
import ./access
import ./account
import ./state { Pool, Posting, State }

// Posts or corrects a game's result, or takes it back if `winner` is none. `seen` has the results
// that the organizer was looking at.
export mutation post(
  _: Staff,
  edit db: State,
  edit tx: Tx,
  id: Text,
  seen: Seen<Winners>,
  game: Game,
  winner: Team?,
) {
  spec before = (old db).pools.row(id)
  claim succeeds == (before is some(was) and is_valid_posting(was, seen.value, game, winner))

  // The history gains just this posting, unless the game already had that result.
  claim if succeeds and before is some(was) {
    corrected = bracket.with_winner(was.results(), game, winner)
    posting = Posting { at: tx.now, organizer_id: tx.user_id, results: corrected }
    db.pools.row(id) is some(saved)
      and saved.results() == corrected
      and if was.results()[game] == winner {
        saved.history == was.history
      } else {
        saved.history == was.history + [posting]
      }
  }

  claim db.pools.differs_only_at((old db).pools, id) and identical(db.entries, (old db).entries)

  var pool = access.pool(db, id)
  if not pool.is_locked() {
    fail calls.invalid("Lock the entries before you post a result.")
  }

  current = pool.results()
  seen.check_unchanged(current, "The results have just changed. Check them, and try again.")
  if winner is some(team)
      and not (bracket.is_ready(current, game) and bracket.is_playing(current, game, team)) {
    fail calls.invalid("A game needs both of its teams, and one of those has to be the winner.")
  }

  if winner == current[game] { return }
  results = bracket.with_winner(current, game, winner)
  pool.history.push(Posting { at: tx.now, organizer_id: tx.user_id, results })
  db.pools.put(id, pool)
}

// Any result may be taken back, and either team may be named the winner once both are known.
spec fn is_valid_posting(pool: Pool, seen: Winners, game: Game, winner: Team?) -> Bool {
  (top, bottom) = bracket.sides(seen, game)
  pool.locked_at is not none
    and seen == pool.results()
    and (winner is none
      or (top is not none and bottom is not none and (winner == top or winner == bottom)))
}

pub data ResultChange { game: Game, from: Team?, to: Team? }
pub data HistoryItem { key number: Int, at: Moment, organizer: Text, changes: List<ResultChange> }

// The newest comes first.
export query history(_: User, db: State, id: Text) -> List<HistoryItem> {
  claim succeeds == db.pools.has(id)
  claim if succeeds and db.pools.row(id) is some(pool) {
    result.size == pool.history.size and every i, posting in pool.history {
      item = result[result.size - 1 - i]
      item.at == posting.at and item.organizer == account.name_of(db, posting.organizer_id)
    }
  }

  var items = List<HistoryItem>(), previous = bracket.undecided
  for number, posting in access.pool(db, id).history {
    organizer = account.name_of(db, posting.organizer_id)
    changes = changes_between(previous, posting.results)
    items.push(HistoryItem { number, at: posting.at, organizer, changes })
    previous = posting.results
  }

  items.reversed()
}

fn changes_between(before: Winners, after: Winners) -> List<ResultChange> {
  changed = bracket.games.filter(game => before[game] != after[game])
  changed.map(game => ResultChange { game, from: before[game], to: after[game] })
}
