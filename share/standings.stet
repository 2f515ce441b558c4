// A locked pool's table. It's worked out afresh from the picks and a set of results.
part proofs/standings

import unicode
import ./bracket { Bracket, Winners }
import ./forecast { Contest, Entry, Forecast, Verdict }
import ./outcomes
import ./scoring { Scoring }
import ./tiebreaker { Total, miss }

pub data Player { key id: Text, name: Text, is_me: Bool, picks: Bracket, guess: Total? }

// In a pool without the tiebreaker nobody has a guess, which is as if they had all made the same.
pub fn Player.entry(self) -> Entry {
  // The claims about standings all call this, so they wouldn't notice a mistake in it.
  claim result.picks == @picks and result.guess == (@guess else 0)

  Entry { picks: @picks, guess: @guess else 0 }
}

// `ways` counts the games' outcomes in which some possible total puts the player first or tied.
pub data Standing {
  player: Player,
  place: Int,
  points: Int,
  best: Int,
  ways: Int,
  verdict: Verdict,
}

// The rows are in order of place. Within a place, whoever has more ways to win comes first.
pub data Standings { forecast: Forecast, rows: List<Standing> }

pub fn Standings.new(
  scoring: Scoring,
  players: [Player],
  results: Winners,
  total: Total?,
) -> Standings {
  // Each player has one row, and nobody is listed below someone who has fewer points.
  claim is_permutation(result.rows.map(row => row.player), players)
  claim result.rows.size == players.size
  claim every i in 1..result.rows.size { result.rows[i - 1].points >= result.rows[i].points }
  claim every row in result.rows {
    players.has(row.player) and row.points == scoring.score(row.player.picks, results)
  }

  claim every row in result.rows {
    row.place
      == 1 + players.count(
        rival => is_ahead(rival.entry(), row.player.entry(), scoring, results, total)
      )
  }

  // A guess never makes up for a point. On equal points, just a nearer guess has a better place.
  claim every one in result.rows {
    every other in result.rows { is_fairly_placed(one, other, total) }
  }

  claim every row in result.rows {
    is_deserved(row.verdict, row.player.entry(), scoring, players, results, total)
  }

  claim every row in result.rows { (row.ways == 0) == (row.verdict is :eliminated) }

  // The page works out each player's needs from this forecast.
  claim result.forecast.contest
    == Contest { scoring, entries: players.map(player => player.entry()), results, total }
  claim every row in result.rows {
    result.forecast.contest.is_best_score(row.player.picks, row.best)
  }

  future =
    Forecast(Contest { scoring, entries: players.map(player => player.entry()), results, total })
  var rows = players.map(player => standing_of(future, player))
  prove every row in rows {
    is_deserved(row.verdict, row.player.entry(), scoring, players, results, total)
  } by {
    verdict_is_deserved(future, players, row.player)
  }

  prove every one in rows {
    every other in rows { is_fairly_placed(one, other, total) }
  } by {
    places_are_fair(future.contest, one, other)
  }

  rows.sort_by(row => (row.place, -row.ways, unicode.name_key(row.player.name)))
  prove every i in 1..rows.size { rows[i - 1].points >= rows[i].points } by {
    forecast.more_points_place_higher(
      future.contest,
      rows[i].player.entry(),
      rows[i - 1].player.entry(),
    )
  }

  Standings { forecast: future, rows }
}

spec fn is_fairly_placed(one: Standing, other: Standing, total: Total?) -> Bool {
  opaque

  is_nearer = total is some(posted)
    and (one.player.entry().guess - posted).abs() < (other.player.entry().guess - posted).abs()
  (one.place < other.place)
    == (one.points > other.points or (one.points == other.points and is_nearer))
}

// What each verdict tells the player who made this entry, who is one of `players`.
spec fn is_deserved(
  verdict: Verdict,
  entry: Entry,
  scoring: Scoring,
  players: [Player],
  results: Winners,
  posted: Total?,
) -> Bool {
  opaque

  is_always_passed = every outcome: Bracket {
    every total: Total {
      if can_end(results, posted, outcome, total) {
        is_passed(entry, scoring, players, outcome, total)
      }
    }
  }

  is_never_passed = every outcome: Bracket {
    every total: Total {
      if can_end(results, posted, outcome, total) {
        not is_passed(entry, scoring, players, outcome, total)
      }
    }
  }

  always_wins_alone = every outcome: Bracket {
    every total: Total {
      if can_end(results, posted, outcome, total) {
        wins_alone(entry, scoring, players, outcome, total)
      }
    }
  }

  can_win_alone = any outcome: Bracket {
    any total: Total {
      can_end(results, posted, outcome, total)
        and wins_alone(entry, scoring, players, outcome, total)
    }
  }

  (verdict is :eliminated) == is_always_passed
    and (verdict is :sure_to_win | :sure_of_first) == is_never_passed
    and (verdict is :sure_to_win) == always_wins_alone
    and (verdict is :sure_to_win | :sure_of_first | :eliminated
      or (verdict is :can_win) == can_win_alone)
}

spec fn can_end(results: Winners, posted: Total?, outcome: Bracket, total: Total) -> Bool {
  outcomes.agrees(outcome, results) and (posted is none or posted == total)
}

spec fn is_ahead(
  one: Entry,
  other: Entry,
  scoring: Scoring,
  results: Winners,
  total: Total?,
) -> Bool {
  (points, other_points) = (scoring.score(one.picks, results), scoring.score(other.picks, results))
  if points != other_points { return points > other_points }
  total is some(posted) and miss(one.guess, posted) < miss(other.guess, posted)
}

spec fn is_passed(
  entry: Entry,
  scoring: Scoring,
  players: [Player],
  outcome: Bracket,
  total: Total,
) -> Bool {
  opaque

  any rival in players { is_ahead(rival.entry(), entry, scoring, outcome, total) }
}

// The one player who isn't behind this entry is the one who made it.
spec fn wins_alone(
  entry: Entry,
  scoring: Scoring,
  players: [Player],
  outcome: Bracket,
  total: Total,
) -> Bool {
  opaque

  players.count(other => not is_ahead(entry, other.entry(), scoring, outcome, total)) == 1
}

fn standing_of(future: Forecast, player: Player) -> Standing {
  claim (result.ways == 0) == (result.verdict is :eliminated)

  contest = future.contest
  Standing {
    player,
    place: contest.place(player.entry()),
    points: contest.scoring.score(player.picks, contest.results),
    best: future.best_score(player.picks),
    ways: future.ways_to_win(player.entry()).size,
    verdict: future.verdict(player.entry()),
  }
}

pub fn Standings.outcome_count(self) -> Int { @forecast.endings.size }
pub fn Standings.is_shared(self, place: Int) -> Bool { @rows.count(row => row.place == place) > 1 }

// All seven games have a result. The winners may still depend on the total, so ask
// `Forecast.is_decided` before naming them.
pub fn Standings.is_played_out(self) -> Bool { bracket.is_complete(@forecast.contest.results) }

// They have as many points as the leaders, so only their guess keeps them out of first place.
pub fn Standings.is_behind_by_guess(self, row: Standing) -> Bool {
  row.place > 1 and row.points == @rows[0].points
}
