// A locked pool's table. It's worked out afresh from the picks and a set of results.
part proofs/standings

import unicode
import ./bracket { Bracket, Winners }
import ./forecast { Contest, Forecast, Verdict }
import ./outcomes
import ./scoring { Scoring }
import ./tiebreaker { Total }

pub data Player { key id: Text, name: Text, is_me: Bool, picks: Bracket, guess: Total? }

// `ways` counts the remaining outcomes that put the player first or tied for first.
pub data Standing {
  player: Player,
  place: Int,
  points: Int,
  best: Int,
  ways: Int,
  verdict: Verdict,
}

// The rows are in order of place. Within a place, whoever has more ways to win comes first.
pub data Standings { forecast: Forecast, rows: List<Standing> }

pub fn Standings.new(scoring: Scoring, players: [Player], results: Winners) -> Standings {
  // Each player has one row, and nobody is listed below someone who has fewer points.
  claim is_permutation(result.rows.map(row => row.player), players)
  claim result.rows.size == players.size
  claim every i in 1..result.rows.size { result.rows[i - 1].points >= result.rows[i].points }
  claim every row in result.rows {
    players.has(row.player) and row.points == scoring.score(row.player.picks, results)
  }

  claim every row in result.rows {
    row.place == 1 + players.count(rival => scoring.score(rival.picks, results) > row.points)
  }

  claim every row in result.rows {
    is_deserved(row.verdict, row.player.picks, scoring, players, results)
  }

  claim every row in result.rows { (row.ways == 0) == (row.verdict is :eliminated) }

  // The page works out each player's needs from this forecast.
  claim result.forecast.contest
    == Contest { scoring, brackets: players.map(player => player.picks), results }
  claim every row in result.rows {
    result.forecast.contest.is_best_score(row.player.picks, row.best)
  }

  future = Forecast(Contest { scoring, brackets: players.map(player => player.picks), results })
  var rows = players.map(player => standing_of(future, player))
  prove every row in rows {
    is_deserved(row.verdict, row.player.picks, scoring, players, results)
  } by {
    verdict_is_deserved(future, players, row.player)
  }

  rows.sort_by(row => (row.place, -row.ways, unicode.name_key(row.player.name)))
  prove every i in 1..rows.size { rows[i - 1].points >= rows[i].points } by {
    forecast.more_points_place_higher(
      future.contest,
      rows[i].player.picks,
      rows[i - 1].player.picks,
    )
  }

  Standings { forecast: future, rows }
}

// What each verdict tells the player who made these picks, who is one of `players`.
spec fn is_deserved(
  verdict: Verdict,
  picks: Bracket,
  scoring: Scoring,
  players: [Player],
  results: Winners,
) -> Bool {
  opaque

  is_always_passed = every outcome: Bracket {
    if outcomes.agrees(outcome, results) { is_passed(picks, scoring, players, outcome) }
  }

  is_never_passed = every outcome: Bracket {
    if outcomes.agrees(outcome, results) { not is_passed(picks, scoring, players, outcome) }
  }

  always_wins_alone = every outcome: Bracket {
    if outcomes.agrees(outcome, results) { wins_alone(picks, scoring, players, outcome) }
  }

  can_win_alone = any outcome: Bracket {
    outcomes.agrees(outcome, results) and wins_alone(picks, scoring, players, outcome)
  }

  (verdict is :eliminated) == is_always_passed
    and (verdict is :sure_to_win | :sure_of_first) == is_never_passed
    and (verdict is :sure_to_win) == always_wins_alone
    and (verdict is :sure_to_win | :sure_of_first | :eliminated
      or (verdict is :can_win) == can_win_alone)
}

spec fn is_passed(picks: Bracket, scoring: Scoring, players: [Player], outcome: Bracket) -> Bool {
  opaque

  any rival in players {
    scoring.score(rival.picks, outcome) > scoring.score(picks, outcome)
  }
}

// The one player who has that many points is the one who made the picks.
spec fn wins_alone(picks: Bracket, scoring: Scoring, players: [Player], outcome: Bracket) -> Bool {
  opaque

  players.count(other => scoring.score(other.picks, outcome) >= scoring.score(picks, outcome)) == 1
}

fn standing_of(future: Forecast, player: Player) -> Standing {
  claim (result.ways == 0) == (result.verdict is :eliminated)

  contest = future.contest
  Standing {
    player,
    place: contest.place(player.picks),
    points: contest.scoring.score(player.picks, contest.results),
    best: future.best_score(player.picks),
    ways: future.ways_to_win(player.picks).size,
    verdict: future.verdict(player.picks),
  }
}

pub fn Standings.outcome_count(self) -> Int { @forecast.endings.size }
pub fn Standings.is_final(self) -> Bool { bracket.is_complete(@forecast.contest.results) }
pub fn Standings.is_shared(self, place: Int) -> Bool { @rows.count(row => row.place == place) > 1 }
