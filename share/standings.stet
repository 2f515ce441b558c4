// A locked pool's table. It's worked out afresh from the picks and a set of results.
import unicode
import ./bracket { Bracket, Winners }
import ./forecast { Contest, Forecast, Verdict }
import ./outcomes
import ./scoring { Scoring }

pub data Player { key id: Text, name: Text, is_me: Bool, picks: Bracket }

// `ways` counts the remaining outcomes that put the player first or tied for first.
pub data Standing {
  player: Player,
  place: Int,
  points: Int,
  best: Int,
  ways: Int,
  verdict: Verdict,
}

// The rows are in order of place. Within a place, whoever has more ways to win comes first.
pub data Standings { forecast: Forecast, rows: List<Standing> }

pub fn Standings.new(scoring: Scoring, players: [Player], results: Winners) -> Standings {
  claim result.rows.size == players.size
  claim every row in result.rows {
    players.has(row.player) and row.points == scoring.score(row.player.picks, results)
  }

  // A player is marked eliminated just when every remaining outcome puts someone above them.
  claim every row in result.rows {
    (row.verdict is :eliminated) == every outcome: Bracket {
      if outcomes.agrees(outcome, results) {
        any rival in players {
          scoring.score(rival.picks, outcome) > scoring.score(row.player.picks, outcome)
        }
      }
    }
  }

  future = Forecast(Contest { scoring, brackets: players.map(player => player.picks), results })
  var rows = players.map(player => standing_of(future, player))
  rows.sort_by(row => (row.place, -row.ways, unicode.name_key(row.player.name)))
  Standings { forecast: future, rows }
}

fn standing_of(future: Forecast, player: Player) -> Standing {
  contest = future.contest
  Standing {
    player,
    place: contest.place(player.picks),
    points: contest.scoring.score(player.picks, contest.results),
    best: future.best_score(player.picks),
    ways: future.ways_to_win(player.picks).size,
    verdict: future.verdict(player.picks),
  }
}

pub fn Standings.outcome_count(self) -> Int { @forecast.endings.size }
pub fn Standings.is_final(self) -> Bool { bracket.is_complete(@forecast.contest.results) }
pub fn Standings.is_shared(self, place: Int) -> Bool { @rows.count(row => row.place == place) > 1 }
