// The results that a player can't do without.
import ./bracket { Bracket, Game, Team }
import ./forecast { Forecast }

// That a team wins a game, or that it doesn't.
pub data Need { game: Game, team: Team, must_win: Bool }

pub fn Need.is_met(self, outcome: Bracket) -> Bool { (outcome[@game] == @team) == @must_win }

// `are_enough` says that the player finishes first whenever all of these are met.
pub data Needs { list: List<Need>, are_enough: Bool }

// Leaves out any need that follows from the results so far, or from those that it has listed.
pub fn needs_of(forecast: Forecast, picks: Bracket) -> Needs {
  claim every need in result.list {
    every outcome: Bracket {
      if forecast.contest.is_way_to_win(picks, outcome) { need.is_met(outcome) }
    }
  }

  ways = forecast.ways_to_win(picks)
  if ways.is_empty() { return Needs { list: [], are_enough: false } }

  var list = List<Need>(), left = copy forecast.endings
  for need in candidates() {
    is_needed = ways.all(way => need.is_met(way.outcome))
    if is_needed and left.any(ending => not need.is_met(ending.outcome)) {
      list.push(need)
      left.retain(ending => need.is_met(ending.outcome))
    }
  }

  Needs { list, are_enough: left.size == ways.size }
}

// Wins come first, since "the Ants must win" says more plainly that the Bees must not.
fn candidates() -> List<Need> {
  var all = List<Need>()
  for must_win in [true, false] {
    for game in bracket.games {
      for team in 0..bracket.team_count { all.push(Need { game, team, must_win }) }
    }
  }

  all
}
