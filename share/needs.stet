// The results and the totals that a player can't do without.
part proofs/needs

import ./bracket { Bracket, Game, Team }
import ./forecast { Contest, Ending, Entry, Forecast, Way }
import ./outcomes
import ./tiebreaker { Total, Totals }

// That a team wins a game, or that it doesn't.
pub data Need { game: Game, team: Team, must_win: Bool }

pub fn Need.is_met(self, outcome: Bracket) -> Bool {
  // The claims about needs all call this, so they wouldn't notice a mistake in it.
  claim result == if @must_win { outcome[@game] == @team } else { outcome[@game] != @team }

  (outcome[@game] == @team) == @must_win
}

// What else a player's share of first depends on, once all of their needs are met. It's only a
// `narrower_total` if some total would do however the other games go.
pub type Doubt = nothing | narrower_total | other_games

// `totals` is none unless some possible total would leave the player no way to finish first.
pub data Needs { list: List<Need>, totals: Totals? = none, doubt: Doubt }

// Leaves out any need that follows from the results so far, or from those that it has listed.
pub fn needs_of(forecast: Forecast, entry: Entry) -> Needs {
  claim every need in result.list {
    every outcome: Bracket {
      if forecast.contest.is_way_to_win(entry, outcome) { need.is_met(outcome) }
    }
  }

  // No need is missed: any other follows from those that are listed, and the results so far.
  spec is_in_running = any outcome: Bracket { forecast.contest.is_way_to_win(entry, outcome) }
  claim every need: Need {
    if is_in_running and is_essential(need, forecast.contest, entry) {
      every outcome: Bracket {
        if meets_all(outcome, result.list, forecast.contest) { need.is_met(outcome) }
      }
    }
  }

  // The totals that they're told of are just those that leave them a way, and aren't all of them.
  claim if is_in_running {
    every total: Total {
      (result.totals else forecast.contest.possible_totals()).has(total)
        == any outcome: Bracket { forecast.contest.finishes_first(entry, outcome, total) }
    }
  }

  claim result.totals != forecast.contest.possible_totals()

  // The needs are called enough just when meeting them all assures a share of first.
  claim (result.doubt is :nothing)
    == (is_in_running and every outcome: Bracket {
      every total: Total {
        if meets_all(outcome, result.list, forecast.contest)
            and (result.totals else forecast.contest.possible_totals()).has(total) {
          forecast.contest.finishes_first(entry, outcome, total)
        }
      }
    })

  // Other games are blamed just when they could meet the needs, and leave no total that would do.
  claim (result.doubt is not :other_games)
    == (is_in_running and every outcome: Bracket {
      if meets_all(outcome, result.list, forecast.contest) {
        forecast.contest.is_way_to_win(entry, outcome)
      }
    })

  ways = forecast.ways_to_win(entry)
  if ways.is_empty() { return Needs { list: [], doubt: :other_games } }

  var list = List<Need>(), left = copy forecast.endings
  all = candidates()
  for at, need in all {
    invariant every ending in left { meets_all(ending.outcome, list, forecast.contest) }
    invariant every ending in forecast.endings {
      if meets_all(ending.outcome, list, forecast.contest) { left.has(ending) }
    }

    invariant left.count(ending => forecast.contest.is_way_to_win(entry, ending.outcome))
      == ways.size
    invariant every listed in list {
      every way in ways { listed.is_met(way.outcome) }
    }

    invariant every tried in all[..at] {
      if ways.all(way => tried.is_met(way.outcome)) {
        every ending in left { tried.is_met(ending.outcome) }
      }
    }

    is_needed = ways.all(way => need.is_met(way.outcome))
    if is_needed and left.any(ending => not need.is_met(ending.outcome)) {
      list.push(need)
      proof keeps_every_way(left, need, forecast.contest, entry)
      left.retain(ending => need.is_met(ending.outcome))
    }
  }

  prove (left.size == ways.size)
    == every ending in left { forecast.contest.is_way_to_win(entry, ending.outcome) }
  prove every outcome: Bracket {
    if meets_all(outcome, list, forecast.contest) {
      any ending in left { ending.outcome == outcome }
    }
  }

  totals = widest_totals(ways)
  proof widest_totals_are_exact(forecast, entry)
  doubt: Doubt = if left.size != ways.size {
    :other_games
  } else if ways.any(way => way.totals != totals) {
    :narrower_total
  } else {
    :nothing
  }

  Needs {
    list,
    totals: if totals == forecast.contest.possible_totals() { none } else { totals },
    doubt,
  }
}

// Each way's range has the posted total, or else the player's own guess, so they leave no gap.
fn widest_totals(ways: [Way]) -> Totals {
  Totals {
    low: ways.map(way => way.totals.low).min() else panic("they're in the running"),
    high: ways.map(way => way.totals.high).max() else panic("they're in the running"),
  }
}

// A player who is in the running, and has no needs, is told "No single result can end this run."
pub proof fn survives_any_one_result(
  now: Forecast,
  next: Forecast,
  entry: Entry,
  game: Game,
  team: Team,
) {
  require now.verdict(entry) is not :eliminated and needs_of(now, entry).list.is_empty()
  require now.contest.results[game] is none and bracket.is_playing(now.contest.results, game, team)
  require next.contest
    == Contest { ..now.contest, results: bracket.with_winner(now.contest.results, game, team) }
  claim next.verdict(entry) is not :eliminated

  end = next.endings[0].outcome
  loses = Need { game, team, must_win: false }
  prove outcomes.agrees(end, now.contest.results) and not loses.is_met(end)

  // If they couldn't do without that team's losing, it would have been listed.
  prove not is_essential(loses, now.contest, entry)
  prove every way: Bracket {
    if now.contest.is_way_to_win(entry, way) and way[game] == team {
      next.contest.is_way_to_win(entry, way)
    }
  }
}

spec fn is_essential(need: Need, contest: Contest, entry: Entry) -> Bool {
  every outcome: Bracket {
    if contest.is_way_to_win(entry, outcome) { need.is_met(outcome) }
  }
}

// `outcome` can still happen, and meets each of these needs.
spec fn meets_all(outcome: Bracket, list: [Need], contest: Contest) -> Bool {
  outcomes.agrees(outcome, contest.results) and every need in list { need.is_met(outcome) }
}

// Wins come first, since "the Ants must win" says more plainly that the Bees must not.
fn candidates() -> List<Need> {
  claim every need: Need { result.has(need) }

  var all = List<Need>()
  for must_win in [true, false] {
    for game in bracket.games {
      for team in 0..bracket.team_count { all.push(Need { game, team, must_win }) }
    }
  }

  all
}
