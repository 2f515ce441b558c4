// Lemmas about what all of a player's ways to win have in common.
part of needs

// Dropping the endings that miss an essential need drops no way to win.
proof fn keeps_every_way(endings: [Ending], need: Need, contest: Contest, entry: Entry) {
  require is_essential(need, contest, entry)
  claim endings
      .filter(ending => need.is_met(ending.outcome))
      .count(ending => contest.is_way_to_win(entry, ending.outcome))
    == endings.count(ending => contest.is_way_to_win(entry, ending.outcome))
}

proof fn widest_totals_are_exact(future: Forecast, entry: Entry) {
  spec ways = future.ways_to_win(entry)

  require not ways.is_empty()

  claim every total: Total {
    widest_totals(ways).has(total)
      == any outcome: Bracket { future.contest.finishes_first(entry, outcome, total) }
  }

  claim every way in ways {
    (way.totals == widest_totals(ways)) == every total: Total {
      if widest_totals(ways).has(total) { future.contest.finishes_first(entry, way.outcome, total) }
    }
  }

  shared = future.contest.total else entry.guess
  prove every way in ways { way.totals.has(shared) } by {
    forecast.own_guess_will_do(future.contest, entry, way.outcome)
  }

  prove every way in ways {
    (way.totals == widest_totals(ways))
      == every total: Total { way.totals.has(total) == widest_totals(ways).has(total) }
  } by {
    tiebreaker.same_totals(way.totals, widest_totals(ways))
  }
}
