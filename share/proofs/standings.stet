// Carries the forecast's claims, which are about entries, over to the players who made them.
part of standings

proof fn verdict_is_deserved(future: Forecast, players: [Player], player: Player) {
  require future.contest.entries == players.map(it => it.entry()) and players.has(player)
  claim is_deserved(
    future.verdict(player.entry()),
    player.entry(),
    future.contest.scoring,
    players,
    future.contest.results,
    future.contest.total,
  )

  (contest, entry) = (future.contest, player.entry())
  prove every outcome: Bracket {
    every total: Total {
      contest.finishes_first(entry, outcome, total)
          == (contest.is_possible(outcome, total)
            and not is_passed(entry, contest.scoring, players, outcome, total))
        and contest.is_outright_win(entry, outcome, total)
          == (contest.is_possible(outcome, total)
            and wins_alone(entry, contest.scoring, players, outcome, total))
    }
  } by {
    finishes_alike(contest, players, entry, outcome, total)
  }
}

proof fn finishes_alike(
  contest: Contest,
  players: [Player],
  entry: Entry,
  outcome: Bracket,
  total: Total,
) {
  require contest.entries == players.map(it => it.entry()) and contest.entries.has(entry)
  claim contest.finishes_first(entry, outcome, total)
    == (contest.is_possible(outcome, total)
      and not is_passed(entry, contest.scoring, players, outcome, total))
  claim contest.is_outright_win(entry, outcome, total)
    == (contest.is_possible(outcome, total)
      and wins_alone(entry, contest.scoring, players, outcome, total))

  prove players.count(other => not is_ahead(entry, other.entry(), contest.scoring, outcome, total))
    == contest.entries.count(rival => not contest.ends_ahead(entry, rival, outcome, total))
}

proof fn places_are_fair(contest: Contest, one: Standing, other: Standing) {
  require is_placed_in(contest, one) and is_placed_in(contest, other)
  claim is_fairly_placed(one, other, contest.total)

  forecast.more_points_place_higher(contest, one.player.entry(), other.player.entry())
  forecast.more_points_place_higher(contest, other.player.entry(), one.player.entry())
  forecast.nearer_guess_places_higher(contest, one.player.entry(), other.player.entry())
}

spec fn is_placed_in(contest: Contest, row: Standing) -> Bool {
  contest.entries.has(row.player.entry())
    and row.place == contest.place(row.player.entry())
    and row.points == contest.scoring.score(row.player.picks, contest.results)
}
