// Carries the forecast's claims, which are about entries, over to the players who made them.
part of standings

proof fn verdict_is_deserved(future: Forecast, players: [Player], player: Player) {
  require future.contest.entries == players.map(it => it.entry()) and players.has(player)
  claim is_deserved(
    future.verdict(player.entry()),
    player.entry(),
    future.contest.scoring,
    players,
    future.contest.results,
    future.contest.total,
  )

  (contest, entry) = (future.contest, player.entry())
  prove every outcome: Bracket {
    every total: Total {
      contest.finishes_first(entry, outcome, total)
          == (contest.is_possible(outcome, total)
            and not is_passed(entry, contest.scoring, players, outcome, total))
        and contest.is_outright_win(entry, outcome, total)
          == (contest.is_possible(outcome, total)
            and wins_alone(entry, contest.scoring, players, outcome, total))
    }
  } by {
    finishes_alike(contest, players, entry, outcome, total)
  }
}

proof fn finishes_alike(
  contest: Contest,
  players: [Player],
  entry: Entry,
  outcome: Bracket,
  total: Total,
) {
  require contest.entries == players.map(it => it.entry()) and contest.entries.has(entry)
  claim contest.finishes_first(entry, outcome, total)
    == (contest.is_possible(outcome, total)
      and not is_passed(entry, contest.scoring, players, outcome, total))
  claim contest.is_outright_win(entry, outcome, total)
    == (contest.is_possible(outcome, total)
      and wins_alone(entry, contest.scoring, players, outcome, total))
}
