// Carries the forecast's claims, which are about brackets, over to the players who made them.
part of standings

proof fn verdict_is_deserved(future: Forecast, players: [Player], player: Player) {
  require future.contest.brackets == players.map(it => it.picks) and players.has(player)
  claim is_deserved(
    future.verdict(player.picks),
    player.picks,
    future.contest.scoring,
    players,
    future.contest.results,
  )

  (contest, picks) = (future.contest, player.picks)
  prove every outcome: Bracket {
    contest.is_way_to_win(picks, outcome)
        == (outcomes.agrees(outcome, contest.results)
          and not is_passed(picks, contest.scoring, players, outcome))
      and contest.is_outright_win(picks, outcome)
        == (outcomes.agrees(outcome, contest.results)
          and wins_alone(picks, contest.scoring, players, outcome))
  } by {
    finishes_alike(contest, players, picks, outcome)
  }
}

proof fn finishes_alike(contest: Contest, players: [Player], picks: Bracket, outcome: Bracket) {
  require contest.brackets == players.map(it => it.picks) and contest.brackets.has(picks)
  claim contest.is_way_to_win(picks, outcome)
    == (outcomes.agrees(outcome, contest.results)
      and not is_passed(picks, contest.scoring, players, outcome))
  claim contest.is_outright_win(picks, outcome)
    == (outcomes.agrees(outcome, contest.results)
      and wins_alone(picks, contest.scoring, players, outcome))
}
