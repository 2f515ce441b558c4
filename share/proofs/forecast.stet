// Lemmas about counting a player's rivals.
part of forecast

proof fn lone_leader_wins_outright(contest: Contest, picks: Bracket, outcome: Bracket) {
  require contest.brackets.has(picks) and contest.is_way_to_win(picks, outcome)
  claim (contest.ending(outcome).leader_count == 1) == contest.is_outright_win(picks, outcome)
}

pub proof fn more_points_place_higher(contest: Contest, ahead: Bracket, behind: Bracket) {
  require contest.brackets.has(ahead)
  claim if contest.scoring.score(ahead, contest.results)
      > contest.scoring.score(behind, contest.results) {
    contest.place(ahead) < contest.place(behind)
  }
}
