// Lemmas about counting a player's rivals.
part of forecast

pub proof fn more_points_place_higher(contest: Contest, ahead: Entry, behind: Entry) {
  require contest.entries.has(ahead)
  claim if contest.scoring.score(ahead.picks, contest.results)
      > contest.scoring.score(behind.picks, contest.results) {
    contest.place(ahead) < contest.place(behind)
  }
}
