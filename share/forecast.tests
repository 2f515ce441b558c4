import ./bracket { picks, winners }

pub fn forecast_of(entries: [Str], results: Str) -> Forecast {
  Forecast(Contest {
    scoring: :classic,
    brackets: entries.map(it => picks(it)),
    results: winners(results),
  })
}

fn verdicts(entries: [Str], results: Str) -> List<Verdict> {
  entries.map(it => forecast_of(entries, results).verdict(picks(it)))
}

expect verdicts(["ACEG AE A"], "BDFH .. .") == [:sure_to_win]
expect verdicts(["ACEG AE A", "ACEG AE A"], ".... .. .") == [:sure_of_first, :sure_of_first]
expect forecast_of([], ".... .. .").endings.size == 128

test "a player who can only draw level isn't eliminated" {
  expect verdicts(["ACEG AE A", "ADEH AE A"], ".C.. .. .") == [:sure_of_first, :can_only_tie]
}

test "two players with the same bracket can share first, but neither can win outright" {
  entries: [Str] = ["ACEG AE A", "ACEG AE A", "BDFH DH H"]
  expect verdicts(entries, ".... .. .") == [:can_only_tie, :can_only_tie, :can_win]
  expect verdicts(entries, "ACEG AE A") == [:sure_of_first, :sure_of_first, :eliminated]
}

test "a player with plenty of points to come is eliminated if the leader would get them too" {
  entries: [Str] = ["ACEG AE A", "ADEG AE A"]
  expect verdicts(entries, ".C.. .. .") == [:sure_to_win, :eliminated]
  expect forecast_of(entries, ".C.. .. .").best_score(picks(entries[1])) == 11
}

test "losing a team costs its later rounds too" {
  expect forecast_of(["ACEG AE A"], "B... .. .").best_score(picks("ACEG AE A")) == 12 - 1 - 2 - 4
}

test "players on equal points share a place" {
  contest = copy forecast_of(["ACEG AE A", "BDEG BE E", "ACFH CF C"], "AC.. .. .").contest
  expect contest.brackets.map(it => contest.place(it)) == [1, 3, 1]
}
