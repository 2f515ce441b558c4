import ./bracket { picks, winners }

// Reads picks as `bracket.picks` does, with any guess after a comma, as in "ACEG AE A, 40".
pub fn entry_of(written: Str) -> Entry {
  (initials, guess) = written.cut(',')
  Entry {
    picks: picks(initials),
    guess: tiebreaker.parse_total(guess else "0") else panic("that isn't a guess"),
  }
}

pub fn forecast_of(entries: [Str], results: Str, total: Total? = none) -> Forecast {
  Forecast(Contest {
    scoring: :classic,
    entries: entries.map(it => entry_of(it)),
    results: winners(results),
    total,
  })
}

fn verdicts(entries: [Str], results: Str, total: Total? = none) -> List<Verdict> {
  entries.map(it => forecast_of(entries, results, total).verdict(entry_of(it)))
}

expect verdicts(["ACEG AE A"], "BDFH .. .") == [:sure_to_win]
expect verdicts(["ACEG AE A", "ACEG AE A"], ".... .. .") == [:sure_of_first, :sure_of_first]
expect forecast_of([], ".... .. .").endings.size == 128

test "a player who can only draw level isn't eliminated" {
  expect verdicts(["ACEG AE A", "ADEH AE A"], ".C.. .. .") == [:sure_of_first, :can_only_tie]
}

test "two players with the same bracket can share first, but neither can win outright" {
  entries: [Str] = ["ACEG AE A", "ACEG AE A", "BDFH DH H"]
  expect verdicts(entries, ".... .. .") == [:can_only_tie, :can_only_tie, :can_win]
  expect verdicts(entries, "ACEG AE A") == [:sure_of_first, :sure_of_first, :eliminated]
}

test "a player with plenty of points to come is eliminated if the leader would get them too" {
  entries: [Str] = ["ACEG AE A", "ADEG AE A"]
  expect verdicts(entries, ".C.. .. .") == [:sure_to_win, :eliminated]
  expect forecast_of(entries, ".C.. .. .").best_score(picks(entries[1])) == 11
}

test "losing a team costs its later rounds too" {
  expect forecast_of(["ACEG AE A"], "B... .. .").best_score(picks("ACEG AE A")) == 12 - 1 - 2 - 4
}

test "players on equal points share a place" {
  contest = copy forecast_of(["ACEG AE A", "BDEG BE E", "ACFH CF C"], "AC.. .. .").contest
  expect contest.entries.map(it => contest.place(it)) == [1, 3, 1]
}

test "with the same bracket, equal guesses have clinched a share, and different ones can each win" {
  expect verdicts(["ACEG AE A, 40", "ACEG AE A, 40"], ".... .. .")
    == [:sure_of_first, :sure_of_first]
  entries: [Str] = ["ACEG AE A, 0", "ACEG AE A, 1", "ACEG AE A, 999", "ACEG AE A, 999"]
  expect verdicts(entries, each(".... .. .", "ACEG AE A"))
    == [:can_win, :can_win, :can_only_tie, :can_only_tie]
  expect verdicts(entries, "ACEG AE A", 500)
    == [:eliminated, :sure_of_first, :sure_of_first, :sure_of_first]
}

test "a posted total counts in the games that are still to play" {
  entries: [Str] = ["ACEG AE A, 40", "ADEH AE A, 50"]
  expect verdicts(entries, "A.EH AE A", 50) == [:eliminated, :sure_to_win]
  expect verdicts(entries, "A.EH AE A", 45) == [:can_only_tie, :sure_of_first]
  expect verdicts(entries, "A.EH AE A") == [:can_win, :can_win]
}

test "the nearer guess is ahead on equal points at every place, and never on fewer" {
  entries: [Str] = [
    "ACEG AE A, 999", "ACEG AE E, 44", "ACEG AE E, 43", "ACEG AE E, 45", "ACEG AE E, 46",
  ]
  contest = copy forecast_of(entries, "ACEG AE A", 44).contest
  expect contest.entries.map(it => contest.place(it)) == [1, 2, 3, 3, 5]
}
