import ./forecast { entry_of, forecast_of }

fn needs_of_first(entries: [Str], results: Str) -> Needs {
  needs_of(forecast_of(entries, results), entry_of(entries[0]))
}

test "a player who is one point behind needs the one game that they disagree on" {
  expect needs_of_first(["ADEH AE A", "ACEG AE A"], ".C.. .. .")
    == Needs { list: [Need { game: 3, team: 7, must_win: true }], doubt: :nothing }
}

test "a player may only need a rival's champion to lose" {
  expect needs_of_first(["ACEG AE A", "ACEG AE E"], "ACEG .. .")
    == Needs { list: [Need { game: 6, team: 4, must_win: false }], doubt: :nothing }
}

test "if either of two results will do, neither is needed" {
  expect needs_of_first(["ADEH AE A", "ACEG AE A"], ".... .. .")
    == Needs { list: [], doubt: :other_games }
}

test "an eliminated player isn't told to hope for anything" {
  expect needs_of_first(["ADEG AE A", "ACEG AE A"], ".C.. .. .")
    == Needs { list: [], doubt: :other_games }
}

test "a total is only a need if every way to finish first depends on it" {
  (ann, bo) = ("ACEG AE A, 40", "ADEH AE A, 50")
  expect needs_of_first([ann, bo], "A.EH AE A") == Needs {
    list: [Need { game: 1, team: 2, must_win: true }],
    totals: Totals { low: 0, high: 45 },
    doubt: :nothing,
  }

  expect needs_of_first([bo, ann], "A.EH AE A") == Needs { list: [], doubt: :narrower_total }
}
