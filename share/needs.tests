import ./bracket { picks }
import ./forecast { forecast_of }

fn needs_of_first(entries: [Str], results: Str) -> Needs {
  needs_of(forecast_of(entries, results), picks(entries[0]))
}

test "a player who is one point behind needs the one game that they disagree on" {
  expect needs_of_first(["ADEH AE A", "ACEG AE A"], ".C.. .. .")
    == Needs { list: [Need { game: 3, team: 7, must_win: true }], are_enough: true }
}

test "a player may only need a rival's champion to lose" {
  expect needs_of_first(["ACEG AE A", "ACEG AE E"], "ACEG .. .")
    == Needs { list: [Need { game: 6, team: 4, must_win: false }], are_enough: true }
}

test "if either of two results will do, neither is needed" {
  expect needs_of_first(["ADEH AE A", "ACEG AE A"], ".... .. .")
    == Needs { list: [], are_enough: false }
}

test "an eliminated player isn't told to hope for anything" {
  expect needs_of_first(["ADEG AE A", "ACEG AE A"], ".C.. .. .")
    == Needs { list: [], are_enough: false }
}
