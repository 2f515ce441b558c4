// Reads winners from their initials, in the order of the games, with a dot for none. The teams are
// A to H, so in "ACEG AE A" the top side wins every game.
pub fn winners(initials: Str) -> Winners {
  Winners.of(unchecked(initials)) else panic("those winners contradict each other")
}

pub fn picks(initials: Str) -> Bracket {
  Bracket.of(winners(initials)) else panic("that bracket isn't complete")
}

fn unchecked(initials: Str) -> [Team?; game_count] {
  var teams: [Team?; game_count] = [none; game_count]
  for game, initial in initials.replace(" ", "").bytes { teams[game] = Team.of(Int(initial) - 'A') }
  teams
}

expect sides(undecided, 3) == (some(6), some(7))
expect sides(winners("B.FG .. ."), 4) == (some(1), none)
expect sides(winners("BCFG CF ."), final) == (some(2), some(5))
expect game_name(3) == "Quarterfinal 4" and game_name(4) == "Semifinal 1"

test "a team can't win a game that it isn't in" {
  expect Winners.of(unchecked(each("C... .. .", "AC.. B. .", ".... A. .", "ACEG AE C"))) is none
}

test "a bracket needs every game" { expect Bracket.of(winners("ACEG AE .")) is none }

test "replacing a winner takes away their later wins, and nobody else's" {
  all_top = winners("ACEG AE A")
  expect with_winner(all_top, 0, 1) == winners("BCEG .E .")
  expect with_winner(all_top, 1, 3) == winners("ADEG AE A")
  expect with_winner(all_top, 2, none) == winners("AC.G A. A")
  expect with_winner(all_top, 4, 2) == winners("ACEG CE .")
  expect with_winner(all_top, 0, 0) == all_top
}
