import ./bracket { picks, winners }

test "each correct pick earns its round's points" {
  (mine, results) = (picks("ACEG AE A"), winners("ADEG AG A"))
  expect Scoring.classic.score(mine, results) == 3 * 1 + 2 + 4
  expect Scoring.close.score(mine, results) == 3 * 2 + 3 + 4
  expect Scoring.steep.score(mine, results) == 3 * 1 + 3 + 9
}

test "a game that hasn't been played earns nothing" {
  expect Scoring.classic.score(picks("ACEG AE A"), bracket.undecided) == 0
  expect Scoring.classic.score(picks("ACEG AE A"), winners("AD.. A. .")) == 3
}
