import ./bracket { picks }

fn favorites_of(brackets: [Str]) -> Favorites? { among(brackets.map(initials => picks(initials))) }

expect favorites_of([]) is none

test "only the pick for the final counts" {
  // Ants are picked in more games than Eels, and reach more finals.
  expect favorites_of(["ACEG AE E", "ACFG AF F", "BCEG CE E", "ACEG AG A"])
    == Favorites { teams: [4], picked_by: 2, bracket_count: 4 }
}

test "teams that are level come in the order of the draw, without those behind them" {
  expect favorites_of(["BDFH DH H", "ACEG AE A", "BDFH BF B", "BDFH DH H", "BCEG BE B"])
    == Favorites { teams: [1, 7], picked_by: 2, bracket_count: 5 }
}

// A bracket for each champion, from Ants to Hawks.
const by_champion: [Str] = [
  "ACEG AE A", "BCEG BE B", "ACEG CE C", "ADEG DE D", "ACEG AE E", "ACFG AF F", "ACEG AG G",
  "ACEH AH H",
]

test "the favorites are the longest runs of champions, once those are sorted" (
  champions: List<Team>,
) {
  var runs = List<List<Team>>()
  for team in champions.sorted() {
    if runs.last()?.first() != team { runs.push([]) }
    runs[runs.size - 1].push(team)
  }

  expected = runs.map(run => run.size).max().map(longest => Favorites {
    teams: runs.filter(run => run.size == longest).map(run => run[0]),
    picked_by: longest,
    bracket_count: champions.size,
  })

  expect favorites_of(champions.map(team => by_champion[team])) == expected
}
