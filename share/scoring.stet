// What a correct pick is worth, and what a bracket scores.
import ./bracket { Bracket, Game, Round, Winners }

pub table Scoring | label: Str   | quarterfinal: u8 | semifinal: u8 | final: u8 {
  classic         | "Classic"    | 1                | 2             | 4
  close           | "Close race" | 2                | 3             | 4
  steep           | "Big finish" | 1                | 3             | 9
}

pub fn Scoring.points(self, round: Round) -> Int {
  match round {
    :quarterfinal => @quarterfinal
    :semifinal => @semifinal
    :final => @final
  }
}

pub fn Scoring.summary(self) -> Text {
  "{@quarterfinal}, then {@semifinal}, then {@final} for the final"
}

// Whichever is chosen, every correct pick earns something, and more in each later round.
claim every scoring: Scoring {
  0 < scoring.points(:quarterfinal) < scoring.points(:semifinal) < scoring.points(:final)
}

pub fn Scoring.earned(self, picks: Bracket, results: Winners, game: Game) -> Int {
  claim if results[game] is none { result == 0 }

  if picks[game] == results[game] { @points(bracket.round_of(game)) } else { 0 }
}

pub fn Scoring.score(self, picks: Bracket, results: Winners) -> Int {
  // The claims about who can win all call this, so they wouldn't notice a mistake in it.
  claim result
    == @quarterfinal * correct(picks, results, [0, 1, 2, 3])
      + @semifinal * correct(picks, results, [4, 5])
      + @final * correct(picks, results, [6])

  bracket.games.sum(game => @earned(picks, results, game))
}

spec fn correct(picks: Bracket, results: Winners, games: [Game]) -> Int {
  games.count(game => results[game] is some(winner) and picks[game] == winner)
}
