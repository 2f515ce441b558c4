// What a correct pick is worth.
import ./bracket { Round }

pub table Scoring | label: Str   | quarterfinal: u8 | semifinal: u8 | final: u8 {
  classic         | "Classic"    | 1                | 2             | 4
  close           | "Close race" | 2                | 3             | 4
  steep           | "Big finish" | 1                | 3             | 9
}

pub fn Scoring.points(self, round: Round) -> Int {
  match round {
    :quarterfinal => @quarterfinal
    :semifinal => @semifinal
    :final => @final
  }
}

pub fn Scoring.summary(self) -> Text {
  "{@quarterfinal}, then {@semifinal}, then {@final} for the final"
}

// Whichever is chosen, every correct pick earns something, and more in each later round.
claim every scoring: Scoring {
  0 < scoring.points(:quarterfinal) < scoring.points(:semifinal) < scoring.points(:final)
}
