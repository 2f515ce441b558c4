// What a correct pick is worth.

pub table Scoring | label: Str   | quarterfinal: u8 | semifinal: u8 | final: u8 {
  classic         | "Classic"    | 1                | 2             | 4
  close           | "Close race" | 2                | 3             | 4
  steep           | "Big finish" | 1                | 3             | 9
}

// Whichever is chosen, every correct pick earns something, and more in each later round.
claim every scoring: Scoring { 0 < scoring.quarterfinal < scoring.semifinal < scoring.final }
