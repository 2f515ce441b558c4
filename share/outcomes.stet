// The ways that a tournament can still end.
import ./bracket { Bracket, Team, Winners, game_count }

// Each game goes to its top side or its bottom side.
const outcome_count = 1 << game_count

// Whether `outcome` has every one of these results.
pub fn agrees(outcome: Bracket, results: Winners) -> Bool {
  claim result
    == every game in 0..game_count { results[game] is none or results[game] == outcome[game] }

  bracket.games.all(game => results[game] is none or results[game] == outcome[game])
}

pub fn remaining(results: Winners) -> List<Bracket> {
  // It has no outcome that's been ruled out, and misses none that hasn't.
  claim every outcome in result { agrees(outcome, results) }
  claim every outcome: Bracket {
    if agrees(outcome, results) { result.has(outcome) }
  }

  claim not result.is_empty()

  prove agrees(played_out(results), results)
  all = List.filled_by(outcome_count, number => numbered(number))
  prove every outcome: Bracket { all[number_of(outcome)] == outcome } by { is_numbered(outcome) }
  all.filter(outcome => agrees(outcome, results))
}

// Each bit of `number` says whether that game goes to its bottom side.
fn numbered(number: Size) -> Bracket {
  var winners: [Team?; game_count] = [none; game_count]
  for game in 0..game_count {
    (top, bottom) = bracket.sides(winners, game)
    winners[game] = if (number >> game) % 2 == 0 { top } else { bottom }
  }

  winners
}

// One way to finish: the top side wins each game that's left.
spec fn played_out(results: Winners) -> Bracket {
  claim agrees(result, results)

  (a, b, c, d) = (results[0] else 0, results[1] else 2, results[2] else 4, results[3] else 6)
  (left, right) = (results[4] else a, results[5] else c)
  [some(a), some(b), some(c), some(d), some(left), some(right), some(results[6] else left)]
}

spec fn number_of(outcome: Bracket) -> Size {
  claim result < outcome_count

  bracket.games.sum(game => if outcome[game] == bracket.sides(outcome, game).0 {
    0
  } else {
    1 << game
  })
}

proof fn is_numbered(outcome: Bracket) { claim numbered(number_of(outcome)) == outcome }
