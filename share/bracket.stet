// The shape of an eight-team knockout. Its games are numbered in the order that they're played:
//
//     teams 0 and 1: game 0 ─┐
//     teams 2 and 3: game 1 ─┴─ game 4 ─┐
//     teams 4 and 5: game 2 ─┐          ├─ game 6
//     teams 6 and 7: game 3 ─┴─ game 5 ─┘

pub const team_count = 8
pub const game_count = 7
pub const final = 6

// A team is known by its place in the draw.
pub type Team = Int where 0 <= it < team_count
pub type Game = Int where 0 <= it < game_count

pub const games: List<Game> = [0, 1, 2, 3, 4, 5, 6]

pub table Round | title: Str {
  quarterfinal  | "Quarterfinals"
  semifinal     | "Semifinals"
  final         | "Final"
}

pub table round_of(game: Game) -> Round {
  0..=3 => :quarterfinal
  4..=5 => :semifinal
  else  => :final
}

pub fn game_name(game: Game) -> Text {
  match round_of(game) {
    :quarterfinal => "Quarterfinal {game + 1}"
    :semifinal => "Semifinal {game - 3}"
    :final => "Final"
  }
}

// The winner of each game that has one so far, whether those are results or picks.
pub type Winners = [Team?; game_count]
  where is_consistent(it), "A team can only win a game that it's playing in."

// A winner for every game. That's a player's entry, or one way for the tournament to end.
pub type Bracket = Winners where is_complete(it), "Pick a winner for all seven games."

pub const undecided: Winners = [none; game_count]

// The two teams in a game. Each is none until the game that it comes from has a winner.
pub fn sides(winners: [Team?; game_count], game: Game) -> (Team?, Team?) {
  if game < 4 { return (some(2 * game), some(2 * game + 1)) }
  (winners[2 * (game - 4)], winners[2 * (game - 4) + 1])
}

pub fn is_playing(winners: [Team?; game_count], game: Game, team: Team) -> Bool {
  (top, bottom) = sides(winners, game)
  top == team or bottom == team
}

// Whether both of a game's teams are known.
pub fn is_ready(winners: Winners, game: Game) -> Bool { sides(winners, game) is (some(_), some(_)) }

pub fn is_consistent(winners: [Team?; game_count]) -> Bool {
  for game in 0..game_count {
    if winners[game] is some(team) and not is_playing(winners, game, team) { return false }
  }

  true
}

pub fn is_complete(winners: [Team?; game_count]) -> Bool { winners.all(team => team is not none) }

pub fn decided_count(winners: Winners) -> Int { winners.count(team => team is not none) }

// Gives a game another winner, or none. The team that had won it loses its later wins too.
pub fn with_winner(winners: Winners, game: Game, winner: Team?) -> Winners {
  require if winner is some(team) { is_playing(winners, game, team) }
  claim result[game] == winner
  claim every other in 0..game_count {
    if other > game and winners[other] == winners[game] and winner != winners[game] {
      result[other] is none
    } else {
      other == game or result[other] == winners[other]
    }
  }

  // No team is ever left as the winner of a game that it didn't reach.
  claim never panics

  if winners[game] == winner { return winners }
  var changed: [Team?; game_count] = winners
  changed[game] = winner
  for later in game + 1..game_count {
    if winners[later] == winners[game] { changed[later] = none }
  }

  changed
}
