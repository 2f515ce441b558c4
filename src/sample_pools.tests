// The pools that tests start from.
import server/scenarios { TestClient }
import ../share/setup { Setup }
import ../share/tiebreaker { Total }
import ./account { signed_in }
import ./brackets { entered }
import ./locking { locking_now }
import ./organizing
import ./results { post_all }

pub const cup = Setup {
  title: "Spring Cup",
  teams: ["Ants", "Bees", "Cats", "Dogs", "Eels", "Foxes", "Goats", "Hawks"],
}

pub const guessing_cup = Setup { ..cup, has_tiebreaker: true }

// The cup, with one team retyped.
pub fn cup_with(team: Int, name: setup.TeamName) -> Setup {
  var edited = cup
  edited.teams[team] = name
  edited
}

// Starts a pool, and returns its organizer and its id. For each entry, someone joins and saves a
// bracket. An entry is written as "Ann: ACEG AE A", or with a guess as "Ann: ACEG AE A, 40".
pub fn open_cup(setup: Setup = cup, entries: [Str] = []) -> (TestClient, Text) {
  admin = signed_in("admin")
  id = admin.send(Server.organizing.create(setup))
  for entry in entries {
    (name, initials, guess) = read_entry(entry)
    _ = entered(name, id, initials, guess)
  }

  (admin, id)
}

// As `open_cup`, but the organizer then locks the pool, and posts any results.
pub fn locked_cup(setup: Setup, entries: [Str], results: Str? = none) -> (TestClient, Text) {
  (admin, id) = open_cup(setup, entries)
  admin.send(locking_now(admin, id))
  if results is some(initials) { post_all(admin, id, initials) }
  (admin, id)
}

// Returns the entry's name, its picks and its guess.
pub fn read_entry(entry: Str) -> (Text, Text, Total?) {
  (name, rest) = entry.cut(':')
  (initials, guess) = (rest else panic("an entry has a colon after its name")).cut(',')
  (name, initials, guess.map(it => tiebreaker.parse_total(it) else panic("that isn't a guess")))
}

pub const one_player: [Str] = ["ann: ACEG AE A"]
pub const one_guesser: [Str] = ["ann: ACEG AE A, 40"]

// These players' figures were worked out by hand. After the results "ACEG .. .", the semifinals are
// Ants against Cats and Eels against Goats, which leaves eight outcomes. A star marks first place.
//
//                     now   AE A   AE E   AG A   AG G   CE C   CE E   CG C   CG G
//     ann  ACEG AE A    4    12*     8*    10*     6      6      6      4      4
//     bo   ACEH CE C    3     5      5      3      3     11*     7*     9*     5
//     cy   BDEG DG G    2     2      2      4      8*     2      2      4      8*
//     di   ADEG AE A    3    11      7      9      5      5      5      3      3
//     ed   BDEH BE E    1     3      7      1      1      3      7*     1      1
pub const five_players: [Str] = [
  "ed: BDEH BE E", "di: ADEG AE A", "ann: ACEG AE A", "cy: BDEG DG G", "bo: ACEH CE C",
]

pub const four_guessers: [Str] = [
  "Ann: ACEG AE A, 40", "Bo: ACEG AE A, 50", "Cy: ACEG AE A, 61", "Di: ACEG AE E, 44",
]

// Ants and Eels have two of these brackets each.
pub const split_entries: [Str] = [
  "Ann: ACEG AE E, 40", "Bo: ACEG AE E, 50", "Cy: ACEG AE A, 41", "Di: ACEG AE A, 41",
  "Ed: ACEG CE C, 60",
]
