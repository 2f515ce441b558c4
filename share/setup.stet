// What an organizer chooses for a pool. A form shows the message that follows each `where`.
import ./scoring { Scoring }

pub type Title = Text
  where not it.is_blank() and it.char_count() <= 60, "Name the pool in up to 60 characters."

pub type TeamName = Text
  where not it.is_blank() and it.char_count() <= 30, "Name the team in up to 30 characters."

// They're in the order of the draw: the first plays the second, the third the fourth, and so on.
pub type TeamNames = List<TeamName> where it.size == 8, "Enter eight teams."

// A pool that has a deadline locks by itself then. The tiebreaker is a guess at the final's total.
pub data Setup {
  title: Title,
  teams: TeamNames,
  scoring: Scoring = :classic,
  deadline: Moment? = none,
  has_tiebreaker: Bool = false,
}
