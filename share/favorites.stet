// The teams that a pool's brackets most often pick to win the final.
import ./bracket { Bracket, Team }

// `teams` are level at the top, in the order of the draw. `picked_by` brackets pick each of them.
pub data Favorites { teams: List<Team>, picked_by: Int, bracket_count: Int }

pub spec fn backers(brackets: [Bracket], team: Team) -> Int {
  brackets.count(picks => picks[bracket.final] == team)
}

// Returns none if there are no brackets.
pub fn among(brackets: [Bracket]) -> Favorites? {
  claim (result is none) == brackets.is_empty()
  claim if result is some(found) {
    found.bracket_count == brackets.size
      and not found.teams.is_empty()
      and found.teams.strictly_sorted((a, b) => a < b)
      and every team: Team {
        backers(brackets, team) <= found.picked_by
          and found.teams.has(team) == (backers(brackets, team) == found.picked_by)
      }
  }

  if brackets.is_empty() { return none }
  var top = Favorites { teams: [], picked_by: 0, bracket_count: brackets.size }
  for team in 0..bracket.team_count {
    picked_by = brackets.count(picks => picks[bracket.final] == team)
    if picked_by > top.picked_by { (top.teams, top.picked_by) = ([], picked_by) }
    if picked_by == top.picked_by { top.teams.push(team) }
  }

  top
}
