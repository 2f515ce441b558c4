// The teams that a pool's brackets most often pick to win the final.
import ./bracket { Bracket, Team }

// `teams` are level at the top, in the order of the draw. `picked_by` brackets pick each of them.
pub data Favorites { teams: List<Team>, picked_by: Int, bracket_count: Int }

// Returns none if there are no brackets.
pub fn among(brackets: [Bracket]) -> Favorites? {
  if brackets.is_empty() { return none }
  var top = Favorites { teams: [], picked_by: 0, bracket_count: brackets.size }
  for team in 0..bracket.team_count {
    picked_by = brackets.count(picks => picks[bracket.final] == team)
    if picked_by > top.picked_by { (top.teams, top.picked_by) = ([], picked_by) }
    if picked_by == top.picked_by { top.teams.push(team) }
  }

  top
}
