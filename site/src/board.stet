// The drawing of a bracket, for picks and for results.
import icons { Icon }
import ../../share/bracket { Game, Round, Team, Winners }
import ../../share/setup { Setup, TeamNames }

// A team can be pressed in each of `open_games`. `note` is drawn beside each game's name, and
// `corner` in the room above the final, or last on a phone.
pub view Board(
  setup: Setup,
  winners: Winners,
  open_games: List<Game> = [],
  note: view(Game),
  corner: view(),
  on.choose: (Game, Team),
) {
  <div class="board">
    for round in Round.all {
      <div class="round {round.name}">
        <h3>
          {round.title} <small>{setup.scoring.points(round).with_noun("point", "points")}</small>
        </h3>
        <div class="games">
          for game in bracket.games if bracket.round_of(game) == round {
            <div class="slot">
              <div class="game" role="group" aria-label={bracket.game_name(game)}>
                <p><span>{bracket.game_name(game)}</span> note(game)</p>
                (top, bottom) = bracket.sides(winners, game)
                for i, side in [top, bottom] key i {
                  <Side
                    teams={setup.teams}
                    game={game}
                    side={side}
                    winner={winners[game]}
                    is_open={open_games.has(game)}
                    on.choose={on.choose((game, value))}
                  />
                }
              </div>
            </div>
          }
        </div>
      </div>
    }
    <Champion teams={setup.teams} winner={winners[bracket.final]}/>
    <div class="corner">corner()</div>
  </div>
}

view Side(
  teams: TeamNames,
  game: Game,
  side: Team?,
  winner: Team?,
  is_open: Bool,
  on.choose: Team,
) {
  if side is some(team) {
    <button
      class="plain contender"
      class.beaten={winner is some(other) and other != team}
      aria-label="{teams[team]} in {bracket.game_name(game)}"
      aria-pressed={winner == team}
      disabled={not is_open}
      on.click={on.choose(team)}
    >
      <TeamLabel teams={teams} team={team}/>
      if winner == team { <Icon name={icons.chevrons_right}/> }
    </button>
  } else {
    <div class="contender waiting">"To be decided"</div>
  }
}

view Champion(teams: TeamNames, winner: Team?) {
  <div class="champion" class.crowned={winner is not none}>
    <Icon name={icons.trophy}/>
    <small>"Champion"</small>
    <strong>
      if winner is some(team) { {teams[team]} } else { "?" }
    </strong>
  </div>
}

// A team's name, after a dot in the color that it has on every screen.
pub view TeamLabel(teams: TeamNames, team: Team) {
  <span class="team team-{team}">{teams[team]}</span>
}
