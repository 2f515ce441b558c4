// One player's bracket, marked against the results, with whom to root for and every way to win.
import ../../share/bracket { Bracket, Game }
import ../../share/forecast { Entry, Forecast }
import ../../share/setup { TeamNames }
import ../../share/standings { Standings }
import ../../src/pools
import ./board { Board, TeamLabel }
import ./outlook { Outlook }
import ./pool_layout { PoolLayout }
import ./standings_table { WaysBar }
import ./ways_table { WaysTable }

view PlayerScreen(id: Text, player_id: Text) at "/pools/{id}/players/{player_id}" in PoolLayout {
  live pool = await Server.pools.one(id)
  live players = await Server.pools.players(id)
  live current = Standings(@pool.setup.scoring, @players, @pool.results, @pool.total)

  found = @current.rows.first_where(row => row.player.id == player_id)

  if found is none {
    <p class="empty">
      if @pool.is_locked {
        "That person didn't enter this pool."
      } else {
        "Brackets are sealed until the lock."
      }
    </p>
  }

  standing = found else return
  (player, teams) = (standing.player, @pool.setup.teams)
  is_in_play = standing.ways > 0 and not @current.is_played_out()

  <Outlook teams={teams} current={@current} standing={standing}/>
  if is_in_play and standing.ways < @current.outcome_count() {
    <NextGames teams={teams} future={@current.forecast} entry={player.entry()}/>
  }
  <section>
    <h2>
      if player.is_me { "Your picks" } else { "{player.name}'s picks" }
    </h2>
    <Board setup={@pool.setup} winners={player.picks}>
      view note(game) {
        <Mark teams={teams} future={@current.forecast} picks={player.picks} game={game}/>
      }
    </Board>
    if player.guess is some(guess) {
      <p>"Guess at the final's total: " <strong>{guess}</strong></p>
    }
  </section>
  if is_in_play and standing.verdict is not :sure_to_win {
    <WaysTable teams={teams} current={@current} player={player}/>
  }
}

// Says how one pick has turned out.
view Mark(teams: TeamNames, future: Forecast, picks: Bracket, game: Game) {
  contest = future.contest
  earned = contest.scoring.earned(picks, contest.results, game)

  if earned > 0 {
    <span class="mark right">"+{earned}"</span>
  } else if contest.results[game] is some(winner) {
    <span class="mark wrong">"{teams[winner]} won"</span>
  } else if future.endings.all(ending => ending.outcome[game] != picks[game]) {
    <span class="mark wrong">"Already out"</span>
  } else {
    <span class="mark">"To play"</span>
  }
}

view NextGames(teams: TeamNames, future: Forecast, entry: Entry) {
  live results = future.contest.results
  live ways = future.ways_to_win(entry)

  <section>
    <hgroup>
      <h2>"Who to root for"</h2><p>"The ways to finish first that each winner would leave."</p>
    </hgroup>
    <div class="next-games">
      for game in bracket.games if @results[game] is none {
        (some(top), some(bottom)) = bracket.sides(@results, game) else continue
        <div class="card stack">
          <small class="muted">{bracket.game_name(game)}</small>
          for team in [top, bottom] {
            left = @ways.count(way => way.outcome[game] == team)
            outcome_count = future.endings.count(ending => ending.outcome[game] == team)
            <p class.favored={2 * left > @ways.size}>
              <TeamLabel teams={teams} team={team}/>
              <WaysBar ways={left} outcome_count={outcome_count}/>
            </p>
          }
        </div>
      }
    </div>
  </section>
}
