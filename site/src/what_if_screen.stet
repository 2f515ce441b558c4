// Lets anyone try out the remaining games. Nothing here is saved or sent.
import locale
import ../../share/bracket { Game, Team }
import ../../share/standings { Player, Standings }
import ../../share/tiebreaker
import ../../src/pools { Pool }
import ./board { Board }
import ./pool_layout { PoolLayout }
import ./standings_table { StandingsTable }
import ./total_field { TotalField }

view WhatIfScreen(id: Text) at "/pools/{id}/what-if" in PoolLayout {
  live pool = await Server.pools.one(id)
  live players = await Server.pools.players(id)

  if @pool.is_locked {
    // A real result or total may contradict one that was tried, so the key starts it over at each
    // one.
    <WhatIf key={(@pool.results, @pool.total)} pool={@pool} players={@players}/>
  } else {
    <p class="empty">"Brackets are sealed until the lock."</p>
  }
}

view WhatIf(pool: Pool, players: List<Player>) {
  var imagined = pool.results
  var typed_total = ""
  live total = if pool.total is none { tiebreaker.parse_total(@typed_total) } else { pool.total }
  live outcome = Standings(pool.setup.scoring, players, @imagined, @total)

  // Pressing the same team again undoes it.
  fn try_winner(game: Game, team: Team) {
    winner = if @imagined[game] == team { none } else { some(team) }
    @imagined = bracket.with_winner(@imagined, game, winner)
    if @imagined[bracket.final] is none { @typed_total = "" }
  }

  <p class="muted">
    "Choose winners for the remaining games to see where everyone would stand. Only you see this."
  </p>
  <div class="stack">
    <Board
      setup={pool.setup}
      winners={@imagined}
      open_games={bracket.games.filter(game => pool.results[game] is none)}
      on.choose={try_winner(value.0, value.1)}
    >
      view note(game) {
        if pool.results[game] is not none {
          <span class="mark played">"Played"</span>
        } else if @imagined[game] is not none {
          <span class="mark">"Your guess"</span>
        }
      }
    </Board>
    <div class="board-bar row">
      if pool.setup.has_tiebreaker and pool.total is none and @imagined[bracket.final] is not none {
        <TotalField
          label="Try a total for the final"
          is_refused={@total is none and not @typed_total.is_blank()}
          value={edit @typed_total}
        />
      }
      <p role="status"><strong>{summary(@outcome)}</strong></p>
      <button
        class="end"
        disabled={@imagined == pool.results and @typed_total == ""}
        on.click={(@imagined, @typed_total) = (pool.results, "")}
      >
        "Start over"
      </button>
    </div>
  </div>
  <section>
    <h2>"The standings if that happens"</h2>
    <StandingsTable pool={pool} standings={@outcome}/>
  </section>
}

fn summary(outcome: Standings) -> Text {
  names = outcome.rows.filter(row => row.ways > 0).map(row => row.player.name)
  if names.is_empty() { return "There's nobody to win." }
  if names is [only] { return "{only} would win." }
  who = if 1 < names.size <= 3 { locale.list(names) } else { "{names.size} players" }
  if outcome.forecast.is_decided() {
    "{who} would share the win."
  } else {
    "{who} could still finish first."
  }
}
