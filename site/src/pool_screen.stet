// A pool's main screen. It has the player's own bracket until the lock, and then the standings.
import avatar { Avatar }
import icons { Icon }
import locale
import ../../share/standings { Player, Standings }
import ../../src/brackets
import ../../src/pools { Pool }
import ./outlook { Outlook }
import ./picker { Picker }
import ./picking { Picking }
import ./pool_layout { PoolLayout }
import ./standings_table { StandingsTable }

view PoolScreen(id: Text) at "/pools/{id}" in PoolLayout {
  live pool = await Server.pools.one(id)
  live players = await Server.pools.players(id)
  live sheet = await Server.brackets.sheet(id)

  // This is the picker's state. It lives here since the lock removes the picker, and the screen
  // then has to know whether any picks were left unsaved.
  var remembered = Picking.of(@sheet)

  if not @pool.is_locked {
    <Picker key={id} pool={@pool} sheet={@sheet} remembered={edit @remembered}/>
    <Entrants pool={@pool}/>
    return
  }
  if @remembered.has_changes(@sheet) {
    <p class="alert warning" role="alert">
      "The pool locked before your latest picks were saved, so they don't count."
    </p>
  }
  <Race pool={@pool} players={@players}/>
}

view Entrants(pool: Pool) {
  <section>
    <h2>"Who's in"</h2>
    if pool.entrants.is_empty() { <p class="muted">"Nobody has entered yet. Be the first."</p> }
    <ul class="entrants row">
      for i, name in pool.entrants key i {
        <li><Avatar name={name}/><span class="name">{name}</span></li>
      }
    </ul>
  </section>
}

view Race(pool: Pool, players: List<Player>) {
  live current = Standings(pool.setup.scoring, players, pool.results, pool.total)

  if @current.forecast.is_decided() { <WinnerBanner current={@current}/> }
  if @current.rows.first_where(row => row.player.is_me) is some(mine) {
    <Outlook teams={pool.setup.teams} current={@current} standing={mine}>
      <a href="/pools/{pool.id}/players/{mine.player.id}">"See your bracket in full"</a>
    </Outlook>
  } else {
    <p class="muted">"You didn't enter this pool, but you can follow along."</p>
  }
  <StandingsTable pool={pool} standings={@current}/>
}

view WinnerBanner(current: Standings) {
  live names = current.rows.filter(row => row.place == 1).map(row => row.player.name)

  top = current.rows.first() else return
  verb = if @names.size == 1 { "wins the pool" } else { "share the win" }
  was_tie_broken = current.rows.any(row => current.is_behind_by_guess(row))
  how = if was_tie_broken { ", on the tiebreaker" } else { "" }

  <h2 class="winner-banner">
    <Icon name={icons.trophy}/>
    "{locale.list(@names)} {verb} with {top.points.with_noun("point", "points")}{how}"
  </h2>
}
