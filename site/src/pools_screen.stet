// The first screen, which lists the pools.
import icons { Icon }
import ../../share/favorites { Favorites }
import ../../share/setup { TeamNames }
import ../../src/account
import ../../src/pools { Pool }
import ./board { TeamLabel }
import ./layout { Shell }
import ./pool_layout { PoolStatus, stage_of }

view PoolsScreen() at "/" in Shell {
  live all_pools = await Server.pools.list()
  live is_organizer = await Server.account.is_organizer()

  <header>
    <h1>"Pools"</h1>
    if @is_organizer {
      <a class="button primary" href="/new-pool"><Icon name={icons.plus}/>"New pool"</a>
    }
  </header>
  if @all_pools.is_empty() {
    <p class="empty">
      if @is_organizer {
        "There are no pools yet. Start one with your eight teams."
      } else {
        "There are no pools yet. They'll appear here as soon as an organizer starts one."
      }
    </p>
  }
  <ul class="pool-cards">
    for card in @all_pools key card.pool.id {
      <PoolCard pool={card.pool} favorites={card.favorites}/>
    }
  </ul>
}

view PoolCard(pool: Pool, favorites: Favorites?) {
  <li class="card stack">
    <h2><a href="/pools/{pool.id}">{pool.setup.title}</a></h2>
    <PoolStatus pool={pool}/>
    if favorites is some(top) { <p class="favorites">{describe(pool.setup.teams, top)}</p> }
    <ul class="matchups">
      for game in 0..4 {
        <li>
          <TeamLabel teams={pool.setup.teams} team={2 * game}/>
          <span class="muted">" vs "</span>
          <TeamLabel teams={pool.setup.teams} team={2 * game + 1}/>
        </li>
      }
    </ul>
    <p class="next-step">{next_step(pool)} <Icon name={icons.arrow_right}/></p>
  </li>
}

// `locale.list` would punctuate these by the reader's region, and everyone is to get the same line.
fn describe(teams: TeamNames, top: Favorites) -> Text {
  share = "picked by {top.picked_by} of {top.bracket_count}"
  match top.teams {
    [a] => "Office favorite: {teams[a]}, {share}"
    [a, b] => "Office favorites: {teams[a]} and {teams[b]}, each {share}"
    [a, b, c] => "Office favorites: {teams[a]}, {teams[b]}, and {teams[c]}, each {share}"
    else => "No clear office favorite"
  }
}

fn next_step(pool: Pool) -> Literal {
  match stage_of(pool) {
    :open if pool.is_entered => "You're in. Review your picks"
    :open => "Fill in your bracket"
    :finished if not pool.entrants.is_empty() => "See who won"
    :playing | :waiting_for_total | :finished => "See the standings"
  }
}
