// The first screen, which lists the pools.
import icons { Icon }
import ../../src/account
import ../../src/pools { Pool }
import ./layout { Shell }
import ./pool_layout { PoolStatus }

view PoolsScreen() at "/" in Shell {
  live all_pools = await Server.pools.list()
  live is_organizer = await Server.account.is_organizer()

  <header>
    <h1>"Pools"</h1>
    if @is_organizer {
      <a class="button primary" href="/new-pool"><Icon name={icons.plus}/>"New pool"</a>
    }
  </header>
  if @all_pools.is_empty() {
    <p class="empty">
      if @is_organizer {
        "There are no pools yet. Start one with your eight teams."
      } else {
        "There are no pools yet. They'll appear here as soon as an organizer starts one."
      }
    </p>
  }
  <ul class="pool-cards">
    for pool in @all_pools { <PoolCard pool={pool}/> }
  </ul>
}

view PoolCard(pool: Pool) {
  <li class="card stack">
    <h2><a href="/pools/{pool.id}">{pool.setup.title}</a></h2>
    <PoolStatus pool={pool}/>
    <p class="muted">{pool.setup.teams.join(" · ")}</p>
  </li>
}
