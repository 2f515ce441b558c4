// What all of a pool's screens share.
import locale
import ../../src/account
import ../../src/pools { Pool }
import ./layout { Shell }
import ./organizer_buttons { OrganizerButtons }

pub view PoolLayout(id: Text, children: view()) at "/pools/{id}" in Shell {
  live pool = await Server.pools.one(id)
  live is_organizer = await Server.account.is_organizer()

  <title>{@pool.setup.title}</title>
  <header>
    <hgroup>
      <h1>{@pool.setup.title}</h1>
      <PoolStatus pool={@pool}/>
    </hgroup>
    if @is_organizer { <OrganizerButtons pool={@pool}/> }
  </header>
  children()
}

pub view PoolStatus(pool: Pool) {
  <p class="row pool-status">
    if pool.is_locked {
      <span class="badge primary">"Locked"</span>
    } else {
      <span class="badge success">"Open for picks"</span>
    }
    <span>{pool.entrants.size.with_noun("bracket", "brackets")}</span>
    if not pool.is_locked and pool.setup.deadline is some(deadline) {
      <span>"Locks {locale.date_time(deadline)}"</span>
    }
  </p>
}
