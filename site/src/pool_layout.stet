// What all of a pool's screens share.
import locale
import router
import ../../share/bracket
import ../../src/account
import ../../src/pools { Pool }
import ./layout { Shell }
import ./organizer_buttons { OrganizerButtons }

pub view PoolLayout(id: Text, children: view()) at "/pools/{id}" in Shell {
  live pool = await Server.pools.one(id)
  live is_organizer = await Server.account.is_organizer()

  <title>{@pool.setup.title}</title>
  <header>
    <hgroup>
      <h1>{@pool.setup.title}</h1>
      <PoolStatus pool={@pool}/>
    </hgroup>
    if @is_organizer { <OrganizerButtons pool={@pool}/> }
  </header>
  if @pool.is_locked { <PoolLinks id={id}/> }
  children()
}

view PoolLinks(id: Str) {
  live section = router.segments().get(2) else ""

  <nav class="pool-links" aria-label="This pool">
    <a href="/pools/{id}" aria-current={if @section is "" | "players" { "page" }}>
      "Standings"
    </a>
    <a href="/pools/{id}/results" aria-current={if @section == "results" { "page" }}>
      "Results"
    </a>
    <a href="/pools/{id}/what-if" aria-current={if @section == "what-if" { "page" }}>
      "What if?"
    </a>
  </nav>
}

pub view PoolStatus(pool: Pool) {
  <p class="row pool-status">
    match stage_of(pool) {
      :open => <span class="badge success">"Open for picks"</span>
      :playing => {
        <span class="badge primary">"Locked"</span>
        <span>"{bracket.decided_count(pool.results)} of 7 games played"</span>
      }
      :waiting_for_total => <span class="badge warning">"Waiting for the total"</span>
      :finished => <span class="badge">"Finished"</span>
    }
    if pool.total is some(total) { <span>"Final's total: {total}"</span> }
    <span>{pool.entrants.size.with_noun("bracket", "brackets")}</span>
    if not pool.is_locked and pool.setup.deadline is some(deadline) {
      <span>"Locks {locale.date_time(deadline)}"</span>
    }
  </p>
}

pub type Stage = open | playing | waiting_for_total | finished

pub fn stage_of(pool: Pool) -> Stage {
  if not pool.is_locked { return :open }
  if not bracket.is_complete(pool.results) { return :playing }
  if pool.setup.has_tiebreaker and pool.total is none { :waiting_for_total } else { :finished }
}
