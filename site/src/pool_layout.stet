// What all of a pool's screens share.
import ../../src/pools
import ./layout { Shell }

pub view PoolLayout(id: Text, children: view()) at "/pools/{id}" in Shell {
  live pool = await Server.pools.one(id)

  <title>{@pool.setup.title}</title>
  <header>
    <hgroup>
      <h1>{@pool.setup.title}</h1>
      <p>{@pool.entrants.size.with_noun("bracket", "brackets")}</p>
    </hgroup>
  </header>
  children()
}
