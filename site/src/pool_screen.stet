// A pool's main screen.
import avatar { Avatar }
import ../../share/bracket { Winners }
import ../../src/brackets
import ../../src/pools { Pool }
import ./picker { Picker }
import ./pool_layout { PoolLayout }

view PoolScreen(id: Text) at "/pools/{id}" in PoolLayout {
  live pool = await Server.pools.one(id)
  live sheet = await Server.brackets.sheet(id)
  live changes = await Server.brackets.changes_since_saved(id)
  var unsaved: Winners? = none

  if not @changes.is_empty() {
    <p class="alert warning">
      "The pool has been edited since you saved your bracket. {@changes.join(" ")}"
    </p>
  }
  if not @pool.is_locked {
    <Picker pool={@pool} sheet={@sheet} unsaved={edit @unsaved}/>
  } else if @unsaved is some(picks) and @sheet.picks != picks {
    <p class="alert warning" role="alert">
      "The pool locked before your latest picks were saved, so they don't count."
    </p>
  }
  <Entrants pool={@pool}/>
}

view Entrants(pool: Pool) {
  <section>
    <h2>"Who's in"</h2>
    if pool.entrants.is_empty() { <p class="muted">"Nobody has entered yet. Be the first."</p> }
    <ul class="entrants row">
      for i, name in pool.entrants key i {
        <li><Avatar name={name}/><span class="name">{name}</span></li>
      }
    </ul>
  </section>
}
