// The pools, as every player sees them.
import server/backend { User }
import ../share/setup { Setup }
import ./access
import ./state { State }

pub data Pool { key id: Text, setup: Setup }

export query list(user: User, db: State) -> List<Pool> {
  access.pools(db, user).map(((id, saved)) => Pool { id, setup: saved.setup })
}
