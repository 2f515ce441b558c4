// Who may see and do what. Queries and mutations get their rows from these functions, and don't
// test the user themselves.
import calls
import server/backend { User }
import ./state { Pool, State }

// Everyone who is signed in may see every pool. The newest comes first, and each has its id.
pub fn pools(db: State, _user: User) -> List<(Text, Pool)> { db.pools.all().reversed().to_list() }
