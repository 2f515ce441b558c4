// Proves that what a user is told doesn't depend on someone else's sealed bracket. It makes the
// same call in two worlds that differ only in that bracket. The server never runs this code.
import server/backend { User }
import ../share/standings { Player }
import ./access
import ./account
import ./brackets { Sheet }
import ./pools { Pool }
import ./results { HistoryItem }
import ./state { State }

// The id of a bracket's pool, and of its player.
pub data Secret { pool_id: Text, player_id: Text }

// The worlds are the same, apart from what's inside this one bracket.
spec fn Secret.is_only_difference(self, one: State, other: State) -> Bool {
  key = (@pool_id, @player_id)
  identical(one.names, other.names)
    and identical(one.pools, other.pools)
    and one.entries.differs_only_at(other.entries, key)
    and one.entries.has(key) == other.entries.has(key)
}

spec fn Secret.is_hidden_from(self, user: User, db: State) -> Bool {
  user.id != @player_id and db.pools.row(@pool_id)?.locked_at is none
}

// A refusal could give the secret away too.
type Answer<T, E> = replied(T) | refused(E)

fn answer<T, E>(call: fn() -> T fails E) -> Answer<T, E> {
  :replied(call() catch refusal { return :refused(refusal) })
}

// Every query that's given the State. Add a case for each new one.
pub type Query =
  | my_name
  | pool_list
  | pool(Text)
  | players(Text)
  | sheet(Text)
  | changes(Text)
  | history(Text)

type Reply =
  | name(Text)
  | pool_list(List<Pool>)
  | pool(Pool)
  | players(List<Player>)
  | sheet(Sheet)
  | changes(List<Text>)
  | history(List<HistoryItem>)

fn Query.reply(self, user: User, db: State) -> Reply {
  match self {
    :my_name => :name(account.my_name(user, db))
    :pool_list => :pool_list(pools.list(user, db))
    :pool(id) => :pool(pools.one(user, db, id))
    :players(id) => :players(pools.players(user, db, id))
    :sheet(id) => :sheet(brackets.sheet(user, db, id))
    :changes(id) => :changes(brackets.changes_since_saved(user, db, id))
    :history(id) => :history(results.history(user, db, id))
  }
}

pub fn no_query_tells(
  secret: Secret,
  one: State,
  other: State,
  user: User,
  asked: Query,
) -> ProofOnly<Bool> fails nothing {
  proved require secret.is_only_difference(one, other) and secret.is_hidden_from(user, one)
  claim result

  if asked is :pool_list { return pool_list_does_not_tell(secret, one, other, user) }
  if asked is :pool(id) | :players(id) {
    proof same_entrants(secret, one, other, id)
  }

  in_one = answer(() => asked.reply(user, one))
  in_other = answer(() => asked.reply(user, other))
  proof_only(identical(in_one, in_other))
}

// This query reads the brackets of every pool, so it's compared a pool at a time.
fn pool_list_does_not_tell(secret: Secret, one: State, other: State, user: User) -> ProofOnly<Bool>
    fails nothing {
  proved require secret.is_only_difference(one, other) and secret.is_hidden_from(user, one)
  claim result

  (in_one, in_other) = (pools.list(user, one), pools.list(user, other)) catch _ {
    return proof_only(false)
  }

  saved = access.pools(one)
  prove identical(saved, access.pools(other))
  prove in_one.size == saved.size and in_other.size == saved.size
  prove every i in 0..saved.size { identical(in_one[i], in_other[i]) } by {
    same_entrants(secret, one, other, saved[i].0)
  }

  proof_only(identical(in_one, in_other))
}

proof fn same_entrants(secret: Secret, one: State, other: State, id: Str) {
  require secret.is_only_difference(one, other)
  claim identical(access.entrants(one, id), access.entrants(other, id))

  same_members_sorted(access.entrants(one, id), access.entrants(other, id), (a, b) => a < b)
}
