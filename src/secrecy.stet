// Proves that what a user is told doesn't depend on someone else's sealed bracket. It makes the
// same call in two worlds that differ only in that bracket. The server never runs this code.
import calls { Edit, Seen }
import server/backend { Staff, Tx, User }
import ../share/bracket { Bracket, Game, Team }
import ../share/setup { Setup }
import ../share/standings { Player }
import ../share/tiebreaker { Total }
import ./access
import ./account
import ./brackets { Sheet }
import ./locking
import ./organizing
import ./pools { Card, Pool, Roster }
import ./results { HistoryItem, Scoreboard }
import ./state { State }

// Two states that are the same, apart from what's inside this player's bracket in this pool.
pub type Worlds { pool_id: Text, player_id: Text, one: State, other: State, tx: Tx }
  claim differ_only_inside((@pool_id, @player_id), @one, @other)

spec fn differ_only_inside(secret: (Text, Text), one: State, other: State) -> Bool {
  State { names, pools: saved_pools, entries } = one  // A new table has to be listed here.
  identical(names, other.names)
    and identical(saved_pools, other.pools)
    and entries.has_same_origin(other.entries)
    and entries.has(secret) == other.entries.has(secret)
    and every key: (Text, Text) {
      key == secret or identical(entries.row(key), other.entries.row(key))
    }
}

spec fn Worlds.is_hidden_from(self, user: User) -> Bool {
  user.id != @player_id and @one.pools.row(@pool_id)?.locked_at is none
}

// A refusal could give the secret away too.
type Answer<T, E> = replied(T) | refused(E)

fn answer<T, E>(call: fn() -> T fails E) -> Answer<T, E> {
  :replied(call() catch refusal { return :refused(refusal) })
}

// ## Queries

// Every query that's given the State. Add a case for each new one.
pub type Query = my_name | pool_list | pool(Text) | players(Text) | sheet(Text) | history(Text)

type Reply =
  | name(Text)
  | pool_list(List<Card>)
  | pool(Pool)
  | players(List<Player>)
  | sheet(Sheet)
  | history(List<HistoryItem>)

fn Query.reply(self, user: User, db: State) -> Reply {
  match self {
    :my_name => :name(account.my_name(user, db))
    :pool_list => :pool_list(pools.list(user, db))
    :pool(id) => :pool(pools.one(user, db, id))
    :players(id) => :players(pools.players(user, db, id))
    :sheet(id) => :sheet(brackets.sheet(user, db, id))
    :history(id) => :history(results.history(user, db, id))
  }
}

pub fn Worlds.no_query_tells(self, user: User, asked: Query) -> ProofOnly<Bool> fails nothing {
  proved require @is_hidden_from(user)
  claim result

  if asked is :pool_list { return @pool_list_does_not_tell(user) }
  if asked is :pool(id) | :players(id) {
    proof same_entrants(self, id)
  }

  in_one = answer(() => asked.reply(user, @one))
  in_other = answer(() => asked.reply(user, @other))
  proof_only(identical(in_one, in_other))
}

// This query reads the brackets of every pool, so it's compared a pool at a time.
fn Worlds.pool_list_does_not_tell(self, user: User) -> ProofOnly<Bool> fails nothing {
  proved require @is_hidden_from(user)
  claim result

  (in_one, in_other) = (pools.list(user, @one), pools.list(user, @other)) catch _ {
    return proof_only(false)
  }

  saved = access.pools(@one)
  prove identical(saved, access.pools(@other))
  prove in_one.size == saved.size and in_other.size == saved.size
  prove every i in 0..saved.size { identical(in_one[i], in_other[i]) } by {
    same_card(self, user, saved[i].0, saved[i].1)
  }

  proof_only(identical(in_one, in_other))
}

// A card only counts the brackets of a locked pool, and the secret is in an open one.
proof fn same_card(worlds: Worlds, user: User, id: Str, saved: state.Pool) {
  require worlds.is_hidden_from(user) and worlds.one.pools.row(id) == saved
  claim if pools.card(worlds.one, user, id, saved) returns in_one {
    if pools.card(worlds.other, user, id, saved) returns in_other { identical(in_one, in_other) }
  }

  same_entrants(worlds, id)
  if saved.is_locked() {
    player_ids = access.entrants(worlds.one, id)
    prove if pools.revealed_picks(worlds.one, user, id, player_ids) returns in_one {
      if pools.revealed_picks(worlds.other, user, id, player_ids) returns in_other {
        identical(in_one, in_other)
      }
    }
  }
}

// ## Mutations
// Each mutation of a pool or a bracket has a function here. Add one for each new one.

// The mutation gives the same answer in both worlds, and saves the same things. So it doesn't copy
// the secret to where a later call could find it.
fn Worlds.end_alike<T, E>(self, mutate: fn(edit State, edit Tx) -> T fails E) -> ProofOnly<Bool> {
  var one = copy @one, one_tx = copy @tx
  var other = copy @other, other_tx = copy @tx

  // allow(lost-edit): this is a dry run.
  in_one = answer(() => mutate(edit one, edit one_tx))

  // allow(lost-edit): so is this.
  in_other = answer(() => mutate(edit other, edit other_tx))
  proof_only(
    identical(in_one, in_other)
      and identical(one_tx, other_tx)
      and differ_only_inside((@pool_id, @player_id), one, other)
  )
}

pub fn Worlds.saving_does_not_tell(
  self,
  user: User,
  id: Text,
  seen: Seen<Sheet>,
  picks: Bracket,
  guess: Total?,
) -> ProofOnly<Bool> fails nothing {
  proved require @is_hidden_from(user)
  claim result

  @end_alike((db, tx) => brackets.save(user, edit db, edit tx, id, seen, picks, guess))
}

pub fn Worlds.withdrawing_does_not_tell(
  self,
  user: User,
  id: Text,
  seen: Seen<Sheet>,
) -> ProofOnly<Bool> fails nothing {
  proved require @is_hidden_from(user)
  claim result

  @end_alike((db, tx) => brackets.withdraw(user, edit db, edit tx, id, seen))
}

pub fn Worlds.creating_does_not_tell(self, staff: Staff, setup: Setup) -> ProofOnly<Bool>
    fails nothing {
  claim result

  @end_alike((db, tx) => organizing.create(staff, edit db, edit tx, setup))
}

pub fn Worlds.updating_does_not_tell(
  self,
  staff: Staff,
  id: Text,
  change: Edit<Setup>,
) -> ProofOnly<Bool> fails nothing {
  claim result

  proof same_count(self, id)
  @end_alike((db, tx) => organizing.update(staff, edit db, edit tx, id, change))
}

pub fn Worlds.deleting_does_not_tell(
  self,
  staff: Staff,
  id: Text,
  seen: Seen<Roster>,
) -> ProofOnly<Bool> fails nothing {
  claim result

  proof same_count(self, id)
  proof same_entrants(self, id)
  @end_alike((db, tx) => organizing.delete(staff, edit db, edit tx, id, seen))
}

pub fn Worlds.locking_does_not_tell(
  self,
  staff: Staff,
  id: Text,
  seen: Seen<Roster>,
) -> ProofOnly<Bool> fails nothing {
  claim result

  proof same_entrants(self, id)
  @end_alike((db, tx) => locking.lock(staff, edit db, edit tx, id, seen))
}

pub fn Worlds.posting_does_not_tell(
  self,
  staff: Staff,
  id: Text,
  seen: Seen<Scoreboard>,
  game: Game,
  winner: Team?,
) -> ProofOnly<Bool> fails nothing {
  claim result

  @end_alike((db, tx) => results.post(staff, edit db, edit tx, id, seen, game, winner))
}

pub fn Worlds.posting_a_total_does_not_tell(
  self,
  staff: Staff,
  id: Text,
  seen: Seen<Scoreboard>,
  total: Total?,
) -> ProofOnly<Bool> fails nothing {
  claim result

  @end_alike((db, tx) => results.post_total(staff, edit db, edit tx, id, seen, total))
}

// ## Who has entered is the same in both worlds

proof fn same_entrants(worlds: Worlds, id: Str) {
  claim identical(access.entrants(worlds.one, id), access.entrants(worlds.other, id))

  same_members_sorted(
    access.entrants(worlds.one, id),
    access.entrants(worlds.other, id),
    (a, b) => a < b,
  )
}

proof fn same_count(worlds: Worlds, id: Str) {
  claim worlds.one.entries.count_in(:under(id)) == worlds.other.entries.count_in(:under(id))

  prove worlds.one.entries.differs_only_at(worlds.other.entries, (worlds.pool_id, worlds.player_id))
}
