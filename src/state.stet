// What the server saves, and the rules that it follows. Rows are held in memory, and each change is
// synced to a log on disk before the reply is sent.
import server/members
import server/private_rows { Private }
import server/saved_state
import server/store
import ../share/bracket { Bracket, Winners }
import ../share/setup { Setup }
import ./roles { Role }

// A form shows the message that follows each `where`.
pub type UserName = Text
  where not it.is_blank() and it.char_count() <= 100, "Enter a name of up to 100 characters."

// All of the results, as they stood after an organizer's change.
pub data Posting { at: Moment, organizer_id: Text, results: Winners }

// The results are only kept in the history, so none can change unrecorded. Scores aren't kept at
// all, so none can be left behind by a correction.
pub data Pool { setup: Setup, locked_at: Moment? = none, history: List<Posting> = [] }

pub fn Pool.results(self) -> Winners { @history.last()?.results else bracket.undecided }

pub fn Pool.is_locked(self) -> Bool { @locked_at is not none }

pub fn Pool.is_past_deadline(self, now: Moment) -> Bool {
  // The rules and the mutations both call this, so only this claim would notice a mistake in it.
  claim result == (@setup.deadline is some(due) and due <= now)

  now >= (@setup.deadline else return false)
}

pub data PoolIndexes { deadline: store.Due }

pub PoolIndexes is store.Indexes<Text, Pool> {
  fn add_keys(edit self, _id: Text, pool: Pool) {
    if not pool.is_locked() { @deadline.add(pool.setup.deadline) }
  }
}

// `setup` is the pool's as it was when the bracket was saved, so its player can be told of changes.
pub data Entry { picks: Bracket, setup: Setup }

pub type State {
  // By user id. Show these to others, and not email addresses.
  pub names: store.Table<Text, UserName> = store.Table(),
  pub pools: store.Table<Text, Pool, store.InMemory, PoolIndexes> = store.Table(),  // by id

  // By the pool's id and the player's. So anyone can tell who has entered, but not what they
  // picked.
  pub entries: store.Table<(Text, Text), Private<Entry>> = store.Table(),
}

pub State is store.Tables

pub const database = saved_state.Database<State>.new()

// Users sign in with an email address that they've shown is theirs. Their session is in a cookie.
pub const store_options: saved_state.Options = saved_state.Options {
  members: members.Options {
    token_transport: :cookie,
    names: :confirmed_emails,
    // So that an admin who leaves can be removed by another. Any admin can then demote or disable
    // the rest, so say that in your README.
    top_role: Role.admin.rank(),
  },
}

pub State is saved_state.Stored {
  keeps_members = true
  keeps_jobs = true
  staff_role = Role.organizer.rank()  // The lowest rank for an export that takes `Staff`.

  // This runs after every change, whichever mutation, job or sign-up made it. If a rule is broken,
  // nothing is saved. Each `proved require` shows that no change can break the rule above it.
  fn rules(before: State, after: State, edit tx: saved_state.Tx) {
    State { names, pools, entries } = after
    is_organizer = tx.role >= Role.organizer.rank()

    only_own_name = names.all_changes(before.names, (member_id, _, _) => member_id == tx.user_id)
    tx.guard_rule("only an organizer can set someone else's name", only_own_name or is_organizer)

    by_organizer = pools.all_changes(before.pools, (_, old_pool, new_pool) => {
      if is_organizer { return true }
      was = old_pool else return false
      was.is_past_deadline(tx.now) and new_pool == Pool { ..was, locked_at: tx.now }
    })

    kept_by_organizer =
      tx.keeps_rule("only an organizer or its deadline changes a pool", by_organizer)
    proved require kept_by_organizer

    only_own_bracket = entries.all_changes(before.entries, ((pool_id, player_id), _, entry) => {
      if entry is none and not pools.has(pool_id) { return true }  // It went with its pool.
      player_id == tx.user_id and (entry is none or entry?.owner == player_id)
    })

    kept_own_bracket = tx.keeps_rule("nobody changes someone else's bracket", only_own_bracket)
    proved require kept_own_bracket

    in_time = entries.all_changes(before.entries, ((pool_id, _), _, _) => {
      before.pools.get(pool_id) is some(pool)
        and pool.locked_at is none
        and not pool.is_past_deadline(tx.now)
    })

    kept_in_time = tx.keeps_rule("no bracket changes after the lock or the deadline", in_time)
    proved require kept_in_time

    stays_locked = pools.all_changes(before.pools, (id, old_pool, new_pool) => {
      was = old_pool else return true

      // A pool may reach its deadline with nobody in it, and can then be deleted.
      if new_pool is none and before.entries.count_under(id) == 0 { return true }
      was.locked_at is none
        or (new_pool?.locked_at == was.locked_at and new_pool?.setup == was.setup)
    })

    kept_locked =
      tx.keeps_rule("a locked pool keeps its lock, its teams and its points", stays_locked)
    proved require kept_locked

    lock_comes_first = pools.all_new_values(
      before.pools,
      pool => pool.locked_at is not none or pool.history.is_empty(),
      is_in_order => is_in_order,
    )
    kept_lock_first = tx.keeps_rule("no result is posted before the lock", lock_comes_first)
    proved require kept_lock_first

    only_grows = pools.all_changes(before.pools, (_, old_pool, new_pool) => {
      (some(was), some(now)) = (old_pool, new_pool) else return true
      was.history.size <= now.history.size and now.history[..was.history.size] == was.history
    })

    kept_history = tx.keeps_rule("nobody rewrites a pool's history", only_grows)
    proved require kept_history
  }
}
