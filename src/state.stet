// What the server saves, and the rules that it follows. Rows are held in memory, and each change is
// synced to a log on disk before the reply is sent.
import server/members
import server/private_rows { Private }
import server/saved_state
import server/store
import ../share/bracket { Bracket, Winners }
import ../share/setup { Setup }
import ../share/tiebreaker { Total }
import ./names
import ./pool_rules
import ./roles { Role }

// A form shows the message that follows each `where`.
pub type UserName = Text
  where not it.is_blank() and it.char_count() <= 100, "Enter a name of up to 100 characters."

pub data NameIndexes { name: store.Index<Text> }

pub NameIndexes is store.Indexes<Text, UserName> {
  // With `add_unique`, the server wouldn't start on data in which two accounts share a name.
  fn add_keys(edit self, _id: Text, name: UserName) { @name.add(names.key_of(name)) }
}

// All of the results and the final's total, as they stood after an organizer's change.
pub data Posting { at: Moment, organizer_id: Text, results: Winners, total: Total? = none }

// The results are only kept in the history, so none can change unrecorded. Scores aren't kept at
// all, so none can be left behind by a correction.
pub data Pool { setup: Setup, locked_at: Moment? = none, history: List<Posting> = [] }

pub Pool is store.Row { removed = ["earlier_draws"] }

pub fn Pool.results(self) -> Winners {
  claim if @history.is_empty() {
    every winner in result { winner is none }
  } else {
    result == @history[@history.size - 1].results
  }

  @history.last()?.results else bracket.undecided
}

pub fn Pool.total(self) -> Total? {
  claim if @history.is_empty() {
    result is none
  } else {
    result == @history[@history.size - 1].total
  }

  @history.last()?.total
}

pub fn Pool.is_locked(self) -> Bool { @locked_at is not none }

pub fn Pool.is_past_deadline(self, now: Moment) -> Bool {
  // The rules and the mutations both call this, so only this claim would notice a mistake in it.
  claim result == (@setup.deadline is some(due) and due <= now)

  now >= (@setup.deadline else return false)
}

pub data PoolIndexes { deadline: store.Due }

pub PoolIndexes is store.Indexes<Text, Pool> {
  fn add_keys(edit self, _id: Text, pool: Pool) {
    if not pool.is_locked() { @deadline.add(pool.setup.deadline) }
  }
}

// It has a guess just if its pool has the tiebreaker.
pub data Entry { picks: Bracket, guess: Total? = none }

pub Entry is store.Row { removed = ["setup"] }

pub type State {
  // By user id. Show these to others, and not email addresses.
  pub names: store.Table<Text, UserName, store.InMemory, NameIndexes> = store.Table(),
  pub pools: store.Table<Text, Pool, store.InMemory, PoolIndexes> = store.Table(),  // by id

  // By the pool's id and the player's, so only the picks are secret, and not who has entered.
  pub entries: store.Table<(Text, Text), Private<Entry>> = store.Table(),
}

pub State is store.Tables

pub spec fn State.is_open(self, pool_id: Str, now: Moment) -> Bool {
  @pools.row(pool_id) is some(pool) and pool.locked_at is none and not pool.is_past_deadline(now)
}

// This is what the player has saved in this pool. Saying so doesn't need a Reader.
pub spec fn State.has_bracket(
  self,
  pool_id: Str,
  player_id: Str,
  picks: Bracket,
  guess: Total?,
) -> Bool {
  any entry: Entry {
    entry.picks == picks
      and entry.guess == guess
      and @entries.row((pool_id, player_id)) == Private(player_id, entry)
  }
}

// The claims that use `has_bracket` would say little if two sealed brackets could compare as equal.
pub proof fn has_one_bracket(db: State, pool_id: Str, player_id: Str, a: Entry, b: Entry) {
  require db.has_bracket(pool_id, player_id, a.picks, a.guess)
  require db.has_bracket(pool_id, player_id, b.picks, b.guess)
  claim a == b
}

pub const database = saved_state.Database<State>.new()

// Users sign in with an email address that they've shown is theirs. Their session is in a cookie.
pub const store_options: saved_state.Options = saved_state.Options {
  members: members.Options {
    token_transport: :cookie,
    names: :confirmed_emails,
    // So that an admin who leaves can be removed by another.
    top_role: Role.admin.rank(),
  },
}

pub State is saved_state.Stored {
  keeps_members = true
  keeps_jobs = true
  staff_role = Role.organizer.rank()  // The lowest rank for an export that takes `Staff`.

  // This runs after every change, whichever mutation, job or sign-up made it. If a rule is broken,
  // nothing is saved. Each `proved require` shows that no change can break the rule above it.
  fn rules(before: State, after: State, edit tx: saved_state.Tx) {
    State { names: _, pools: _, entries: _ } = after
    is_organizer = tx.role >= Role.organizer.rank()

    only_own_name = after.names.all_changes(before.names, (id, _, _) => id == tx.user_id)
    tx.guard_rule("only an organizer can set someone else's name", only_own_name or is_organizer)

    kept_names = tx.keeps_rule(
      "nobody takes a name that another account has",
      names.takes_only_free_names(before, after),
    )
    proved require kept_names

    kept_name_direction = tx.keeps_rule(
      "no new name for a person changes the direction of text",
      names.no_new_name_changes_direction(before, after),
    )
    proved require kept_name_direction

    kept_pool_direction = tx.keeps_rule(
      "no new name for a pool or a team changes the direction of text",
      pool_rules.no_new_name_changes_direction(before, after),
    )
    proved require kept_pool_direction

    kept_organizer = tx.keeps_rule(
      "only an organizer or its deadline changes a pool",
      is_organizer or pool_rules.only_locks_overdue_pools(before, after, tx.now),
    )
    proved require kept_organizer

    kept_owner = tx.keeps_rule(
      "nobody changes someone else's bracket",
      pool_rules.only_changes_own_brackets(before, after, tx.user_id),
    )
    proved require kept_owner

    kept_brackets = tx.keeps_rule(
      "no bracket changes after the lock or the deadline",
      pool_rules.changes_brackets_in_time(before, after, tx.now),
    )
    proved require kept_brackets

    kept_meaning = tx.keeps_rule(
      "a pool keeps its teams, its points and its tiebreaker while it holds a bracket",
      pool_rules.keeps_what_brackets_mean(before, after),
    )
    proved require kept_meaning

    kept_locks = tx.keeps_rule(
      "a locked pool keeps its lock and its whole setup",
      pool_rules.keeps_locks(before, after),
    )
    proved require kept_locks

    kept_order = tx.keeps_rule(
      "no result is posted before the lock",
      pool_rules.posts_only_after_lock(before, after),
    )
    proved require kept_order

    kept_totals = tx.keeps_rule(
      "a pool only has a total with the tiebreaker, and while its final has a winner",
      pool_rules.has_totals_only_for_finals(before, after),
    )
    proved require kept_totals

    kept_history = tx.keeps_rule(
      "nobody rewrites a pool's history",
      pool_rules.only_adds_to_history(before, after),
    )
    proved require kept_history

    kept_signatures = tx.keeps_rule(
      "a posting says who made it, and when",
      pool_rules.signs_new_postings(before, after, tx.user_id, tx.now),
    )
    proved require kept_signatures
  }

  // A new release also tests these on the rows that are already saved.
  fn invariants(before: State, after: State, edit checks: saved_state.Checks) {
    // Otherwise `access.entry` couldn't open it, and its pool would have no standings.
    kept_filing = checks.keeps_rule(
      "a bracket is filed under its owner",
      pool_rules.files_brackets_by_owner(before, after),
    )
    proved require kept_filing
  }
}
