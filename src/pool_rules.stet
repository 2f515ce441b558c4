// The rules about pools and brackets. `State.rules` holds every change to each of them.
import ../share/bracket
import ./state { Pool, State }
import ./text_direction { changes_direction }

pub fn only_locks_overdue_pools(before: State, after: State, now: Moment) -> Bool {
  after.pools.all_changes(before.pools, (_, old_pool, new_pool) => {
    was = old_pool else return false
    was.is_past_deadline(now) and new_pool == Pool { ..was, locked_at: now }
  })
}

pub fn only_changes_own_brackets(before: State, after: State, user_id: Str) -> Bool {
  after.entries.all_changes(before.entries, ((pool_id, player_id), _, entry) => {
    if entry is none and not after.pools.has(pool_id) { return true }  // It went with its pool.
    player_id == user_id and (entry is none or entry?.owner == player_id)
  })
}

pub fn files_brackets_by_owner(before: State, after: State) -> Bool {
  after.entries.all_changes(before.entries, ((_, player_id), _, entry) => {
    entry is none or entry?.owner == player_id
  })
}

pub fn changes_brackets_in_time(before: State, after: State, now: Moment) -> Bool {
  after.entries.all_changes(before.entries, ((pool_id, _), _, _) => {
    pool = before.pools.get(pool_id) else return false
    pool.locked_at is none and not pool.is_past_deadline(now)
  })
}

// A bracket only names places in the draw, so its pool's teams and points say what it means. The
// tiebreaker says whether it has a guess.
pub fn keeps_what_brackets_mean(before: State, after: State) -> Bool {
  after.pools.all_changes(before.pools, (id, old_pool, new_pool) => {
    was = old_pool else return true
    if after.entries.count_under(id) == 0 { return true }
    pool = new_pool else return false
    pool.setup.teams == was.setup.teams
      and pool.setup.scoring == was.setup.scoring
      and pool.setup.has_tiebreaker == was.setup.has_tiebreaker
  })
}

// A name that's already saved may stay, and a team that has one may move in the draw.
pub fn no_new_name_changes_direction(before: State, after: State) -> Bool {
  after.pools.all_changes(before.pools, (_, old_pool, new_pool) => {
    setup = new_pool?.setup else return true
    (old_pool?.setup.title == setup.title or not changes_direction(setup.title))
      and setup.teams.all(name => {
        (old_pool is some(was) and was.setup.teams.has(name)) or not changes_direction(name)
      })
  })
}

pub fn keeps_locks(before: State, after: State) -> Bool {
  after.pools.all_changes(before.pools, (id, old_pool, new_pool) => {
    was = old_pool else return true
    if was.locked_at is none { return true }

    // A pool may reach its deadline with nobody in it, and can then be deleted.
    pool = new_pool else return before.entries.count_under(id) == 0
    pool.locked_at == was.locked_at and pool.setup == was.setup
  })
}

pub fn posts_only_after_lock(before: State, after: State) -> Bool {
  after.pools.all_new_values(
    before.pools,
    pool => pool.locked_at is not none or pool.history.is_empty(),
    is_in_order => is_in_order,
  )
}

pub fn has_totals_only_for_finals(before: State, after: State) -> Bool {
  after.pools.all_changes(before.pools, (_, old_pool, new_pool) => {
    pool = new_pool else return true
    if old_pool?.history == pool.history or pool.total() is none { return true }
    is_new = old_pool?.total() != pool.total()
    pool.results()[bracket.final] is not none and (pool.setup.has_tiebreaker or not is_new)
  })
}

pub fn only_adds_to_history(before: State, after: State) -> Bool {
  after.pools.all_changes(before.pools, (_, old_pool, new_pool) => {
    (some(was), some(pool)) = (old_pool, new_pool) else return true
    was.history.size <= pool.history.size and pool.history[..was.history.size] == was.history
  })
}

pub fn signs_new_postings(before: State, after: State, user_id: Str, now: Moment) -> Bool {
  after.pools.all_changes(before.pools, (_, old_pool, new_pool) => {
    pool = new_pool else return true
    old_count = min(old_pool?.history.size else 0, pool.history.size)
    pool.history[old_count..].all(posting => posting.organizer_id == user_id and posting.at == now)
  })
}
