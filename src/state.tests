// These tests break each rule in `State.rules` on purpose. The mutations never do, so nothing else
// would notice if a rule were weakened or removed.
import ../share/bracket { picks, winners }
import ./sample_pools { cup, cup_with, guessing_cup }

const due_cup = Pool { setup: Setup { ..cup, deadline: Moment.epoch() } }

const first_result = Posting {
  at: Moment.epoch(),
  organizer_id: "bo",
  results: winners("A... .. ."),
}

const locked_cup = Pool { setup: cup, locked_at: Moment.epoch(), history: [first_result] }

// Returns whether the rules let `user_id` make this edit, starting from a State in which Ann has
// entered an open pool and a locked one, and two accounts are called Sam.
fn is_allowed(user_id: Str, role: Int = 0, make_edit: fn(edit State)) -> Bool {
  var before = State {}
  for id in ["sam", "samuel"] { before.names.insert(id, "Sam") }
  before.pools.insert("open", Pool { setup: cup })
  before.entries.insert(("open", "ann"), entry_of("ann", "ACEG AE A"))
  before.pools.insert("locked", locked_cup)
  before.entries.insert(("locked", "ann"), entry_of("ann", "ACEG AE A"))
  before.pools.insert("due", due_cup)
  var after = copy before, tx = saved_state.fake_tx(user_id, Moment.epoch(), role)
  make_edit(edit after)
  saved_state.run_rules(before, after, edit tx)
  tx.broken_rule is none  // It's an Error, whose text() is the rule's message, or else its name.
}

fn entry_of(owner: Str, initials: Str = "BDFH DH H") -> Private<Entry> {
  Private(owner, Entry { picks: picks(initials) })
}

test "only an organizer can set someone else's name" {
  expect is_allowed("ann", current => current.names.put("ann", "Ann"))
  expect not is_allowed("bo", current => current.names.put("ann", "Ann"))
  expect is_allowed("bo", Role.organizer.rank(), current => current.names.put("ann", "Ann"))
}

test "nobody takes a name that another account has" {
  role = Role.admin.rank()
  expect not is_allowed("bo", role, db => db.names.put("bo", each("Sam", " SAM")))
  expect not is_allowed("bo", role, db => {
    db.names.put("sam", "Al")
    db.names.put("samuel", "al")
  })

  expect is_allowed("sam", db => db.names.put("sam", each("SAM", "Sam B")))
}

test "no new name changes the direction of text" {
  (name, role) = (each("Al", "A\u{202e}l"), Role.admin.rank())
  expect is_allowed("sam", db => db.names.put("sam", name)) == (name == "Al")
  named = Pool { setup: each(Setup { ..cup, title: name }, cup_with(7, name)) }
  expect is_allowed("bo", role, db => db.pools.put(each("due", "new"), named)) == (name == "Al")
}

test "only an organizer or its deadline changes a pool" {
  expect is_allowed("", db => db.pools.put("due", Pool { ..due_cup, locked_at: Moment.epoch() }))
  expect not is_allowed("", db => db.pools.put(each("open", "due"), locked_cup))
  expect is_allowed("bo", Role.organizer.rank(), db => db.pools.put("new", Pool { setup: cup }))
  expect not is_allowed("bo", db => db.pools.put("new", Pool { setup: cup }))
  expect not is_allowed("bo", db => db.pools.remove("open"))
}

test "nobody changes someone else's bracket" {
  role = each(Role.player, Role.admin).rank()
  expect is_allowed("ann", role, db => db.entries.put(("open", "ann"), entry_of("ann")))
  expect not is_allowed("bo", role, db => db.entries.put(("open", "ann"), entry_of("ann")))
  expect not is_allowed("bo", role, db => db.entries.put(("open", "bo"), entry_of("ann")))
  expect not is_allowed("bo", role, db => db.entries.remove(("open", "ann")))
}

test "no bracket changes after the lock or the deadline" {
  role = each(Role.player, Role.admin).rank()
  expect not is_allowed(
    "bo",
    role,
    db => db.entries.put((each("locked", "due"), "bo"), entry_of("bo")),
  )
  expect not is_allowed("ann", role, db => db.entries.put(("locked", "ann"), entry_of("ann")))
  expect not is_allowed("ann", role, db => db.entries.remove(("locked", "ann")))
}

test "a pool keeps its teams and its points while it holds a bracket" {
  role = Role.admin.rank()
  changed = each(Setup { ..cup, teams: cup.teams.reversed() }, Setup { ..cup, scoring: :steep })
  expect not is_allowed("bo", role, db => db.pools.put("open", Pool { setup: changed }))
  expect not is_allowed("bo", role, db => db.pools.remove("open"))
  expect is_allowed("bo", role, db => db.pools.put("due", Pool { setup: changed }))

  retitled = Setup { ..cup, title: "Fall Cup", deadline: Moment.epoch() + 1h }
  expect is_allowed("bo", role, db => db.pools.put("open", Pool { setup: retitled }))
}

test "the tiebreaker isn't switched while a pool holds a bracket" {
  (role, switched) = (Role.admin.rank(), Pool { setup: guessing_cup })
  expect not is_allowed("bo", role, db => db.pools.put("open", switched))
  expect is_allowed("bo", role, db => db.pools.put("due", switched))
}

test "a locked pool keeps its lock and its whole setup" {
  changed = each(
    Pool { ..locked_cup, locked_at: none },
    Pool { ..locked_cup, setup: Setup { ..cup, teams: cup.teams.reversed() } },
    Pool { ..locked_cup, setup: Setup { ..cup, scoring: :steep } },
    Pool { ..locked_cup, setup: guessing_cup },
    Pool { ..locked_cup, setup: Setup { ..cup, title: "Fall Cup" } },
  )
  expect not is_allowed("bo", Role.admin.rank(), db => db.pools.put("locked", changed))
  expect not is_allowed("bo", Role.admin.rank(), db => db.pools.remove("locked"))
}

test "no result is posted before the lock" {
  early = Pool { setup: cup, history: [first_result] }
  expect not is_allowed("bo", Role.admin.rank(), db => db.pools.put(each("open", "new"), early))
}

test "a pool only has a total with the tiebreaker, and while its final has a winner" {
  (has_tiebreaker, initials) = (each(false, true), each("ACEG AE .", "ACEG AE A"))
  history: List<Posting> = [Posting { ..first_result, results: winners(initials), total: 44 }]
  pool = Pool { ..locked_cup, setup: Setup { ..cup, has_tiebreaker }, history }
  expect is_allowed("bo", Role.admin.rank(), db => db.pools.put("new", pool))
    == (has_tiebreaker and initials == "ACEG AE A")
}

test "nobody rewrites a pool's history" {
  correction = Posting { ..first_result, results: winners("B... .. .") }
  corrected = Pool { ..locked_cup, history: [first_result, correction] }
  expect is_allowed("bo", Role.admin.rank(), db => db.pools.put("locked", corrected))
  rewritten = each(Pool { ..locked_cup, history: [correction] }, Pool { ..locked_cup, history: [] })
  expect not is_allowed("bo", Role.admin.rank(), db => db.pools.put("locked", rewritten))
}

test "a posting says who made it, and when" {
  honest = Posting { ..first_result, organizer_id: "cy" }
  forged = each(
    first_result,
    Posting { ..honest, at: honest.at - 1ms },
    Posting { ..honest, at: honest.at + 1ms },
  )
  expect may_cy_save_history("locked", [first_result, honest])
  expect not may_cy_save_history("locked", [first_result, forged])
  expect not may_cy_save_history("locked", [first_result, forged, honest])
  expect not may_cy_save_history("new", [forged])
}

fn may_cy_save_history(id: Str, history: List<Posting>) -> Bool {
  is_allowed("cy", Role.admin.rank(), db => db.pools.put(id, Pool { ..locked_cup, history }))
}

test "a bracket is filed under its owner" {
  owner = each("ann", "bo")
  var stored = State {}
  stored.entries.insert(("open", "ann"), entry_of(owner))
  expect pool_rules.files_brackets_by_owner(State {}, stored) == (owner == "ann")
}
