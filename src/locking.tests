import calls { ExportCall }
import test_tabs { css }
import server/saved_state
import server/scenarios { TestClient, becomes_true, kill, start, wait }
import ../share/bracket { picks }
import ../share/setup { Setup }
import ./account { joined, renaming, signed_in }
import ./brackets { entered, saved_picks, saving, withdrawing }
import ./main { Delay, play, race }
import ./organizing { deleting_now }
import ./sample_pools { cup, locked_cup, one_player, open_cup }

pub fn locking_now(organizer: TestClient, id: Str) -> ExportCall<()> {
  Server.locking.lock(id, Seen.of(organizer.send(Server.pools.one(id)).roster))
}

pub const too_late = "This pool is locked, so brackets can't be entered, changed or withdrawn."

test "after the lock, no bracket is entered, changed or withdrawn, even after a restart"
    with scenarios {
  play(() => {
    (admin, id) = locked_cup(cup, one_player)
    (ann, bo) = (signed_in("ann"), joined("bo"))
    kill()
    start([])
    for player in [copy ann, bo, admin] {
      expect player.send(saving(player, id, "BDFH DH H")) fails e and e.message == too_late
    }

    expect ann.send(withdrawing(ann, id)) fails e and e.message == too_late
    expect saved_picks(ann, id) == picks("ACEG AE A")
  })
}

test "only an organizer locks a pool, once, with the brackets that they were shown" with scenarios {
  play(() => {
    (admin, id) = open_cup()
    stale = locking_now(admin, id)
    expect admin.send(stale) fails e and e.message.starts_with("Nobody has entered yet")
    ann = entered("ann", id, "ACEG AE A")
    expect admin.send(stale) fails e and e.message.starts_with("Someone has just entered")
    expect ann.send(locking_now(ann, id)) fails e and e.kind is :forbidden
    admin.send(locking_now(admin, id))
    expect admin.send(locking_now(admin, id)) fails e and e.message.contains("already locked")
  })
}

test "a screen that's behind can't lock out a player whom it shows as entered"
    with scenarios, test_tabs {
  play(() => {
    (admin, id) = open_cup()
    ann = entered("ann", id, "ACEG AE A")
    office = admin.open_tab("/pools/{id}")
    office.set_network(:offline)
    ann.send(withdrawing(ann, id))
    _ = entered("bo", id, "BDFH DH H")
    expect office.texts(css(".entrants .name")) == ["ann"]
    office.click("Lock entries")
    office.click("Lock and reveal")
    office.set_network(:ok)
    wait(20s)
    expect not ann.send(Server.pools.one(id)).is_locked

    expect office.texts(css(".entrants .name")) == ["bo"]
    office.click("Lock entries")
    office.click("Lock and reveal")
    expect ann.send(Server.pools.one(id)).is_locked
  })
}

test "a pool is only locked or deleted with the very players that the organizer saw"
    with scenarios {
  set_time_limit(2m)
  choices = [[false, false], [false, true], [true, false], [true, true]]
  (were_in, are_in, is_locking) = (each(choices), each(choices), each(false, true))
  play(() => {
    (admin, id) = open_cup()
    admin.send(saving(admin, id, "ACEG AE A"))
    players = ["ann", "bo"].map(name => joined(name))
    set_entered(players, id, were_in)
    decision = if is_locking { locking_now(admin, id) } else { deleting_now(admin, id) }
    set_entered(players, id, are_in)

    // They swap names, so comparing those won't do.
    for (who, name) in [(0, "Sam"), (1, "ann"), (0, "bo")] {
      _ = players[who].send(renaming(players[who], name))
    }

    if were_in == are_in {
      admin.send(decision)
    } else {
      expect admin.send(decision) fails e and e.code == "changed_elsewhere"
    }
  })
}

fn set_entered(players: [TestClient], id: Str, are_in: [Bool]) {
  for i, player in players {
    player.send(if are_in[i] { saving(player, id, "ACEG AE A") } else { withdrawing(player, id) })
  }
}

test "a save that races the lock counts just if the player is told that it was saved" (
  delays: [Delay; 5],
) with scenarios {
  play(() => {
    (admin, id) = open_cup()
    players = ["ann", "bo", "cy"].map(name => entered(name, id, "ACEG AE A"))
    saves = players.map(player => player.new_call(saving(player, id, "BDFH DH H")))
    looking = admin.new_call(Server.pools.players(id))
    replies = race(saves + [admin.new_call(locking_now(admin, id)), looking], delays)
    expect admin.send(Server.pools.one(id)).is_locked
    for i, player in players {
      expected = if replies[i].contains(too_late) { "ACEG AE A" } else { "BDFH DH H" }
      expect saved_picks(player, id) == picks(expected)
      expect replies[i].contains(too_late) or replies[i].status() == 200
    }

    // Someone who looked meanwhile saw no brackets, or else the final ones.
    expect replies[4].body == "[]" or replies[4].body == looking.send().body
  })
}

test "if a first entry races the lock, just one of them is accepted" (delays: [Delay; 2])
    with scenarios {
  play(() => {
    ((admin, id), bo) = (open_cup(), joined("bo"))
    admin.send(saving(admin, id, "ACEG AE A"))
    replies = race(
      [bo.new_call(saving(bo, id, "BDFH DH H")), admin.new_call(locking_now(admin, id))],
      delays,
    )
    pool = bo.send(Server.pools.one(id))
    expect pool.is_entered != pool.is_locked
    expect replies.map(reply => reply.status() == 200) == [pool.is_entered, pool.is_locked]
  })
}

test "a save that races the deadline counts just if the player is told that it was saved" (
  delays: [Delay; 2],
) with scenarios {
  play(() => {
    deadline = Clock.now() + 30s
    (admin, id) = open_cup(Setup { ..cup, deadline })
    ann = entered("ann", id, "ACEG AE A")
    (save, looking) =
      (ann.new_call(saving(ann, id, "BDFH DH H")), admin.new_call(Server.pools.players(id)))
    wait(deadline - 10ms - Clock.now())
    replies = race([save, looking], delays)
    expect becomes_true(5s, () => admin.send(Server.pools.one(id)).is_locked)
    is_saved = replies[0].status() == 200
    expect is_saved or replies[0].contains(too_late)
    expect saved_picks(ann, id) == picks(if is_saved { "BDFH DH H" } else { "ACEG AE A" })
    expect replies[1].body == "[]" or replies[1].body == looking.send().body
  })
}

test "a pool locks at its deadline, even if the server is down then" with scenarios {
  play(() => {
    (_, id) = open_cup(Setup { ..cup, deadline: Clock.now() + 1h })
    ann = entered("ann", id, "BDFH DH H")
    wait(59m)
    ann.send(saving(ann, id, "ACEG AE A"))

    is_down = each(false, true)
    if is_down { kill() }
    wait(1m)
    if is_down { start([]) }
    expect ann.send(saving(ann, id, "BDFH DH H")) fails e and e.message == too_late
    expect becomes_true(5s, () => ann.send(Server.pools.one(id)).is_locked)
  })
}

test "a pool locks at its deadline as that was last edited" with scenarios {
  play(() => {
    (admin, id) = open_cup(Setup { ..cup, deadline: Clock.now() + 2h })
    was = admin.send(Server.pools.one(id)).setup
    hours = each(some(1), some(3), none)
    edited = Setup { ..was, deadline: hours.map(count => Clock.now() + 1h * count) }
    _ = admin.send(Server.organizing.update(id, calls.Edit.of(was, edited)))
    for hour in 1..=3 {
      wait(61m)
      expect admin.send(Server.pools.one(id)).is_locked == (hours is some(due) and due <= hour)
    }
  })
}

// A scene's job is never late, so this calls the mutation itself.
test "a bracket is saved up to the deadline and not at it, though nothing has locked the pool" {
  (deadline, lateness) = (Moment.epoch() + 1h, each(-1ms, 0ms, 1ms))
  var db = State {}, tx = saved_state.fake_tx("ann", deadline + lateness)
  db.pools.insert("cup", state.Pool { setup: Setup { ..cup, deadline } })
  ann = backend.fake_user("ann")
  seen = Seen.of(brackets.sheet(ann, db, "cup"))
  brackets.save(
    ann,
    edit db,
    edit tx,
    "cup",
    seen,
    picks("ACEG AE A"),
    none,
  ) catch calls.CallError(e) {
    expect e.message == too_late
  }

  expect (brackets.sheet(ann, db, "cup").picks is not none) == (lateness < 0ms)
}
