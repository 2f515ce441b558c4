import calls { ExportCall }
import random
import test_tabs { css }
import time
import server/scenarios { TestClient, anonymous, becomes_true, kill, start, wait }
import ../share/scoring { Scoring }
import ./account { joined, signed_in }
import ./brackets { entered, saved_picks, saving, withdrawing }
import ./locking { locking_now }
import ./main { Delay, play, race }
import ./results { post_all }
import ./sample_pools { cup, cup_with, guessing_cup, one_player, open_cup }

pub fn deleting_now(organizer: TestClient, id: Str) -> ExportCall<()> {
  Server.organizing.delete(id, Seen.of(organizer.send(Server.pools.one(id)).roster))
}

test "only an organizer starts a pool, and a visitor can't list them" with scenarios {
  play(() => {
    expect joined("ann").send(Server.organizing.create(cup)) fails e and e.kind is :forbidden
    expect anonymous().send(Server.pools.list()) fails e and e.kind is :signed_out
  })
}

test "a pool is started once, even if that's sent again after a restart" with scenarios {
  play(() => {
    admin = signed_in("admin")
    same_call = admin.with_header("idempotency-key", "first-pool")
    id = same_call.send(Server.organizing.create(cup))
    kill()
    start([])
    expect same_call.send(Server.organizing.create(cup)) == id
    expect admin.send(Server.pools.list()).size == 1
  })
}

pub const frozen = "Brackets are already in, so the teams and points can't change."

pub const tiebreaker_frozen =
  "Brackets are already in, so the tiebreaker can't be turned on or off."

// The call that an organizer's form would make now.
pub fn editing_to(organizer: TestClient, id: Str, edited: Setup) -> ExportCall<Setup> {
  Server.organizing.update(id, Edit.of(organizer.send(Server.pools.one(id)).setup, edited))
}

test "a bracket isn't saved under other teams or points than its player saw" with scenarios {
  play(() => {
    ((admin, id), ann) = (open_cup(), joined("ann"))
    stale = saving(ann, id, "BDFH DH H")
    edited = each(cup_with(1, "Wasps"), Setup { ..cup, scoring: :steep })
    _ = admin.send(editing_to(admin, id, edited))
    expect ann.send(stale) fails e and e.code == "changed_elsewhere"
    expect saved_picks(ann, id) is none
  })
}

test "once a bracket is in, an edit of the teams is refused whole, but the rest can be edited"
    with scenarios, test_tabs {
  play(() => {
    (admin, id) = open_cup()
    ann = entered("ann", id, "ACEG AE A")
    for edited in [
      Setup { ..cup, teams: ["Bees.", "Ants.", "Cats", "Dogs", "Eels", "Foxes", "Goats", "Hawks"] },
      cup_with(7, "hawks"),
      Setup { ..cup_with(3, "Ducks"), title: "Fall Cup" },
    ] {
      expect admin.send(editing_to(admin, id, edited)) fails e and e.message == frozen
      expect ann.send(Server.pools.one(id)).setup == cup
    }

    retitled = Setup { ..cup, title: "Fall Cup", deadline: time.parse("2027-03-05T09:00:00Z") }
    _ = admin.send(editing_to(admin, id, retitled))
    expect ann.send(Server.pools.one(id)).setup == retitled
    admin.send(locking_now(admin, id))
    expect ann.open_tab("/pools/{id}").texts(css(".standings .team")) == ["Ants"]
  })
}

// With 1, 3 and 9, the organizer would win by 13 to 10.
test "an organizer can't win by changing the points before the lock" with scenarios, test_tabs {
  play(() => {
    (admin, id) = open_cup()
    ann = entered("ann", id, "ACEG AE E")
    admin.send(saving(admin, id, "ADFH AH A"))
    steeper = editing_to(admin, id, Setup { ..cup, scoring: :steep })
    expect admin.send(steeper) fails e and e.message == frozen
    admin.send(locking_now(admin, id))
    post_all(admin, id, "ACEG AE A")
    tab = ann.open_tab("/pools/{id}")
    expect tab.is_visible("ann wins the pool with 8 points")
    expect tab.texts(css(".standings .points")) == ["8", "7"]
  })
}

test "the teams and points are frozen just while someone has a bracket in" (seed: u64)
    with scenarios {
  set_time_limit(5m)
  play(() => {
    ((admin, id), (_, other_id)) = (open_cup(), open_cup())
    players = [copy admin, entered("ann", other_id, "ACEG AE A")]
    var rng = random.new(seed), are_in = [false, false], expected = cup
    for step in 0..30 {
      if step == 15 {
        kill()
        start([])
      }

      if rng.below(3) == 0 {
        who = rng.below(2)
        are_in[who] = not are_in[who]
        player = players[who]
        player.send(
          if are_in[who] { saving(player, id, "ACEG AE A") } else { withdrawing(player, id) }
        )
      }

      var edited = Setup { ..expected, title: "Cup {step}" }
      team = rng.below(8)
      name = cup.teams[team]
      spellings: List<Text> = [name, name.lower_ascii(), "{name} ", "{name}.", "Team {step}"]
      if rng.below(2) == 0 { edited.teams[team] = spellings[rng.below(spellings.size)] }
      if rng.below(3) == 0 { edited.scoring = Scoring.all[rng.below(3)] }

      if are_in.has(true) and edited != (Setup { ..expected, title: edited.title }) {
        expect admin.send(editing_to(admin, id, edited)) fails e and e.message == frozen
      } else {
        _ = admin.send(editing_to(admin, id, edited))
        expected = edited
      }

      expect admin.send(Server.pools.one(id)).setup == expected
    }
  })
}

test "if a first bracket races an edit of the teams, just one of them is accepted" (
  delays: [Delay; 2],
) with scenarios {
  play(() => {
    ((admin, id), ann) = (open_cup(), joined("ann"))
    entering = ann.new_call(saving(ann, id, "ACEG AE A"))
    replies = race([entering, admin.new_call(editing_to(admin, id, cup_with(0, "Moths")))], delays)
    pool = ann.send(Server.pools.one(id))
    expect pool.setup == if pool.is_entered { cup } else { cup_with(0, "Moths") }
    expect replies.map(reply => reply.status() == 200) == [pool.is_entered, not pool.is_entered]
  })
}

test "the tiebreaker isn't turned off under a guess" with scenarios {
  play(() => {
    (admin, id) = open_cup(guessing_cup)
    _ = entered("ann", id, "ACEG AE A", 40)
    expect admin.send(editing_to(admin, id, cup)) fails e and e.message.contains("the tiebreaker")
    retitled = Setup { ..guessing_cup, title: "Fall Cup" }
    expect admin.send(editing_to(admin, id, retitled)) == retitled
  })
}

test "an edit with several faults is refused for the points first, and then for the tiebreaker"
    with scenarios {
  play(() => {
    (admin, id) = open_cup(cup, one_player)
    edited = Setup { ..guessing_cup, deadline: Clock.now() - 1h }
    expect admin.send(editing_to(admin, id, Setup { ..edited, scoring: :steep })) fails e
      and e.message == frozen
    expect admin.send(editing_to(admin, id, edited)) fails e and e.message == tiebreaker_frozen
    expect admin.send(Server.pools.one(id)).setup == cup
  })
}

test "a bracket isn't saved if the tiebreaker isn't as its player saw it" with scenarios {
  play(() => {
    (seen, edited) = each((cup, guessing_cup), (guessing_cup, cup))
    ((admin, id), ann) = (open_cup(seen), joined("ann"))
    stale = saving(ann, id, "ACEG AE A", each(none, some(40)))
    _ = admin.send(editing_to(admin, id, edited))
    expect ann.send(stale) fails e and e.code == "changed_elsewhere"
    expect saved_picks(ann, id) is none
  })
}

test "deleting a pool takes its brackets, and no other pool's" with scenarios, test_tabs {
  play(() => {
    ((admin, id), (_, other_id)) = (open_cup(), open_cup(Setup { ..cup, title: "Fall Cup" }))
    ann = entered("ann", id, "ACEG AE A")
    ann.send(saving(ann, other_id, "ACEG AE A"))
    expect admin.send(Server.organizing.delete(id, Seen.of(Roster { player_ids: [] }))) fails e
      and e.code == "changed_elsewhere"
    (office, tab) = (admin.open_tab("/pools/{id}"), ann.open_tab("/pools/{id}"))
    office.click("Delete")
    office.click("Delete the pool")
    expect office.texts(css(".pool-cards h2")) == ["Fall Cup"]
    expect becomes_true(5s, () => tab.is_visible("There's no such pool. It may have been deleted."))
    expect saved_picks(ann, other_id) is not none
  })
}

test "a player can't edit or delete a pool, and nobody can once it's locked" with scenarios {
  play(() => {
    (admin, id) = open_cup()
    ann = entered("ann", id, "ACEG AE A")
    editing = Server.organizing.update(id, Edit.of(cup, Setup { ..cup, scoring: :steep }))
    deleting = deleting_now(admin, id)
    expect ann.send(editing) fails e and e.kind is :forbidden
    expect ann.send(deleting) fails e and e.kind is :forbidden
    admin.send(locking_now(admin, id))
    expect admin.send(editing) fails e and e.message.starts_with("This pool is locked")
    expect admin.send(deleting) fails e and e.message.starts_with("This pool is locked")
  })
}

test "a pool that reached its deadline with nobody in it can be deleted" with scenarios {
  play(() => {
    (admin, id) = open_cup(Setup { ..cup, deadline: Clock.now() + 1m })
    wait(2m)
    admin.send(Server.organizing.delete(id, Seen.of(Roster { player_ids: [] })))
    expect admin.send(Server.pools.list()).is_empty()
  })
}
