import calls { ExportCall }
import random
import test_tabs { BrowserTab, css, open_blank_tab }
import time
import server/scenarios { TestClient, anonymous, becomes_true, kill, start, wait }
import ./account { joined, sign_in_by_form, signed_in }
import ./brackets { entered, saved_picks, saving, withdrawing }
import ./locking { locking_now }
import ./main { play }
import ./pools
import ./results { post_all }

pub const cup = Setup {
  title: "Spring Cup",
  teams: ["Ants", "Bees", "Cats", "Dogs", "Eels", "Foxes", "Goats", "Hawks"],
}

// Starts a pool, and returns its organizer and its id.
pub fn open_cup(setup: Setup = cup) -> (TestClient, Text) {
  admin = signed_in("admin")
  id = admin.send(Server.organizing.create(setup))
  (admin, id)
}

pub fn deleting_now(organizer: TestClient, id: Str) -> ExportCall<()> {
  Server.organizing.delete(id, Seen.of(organizer.send(Server.pools.one(id)).roster))
}

fn fill_in(tab: BrowserTab, setup: Setup) {
  tab.type("Pool name", setup.title)
  for team, name in setup.teams { tab.type("Team {team + 1}", name) }
}

test "an organizer starts a pool, and it appears on a player's screen" with scenarios, test_tabs {
  play(() => {
    (office, ann) = (signed_in("admin").open_tab("/"), joined("ann").open_tab("/"))
    expect ann.has_text(css(".empty"), "There are no pools yet") and not ann.is_visible("New pool")
    office.click("New pool")
    fill_in(office, cup)
    office.click("Open the pool")
    expect becomes_true(5s, () => ann.texts(css(".pool-cards h2")) == ["Spring Cup"])
    expect ann.texts(css(".matchups li"))
      == ["Ants vs Bees", "Cats vs Dogs", "Eels vs Foxes", "Goats vs Hawks"]
  })
}

test "a blank or repeated team is explained, and what was typed stays" with scenarios, test_tabs {
  play(() => {
    tab = signed_in("admin").open_tab("/new-pool")
    fill_in(tab, cup)
    tab.type("Team 8", " ")
    tab.click("Open the pool")
    expect tab.is_visible("Name the team in up to 30 characters.")
    tab.type("Team 8", "ANTS ")
    tab.click("Open the pool")
    expect tab.is_visible("“ANTS” is in the draw twice. Give each team its own name.")
    expect tab.value("Team 7") == "Goats"
  })
}

test "only an organizer starts a pool, and a visitor can't list them" with scenarios {
  play(() => {
    expect joined("ann").send(Server.organizing.create(cup)) fails e and e.kind is :forbidden
    expect anonymous().send(Server.pools.list()) fails e and e.kind is :signed_out
  })
}

test "a pool is started once, even if that's sent again after a restart" with scenarios {
  play(() => {
    admin = signed_in("admin")
    same_call = admin.with_header("idempotency-key", "first-pool")
    id = same_call.send(Server.organizing.create(cup))
    kill()
    start([])
    expect same_call.send(Server.organizing.create(cup)) == id
    expect admin.send(Server.pools.list()).size == 1
  })
}

test "a deadline has to be ahead, and is read and shown in the person's time zone"
    with scenarios, test_tabs {
  play(() => {
    office = open_blank_tab()
    office.set_time_zone("Asia/Tokyo")
    office.visit("/new-pool")
    sign_in_by_form(office, "admin", "a-password")
    fill_in(office, cup)
    office.type("Deadline", "2027-02-28T18:00")
    office.click("Open the pool")
    expect office.has_text(css("form"), "That deadline has already passed.")
    office.type("Deadline", "2027-03-05T18:00")
    office.click("Open the pool")
    expect office.has_text(css(".pool-status"), "Locks Mar 5, 2027, 6:00")
    saved = signed_in("admin").send(Server.pools.list())
    expect saved[0].setup.deadline == time.parse("2027-03-05T09:00:00Z")
  })
}

test "a team can be renamed but not moved, and those who have entered are told"
    with scenarios, test_tabs {
  play(() => {
    (admin, id) = open_cup()
    ann = entered("ann", id, "ACEG AE A")
    (office, stale) = (admin.open_tab("/pools/{id}"), saving(ann, id, "BDFH DH H"))
    office.click("Edit")
    office.type("Team 1", "Bees")
    office.type("Team 2", "Wasps")
    office.click("Save changes")
    expect office.has_text(css("form"), "“Bees” can't move to another place in the draw.")
    office.type("Team 1", "Ants")
    office.type("Points for a correct pick", "steep")
    office.click("Save changes")

    expect ann.send(stale) fails e and e.code == "changed_elsewhere"
    expect ann.open_tab("/pools/{id}").has_text(
      css(".alert"),
      "bracket. “Bees” is now “Wasps”. Correct picks now earn 1, then 3, then 9 for the final.",
    )
  })
}

// The call that gives the first teams in the draw these names.
fn renaming(organizer: TestClient, id: Str, names: List<setup.TeamName>) -> ExportCall<Setup> {
  was = organizer.send(Server.pools.one(id)).setup
  Server.organizing.update(id, Edit.of(was, Setup {
    ..was,
    teams: names + was.teams[names.size..],
  }))
}

test "two teams can't be swapped by way of other names" with scenarios {
  play(() => {
    (admin, id) = open_cup()
    _ = entered("ann", id, "ACEG AE A")
    _ = admin.send(renaming(admin, id, ["One", "Two"]))
    kill()
    start([])
    expect admin.send(renaming(admin, id, ["Bees", "Ants"])) fails e
      and e.message.contains("“Bees” can't move")
    expect admin.send(renaming(admin, id, ["Ants", "Bees"])) == cup
  })
}

test "no run of edits moves a team from under a saved bracket" (seed: u64) with scenarios {
  set_time_limit(5m)
  play(() => {
    ((admin, id), ann) = (open_cup(), joined("ann"))
    names: List<setup.TeamName> = ["Ants", "Bees", "Moths", "Wasps"]
    var rng = random.new(seed), teams = cup.teams, draws: List<TeamNames> = [cup.teams]
    var picked_from: TeamNames? = none
    for _ in 0..30 {
      if rng.below(4) == 0 {
        is_in = rng.below(4) > 0
        ann.send(if is_in { saving(ann, id, "ACEG AE A") } else { withdrawing(ann, id) })
        picked_from = if is_in { teams } else { none }
      }

      (top, bottom) = (names[rng.below(4)], names[rng.below(4)])
      teams = admin.send(renaming(admin, id, [top, bottom])).teams catch _ {
        // A refusal needs a reason.
        has_moved = draws.any(draw => draw[1] == top or draw[0] == bottom)
        expect top == bottom or (picked_from is not none and has_moved)
        continue
      }

      if picked_from is some(hers) {
        expect teams[0] != hers[1] and teams[1] != hers[0]
      } else {
        draws.clear()
      }

      draws.push(teams)
    }
  })
}

const frozen = "Brackets are already in, so the teams and points can't change."

// The call that an organizer's form would make now.
fn editing_to(organizer: TestClient, id: Str, edited: Setup) -> ExportCall<Setup> {
  Server.organizing.update(id, Edit.of(organizer.send(Server.pools.one(id)).setup, edited))
}

// The cup, with one team retyped.
fn cup_with(team: Int, name: setup.TeamName) -> Setup {
  var edited = cup
  edited.teams[team] = name
  edited
}

test "once a bracket is in, an edit of the teams is refused whole, but the rest can be edited"
    with scenarios, test_tabs {
  play(() => {
    (admin, id) = open_cup()
    ann = entered("ann", id, "ACEG AE A")
    for edited in [
      Setup { ..cup, teams: ["Bees.", "Ants.", "Cats", "Dogs", "Eels", "Foxes", "Goats", "Hawks"] },
      cup_with(7, "hawks"),
      Setup { ..cup_with(3, "Ducks"), title: "Fall Cup" },
    ] {
      expect admin.send(editing_to(admin, id, edited)) fails e and e.message == frozen
      expect ann.send(Server.pools.one(id)).setup == cup
    }

    retitled = Setup { ..cup, title: "Fall Cup", deadline: time.parse("2027-03-05T09:00:00Z") }
    _ = admin.send(editing_to(admin, id, retitled))
    expect ann.send(Server.pools.one(id)).setup == retitled
    admin.send(locking_now(admin, id))
    expect ann.open_tab("/pools/{id}").texts(css(".standings .team")) == ["Ants"]
  })
}

// With 1, 3 and 9, the organizer would win by 13 to 10.
test "an organizer can't win by changing the points before the lock" with scenarios, test_tabs {
  play(() => {
    (admin, id) = open_cup()
    ann = entered("ann", id, "ACEG AE E")
    admin.send(saving(admin, id, "ADFH AH A"))
    steeper = editing_to(admin, id, Setup { ..cup, scoring: :steep })
    expect admin.send(steeper) fails e and e.message == frozen
    admin.send(locking_now(admin, id))
    post_all(admin, id, "ACEG AE A")
    tab = ann.open_tab("/pools/{id}")
    expect tab.is_visible("ann wins the pool with 8 points")
    expect tab.texts(css(".standings .points")) == ["8", "7"]
  })
}

test "deleting a pool takes its brackets, and no other pool's" with scenarios, test_tabs {
  play(() => {
    ((admin, id), (_, other_id)) = (open_cup(), open_cup(Setup { ..cup, title: "Fall Cup" }))
    ann = entered("ann", id, "ACEG AE A")
    ann.send(saving(ann, other_id, "ACEG AE A"))
    expect admin.send(Server.organizing.delete(id, Seen.of(Roster { player_ids: [] }))) fails e
      and e.code == "changed_elsewhere"
    (office, tab) = (admin.open_tab("/pools/{id}"), ann.open_tab("/pools/{id}"))
    office.click("Delete")
    office.click("Delete the pool")
    expect office.texts(css(".pool-cards h2")) == ["Fall Cup"]
    expect becomes_true(5s, () => tab.is_visible("There's no such pool. It may have been deleted."))
    expect saved_picks(ann, other_id) is not none
  })
}

test "a player can't edit or delete a pool, and nobody can once it's locked" with scenarios {
  play(() => {
    (admin, id) = open_cup()
    ann = entered("ann", id, "ACEG AE A")
    editing = Server.organizing.update(id, Edit.of(cup, Setup { ..cup, scoring: :steep }))
    deleting = deleting_now(admin, id)
    expect ann.send(editing) fails e and e.kind is :forbidden
    expect ann.send(deleting) fails e and e.kind is :forbidden
    admin.send(locking_now(admin, id))
    expect admin.send(editing) fails e and e.message.starts_with("This pool is locked")
    expect admin.send(deleting) fails e and e.message.starts_with("This pool is locked")
  })
}

test "a pool that reached its deadline with nobody in it can be deleted" with scenarios {
  play(() => {
    (admin, id) = open_cup(Setup { ..cup, deadline: Clock.now() + 1m })
    wait(2m)
    admin.send(Server.organizing.delete(id, Seen.of(Roster { player_ids: [] })))
    expect admin.send(Server.pools.list()).is_empty()
  })
}
