import calls { ExportCall }
import random
import test_tabs { BrowserTab, css, open_blank_tab }
import time
import server/scenarios { TestClient, anonymous, becomes_true, kill, start, wait }
import ../share/scoring { Scoring }
import ./account { joined, sign_in_by_form, signed_in }
import ./brackets { entered, saved_picks, saving, withdrawing }
import ./locking { locking_now }
import ./main { Delay, play, race, send_and_wait }
import ./people { invited }
import ./results { post_all }
import ./sample_pools { cup, cup_with, guessing_cup, open_cup }

pub fn deleting_now(organizer: TestClient, id: Str) -> ExportCall<()> {
  Server.organizing.delete(id, Seen.of(organizer.send(Server.pools.one(id)).roster))
}

pub fn fill_pool_form(tab: BrowserTab, setup: Setup) {
  tab.type("Pool name", setup.title)
  for team, name in setup.teams { tab.type("Team {team + 1}", name) }
}

test "an organizer starts a pool, and it appears on a player's screen" with scenarios, test_tabs {
  play(() => {
    (office, ann) = (signed_in("admin").open_tab("/"), joined("ann").open_tab("/"))
    expect ann.has_text(css(".empty"), "There are no pools yet") and not ann.is_visible("New pool")
    office.click("New pool")
    fill_pool_form(office, cup)
    office.click("Open the pool")
    expect becomes_true(5s, () => ann.texts(css(".pool-cards h2")) == ["Spring Cup"])
    expect ann.texts(css(".matchups li"))
      == ["Ants vs Bees", "Cats vs Dogs", "Eels vs Foxes", "Goats vs Hawks"]
  })
}

test "a blank or repeated team is explained, and what was typed stays" with scenarios, test_tabs {
  play(() => {
    tab = signed_in("admin").open_tab("/new-pool")
    fill_pool_form(tab, cup)
    tab.type("Team 8", " ")
    tab.click("Open the pool")
    expect tab.is_visible("Name the team in up to 30 characters.")
    tab.type("Team 8", "ANTS ")
    tab.click("Open the pool")
    expect tab.is_visible("“ANTS” is in the draw twice. Give each team its own name.")
    expect tab.value("Team 7") == "Goats"
  })
}

test "only an organizer starts a pool, and a visitor can't list them" with scenarios {
  play(() => {
    expect joined("ann").send(Server.organizing.create(cup)) fails e and e.kind is :forbidden
    expect anonymous().send(Server.pools.list()) fails e and e.kind is :signed_out
  })
}

test "a pool is started once, even if that's sent again after a restart" with scenarios {
  play(() => {
    admin = signed_in("admin")
    same_call = admin.with_header("idempotency-key", "first-pool")
    id = same_call.send(Server.organizing.create(cup))
    kill()
    start([])
    expect same_call.send(Server.organizing.create(cup)) == id
    expect admin.send(Server.pools.list()).size == 1
  })
}

test "a deadline has to be ahead, and is read and shown in the person's time zone"
    with scenarios, test_tabs {
  play(() => {
    office = open_blank_tab()
    office.set_time_zone("Asia/Tokyo")
    office.visit("/new-pool")
    sign_in_by_form(office, "admin", "a-password")
    fill_pool_form(office, cup)
    office.type("Deadline", "2027-02-28T18:00")
    office.click("Open the pool")
    expect office.has_text(css("form"), "That deadline has already passed.")
    office.type("Deadline", "2027-03-05T18:00")
    office.click("Open the pool")
    expect office.has_text(css(".pool-status"), "Locks Mar 5, 2027, 6:00")
    saved = signed_in("admin").send(Server.pools.list())
    expect saved[0].pool.setup.deadline == time.parse("2027-03-05T09:00:00Z")
  })
}

const frozen = "Brackets are already in, so the teams and points can't change."

// The call that an organizer's form would make now.
pub fn editing_to(organizer: TestClient, id: Str, edited: Setup) -> ExportCall<Setup> {
  Server.organizing.update(id, Edit.of(organizer.send(Server.pools.one(id)).setup, edited))
}

test "a bracket isn't saved under other teams or points than its player saw" with scenarios {
  play(() => {
    ((admin, id), ann) = (open_cup(), joined("ann"))
    stale = saving(ann, id, "BDFH DH H")
    edited = each(cup_with(1, "Wasps"), Setup { ..cup, scoring: :steep })
    _ = admin.send(editing_to(admin, id, edited))
    expect ann.send(stale) fails e and e.code == "changed_elsewhere"
    expect saved_picks(ann, id) is none
  })
}

test "once a bracket is in, an edit of the teams is refused whole, but the rest can be edited"
    with scenarios, test_tabs {
  play(() => {
    (admin, id) = open_cup()
    ann = entered("ann", id, "ACEG AE A")
    for edited in [
      Setup { ..cup, teams: ["Bees.", "Ants.", "Cats", "Dogs", "Eels", "Foxes", "Goats", "Hawks"] },
      cup_with(7, "hawks"),
      Setup { ..cup_with(3, "Ducks"), title: "Fall Cup" },
    ] {
      expect admin.send(editing_to(admin, id, edited)) fails e and e.message == frozen
      expect ann.send(Server.pools.one(id)).setup == cup
    }

    retitled = Setup { ..cup, title: "Fall Cup", deadline: time.parse("2027-03-05T09:00:00Z") }
    _ = admin.send(editing_to(admin, id, retitled))
    expect ann.send(Server.pools.one(id)).setup == retitled
    admin.send(locking_now(admin, id))
    expect ann.open_tab("/pools/{id}").texts(css(".standings .team")) == ["Ants"]
  })
}

// With 1, 3 and 9, the organizer would win by 13 to 10.
test "an organizer can't win by changing the points before the lock" with scenarios, test_tabs {
  play(() => {
    (admin, id) = open_cup()
    ann = entered("ann", id, "ACEG AE E")
    admin.send(saving(admin, id, "ADFH AH A"))
    steeper = editing_to(admin, id, Setup { ..cup, scoring: :steep })
    expect admin.send(steeper) fails e and e.message == frozen
    admin.send(locking_now(admin, id))
    post_all(admin, id, "ACEG AE A")
    tab = ann.open_tab("/pools/{id}")
    expect tab.is_visible("ann wins the pool with 8 points")
    expect tab.texts(css(".standings .points")) == ["8", "7"]
  })
}

test "the teams and points are frozen just while someone has a bracket in" (seed: u64)
    with scenarios {
  set_time_limit(5m)
  play(() => {
    ((admin, id), (_, other_id)) = (open_cup(), open_cup())
    players = [copy admin, entered("ann", other_id, "ACEG AE A")]
    var rng = random.new(seed), are_in = [false, false], expected = cup
    for step in 0..30 {
      if step == 15 {
        kill()
        start([])
      }

      if rng.below(3) == 0 {
        who = rng.below(2)
        are_in[who] = not are_in[who]
        player = players[who]
        player.send(
          if are_in[who] { saving(player, id, "ACEG AE A") } else { withdrawing(player, id) }
        )
      }

      var edited = Setup { ..expected, title: "Cup {step}" }
      team = rng.below(8)
      name = cup.teams[team]
      spellings: List<Text> = [name, name.lower_ascii(), "{name} ", "{name}.", "Team {step}"]
      if rng.below(2) == 0 { edited.teams[team] = spellings[rng.below(spellings.size)] }
      if rng.below(3) == 0 { edited.scoring = Scoring.all[rng.below(3)] }

      if are_in.has(true) and edited != (Setup { ..expected, title: edited.title }) {
        expect admin.send(editing_to(admin, id, edited)) fails e and e.message == frozen
      } else {
        _ = admin.send(editing_to(admin, id, edited))
        expected = edited
      }

      expect admin.send(Server.pools.one(id)).setup == expected
    }
  })
}

test "if a first bracket races an edit of the teams, just one of them is accepted" (
  delays: [Delay; 2],
) with scenarios {
  play(() => {
    ((admin, id), ann) = (open_cup(), joined("ann"))
    entering = ann.new_call(saving(ann, id, "ACEG AE A"))
    replies = race([entering, admin.new_call(editing_to(admin, id, cup_with(0, "Moths")))], delays)
    pool = ann.send(Server.pools.one(id))
    expect pool.setup == if pool.is_entered { cup } else { cup_with(0, "Moths") }
    expect replies.map(reply => reply.status() == 200) == [pool.is_entered, not pool.is_entered]
  })
}

const will_freeze = "They freeze as soon as the first bracket is saved."
const has_frozen = "The teams and points are fixed, because brackets are already in."
const points_label = "Points for a correct pick"

fn fixed_field_count(tab: BrowserTab) -> Int {
  labels = List.filled_by(8, team => Text("Team {team + 1}")) + [Text(points_label)]
  labels.count(label => tab.is_disabled(label))
}

test "both forms warn of the freeze, and the edit form follows it" with scenarios, test_tabs {
  play(() => {
    (admin, id) = open_cup()
    expect admin.open_tab("/new-pool").has_text(css(".alert"), will_freeze)
    office = admin.open_tab("/edit-pool/{id}")
    expect office.has_text(css(".alert"), will_freeze) and fixed_field_count(office) == 0

    ann = entered("ann", id, "ACEG AE A")
    expect becomes_true(5s, () => office.has_text(css(".alert"), has_frozen))
    expect fixed_field_count(office) == 9
    expect not office.is_disabled("Pool name") and not office.is_disabled("Deadline")

    ann.send(withdrawing(ann, id))
    expect becomes_true(5s, () => office.has_text(css(".alert"), will_freeze))
    expect fixed_field_count(office) == 0
  })
}

test "an edit from a form that's behind is refused, and accepted once the bracket is withdrawn"
    with scenarios, test_tabs {
  play(() => {
    ((admin, id), ann) = (open_cup(), joined("ann"))
    office = admin.open_tab("/edit-pool/{id}")
    office.type("Team 4", "Ducks")
    office.set_network(:offline)
    ann.send(saving(ann, id, "ACEG AE A"))
    office.click("Save changes")
    office.set_network(:ok)
    wait(20s)
    expect office.is_visible(frozen) and ann.send(Server.pools.one(id)).setup == cup

    send_and_wait(ann, withdrawing(ann, id))
    office.type("Team 4", "Ducks")
    office.click("Save changes")
    expect ann.send(Server.pools.one(id)).setup == cup_with(3, "Ducks")
  })
}

test "teams and points that were typed before the freeze don't block a new title"
    with scenarios, test_tabs {
  play(() => {
    (admin, id) = open_cup()
    office = admin.open_tab("/pools/{id}")
    office.click("Edit")
    office.type("Pool name", "Fall Cup")
    office.type("Team 4", each("Ducks", ""))
    office.type(points_label, "steep")
    is_away = each(false, true)
    if is_away { office.click("Account") }
    _ = entered("ann", id, "ACEG AE A")
    if is_away {
      // The points can't be put back, so Stet only quotes what was typed (stet doc WEB.typing).
      office.back()
      expect office.has_text(css("#notices"), "Fall Cup")
      office.type("Pool name", "Fall Cup")
    }

    wait(5s)
    expect office.value("Team 4") == "Dogs" and office.value(points_label) == "classic"
    office.click("Save changes")
    expect admin.send(Server.pools.one(id)).setup == Setup { ..cup, title: "Fall Cup" }
  })
}

const tiebreaker_label = "Break ties by the final's total score"

test "the tiebreaker is off at first, and either form switches it" with scenarios, test_tabs {
  play(() => {
    (admin, is_ticked) = (signed_in("admin"), each(false, true))
    office = admin.open_tab("/new-pool")
    fill_pool_form(office, cup)
    if is_ticked { office.click(tiebreaker_label) }
    office.click("Open the pool")
    expect admin.send(Server.pools.list())[0].pool.setup.has_tiebreaker == is_ticked

    office.click("Edit")
    office.click(tiebreaker_label)
    office.click("Save changes")
    expect admin.send(Server.pools.list())[0].pool.setup.has_tiebreaker != is_ticked
  })
}

test "the tiebreaker freezes at the first bracket, and the edit form follows it"
    with scenarios, test_tabs {
  play(() => {
    (admin, id) = open_cup()
    office = admin.open_tab("/edit-pool/{id}")
    office.click(tiebreaker_label)
    ann = entered("ann", id, "ACEG AE A")
    expect admin.send(editing_to(admin, id, guessing_cup)) fails e
      and e.message == "Brackets are already in, so the tiebreaker can't be turned on or off."
    expect becomes_true(5s, () => office.is_disabled(tiebreaker_label))
    expect not office.is_checked(tiebreaker_label)

    ann.send(withdrawing(ann, id))
    expect admin.send(editing_to(admin, id, guessing_cup)) == guessing_cup
  })
}

test "the tiebreaker isn't turned off under a guess" with scenarios {
  play(() => {
    (admin, id) = open_cup(guessing_cup)
    _ = entered("ann", id, "ACEG AE A", 40)
    expect admin.send(editing_to(admin, id, cup)) fails e and e.message.contains("the tiebreaker")
    retitled = Setup { ..guessing_cup, title: "Fall Cup" }
    expect admin.send(editing_to(admin, id, retitled)) == retitled
  })
}

test "a bracket isn't saved if the tiebreaker isn't as its player saw it" with scenarios {
  play(() => {
    (seen, edited) = each((cup, guessing_cup), (guessing_cup, cup))
    ((admin, id), ann) = (open_cup(seen), joined("ann"))
    stale = saving(ann, id, "ACEG AE A", each(none, some(40)))
    _ = admin.send(editing_to(admin, id, edited))
    expect ann.send(stale) fails e and e.code == "changed_elsewhere"
    expect saved_picks(ann, id) is none
  })
}

test "deleting a pool takes its brackets, and no other pool's" with scenarios, test_tabs {
  play(() => {
    ((admin, id), (_, other_id)) = (open_cup(), open_cup(Setup { ..cup, title: "Fall Cup" }))
    ann = entered("ann", id, "ACEG AE A")
    ann.send(saving(ann, other_id, "ACEG AE A"))
    expect admin.send(Server.organizing.delete(id, Seen.of(Roster { player_ids: [] }))) fails e
      and e.code == "changed_elsewhere"
    (office, tab) = (admin.open_tab("/pools/{id}"), ann.open_tab("/pools/{id}"))
    office.click("Delete")
    office.click("Delete the pool")
    expect office.texts(css(".pool-cards h2")) == ["Fall Cup"]
    expect becomes_true(5s, () => tab.is_visible("There's no such pool. It may have been deleted."))
    expect saved_picks(ann, other_id) is not none
  })
}

test "a player can't edit or delete a pool, and nobody can once it's locked" with scenarios {
  play(() => {
    (admin, id) = open_cup()
    ann = entered("ann", id, "ACEG AE A")
    editing = Server.organizing.update(id, Edit.of(cup, Setup { ..cup, scoring: :steep }))
    deleting = deleting_now(admin, id)
    expect ann.send(editing) fails e and e.kind is :forbidden
    expect ann.send(deleting) fails e and e.kind is :forbidden
    admin.send(locking_now(admin, id))
    expect admin.send(editing) fails e and e.message.starts_with("This pool is locked")
    expect admin.send(deleting) fails e and e.message.starts_with("This pool is locked")
  })
}

test "a pool that reached its deadline with nobody in it can be deleted" with scenarios {
  play(() => {
    (admin, id) = open_cup(Setup { ..cup, deadline: Clock.now() + 1m })
    wait(2m)
    admin.send(Server.organizing.delete(id, Seen.of(Roster { player_ids: [] })))
    expect admin.send(Server.pools.list()).is_empty()
  })
}

// ## Two organizers in one draw

// What's said beside each team's field, which is "" for most.
fn notes_on(tab: BrowserTab) -> List<Text> {
  List.filled_by(8, team => tab.texts(css("[aria-label='Team {team + 1}'] ~ small")).join(""))
}

test "an organizer is shown the team that another has changed, and can keep both edits"
    with scenarios, test_tabs {
  play(() => {
    ((admin, id), (olga, _)) = (open_cup(), invited("olga", :organizer))
    (first, second) = (admin.open_tab("/edit-pool/{id}"), olga.open_tab("/edit-pool/{id}"))
    second.type("Team 1", "Apes")
    is_behind = each(false, true)
    if is_behind { second.set_network(:offline) }
    first.type("Team 8", "Herons")
    first.click("Save changes")
    second.click("Save changes")
    second.set_network(:ok)
    expect becomes_true(20s, () => second.is_visible("Keep mine"))
    expect notes_on(second) == ["", "", "", "", "", "", "", "Now saved as Herons"]

    second.type("Team 8", "Herons")
    second.click("Keep mine")
    second.click("Save changes")
    expect admin.send(Server.pools.one(id)).setup.teams.join(" ")
      == "Apes Bees Cats Dogs Eels Foxes Goats Herons"
  })
}

test "an organizer is shown the deadline that another has changed" with scenarios, test_tabs {
  play(() => {
    (admin, id) = open_cup(Setup { ..cup, deadline: time.parse("2027-03-04T09:00:00Z") })
    office = admin.open_tab("/edit-pool/{id}")
    office.type("Deadline", "2027-03-05T18:00")
    (deadline, note) = each(
      (time.parse("2027-03-09T09:00:00Z"), "Now saved as Mar 9, 2027, 9:00"),
      (none, "Now saved with no deadline"),
    )
    _ = admin.send(editing_to(admin, id, Setup { ..cup, deadline }))
    office.click("Save changes")
    expect office.is_visible("Keep mine") and office.has_text(css("form"), note)
    office.click("Use theirs")
    expect not office.has_text(css("form"), "Now saved")
  })
}

fn typed_teams(tab: BrowserTab) -> List<Text> {
  List.filled_by(8, team => tab.value("Team {team + 1}"))
}

type EditStep = type_team | change_elsewhere | save | keep_mine | use_theirs

test "no team is saved over by an organizer who wasn't shown its new name" (seed: u64)
    with scenarios, test_tabs {
  set_time_limit(5m)
  play(() => {
    (admin, id) = open_cup()
    office = admin.open_tab("/edit-pool/{id}")
    var rng = random.new(seed), saved = cup

    // The teams that were changed elsewhere since the form's draw was last the saved one.
    var are_changed = [false; 8]
    for _ in 0..16 {
      team = [0, 3, 7][rng.below(3)]
      name = "{cup.teams[team]}{["", " II", " III"][rng.below(3)]}"
      typed = typed_teams(office)
      match EditStep.all[rng.below(EditStep.all.size)] {
        :type_team => office.type("Team {team + 1}", name)
        :change_elsewhere => {
          if name != saved.teams[team] { are_changed[team] = true }
          saved.teams[team] = name
          _ = admin.send(editing_to(admin, id, saved))
        }
        :save => office.click("Save changes")
        :keep_mine => if office.is_visible("Keep mine") {
          office.click("Keep mine")
          expect typed_teams(office) == typed
        }
        :use_theirs => if office.is_visible("Use theirs") {
          office.click("Use theirs")
          expect typed_teams(office) == saved.teams
        }
      }

      wait(5s)
      if office.address() == "/pools/{id}" {
        saved = admin.send(Server.pools.one(id)).setup
        expect saved.teams == typed
        office.click("Edit")
      }

      if typed_teams(office) == saved.teams { are_changed.fill(false) }
      for i, note in notes_on(office) {
        expect note == if are_changed[i] { "Now saved as {saved.teams[i]}" } else { "" }
      }
    }
  })
}
