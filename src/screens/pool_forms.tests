// The forms that start a pool and edit one.
import random
import test_tabs { BrowserTab, css, open_blank_tab }
import time
import server/scenarios { becomes_true, kill, start, wait }
import ../../share/setup { Setup }
import ../account { joined, sign_in_by_form, signed_in }
import ../brackets { entered, saving, withdrawing }
import ../locking { locking_now }
import ../main { play, send_and_wait }
import ../organizing { editing_to, frozen, tiebreaker_frozen }
import ../people { invited }
import ../pools
import ../sample_pools { cup, cup_with, guessing_cup, one_player, open_cup }
import ../text_direction { direction_refused }

const tiebreaker_label = "Break ties by the final's total score"

pub fn fill_pool_form(tab: BrowserTab, setup: Setup) {
  tab.type("Pool name", setup.title)
  for team, name in setup.teams { tab.type("Team {team + 1}", name) }
}

// ## Filling them in

test "an organizer starts a pool, and it appears on a player's screen" with scenarios, test_tabs {
  play(() => {
    (office, ann) = (signed_in("admin").open_tab("/"), joined("ann").open_tab("/"))
    expect ann.has_text(css(".empty"), "There are no pools yet") and not ann.is_visible("New pool")
    office.click("New pool")
    fill_pool_form(office, cup)
    office.click("Open the pool")
    expect becomes_true(5s, () => ann.texts(css(".pool-cards h2")) == ["Spring Cup"])
    expect ann.texts(css(".matchups li"))
      == ["Ants vs Bees", "Cats vs Dogs", "Eels vs Foxes", "Goats vs Hawks"]
  })
}

test "a blank or repeated team is explained, and what was typed stays" with scenarios, test_tabs {
  play(() => {
    tab = signed_in("admin").open_tab("/new-pool")
    fill_pool_form(tab, cup)
    tab.type("Team 8", " ")
    tab.click("Open the pool")
    expect tab.is_visible("Name the team in up to 30 characters.")
    tab.type("Team 8", "ANTS ")
    tab.click("Open the pool")
    expect tab.is_visible("“ANTS” is in the draw twice. Give each team its own name.")
    expect tab.value("Team 7") == "Goats"
  })
}

// The character can't be seen, so the form has to say which of its nine names has it.
test "a pool's or a team's name with a change of direction is refused at its field"
    with scenarios, test_tabs {
  play(() => {
    (admin, id) = open_cup()
    is_new = each(false, true)
    office = admin.open_tab(if is_new { "/new-pool" } else { "/edit-pool/{id}" })
    fill_pool_form(office, cup)
    (label, name) = each(("Pool name", "Fall\u{202b} Cup"), ("Team 4", "Du\u{202e}cks"))
    office.type(label, name)
    office.click(if is_new { "Open the pool" } else { "Save changes" })
    expect office.texts(css(".field-error")) == [direction_refused]
    expect office.attribute(label, "aria-invalid") == "true"
    expect admin.send(Server.pools.list()).map(card => card.pool.setup) == [cup]
  })
}

test "a deadline has to be ahead, and is read and shown in the person's time zone"
    with scenarios, test_tabs {
  play(() => {
    office = open_blank_tab()
    office.set_time_zone("Asia/Tokyo")
    office.visit("/new-pool")
    sign_in_by_form(office, "admin", "a-password")
    fill_pool_form(office, cup)
    office.type("Deadline", "2027-02-28T18:00")
    office.click("Open the pool")
    expect office.has_text(css("form"), "That deadline has already passed.")
    office.type("Deadline", "2027-03-05T18:00")
    office.click("Open the pool")
    expect office.has_text(css(".pool-status"), "Locks Mar 5, 2027, 6:00")
    saved = signed_in("admin").send(Server.pools.list())
    expect saved[0].pool.setup.deadline == time.parse("2027-03-05T09:00:00Z")
  })
}

test "the tiebreaker is off at first, and either form switches it" with scenarios, test_tabs {
  play(() => {
    (admin, is_ticked) = (signed_in("admin"), each(false, true))
    office = admin.open_tab("/new-pool")
    fill_pool_form(office, cup)
    if is_ticked { office.click(tiebreaker_label) }
    office.click("Open the pool")
    expect admin.send(Server.pools.list())[0].pool.setup.has_tiebreaker == is_ticked

    office.click("Edit")
    office.click(tiebreaker_label)
    office.click("Save changes")
    expect admin.send(Server.pools.list())[0].pool.setup.has_tiebreaker != is_ticked
  })
}

// ## Who gets a form

const may_not_edit = "Only an organizer can edit a pool, and only until it locks."

test "a player gets neither form, even once ADMIN_EMAIL is their address"
    with scenarios, test_tabs {
  play(() => {
    (_, id) = open_cup()
    ann = entered("ann", id, "ACEG AE A")
    kill()
    start(["ADMIN_EMAIL=ann@example.com"])
    expect not ann.send(Server.account.is_organizer())
    for (address, refusal) in [
      (Text("/new-pool"), "Only an organizer can start a pool."),
      ("/edit-pool/{id}", may_not_edit),
    ] {
      tab = ann.open_tab(address)
      expect tab.is_visible(refusal) and tab.count(css("form")) == 0
    }
  })
}

test "an edit form that's open gives way when the pool locks" with scenarios, test_tabs {
  play(() => {
    (admin, id) = open_cup(cup, one_player)
    office = admin.open_tab("/edit-pool/{id}")
    expect office.is_visible("Save changes") and not office.is_visible(may_not_edit)
    send_and_wait(admin, locking_now(admin, id))
    expect office.is_visible(may_not_edit) and office.count(css("form")) == 0
  })
}

// ## The freeze

const will_freeze = "They freeze as soon as the first bracket is saved."
const has_frozen = "The teams and points are fixed, because brackets are already in."
const points_label = "Points for a correct pick"

fn fixed_field_count(tab: BrowserTab) -> Int {
  labels = List.filled_by(8, team => Text("Team {team + 1}")) + [Text(points_label)]
  labels.count(label => tab.is_disabled(label))
}

test "both forms warn of the freeze, and the edit form follows it" with scenarios, test_tabs {
  play(() => {
    (admin, id) = open_cup()
    expect admin.open_tab("/new-pool").has_text(css(".alert"), will_freeze)
    office = admin.open_tab("/edit-pool/{id}")
    expect office.has_text(css(".alert"), will_freeze) and fixed_field_count(office) == 0

    ann = entered("ann", id, "ACEG AE A")
    expect becomes_true(5s, () => office.has_text(css(".alert"), has_frozen))
    expect fixed_field_count(office) == 9
    expect not office.is_disabled("Pool name") and not office.is_disabled("Deadline")

    ann.send(withdrawing(ann, id))
    expect becomes_true(5s, () => office.has_text(css(".alert"), will_freeze))
    expect fixed_field_count(office) == 0
  })
}

test "the tiebreaker freezes at the first bracket, and the edit form follows it"
    with scenarios, test_tabs {
  play(() => {
    (admin, id) = open_cup()
    office = admin.open_tab("/edit-pool/{id}")
    office.click(tiebreaker_label)
    ann = entered("ann", id, "ACEG AE A")
    expect admin.send(editing_to(admin, id, guessing_cup)) fails e
      and e.message == tiebreaker_frozen
    expect becomes_true(5s, () => office.is_disabled(tiebreaker_label))
    expect not office.is_checked(tiebreaker_label)

    ann.send(withdrawing(ann, id))
    expect admin.send(editing_to(admin, id, guessing_cup)) == guessing_cup
  })
}

test "an edit from a form that's behind is refused, and accepted once the bracket is withdrawn"
    with scenarios, test_tabs {
  play(() => {
    ((admin, id), ann) = (open_cup(), joined("ann"))
    office = admin.open_tab("/edit-pool/{id}")
    office.type("Team 4", "Ducks")
    office.set_network(:offline)
    ann.send(saving(ann, id, "ACEG AE A"))
    office.click("Save changes")
    office.set_network(:ok)
    wait(20s)
    expect office.is_visible(frozen) and ann.send(Server.pools.one(id)).setup == cup

    send_and_wait(ann, withdrawing(ann, id))
    office.type("Team 4", "Ducks")
    office.click("Save changes")
    expect ann.send(Server.pools.one(id)).setup == cup_with(3, "Ducks")
  })
}

test "teams and points that were typed before the freeze don't block a new title"
    with scenarios, test_tabs {
  play(() => {
    (admin, id) = open_cup()
    office = admin.open_tab("/pools/{id}")
    office.click("Edit")
    office.type("Pool name", "Fall Cup")
    office.type("Team 4", each("Ducks", ""))
    office.type(points_label, "steep")
    is_away = each(false, true)
    if is_away { office.click("Account") }
    _ = entered("ann", id, "ACEG AE A")
    if is_away {
      // The points can't be put back, so Stet only quotes what was typed (stet doc WEB.typing).
      office.back()
      expect office.has_text(css("#notices"), "Fall Cup")
      office.type("Pool name", "Fall Cup")
    }

    wait(5s)
    expect office.value("Team 4") == "Dogs" and office.value(points_label) == "classic"
    office.click("Save changes")
    expect admin.send(Server.pools.one(id)).setup == Setup { ..cup, title: "Fall Cup" }
  })
}

// ## Two organizers in one draw

// What's said beside each team's field, which is "" for most.
fn notes_on(tab: BrowserTab) -> List<Text> {
  List.filled_by(8, team => tab.texts(css("[aria-label='Team {team + 1}'] ~ small")).join(""))
}

test "an organizer is shown the team that another has changed, and can keep both edits"
    with scenarios, test_tabs {
  play(() => {
    ((admin, id), (olga, _)) = (open_cup(), invited("olga", :organizer))
    (first, second) = (admin.open_tab("/edit-pool/{id}"), olga.open_tab("/edit-pool/{id}"))
    second.type("Team 1", "Apes")
    is_behind = each(false, true)
    if is_behind { second.set_network(:offline) }
    first.type("Team 8", "Herons")
    first.click("Save changes")
    second.click("Save changes")
    second.set_network(:ok)
    expect becomes_true(20s, () => second.is_visible("Keep mine"))
    expect notes_on(second) == ["", "", "", "", "", "", "", "Now saved as Herons"]

    second.type("Team 8", "Herons")
    second.click("Keep mine")
    second.click("Save changes")
    expect admin.send(Server.pools.one(id)).setup.teams.join(" ")
      == "Apes Bees Cats Dogs Eels Foxes Goats Herons"
  })
}

test "an organizer is shown the deadline that another has changed" with scenarios, test_tabs {
  play(() => {
    (admin, id) = open_cup(Setup { ..cup, deadline: time.parse("2027-03-04T09:00:00Z") })
    office = admin.open_tab("/edit-pool/{id}")
    office.type("Deadline", "2027-03-05T18:00")
    (deadline, note) = each(
      (time.parse("2027-03-09T09:00:00Z"), "Now saved as Mar 9, 2027, 9:00"),
      (none, "Now saved with no deadline"),
    )
    _ = admin.send(editing_to(admin, id, Setup { ..cup, deadline }))
    office.click("Save changes")
    expect office.is_visible("Keep mine") and office.has_text(css("form"), note)
    office.click("Use theirs")
    expect not office.has_text(css("form"), "Now saved")
  })
}

fn typed_teams(tab: BrowserTab) -> List<Text> {
  List.filled_by(8, team => tab.value("Team {team + 1}"))
}

type EditStep = type_team | change_elsewhere | save | keep_mine | use_theirs

test "no team is saved over by an organizer who wasn't shown its new name" (seed: u64)
    with scenarios, test_tabs {
  set_time_limit(5m)
  play(() => {
    (admin, id) = open_cup()
    office = admin.open_tab("/edit-pool/{id}")
    var rng = random.new(seed), saved = cup

    // The teams that were changed elsewhere since the form's draw was last the saved one.
    var are_changed = [false; 8]
    for _ in 0..16 {
      team = [0, 3, 7][rng.below(3)]
      name = "{cup.teams[team]}{["", " II", " III"][rng.below(3)]}"
      typed = typed_teams(office)
      match EditStep.all[rng.below(EditStep.all.size)] {
        :type_team => office.type("Team {team + 1}", name)
        :change_elsewhere => {
          if name != saved.teams[team] { are_changed[team] = true }
          saved.teams[team] = name
          _ = admin.send(editing_to(admin, id, saved))
        }
        :save => office.click("Save changes")
        :keep_mine => if office.is_visible("Keep mine") {
          office.click("Keep mine")
          expect typed_teams(office) == typed
        }
        :use_theirs => if office.is_visible("Use theirs") {
          office.click("Use theirs")
          expect typed_teams(office) == saved.teams
        }
      }

      wait(5s)
      if office.address() == "/pools/{id}" {
        saved = admin.send(Server.pools.one(id)).setup
        expect saved.teams == typed
        office.click("Edit")
      }

      if typed_teams(office) == saved.teams { are_changed.fill(false) }
      for i, note in notes_on(office) {
        expect note == if are_changed[i] { "Now saved as {saved.teams[i]}" } else { "" }
      }
    }
  })
}
