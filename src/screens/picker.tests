// The picker, where a player fills in their bracket until the lock.
import calls
import random
import test_tabs { BrowserTab, css }
import server/scenarios { TestClient, becomes_true, wait }
import ../../share/bracket { Game, picks }
import ../../share/setup { Setup }
import ../account { joined }
import ../brackets { Sheet, entered, saved_guess, saved_picks, saving, withdrawing }
import ../locking { locking_now, too_late }
import ../main { play, send_and_wait }
import ../organizing { editing_to }
import ../sample_pools { cup, cup_with, guessing_cup, open_cup }
import ./reading { shown_winners }

const guess_label = "Your guess at the final's total"
const sealed = "Your bracket is saved and sealed."
const not_saved = "All 7 picked, but not saved yet."
const locked_out = "The pool locked before your latest picks were saved, so they don't count."

fn status(tab: BrowserTab) -> Text { tab.texts(css(".board-bar .status")).join("") }

// What `shown_winners` gives for the bracket that's saved.
fn saved_winners(player: TestClient, id: Str) -> Text {
  Sheet { teams, picks: saved, .. } = player.send(Server.brackets.sheet(id))
  (saved else return "").filter_map(team => team).map(team => Text(teams[team])).join(" ")
}

// A bracket by its teams' names, and its guess as a number if it is one.
data Reading { picks: Text, guess: Text }

fn on_screen(tab: BrowserTab) -> Reading {
  typed = tab.value(guess_label).trim()
  Reading { picks: shown_winners(tab), guess: typed.to_int().map(it => "{it}") else typed }
}

fn on_server(player: TestClient, id: Str) -> Reading {
  Reading {
    picks: saved_winners(player, id),
    guess: saved_guess(player, id).map(it => "{it}") else "",
  }
}

// Presses each of these winners, which are written as for `bracket.picks`. On a board that starts
// blank, it also checks the count of picks before each press.
fn pick_winners(tab: BrowserTab, initials: Str, is_blank: Bool = true) {
  for game, team in picks(initials) {
    if is_blank {
      expect tab.is_disabled("Save bracket") and tab.is_visible("{game} of 7 picked.")
    }

    tab.click("{cup.teams[team else continue]} in {bracket.game_name(game)}")
  }
}

// The first press is stopped if the pool or the saved bracket has changed.
fn save_on(tab: BrowserTab) {
  for _ in 0..2 {
    if tab.is_enabled("Save bracket") { tab.click("Save bracket") }
    wait(1s)
  }
}

// The buttons that tests draw from.
table Press | target: Str {
  ants      | "Ants in Final"
  eels      | "Eels in Final"
  cats      | "Cats in Quarterfinal 2"
  dogs      | "Dogs in Quarterfinal 2"
  discard   | "Discard changes"
  save      | "Save bracket"
  withdraw  | "Withdraw"
  leave     | "Pools"
}

// ## Picking and saving

test "a player fills in a bracket, changes it, and withdraws it" with scenarios, test_tabs {
  play(() => {
    ((_, id), ann) = (open_cup(), joined("ann"))
    tab = ann.open_tab("/")
    expect tab.is_visible("Fill in your bracket")
    tab.click("Spring Cup")
    expect tab.texts(css(".board h3 small")) == ["1 point", "2 points", "4 points"]
    pick_winners(tab, "BCEH BH B")
    expect tab.texts(css(".champion strong")) == ["Bees"] and saved_picks(ann, id) is none
    tab.click("Save bracket")
    expect tab.is_visible(sealed)
    expect saved_picks(ann, id) == picks("BCEH BH B")
      and tab.texts(css(".entrants .name")) == ["ann"]
    expect ann.open_tab("/").is_visible("You're in. Review your picks")

    tab.click("Ants in Quarterfinal 1")
    expect shown_winners(tab) == "Ants Cats Eels Hawks Hawks" and tab.is_disabled("Save bracket")
    tab.click("Discard changes")
    expect shown_winners(tab) == "Bees Cats Eels Hawks Bees Hawks Bees"

    tab.click("Withdraw")
    tab.click("Withdraw it")
    expect saved_picks(ann, id) is none and shown_winners(tab) == ""
  })
}

test "a bracket is only saved with a guess from 0 to 999" with scenarios, test_tabs {
  play(() => {
    ((_, id), ann) = (open_cup(guessing_cup), joined("ann"))
    tab = ann.open_tab("/pools/{id}")
    pick_winners(tab, "BCEH BH B")
    expect not tab.is_visible("Enter a total from 0 to 999.")
    for typed in ["", "-1", "1000", "40.5"] {
      tab.type(guess_label, typed)
      tab.click("Save bracket")
      expect tab.is_visible("Enter a total from 0 to 999.") and saved_picks(ann, id) is none
    }

    for guess in [0, 999, 40] {
      tab.type(guess_label, "{guess}")
      expect not tab.is_visible(sealed)
      tab.click("Save bracket")
      expect tab.is_visible(sealed) and saved_guess(ann, id) == guess
      expect not tab.is_visible("Enter a total from 0 to 999.")
    }

    tab.click("Withdraw")
    tab.click("Withdraw it")
    expect tab.value(guess_label) == "" and not tab.is_visible("Enter a total from 0 to 999.")
  })
}

test "a guess keeps its spelling while it's typed, and loses that once it's saved"
    with scenarios, test_tabs {
  play(() => {
    (_, id) = open_cup(guessing_cup)
    tab = entered("ann", id, "ACEG AE A", 40).open_tab("/pools/{id}")
    for typed in [" 040", " 041"] {
      tab.type(guess_label, typed)
      expect tab.value(guess_label) == typed
    }

    tab.click("Save bracket")
    expect tab.value(guess_label) == "41" and status(tab) == sealed
  })
}

test "a refused guess is complained of until it's discarded or a good one is sent"
    with scenarios, test_tabs {
  play(() => {
    (_, id) = open_cup(guessing_cup)
    ann = entered("ann", id, "ACEG AE A", 40)
    tab = ann.open_tab("/pools/{id}")
    tab.type(guess_label, "x")
    tab.click("Save bracket")
    for typed in ["41", "y", "41"] {
      tab.type(guess_label, typed)
      expect tab.is_visible("Enter a total from 0 to 999.") == (typed == "y")
    }

    tab.set_network(:late_request(3s), optional: true)
    button = each("Discard changes", "Save bracket")
    tab.click(button)
    tab.type(guess_label, "z")
    expect not tab.is_visible("Enter a total from 0 to 999.")
    wait(10s)
    expect saved_guess(ann, id) == if button == "Save bracket" { 41 } else { 40 }
  })
}

test "without the tiebreaker, the picker asks for no guess, and sends none that was typed"
    with scenarios, test_tabs {
  play(() => {
    ((admin, id), ann) = (open_cup(guessing_cup), joined("ann"))
    tab = ann.open_tab("/pools/{id}")
    tab.type(guess_label, "40")
    _ = admin.send(Server.organizing.update(id, calls.Edit.of(guessing_cup, cup)))
    expect becomes_true(5s, () => not tab.screen().contains("guess"))
    expect not tab.is_visible("Discard changes")

    pick_winners(tab, "BCEH BH B")
    tab.click("Save bracket")
    expect saved_picks(ann, id) is none  // She's told of the change first.
    tab.click("Save bracket")
    expect saved_picks(ann, id) == picks("BCEH BH B") and saved_guess(ann, id) is none
  })
}

test "a player is asked before leaving picks that aren't saved" with scenarios, test_tabs {
  play(() => {
    (_, id) = open_cup()
    tab = joined("ann").open_tab("/pools/{id}")
    pick_winners(tab, "BCEH BH B")
    tab.click("Pools")
    expect tab.browser_messages() == ["Leave without saving your picks?"]
    expect tab.is_visible(not_saved)
  })
}

test "an unsaved guess counts as unsaved picks" with scenarios, test_tabs {
  play(() => {
    (_, id) = open_cup(guessing_cup)
    tab = entered("ann", id, "ACEG AE A", 40).open_tab("/pools/{id}")
    tab.type(guess_label, each("41", "", "x"))
    tab.click("Pools")
    expect tab.browser_messages() == ["Leave without saving your picks?"]
    tab.click("Discard changes")
    expect tab.value(guess_label) == "40" and tab.is_visible(sealed)
  })
}

// ## While a save is on its way

test "a bracket is saved whatever the network does" with scenarios, test_tabs {
  play(() => {
    ((_, id), ann) = (open_cup(), joined("ann"))
    tab = ann.open_tab("/pools/{id}")
    pick_winners(tab, "BCEH BH B")
    tab.set_network(each(:lost_request(1), :lost_reply(1), :repeat(5s)))
    tab.click("Save bracket")
    wait(45s)
    expect tab.is_visible(sealed)
    expect saved_picks(ann, id) == picks("BCEH BH B")
  })
}

test "a player who changes their mind during a save keeps their latest pick"
    with scenarios, test_tabs {
  play(() => {
    (_, id) = open_cup()
    ann = entered("ann", id, "ACEG AE A")
    tab = ann.open_tab("/pools/{id}")
    tab.click("Eels in Final")
    tab.set_network(:late_request(3s))
    tab.click("Save bracket")
    tab.click("Ants in Final")
    expect not tab.is_visible(sealed)

    wait(10s)
    expect tab.texts(css(".champion strong")) == ["Ants"]
    tab.click("Save bracket")
    expect saved_picks(ann, id) == picks("ACEG AE A")
  })
}

test "a guess that's typed during a save stays on the screen, unsaved" with scenarios, test_tabs {
  play(() => {
    (_, id) = open_cup(guessing_cup)
    ann = entered("ann", id, "ACEG AE A", 40)
    tab = ann.open_tab("/pools/{id}")
    tab.type(guess_label, "41")
    tab.set_network(each(:late_request(3s), :late_reply(3s)))
    tab.click("Save bracket")
    tab.type(guess_label, "40")
    wait(10s)
    expect saved_guess(ann, id) == 41 and tab.value(guess_label) == "40"
    expect tab.is_visible(not_saved)
  })
}

test "a press that's made during a save outlasts an outage" with scenarios, test_tabs {
  play(() => {
    (_, id) = open_cup()
    ann = entered("ann", id, "ACEG AE A")
    laptop = ann.open_tab("/pools/{id}")
    laptop.click("Eels in Final")
    laptop.set_network(:lost_reply(1))
    laptop.click("Save bracket")
    laptop.set_network(:offline)
    laptop.click("Ants in Final")
    wait(2m)
    laptop.set_network(:ok)
    wait(1m)
    expect saved_winners(ann, id) == "Ants Cats Eels Goats Ants Eels Eels"
    expect laptop.texts(css(".champion strong")) == ["Ants"] and status(laptop) == not_saved
  })
}

// A hidden tab follows no changes, so it only hears of the save by its reply.
test "a press that's made during a save stays if the tab is hidden meanwhile"
    with scenarios, test_tabs {
  play(() => {
    (_, id) = open_cup()
    laptop = entered("ann", id, "ACEG AE A").open_tab("/pools/{id}")
    laptop.click("Eels in Final")
    laptop.set_network(each(:late_request(1s), :late_reply(1s)))
    laptop.click("Save bracket")
    laptop.click("Ants in Final")
    laptop.hide()
    wait(10s)
    laptop.show()
    expect laptop.texts(css(".champion strong")) == ["Ants"] and status(laptop) == not_saved
  })
}

// These send nothing and stay on the screen. Each leaves "ACEG AE A" complete.
type UnsentPress = Press where it is not :save | :withdraw | :leave

type SavedChange = save | withdrawal | save_elsewhere

test "while the saved bracket changes, no press is lost, and only what's saved is called saved" (
  change: SavedChange,
  is_reply_late: Bool,
  presses: [UnsentPress; 2],
) with scenarios, test_tabs {
  set_time_limit(5m)
  play(() => {
    (_, id) = open_cup()
    ann = entered("ann", id, "ACEG AE A")
    tab = ann.open_tab("/pools/{id}")
    if change is not :withdrawal { tab.click("Eels in Final") }
    if change is not :save_elsewhere {
      tab.set_network(if is_reply_late { :late_reply(3s) } else { :late_request(3s) })
    }

    match change {
      :save => tab.click("Save bracket")
      :withdrawal => {
        tab.click("Withdraw")
        tab.click("Withdraw it")
      }
      :save_elsewhere => ann.send(saving(ann, id, "ACEG AE E"))
    }

    var wanted = if change is :withdrawal { "" } else { shown_winners(tab) }
    for press in presses {
      if not tab.is_visible(press.target) { continue }
      tab.click(press.target)

      // The screen hasn't heard of the other save yet, so going back to the old one holds nothing.
      is_giving_way = change is :save_elsewhere
        and (press is :discard or shown_winners(tab) == "Ants Cats Eels Goats Ants Eels Ants")
      wanted = if is_giving_way { saved_winners(ann, id) } else { shown_winners(tab) }
    }

    wait(10s)
    expect shown_winners(tab) == wanted
    is_sealed = wanted != "" and wanted == saved_winners(ann, id)
    expect tab.is_visible(sealed) == is_sealed
    tab.click("Pools")
    expect tab.browser_messages().is_empty() == (wanted == saved_winners(ann, id))
  })
}

// ## A save or a withdrawal that's made elsewhere

test "picks that match the saved ones follow a save elsewhere, and a real change stays"
    with scenarios, test_tabs {
  play(() => {
    (admin, id) = open_cup()
    ann = entered("ann", id, "ACEG AE A")
    laptop = ann.open_tab("/pools/{id}")
    champions = each("Ants", "Eels Ants", "Eels")
    for name in champions.words() { laptop.click("{name} in Final") }
    send_and_wait(ann, saving(ann, id, "BDFH DH H"))

    is_changed = champions == "Eels"
    expect (shown_winners(laptop), status(laptop))
      == if is_changed {
        ("Ants Cats Eels Goats Ants Eels Eels", not_saved)
      } else {
        ("Bees Dogs Foxes Hawks Dogs Hawks Hawks", sealed)
      }

    send_and_wait(admin, locking_now(admin, id))
    expect laptop.is_visible(locked_out) == is_changed
  })
}

test "a guess that's typed back follows a save elsewhere, and then a withdrawal"
    with scenarios, test_tabs {
  play(() => {
    (_, id) = open_cup(guessing_cup)
    ann = entered("ann", id, "ACEG AE A", 40)
    laptop = ann.open_tab("/pools/{id}")
    laptop.type(guess_label, "41")
    laptop.type(guess_label, each("40", " 040 "))
    send_and_wait(ann, saving(ann, id, "ACEG AE A", 55))
    expect laptop.value(guess_label) == "55" and status(laptop) == sealed

    laptop.click("Eels in Final")
    laptop.click("Ants in Final")
    send_and_wait(ann, withdrawing(ann, id))
    expect status(laptop) == "0 of 7 picked." and laptop.value(guess_label) == ""
    laptop.click("Pools")
    expect laptop.browser_messages().is_empty() and laptop.address() == "/"
  })
}

test "a guess that was refused and then put back is no longer complained of"
    with scenarios, test_tabs {
  play(() => {
    (_, id) = open_cup(guessing_cup)
    ann = entered("ann", id, "ACEG AE A", 40)
    laptop = ann.open_tab("/pools/{id}")
    laptop.type(guess_label, "")
    laptop.click("Save bracket")
    laptop.type(guess_label, "40")
    send_and_wait(ann, withdrawing(ann, id))
    expect laptop.value(guess_label) == "" and laptop.count(css(".field-error")) == 0
  })
}

test "a change that's then saved elsewhere is no longer unsaved, whatever else was saved with it"
    with scenarios, test_tabs {
  play(() => {
    (_, id) = open_cup(guessing_cup)
    ann = entered("ann", id, "ACEG AE A", 40)
    laptop = ann.open_tab("/pools/{id}")
    if each(false, true) { laptop.click("Eels in Final") } else { laptop.type(guess_label, "55") }
    send_and_wait(ann, saving(ann, id, "ACEG AE E", 55))
    expect on_screen(laptop) == on_server(ann, id) and status(laptop) == sealed
  })
}

test "a guess that was typed back isn't brought back over a newer one" with scenarios, test_tabs {
  play(() => {
    (_, id) = open_cup(guessing_cup)
    ann = entered("ann", id, "ACEG AE A", 40)
    laptop = ann.open_tab("/pools/{id}")
    for typed in ["41", "40"] { laptop.type(guess_label, typed) }
    is_saved_first = each(false, true)
    if is_saved_first { send_and_wait(ann, saving(ann, id, "ACEG AE A", 55)) }
    laptop.click("Account")
    if not is_saved_first { send_and_wait(ann, saving(ann, id, "ACEG AE A", 55)) }
    laptop.back()
    wait(5s)
    expect laptop.value(guess_label) == "55" and status(laptop) == sealed
  })
}

// ## An edit to the draw

const cleared = "The draw has changed, so your picks were cleared. Please pick again."

test "an edit to the draw clears unsaved picks and says so, and other edits clear nothing"
    with scenarios, test_tabs {
  play(() => {
    ((admin, id), ann) = (open_cup(guessing_cup), joined("ann"))
    (tab, bo) = (ann.open_tab("/pools/{id}"), joined("bo").open_tab("/pools/{id}"))
    pick_winners(tab, "ACEG AE A")
    tab.type(guess_label, "40")
    var edited = Setup { ..guessing_cup, title: "Fall Cup", scoring: :steep }
    send_and_wait(admin, editing_to(admin, id, edited))
    expect shown_winners(tab) == "Ants Cats Eels Goats Ants Eels Ants"
      and not tab.is_visible(cleared)

    edited.teams.swap(0, 1)
    send_and_wait(admin, editing_to(admin, id, edited))
    expect status(tab) == "0 of 7 picked." and tab.is_visible(cleared)
    expect tab.value(guess_label) == "40" and not bo.is_visible(cleared)
    tab.click("Ants in Quarterfinal 1")
    expect not tab.is_visible(cleared)

    pick_winners(tab, "ACEG AE A", is_blank: false)
    save_on(tab)
    send_and_wait(admin, locking_now(admin, id))
    expect tab.texts(css(".standings .team")) == ["Ants"] and tab.texts(css(".guess")) == ["40"]
  })
}

test "a save from a screen that's behind on the draw saves nothing, and its picks are cleared"
    with scenarios, test_tabs {
  play(() => {
    ((admin, id), ann) = (open_cup(), joined("ann"))
    tab = ann.open_tab("/pools/{id}")
    pick_winners(tab, "ACEG AE A")
    tab.set_network(:offline)
    send_and_wait(admin, editing_to(admin, id, cup_with(3, "Ducks")))
    expect tab.is_visible("Dogs in Quarterfinal 2")
    tab.click("Save bracket")
    tab.set_network(:ok)
    wait(20s)
    expect saved_winners(ann, id) == "" and status(tab) == "0 of 7 picked."
    expect tab.is_visible(cleared)
  })
}

// This needs a layout, so it only runs with `stet test --browser`.
test "the notice comes into view on a phone that's scrolled down to save"
    with scenarios, test_tabs {
  test_tabs.browser_only()
  play(() => {
    (admin, id) = open_cup()
    tab = joined("ann").open_tab("/pools/{id}")
    tab.resize(390, 600)
    pick_winners(tab, "ACEG AE A")
    tab.scroll_by(css("main"), 0.0, 2000.0)
    send_and_wait(admin, editing_to(admin, id, cup_with(3, "Ducks")))
    (bar, notice) = (tab.bounding_box(css(".shell > header")), tab.bounding_box(css(".alert")))
    expect max(0.0, bar.y + bar.height) <= notice.y and notice.y + notice.height <= 540.0
  })
}

test "picks are cleared while their save is on its way, and stay so if the draw is put back"
    with scenarios, test_tabs {
  play(() => {
    ((admin, id), ann) = (open_cup(), joined("ann"))
    tab = ann.open_tab("/pools/{id}")
    pick_winners(tab, "ACEG AE A")
    tab.set_network(:late_request(1s))
    tab.click("Save bracket")
    send_and_wait(admin, editing_to(admin, id, cup_with(7, "hawks")))
    send_and_wait(admin, editing_to(admin, id, cup))
    expect saved_winners(ann, id) == "" and shown_winners(tab) == "" and tab.is_visible(cleared)
    tab.click("Pools")
    expect tab.browser_messages().is_empty()
  })
}

test "a screen that has missed a new draw, and a save under that, shows what was saved"
    with scenarios, test_tabs {
  play(() => {
    ((admin, id), ann) = (open_cup(), joined("ann"))
    laptop = ann.open_tab("/pools/{id}")
    pick_winners(laptop, "ACEG AE A")
    laptop.set_network(:offline)
    send_and_wait(admin, editing_to(admin, id, cup_with(1, "Wasps")))
    send_and_wait(ann, saving(ann, id, "BDFH BH B"))
    laptop.set_network(:ok)
    wait(20s)
    expect shown_winners(laptop) == "Wasps Dogs Foxes Hawks Wasps Hawks Wasps"
    expect status(laptop) == sealed and not laptop.is_visible(cleared)
  })
}

test "turning the tiebreaker off and on clears neither the picks nor the guess"
    with scenarios, test_tabs {
  play(() => {
    (admin, id) = open_cup(guessing_cup)
    tab = joined("ann").open_tab("/pools/{id}")
    if each(false, true) { pick_winners(tab, "ACEG AE A") }
    tab.type(guess_label, "40")
    before = on_screen(tab)
    for edited in [cup, guessing_cup] { send_and_wait(admin, editing_to(admin, id, edited)) }
    expect on_screen(tab) == before and not tab.is_visible(cleared)
  })
}

test "a refused guess that outlasts the draw is still complained of when the tiebreaker is back on"
    with scenarios, test_tabs {
  play(() => {
    (admin, id) = open_cup(guessing_cup)
    tab = joined("ann").open_tab("/pools/{id}")
    pick_winners(tab, "ACEG AE A")
    tab.type(guess_label, "x")
    tab.click("Save bracket")
    for has_tiebreaker in [true, false, true] {
      send_and_wait(admin, editing_to(admin, id, Setup { ..cup_with(3, "Ducks"), has_tiebreaker }))
      expect tab.is_visible("Enter a total from 0 to 999.") == has_tiebreaker
    }
  })
}

// ## Unsaved picks at the lock

test "a screen that was left open can't save after the lock, and says so"
    with scenarios, test_tabs {
  play(() => {
    (admin, id) = open_cup()
    ann = entered("ann", id, "ACEG AE A")
    (tab, office) = (ann.open_tab("/pools/{id}"), admin.open_tab("/pools/{id}"))
    expect not tab.is_visible("Lock entries")
    office.click("Lock entries")
    expect office.has_text(css("dialog"), "You haven't saved a bracket yourself.")
    tab.click("Eels in Final")
    tab.set_network(:late_request(2s))
    tab.click("Save bracket")
    office.click("Lock and reveal")

    expect becomes_true(10s, () => tab.is_visible(too_late))
    expect tab.is_visible(locked_out)
    expect not tab.is_visible("Save bracket") and saved_picks(ann, id) == picks("ACEG AE A")
  })
}

test "a guess that's unsaved at the lock doesn't count, and its player is told"
    with scenarios, test_tabs {
  play(() => {
    (admin, id) = open_cup(guessing_cup)
    ann = entered("ann", id, "ACEG AE A", 40)
    tab = ann.open_tab("/pools/{id}")
    tab.type(guess_label, "41")
    send_and_wait(admin, locking_now(admin, id))
    expect tab.is_visible(locked_out)
    expect ann.send(saving(ann, id, "ACEG AE A", 41)) fails e and e.message == too_late
    expect saved_guess(ann, id) == 40 and tab.texts(css(".guess")) == ["40"]
    expect admin.open_tab("/pools/{id}").texts(css(".guess")) == ["40"]
  })
}

const unsaved_warning = "Your latest picks aren't saved, and won't count."

test "an organizer is warned before locking out their own unsaved picks" with scenarios, test_tabs {
  play(() => {
    (admin, id) = open_cup()
    admin.send(saving(admin, id, "ACEG AE A"))
    office = admin.open_tab("/pools/{id}")
    office.click("Eels in Final")
    office.click("Lock entries")
    expect office.has_text(css("dialog"), unsaved_warning)
    office.click("Cancel")
    expect office.texts(css(".champion strong")) == ["Eels"]

    office.click("Save bracket")
    office.click("Lock entries")
    expect not office.has_text(css("dialog"), unsaved_warning)
    office.click("Lock and reveal")
    expect office.texts(css(".standings .team")) == ["Eels"]
  })
}

test "an organizer is warned of their own unsaved guess too" with scenarios, test_tabs {
  play(() => {
    (admin, id) = open_cup(guessing_cup)
    admin.send(saving(admin, id, "ACEG AE A", 40))
    office = admin.open_tab("/pools/{id}")
    for typed in ["41", "40"] {
      office.type(guess_label, typed)
      office.click("Lock entries")
      expect office.has_text(css("dialog"), unsaved_warning) == (typed == "41")
      office.click("Cancel")
    }
  })
}

test "the lock's dialog warns of picks whose save is still on its way" with scenarios, test_tabs {
  play(() => {
    (admin, id) = open_cup()
    admin.send(saving(admin, id, "ACEG AE A"))
    office = admin.open_tab("/pools/{id}")
    office.click("Eels in Final")
    office.set_network(:late_request(3s))
    office.click("Save bracket")
    has_gone_back = each(false, true)
    if has_gone_back { office.click("Ants in Final") }
    office.click("Lock entries")
    expect office.has_text(css("dialog"), unsaved_warning)
    office.click("Cancel")

    wait(10s)
    expect saved_picks(admin, id) == picks("ACEG AE E")
    office.click("Lock entries")
    expect office.has_text(css("dialog"), unsaved_warning) == has_gone_back
  })
}

test "the lock's dialog warns just when the screen's picks aren't the saved ones" (
  is_entered: Bool,
  presses: [Press; 6],
) with scenarios, test_tabs {
  set_time_limit(5m)
  play(() => {
    (admin, id) = open_cup()
    _ = entered("ann", id, "BDFH DH H")
    if is_entered { admin.send(saving(admin, id, "ACEG AE A")) }
    office = admin.open_tab("/pools/{id}")
    office.set_allowed(:dialogs, true)
    for press in presses {
      if not office.is_visible(press.target) or office.is_disabled(press.target) { continue }
      office.click(press.target)
      if press is :withdraw { office.click("Withdraw it") }
      if press is :leave { office.click("Spring Cup") }

      shown = shown_winners(office)
      office.click("Lock entries")
      expect office.has_text(css("dialog"), unsaved_warning) == (shown != saved_winners(admin, id))
      office.click("Cancel")
      expect shown_winners(office) == shown
    }
  })
}

// ## Any steps, on two devices

type Step = pick | type_guess | discard | save | save_on_phone | withdraw_on_phone | edit_pool

test "a screen shows what's saved, except while it holds a change that its player hasn't saved" (
  seed: u64,
) with scenarios, test_tabs {
  set_time_limit(5m)
  play(() => {
    (admin, id) = open_cup(guessing_cup)
    ann = entered("ann", id, "ACEG AE A", 40)
    laptop = ann.open_tab("/pools/{id}")
    var rng = random.new(seed), has_own_picks = false, has_own_guess = false
    var edited = guessing_cup, is_told = false
    for turn in 0..12 {
      step = Step.all[rng.below(Step.all.size)]
      initials = ["ACEG AE A", "ACEG AE E"][rng.below(2)]
      var wanted = on_screen(laptop)
      match step {
        :pick => pick_winners(laptop, initials, is_blank: false)
        :type_guess => laptop.type(guess_label, ["40", "41", " 040", "", "x"][rng.below(5)])
        :discard => if laptop.is_visible("Discard changes") { laptop.click("Discard changes") }
        :save => save_on(laptop)
        :save_on_phone => send_and_wait(ann, saving(ann, id, initials, 40 + rng.below(2)))
        :withdraw_on_phone => send_and_wait(ann, withdrawing(ann, id))
        :edit_pool => {
          edited.title = "Cup {turn}"
          if saved_winners(ann, id) == "" and rng.below(4) > 0 {
            edited.teams.swap(0, 1)
            is_told = is_told or wanted.picks != ""
            wanted.picks = ""
          }

          send_and_wait(admin, editing_to(admin, id, edited))
        }
      }

      if step is :pick | :type_guess {
        (wanted, has_own_picks, has_own_guess) = (on_screen(laptop), true, true)
      }

      saved = on_server(ann, id)
      if step is :discard or wanted.picks == saved.picks { has_own_picks = false }
      if step is :discard or wanted.guess == saved.guess { has_own_guess = false }
      is_unsaved = has_own_picks or has_own_guess
      expect on_screen(laptop) == if is_unsaved { wanted } else { saved }
      expect laptop.is_visible("Discard changes") == is_unsaved
      expect (status(laptop) == sealed) == (not is_unsaved and saved.picks != "")
      is_told = is_told and shown_winners(laptop) == ""
      expect laptop.is_visible(cleared) == is_told
      expect is_unsaved or laptop.count(css(".field-error")) == 0
    }

    _ = entered("bo", id, "ACEG AE A", 40)
    send_and_wait(admin, locking_now(admin, id))
    expect laptop.is_visible(locked_out) == (has_own_picks or has_own_guess)
  })
}

type DrawStep = pick_one | pick_all | save | withdraw_on_phone | swap | respell | switch_network

// The team that's picked in each game, by name.
fn picked_names(tab: BrowserTab) -> List<Text?> {
  bracket.games.map(game => {
    tab.texts(css("[aria-label='{bracket.game_name(game)}'] [aria-pressed=true]")).first()
  })
}

// Presses the top or the bottom team of a game, if it's known, and returns its name.
fn press_side(tab: BrowserTab, game: Game, side: Int) -> Text? {
  name = copy try tab.texts(css("[aria-label='{bracket.game_name(game)}'] button")).get(side)
  tab.click("{name} in {bracket.game_name(game)}")
  name
}

test "however the draw is edited, a bracket only has teams that its player pressed by name" (
  seed: u64,
) with scenarios, test_tabs {
  set_time_limit(5m)
  play(() => {
    ((admin, id), ann) = (open_cup(), joined("ann"))
    tab = ann.open_tab("/pools/{id}")
    var rng = random.new(seed), edited = cup, is_offline = false
    var pressed = List<Text?>.filled(bracket.game_count, none), saved = ""
    for _ in 0..12 {
      match DrawStep.all[rng.below(DrawStep.all.size)] {
        :pick_one => {
          game = rng.below(bracket.game_count)
          if press_side(tab, game, rng.below(2)) is some(name) { pressed[game] = name }
        }
        :pick_all => for game in bracket.games {
          pressed[game] = press_side(tab, game, rng.below(2))
        }
        :save => {
          save_on(tab)
          if is_offline { tab.set_network(:ok) }
          is_offline = false
          wait(20s)
        }
        :withdraw_on_phone => send_and_wait(ann, withdrawing(ann, id))
        :swap => if saved == "" { edited.teams.swap(rng.below(8), rng.below(8)) }
        :respell => if saved == "" { edited.teams[rng.below(8)] += "s" }
        :switch_network => {
          is_offline = not is_offline
          tab.set_network(if is_offline { :offline } else { :ok }, optional: true)
        }
      }

      send_and_wait(admin, editing_to(admin, id, edited))
      for game, name in picked_names(tab) { expect name is none or name == pressed[game] }
      now_saved = saved_winners(ann, id)
      expect now_saved == ""
        or now_saved == saved
        or now_saved == pressed.filter_map(it => it).join(" ")
      saved = now_saved
    }
  })
}
