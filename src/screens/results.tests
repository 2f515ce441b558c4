// The Results screen, where an organizer posts results and the total, and everyone reads the
// history.
import test_tabs { BrowserTab, css }
import server/scenarios { becomes_true, wait }
import ../../share/setup { Setup }
import ../account { signed_in }
import ../main { play, send_and_wait }
import ../pools
import ../results { posting_total }
import ../sample_pools { cup, guessing_cup, locked_cup, one_guesser, one_player, split_entries }
import ./reading { shown_winners }

test "an organizer posts, corrects and takes back results, and players see each step"
    with scenarios, test_tabs {
  play(() => {
    (admin, id) = locked_cup(cup, one_player)
    (office, tab) =
      (admin.open_tab("/pools/{id}/results"), signed_in("ann").open_tab("/pools/{id}/results"))
    for target in ["Ants in Quarterfinal 1", "Dogs in Quarterfinal 2", "Ants in Semifinal 1"] {
      office.click(target)
      office.click("Confirm")
    }

    expect becomes_true(5s, () => shown_winners(tab) == "Ants Dogs Ants")
    expect tab.has_text(css(".pool-status"), "3 of 7 games played")
    expect tab.is_disabled("Bees in Quarterfinal 1") and not tab.is_visible("Take back")

    office.click("Bees in Quarterfinal 1")
    expect office.has_text(css("dialog"), "the later wins of that team: Semifinal 1.")
    office.click("Confirm")
    office.click("Take back Quarterfinal 2")
    office.click("Confirm")
    expect becomes_true(5s, () => shown_winners(tab) == "Bees")
    expect tab.texts(css(".history p")) == [
      "Quarterfinal 2: win by Dogs taken back",
      "Quarterfinal 1: won by Bees, not Ants",
      "Semifinal 1: win by Ants taken back",
      "Semifinal 1: won by Ants",
      "Quarterfinal 2: won by Dogs",
      "Quarterfinal 1: won by Ants",
    ]
    expect tab.count(css(".history .badge")) == 2
  })
}

test "an organizer posts, corrects and takes back the total, and players see each step"
    with scenarios, test_tabs {
  play(() => {
    (admin, id) = locked_cup(guessing_cup, one_guesser, "ACEG AE A")
    ann = signed_in("ann")
    (office, tab) = (admin.open_tab("/pools/{id}/results"), ann.open_tab("/pools/{id}/results"))
    expect tab.texts(css(".pool-status span")) == ["Waiting for the total", "1 bracket"]
    expect not tab.is_visible("Post the total")
      and ann.open_tab("/").is_visible("See the standings")

    office.type("The final's total", "44")
    office.click("Post the total")
    office.click("Cancel")
    expect ann.send(Server.pools.one(id)).total is none
    office.click("Post the total")
    office.click("Confirm")
    for typed in ["", "-1", "1000", "40.5"] {
      office.type("Corrected total", typed)
      office.click("Post the total")
      expect office.is_visible("Enter a total from 0 to 999.") and not office.is_visible("Confirm")
    }

    office.type("Corrected total", "45")
    office.click("Post the total")
    expect office.has_text(css("dialog"), "Final's total: 45, not 44")
    office.click("Confirm")
    wait(5s)
    expect tab.texts(css(".pool-status span")) == ["Finished", "Final's total: 45", "1 bracket"]
    expect ann.open_tab("/").is_visible("See who won")

    office.click("Take back the total")
    office.click("Confirm")
    expect becomes_true(5s, () => tab.is_visible("Waiting for the total"))
    expect tab.texts(css(".history p"))[..4] == [
      "Final's total: 45 taken back",
      "Final's total: 45, not 44",
      "Final's total: 44",
      "Final: won by Ants",
    ]
    expect tab.count(css(".history .badge")) == 2
  })
}

test "no total is asked for without the tiebreaker, or before the final has a winner"
    with scenarios, test_tabs {
  play(() => {
    has_tiebreaker = each(false, true)
    (admin, id) = if has_tiebreaker {
      locked_cup(guessing_cup, one_guesser, "ACEG AE .")
    } else {
      locked_cup(cup, one_player, "ACEG AE A")
    }

    expect not admin.open_tab("/pools/{id}/results").screen().contains("total")
  })
}

test "a result's dialog says when it takes back the total" with scenarios, test_tabs {
  play(() => {
    (admin, id) = locked_cup(guessing_cup, one_guesser, "ACEG AE A")
    admin.send(posting_total(admin, id, 56))
    office = admin.open_tab("/pools/{id}/results")
    office.click("Eels in Final")
    expect not office.has_text(css("dialog"), "total")
    office.click("Confirm")
    expect office.is_visible("The final's total is 56.")

    office.click("Take back Final")
    expect office.has_text(css("dialog"), "The final's total of 56 is taken back too.")
    office.click("Cancel")
    office.click("Foxes in Quarterfinal 3")
    expect office.has_text(css("dialog"), "Semifinal 2 and Final. The final's total of 56 is taken")
    office.click("Confirm")
    expect office.texts(css(".history li:first-child p")) == [
      "Quarterfinal 3: won by Foxes, not Eels",
      "Semifinal 2: win by Eels taken back",
      "Final: win by Eels taken back",
      "Final's total: 56 taken back",
    ]
  })
}

test "a total that changes while a dialog is open isn't overwritten" with scenarios, test_tabs {
  play(() => {
    (admin, id) = locked_cup(guessing_cup, one_guesser, "ACEG AE A")
    admin.send(posting_total(admin, id, 44))
    office = admin.open_tab("/pools/{id}/results")
    office.type("Corrected total", "56")
    office.click(each("Post the total", "Take back the total", "Take back Final"))
    office.set_network(each(:ok, :offline))
    send_and_wait(admin, posting_total(admin, id, 45))
    office.click("Confirm")
    office.set_network(:ok)
    wait(20s)
    expect signed_in("ann").send(Server.pools.one(id)).total == 45
      and office.screen().contains("changed")
  })
}

// ## The place of the total's form
// These need a layout, so they only run with `stet test --browser`.

// It has to be below the bar that stays at the top of the window.
fn expect_form_in_view(tab: BrowserTab) {
  bar = tab.bounding_box(css(".shell > header"))
  for target in [css(".total-field input"), Text("Post the total")] {
    box = tab.bounding_box(target)
    expect box.y >= max(0.0, bar.y + bar.height) and box.y + box.height <= 800.0
  }
}

test "the total's form is in view once the final is posted, and covers no game"
    with scenarios, test_tabs {
  test_tabs.browser_only()
  play(() => {
    (admin, id) = locked_cup(guessing_cup, split_entries, "ACEG AE .")
    office = admin.open_tab("/pools/{id}/results")
    office.resize(1280, 800)
    office.scroll_by(css(".board"), 0.0, each(0.0, 400.0))
    office.click("Ants in Final")
    office.click("Confirm")
    for tab in [office, admin.open_tab("/pools/{id}/results")] {
      tab.resize(1280, 800)
      expect_form_in_view(tab)
      form = tab.bounding_box(css("form"))
      expect not tab.bounding_boxes(css(".game")).any(game => game.overlaps(form))
    }
  })
}

// Scrolls from the top to past the board, and leaves the screen there.
fn expect_form_covers_nothing(tab: BrowserTab) {
  for _ in 0..12 {
    form = tab.bounding_box(css("form"))
    expect not tab.bounding_boxes(css(".game, .champion")).any(box => box.overlaps(form))
    tab.scroll_by(css("main"), 0.0, 80.0)
  }
}

test "the total's form covers no game and not the champion, in a small window either"
    with scenarios, test_tabs {
  test_tabs.browser_only()
  play(() => {
    (admin, id) = locked_cup(guessing_cup, one_guesser, "ACEG AE A")
    tab = admin.open_tab("/pools/{id}/results")
    (width, height) = each((1366, 650), (1280, 720), (1024, 600), (1280, 800), (390, 800))
    tab.resize(width, height)
    expect_form_covers_nothing(tab)
  })
}

type Width = Int where 320 <= it <= 2000
type Height = Int where 400 <= it <= 1200
type NameLength = Int where 5 <= it <= 30

test "whatever the window and the names, the total's form covers nothing, and shows at 1280 by 800" (
  width: Width,
  height: Height,
  lengths: [NameLength; 8],
) with scenarios, test_tabs {
  test_tabs.browser_only()
  set_time_limit(5m)
  play(() => {
    var long_cup = Setup { ..guessing_cup, title: "W".repeat(2 * lengths[0]) }
    for team, edit name in long_cup.teams { name = name.pad_end(lengths[team], fill: 'W') }
    (admin, id) = locked_cup(long_cup, one_guesser, "ACEG AE A")
    tab = admin.open_tab("/pools/{id}/results")
    tab.resize(1280, 800)
    expect_form_in_view(tab)

    tab.click("Post the total")         // The refusal makes the form taller.
    for window_width in [width, 832] {  // That's the narrowest with the rounds side by side.
      tab.resize(window_width, height)
      tab.scroll_by(css("main"), 0.0, -5000.0)
      expect_form_covers_nothing(tab)
    }
  })
}
