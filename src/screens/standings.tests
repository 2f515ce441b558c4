// A locked pool's table and its winner's banner. The panel between them is in outlook.tests.
import test_tabs { BrowserTab, css }
import server/scenarios { becomes_true, kill, start }
import ../../share/setup { Setup }
import ../account { signed_in }
import ../brackets { entered, saving }
import ../locking { locking_now }
import ../main { play, send_and_wait }
import ../results { post_all, posting, posting_total }
import ../sample_pools { cup, five_players, four_guessers, guessing_cup, locked_cup, open_cup }
import ./reading { banner_on, column, enough, needs_on, screen_of }

// ## The table

test "the standings show each player's figures, after a restart too" with scenarios, test_tabs {
  play(() => {
    (_, id) = locked_cup(cup, five_players, "ACEG .. .")
    ann = signed_in("ann")
    kill()
    start([])
    tab = ann.open_tab("/pools/{id}")
    expect column(tab, ".name") == "ann, bo, di, cy, ed" and column(tab, ".me .name") == "ann"
    expect column(tab, ".place") == "1, 2, 2, 4, 5"
    expect column(tab, ".points") == "4, 3, 3, 2, 1"
    expect column(tab, "td.best-column") == "12, 11, 11, 8, 7"
    expect column(tab, ".team") == "Ants, Cats, Ants, Goats, Eels"
    expect column(tab, ".ways") == "3 of 8, 3 of 8, 0 of 8, 2 of 8, 1 of 8"
    expect tab.attribute(css("tr:has(.me) .bar > span"), "style")?.contains("38%") == true
    expect column(tab, ".badge")
      == "In the running, In the running, Eliminated, In the running, Can still tie"
  })
}

test "with other points and more players than fit a page, everyone is scored"
    with scenarios, test_tabs {
  set_time_limit(2m)
  play(() => {
    (admin, id) = open_cup(Setup { ..cup, scoring: :steep })
    for number in 0..25 { _ = entered("fan{number}", id, "ACEG AE A") }
    admin.send(saving(admin, id, "BDFH DH H"))
    admin.send(locking_now(admin, id))
    tab = admin.open_tab("/pools/{id}")
    expect needs_on(tab) == ["Ants must not win the Final"]
    expect tab.is_visible("That isn't enough by itself, since other games matter too.")

    post_all(admin, id, "ACEH AH A")
    expect becomes_true(5s, () => tab.texts(css(".points")) == List.filled(25, Text("15")))
    tab.click("Next page")
    expect column(tab, ".place") == "26" and column(tab, ".points") == "4"

    tab.click("See your bracket in full")
    expect tab.texts(css(".outlook dd")) == ["26 of 26", "4"]
    expect tab.texts(css(".board h3 small")) == ["1 point", "3 points", "9 points"]
    post_all(admin, id, "ACEH AH .")
    tab.visit("/pools/{id}/what-if")
    expect tab.texts(css(".points")) == List.filled(25, Text("6"))
    tab.click("fan0's bracket")
    expect tab.texts(css(".ways-table td")) == ["Ants", "Tie with 24 others"]
  })
}

const two_guessers: [Str] = ["Ann: ACEG AE A, 40", "Bo: ACEG AE A, 50"]

// The headings that can be seen. Each row has to have a cell under each, and no others.
fn headings(tab: BrowserTab) -> List<Text> {
  shown = tab.texts(css(".standings th"))
  expect tab.texts(css(".standings tr:has(.me) td")).size == shown.size
  shown
}

// This needs a layout, so it only runs with `stet test --browser`.
test "the columns about games to come are hidden after the final, though the total isn't in"
    with scenarios, test_tabs {
  test_tabs.browser_only()
  play(() => {
    (admin, id) = locked_cup(guessing_cup, two_guessers, "ACEG AE .")
    tab = screen_of("Ann", id)
    tab.resize(1280, 800)
    expect headings(tab) == [
      "Place",
      "Player",
      "Points",
      "Best possible",
      "Picked to win",
      "Ways to finish first",
      "Guess",
      "Outlook",
    ]

    send_and_wait(admin, posting(admin, id, 6, 0))
    expect headings(tab) == ["Place", "Player", "Points", "Picked to win", "Guess", "Outlook"]
  })
}

// This needs a layout too.
test "a narrower window has fewer columns" with scenarios, test_tabs {
  test_tabs.browser_only()
  play(() => {
    (_, id) = locked_cup(guessing_cup, two_guessers, "ACEG AE .")
    tab = screen_of("Ann", id)
    tab.resize(900, 800)
    expect headings(tab)
      == ["Place", "Player", "Points", "Best possible", "Ways to finish first", "Guess", "Outlook"]
    tab.resize(390, 800)
    expect headings(tab) == ["Place", "Player", "Points", "Guess", "Outlook"]
  })
}

// This needs a layout, so it only runs with `stet test --browser`.
test "the standings have room for each guess on a phone" with scenarios, test_tabs {
  test_tabs.browser_only()
  play(() => {
    (_, id) = locked_cup(
      guessing_cup,
      ["{"W".repeat(40)}: ACEG AE A, 999", "Bo: ACEG AE A, 999"],
      "ACEG AE .",
    )
    tab = screen_of("Bo", id)
    tab.resize(each(360, 390), 800)
    expect tab.texts(css(".guess")) == ["999", "999"]
    expect tab.bounding_box(css(".standings table")).width
      <= tab.bounding_box(css(".standings")).width
    expect not tab.overflows_horizontally(css("html"))
  })
}

// ## Corrections

// With Dogs in place of Cats, Ann and Bo lose a point and the rest gain one. Di is then always one
// ahead of Ann, and Bo has lost his champion. Ed wins if Eels beat Dogs in the final.
test "a correction rescores everyone, and can bring back an eliminated player"
    with scenarios, test_tabs {
  play(() => {
    (admin, id) = locked_cup(cup, five_players, "ACEG .. .")
    tab = screen_of("ann", id)
    admin.send(posting(admin, id, 1, 3))
    expect becomes_true(5s, () => column(tab, ".name") == "di, cy, ann, ed, bo")
    expect column(tab, ".points") == "4, 3, 3, 2, 2"
    expect column(tab, ".badge")
      == "In the running, In the running, Eliminated, In the running, Eliminated"
  })
}

test "a pool waits for its total, and each correction of that places everyone again"
    with scenarios, test_tabs {
  play(() => {
    (admin, id) = locked_cup(guessing_cup, four_guessers, "ACEG AE A")
    (bo, di) = (screen_of("Bo", id), screen_of("Di", id))
    expect bo.is_visible("Waiting for the total") and not bo.is_visible("Finished")
    expect banner_on(bo) == "" and di.is_visible("You are eliminated")
    expect di.is_visible("Whatever the total, someone else finishes with more points.")
    expect needs_on(bo) == ["The final's total must be from 45 to 55"] and bo.is_visible(enough)
    expect needs_on(screen_of("Ann", id)) == ["The final's total must be at most 45"]
    expect needs_on(screen_of("Cy", id)) == ["The final's total must be at least 56"]

    send_and_wait(admin, posting_total(admin, id, 44))
    expect banner_on(bo) == "Ann wins the pool with 12 points, on the tiebreaker"
    expect column(bo, ".name") == "Ann, Bo, Cy, Di" and column(bo, ".place") == "1, 2, 3, 4"
    expect bo.is_visible("You lost on the tiebreaker")
      and di.is_visible("You finished 4 points behind")

    send_and_wait(admin, posting_total(admin, id, 45))
    expect banner_on(bo) == "Ann and Bo share the win with 12 points, on the tiebreaker"
    expect column(bo, ".name") == "Ann, Bo, Cy, Di" and column(bo, ".place") == "1, 1, 3, 4"

    send_and_wait(admin, posting_total(admin, id, 56))
    expect column(bo, ".name") == "Cy, Bo, Ann, Di" and column(bo, ".place") == "1, 2, 3, 4"
  })
}

test "a total settles the lower places too, until a correction takes it back"
    with scenarios, test_tabs {
  play(() => {
    (admin, id) = locked_cup(guessing_cup, four_guessers, "ACEG AE A")
    send_and_wait(admin, posting_total(admin, id, 56))
    tab = screen_of("Ann", id)
    admin.send(posting(admin, id, 6, 4))
    expect becomes_true(5s, () => banner_on(tab) == "Di wins the pool with 12 points")
    expect column(tab, ".name") == "Di, Cy, Bo, Ann" and column(tab, ".place") == "1, 2, 3, 4"

    admin.send(posting(admin, id, 2, 5))
    expect becomes_true(5s, () => column(tab, ".place") == "1, 1, 1, 1")
    expect column(tab, ".points") == "5, 5, 5, 5"
  })
}

// ## The winner's banner

test "players who finish level share the win" with scenarios, test_tabs {
  play(() => {
    (_, id) = locked_cup(cup, five_players, "ACEG CE E")
    tab = screen_of("ann", id)
    expect column(tab, ".points") == "7, 7, 6, 5, 2"
    expect column(tab, ".badge") == "Joint winner, Joint winner, Eliminated, Eliminated, Eliminated"
    expect tab.is_visible("bo and ed share the win with 7 points")
    expect tab.is_visible("You finished 1 point behind")
  })
}

test "nobody is announced while the total could still part the leaders" with scenarios, test_tabs {
  play(() => {
    (admin, id) = locked_cup(guessing_cup, two_guessers, "ACEG AE .")
    tab = screen_of("Ann", id)
    send_and_wait(admin, posting(admin, id, 6, 0))
    expect column(tab, ".points") == "12, 12"
    expect column(tab, ".badge") == "In the running, In the running" and banner_on(tab) == ""
  })
}

test "players with the same bracket and guess are announced without a total"
    with scenarios, test_tabs {
  play(() => {
    (admin, id) = locked_cup(guessing_cup, ["Ann: ACEG AE A, 40", "Bo: ACEG AE A, 40"])
    tab = screen_of("Ann", id)
    expect column(tab, ".badge") == "Clinched a share, Clinched a share" and banner_on(tab) == ""
    post_all(admin, id, "ACEG AE A")
    expect becomes_true(5s, () => banner_on(tab) == "Ann and Bo share the win with 12 points")
    expect column(tab, ".badge") == "Joint winner, Joint winner"
    expect tab.is_visible("Waiting for the total")
  })
}

test "a win isn't put down to the tiebreaker if that parted nobody" with scenarios, test_tabs {
  play(() => {
    (admin, id) = locked_cup(guessing_cup, two_guessers, "ACEG AE A")
    send_and_wait(admin, posting_total(admin, id, 45))
    expect banner_on(screen_of("Ann", id)) == "Ann and Bo share the win with 12 points"
  })
}
