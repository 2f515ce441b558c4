import calls
import test_tabs { BrowserTab, css }
import server/scenarios { becomes_true, kill, start }
import ./account { signed_in }
import ./brackets { entered, saving }
import ./locking { locking_now }
import ./main { play, send_and_wait }
import ./results { post_all, posting, posting_total }
import ./sample_pools { cup, five_players, four_guessers, guessing_cup, locked_cup, open_cup }
import ./screens/reading { banner_on, column, screen_of }

test "nobody's bracket is revealed before the lock, and everyone's is after" with scenarios {
  play(() => {
    (admin, id) = open_cup()
    ann = entered("ann", id, "ACEG AE A")
    expect admin.send(Server.pools.players(id)).is_empty()
      and ann.send(Server.pools.players(id)).is_empty()
    admin.send(locking_now(admin, id))
    expect admin.send(Server.pools.players(id)).map(it => it.picks) == [bracket.picks("ACEG AE A")]
  })
}

test "a locked pool lists each entrant once, with their latest picks for that pool" with scenarios {
  play(() => {
    ((admin, id), (_, other_id)) = (open_cup(), open_cup())
    (ann, bo) = (entered("ann", id, "ACEG AE A"), entered("bo", id, "BDFH DH H"))
    _ = entered("cy", other_id, "ACEG CG C")
    ann.send(saving(ann, id, "ACEG AE E"))
    bo.send(saving(bo, other_id, "BDFH BF B"))
    admin.send(locking_now(admin, id))
    listed = bo.send(Server.pools.players(id)).sorted_by(it => it.name[..])
    expect listed.map(it => "{it.name} {it.is_me}") == ["ann false", "bo true"]
    expect listed.map(it => it.picks) == [bracket.picks("ACEG AE E"), bracket.picks("BDFH DH H")]
    expect ann.send(Server.pools.players(other_id)).is_empty()
  })
}

test "the standings show each player's figures, after a restart too" with scenarios, test_tabs {
  play(() => {
    (_, id) = locked_cup(cup, five_players, "ACEG .. .")
    ann = signed_in("ann")
    kill()
    start([])
    tab = ann.open_tab("/pools/{id}")
    expect column(tab, ".name") == "ann, bo, di, cy, ed" and column(tab, ".me .name") == "ann"
    expect column(tab, ".place") == "1, 2, 2, 4, 5"
    expect column(tab, ".points") == "4, 3, 3, 2, 1"
    expect column(tab, "td:nth-child(4)") == "12, 11, 11, 8, 7"
    expect column(tab, ".team") == "Ants, Cats, Ants, Goats, Eels"
    expect column(tab, ".ways") == "3 of 8, 3 of 8, 0 of 8, 2 of 8, 1 of 8"
    expect tab.attribute(css("tr:has(.me) .bar > span"), "style")?.contains("38%") == true
    expect column(tab, ".badge")
      == "In the running, In the running, Eliminated, In the running, Can still tie"
  })
}

// With Dogs in place of Cats, Ann and Bo lose a point and the rest gain one. Di is then always one
// ahead of Ann, and Bo has lost his champion. Ed wins if Eels beat Dogs in the final.
test "a correction rescores everyone, and can bring back an eliminated player"
    with scenarios, test_tabs {
  play(() => {
    (admin, id) = locked_cup(cup, five_players, "ACEG .. .")
    tab = signed_in("ann").open_tab("/pools/{id}")
    admin.send(posting(admin, id, 1, 3))
    expect becomes_true(5s, () => column(tab, ".name") == "di, cy, ann, ed, bo")
    expect column(tab, ".points") == "4, 3, 3, 2, 2"
    expect column(tab, ".badge")
      == "In the running, In the running, Eliminated, In the running, Eliminated"
  })
}

test "players who finish level share the win" with scenarios, test_tabs {
  play(() => {
    (_, id) = locked_cup(cup, five_players, "ACEG CE E")
    tab = signed_in("ann").open_tab("/pools/{id}")
    expect column(tab, ".points") == "7, 7, 6, 5, 2"
    expect column(tab, ".badge") == "Joint winner, Joint winner, Eliminated, Eliminated, Eliminated"
    expect tab.is_visible("bo and ed share the win with 7 points")
    expect tab.is_visible("You finished 1 point behind")
  })
}

test "each player is told where they stand, and what they can't do without"
    with scenarios, test_tabs {
  play(() => {
    (admin, id) = locked_cup(cup, five_players, "ACEG .. .")
    ann = signed_in("ann").open_tab("/pools/{id}")
    expect ann.is_visible("You can still win")
      and ann.texts(css(".outlook dd")) == ["1 of 5", "4", "3 of 8"]
    expect ann.texts(css(".needs li"))
      == ["Ants must win Semifinal 1", "Goats must not win the Final"]
    expect ann.is_visible("That's enough for at least a share of first.")

    ed = signed_in("ed").open_tab("/pools/{id}")
    expect ed.is_visible("You can still tie for first") and not ed.is_visible("Place (tied)")
    expect ed.texts(css(".needs li"))
      == ["Cats must win Semifinal 1", "Eels must win Semifinal 2", "Eels must win the Final"]

    di = signed_in("di").open_tab("/pools/{id}")
    expect di.is_visible("You are eliminated") and di.count(css(".needs li")) == 0
    expect di.is_visible("Place (tied)")
      and di.texts(css(".outlook dd")) == ["2 of 5", "3", "0 of 8"]
    expect admin.open_tab("/pools/{id}")
      .is_visible("You didn't enter this pool, but you can follow along.")
  })
}

// Ann and Bo differ in two quarterfinals, and either of those brings Ann level.
test "a player needs nothing until a result leaves them just one way back"
    with scenarios, test_tabs {
  play(() => {
    (admin, id) = locked_cup(cup, ["ann: ADEH AE A", "bo: ACEG AE A"])
    tab = signed_in("ann").open_tab("/pools/{id}")
    expect tab.is_visible("You can still win")
    expect tab.is_visible("Nothing yet. No single result can end this run.")

    admin.send(posting(admin, id, 1, 2))
    expect becomes_true(5s, () => tab.is_visible("You can still tie for first"))
    expect tab.texts(css(".needs li")) == ["Hawks must win Quarterfinal 4"]
    expect not tab.is_visible("Nothing yet. No single result can end this run.")
  })
}

test "a player who can't be passed is told so before the final" with scenarios, test_tabs {
  play(() => {
    (admin, id) = locked_cup(cup, five_players, "ACEG AE .")
    ann = signed_in("ann").open_tab("/pools/{id}")
    expect ann.is_visible("You have won") and column(ann, "tr:has(.me) .badge") == "Clinched"
    post_all(admin, id, "ACEG CE .")
    bo = signed_in("bo").open_tab("/pools/{id}")
    expect bo.is_visible("You have a share of first place")
    expect column(bo, "tr:has(.me) .badge") == "Clinched a share"
  })
}

test "a pool that nobody entered still has standings, to its end" with scenarios, test_tabs {
  play(() => {
    (admin, id) = open_cup(Setup { ..cup, deadline: Clock.now() + 1m })
    tab = admin.open_tab("/pools/{id}")
    expect becomes_true(2m, () => tab.is_visible("Nobody entered this pool."))
    post_all(admin, id, "ACEG AE A")
    tab.click("What if?")
    expect tab.is_visible("Finished") and tab.is_visible("Nobody entered this pool.")
    expect tab.texts(css(".board-bar p")) == ["There's nobody to win."]
  })
}

// The players all have the same bracket, so each of them finishes first.
test "each screen that speaks of winners fits their number" with scenarios, test_tabs {
  set_time_limit(2m)
  (count, at_start, at_end, banner) = each(
    (0, "There's nobody to win.", "There's nobody to win.", ""),
    (1, "p0 would win.", "p0 would win.", "p0 wins the pool with 12 points"),
    (
      2,
      "p0 and p1 could still finish first.",
      "p0 and p1 would share the win.",
      "p0 and p1 share the win with 12 points",
    ),
    (
      4,
      "4 players could still finish first.",
      "4 players would share the win.",
      "p0, p1, p2, and p3 share the win with 12 points",
    ),
  )
  play(() => {
    (admin, id) = open_cup(Setup { ..cup, deadline: Clock.now() + 1m })
    for number in 0..count { _ = entered("p{number}", id, "ACEG AE A") }
    tab = admin.open_tab("/pools/{id}/what-if")
    expect becomes_true(2m, () => tab.is_visible("Locked"))
    expect tab.texts(css(".board-bar p")) == [at_start]

    post_all(admin, id, "ACEG AE A")
    expect becomes_true(5s, () => tab.is_visible("Finished"))
    expect tab.texts(css(".board-bar p")) == [at_end]
    tab.click("Standings")
    expect tab.texts(css(".winner-banner")).join("") == banner
    tab.click("Pools")
    expect tab.is_visible("See who won") == (count > 0)
  })
}

test "with other points and more players than fit a page, everyone is scored"
    with scenarios, test_tabs {
  set_time_limit(2m)
  play(() => {
    (admin, id) = open_cup(Setup { ..cup, scoring: :steep })
    for number in 0..25 { _ = entered("fan{number}", id, "ACEG AE A") }
    admin.send(saving(admin, id, "BDFH DH H"))
    admin.send(locking_now(admin, id))
    tab = admin.open_tab("/pools/{id}")
    expect tab.texts(css(".needs li")) == ["Ants must not win the Final"]
    expect tab.is_visible("That isn't enough by itself, since other games matter too.")

    post_all(admin, id, "ACEH AH A")
    expect becomes_true(5s, () => tab.texts(css(".points")) == List.filled(25, Text("15")))
    tab.click("Next page")
    expect column(tab, ".place") == "26" and column(tab, ".points") == "4"

    tab.click("See your bracket in full")
    expect tab.texts(css(".outlook dd")) == ["26 of 26", "4"]
    expect tab.texts(css(".board h3 small")) == ["1 point", "3 points", "9 points"]
    post_all(admin, id, "ACEH AH .")
    tab.visit("/pools/{id}/what-if")
    expect tab.texts(css(".points")) == List.filled(25, Text("6"))
    tab.click("fan0's bracket")
    expect tab.texts(css(".ways-table td")) == ["Ants", "Tie with 24 others"]
  })
}

// This needs a layout, so it only runs with `stet test --browser`.
test "the longest names don't widen any screen of a pool on a phone" with scenarios, test_tabs {
  test_tabs.browser_only()
  play(() => {
    teams = cup.teams.map(name => setup.TeamName(name.pad_end(30, fill: 'W')))
    (admin, id) = open_cup(Setup { ..cup, title: "W".repeat(60), teams })
    _ = admin.send(Server.account.rename(calls.Edit.of("Admin", "W".repeat(100))))
    admin.send(saving(admin, id, "ACEG AE A"))
    tab = admin.open_tab("/pools/{id}")
    tab.resize(390, 800)
    expect not tab.overflows_horizontally(css("html"))

    admin.send(locking_now(admin, id))
    post_all(admin, id, "AD.. .. .")
    player_id = admin.send(Server.pools.players(id))[0].id
    tab.visit("/pools/{id}{each("", "/what-if", "/results", "/players/{player_id}")}")
    expect not tab.overflows_horizontally(css("html"))
  })
}

// ## With the tiebreaker

fn needs_on(tab: BrowserTab) -> List<Text> { tab.texts(css(".needs li")) }

const enough = "That's enough for at least a share of first."

test "players with the same bracket are each told the totals that they need"
    with scenarios, test_tabs {
  play(() => {
    (_, id) = locked_cup(guessing_cup, four_guessers, "ACEG AE .")
    for (name, range) in [("Ann", "at most 45"), ("Bo", "from 45 to 55"), ("Cy", "at least 56")] {
      tab = screen_of(name, id)
      expect needs_on(tab) == ["Ants must win the Final", "The final's total must be {range}"]
      expect tab.is_visible("You can still win") and tab.is_visible(enough)
    }

    di = screen_of("Di", id)
    expect needs_on(di) == ["Eels must win the Final"]
    expect di.is_visible("You can still win") and di.is_visible(enough)
    expect column(di, ".name") == "Ann, Bo, Cy, Di" and column(di, ".guess") == "40, 50, 61, 44"
    expect column(di, ".place") == "1, 1, 1, 1" and column(di, ".points") == "8, 8, 8, 8"
    expect column(di, ".ways") == "1 of 2, 1 of 2, 1 of 2, 1 of 2"
  })
}

test "a pool waits for its total, and each correction of that places everyone again"
    with scenarios, test_tabs {
  play(() => {
    (admin, id) = locked_cup(guessing_cup, four_guessers, "ACEG AE A")
    (bo, di) = (screen_of("Bo", id), screen_of("Di", id))
    expect bo.is_visible("Waiting for the total") and not bo.is_visible("Finished")
    expect banner_on(bo) == "" and di.is_visible("You are eliminated")
    expect di.is_visible("Whatever the total, someone else finishes with more points.")
    expect needs_on(bo) == ["The final's total must be from 45 to 55"] and bo.is_visible(enough)
    expect needs_on(screen_of("Ann", id)) == ["The final's total must be at most 45"]
    expect needs_on(screen_of("Cy", id)) == ["The final's total must be at least 56"]

    send_and_wait(admin, posting_total(admin, id, 44))
    expect banner_on(bo) == "Ann wins the pool with 12 points, on the tiebreaker"
    expect column(bo, ".name") == "Ann, Bo, Cy, Di" and column(bo, ".place") == "1, 2, 3, 4"
    expect bo.is_visible("You lost on the tiebreaker")
      and di.is_visible("You finished 4 points behind")

    send_and_wait(admin, posting_total(admin, id, 45))
    expect banner_on(bo) == "Ann and Bo share the win with 12 points, on the tiebreaker"
    expect column(bo, ".name") == "Ann, Bo, Cy, Di" and column(bo, ".place") == "1, 1, 3, 4"

    send_and_wait(admin, posting_total(admin, id, 56))
    expect column(bo, ".name") == "Cy, Bo, Ann, Di" and column(bo, ".place") == "1, 2, 3, 4"
  })
}

test "a total settles the lower places too, until a correction takes it back"
    with scenarios, test_tabs {
  play(() => {
    (admin, id) = locked_cup(guessing_cup, four_guessers, "ACEG AE A")
    send_and_wait(admin, posting_total(admin, id, 56))
    tab = screen_of("Ann", id)
    admin.send(posting(admin, id, 6, 4))
    expect becomes_true(5s, () => banner_on(tab) == "Di wins the pool with 12 points")
    expect column(tab, ".name") == "Di, Cy, Bo, Ann" and column(tab, ".place") == "1, 2, 3, 4"

    admin.send(posting(admin, id, 2, 5))
    expect becomes_true(5s, () => column(tab, ".place") == "1, 1, 1, 1")
    expect column(tab, ".points") == "5, 5, 5, 5"
  })
}

test "other games aren't blamed where only the total is in doubt" with scenarios, test_tabs {
  play(() => {
    (_, id) = locked_cup(guessing_cup, four_guessers, "ACFG A. .")
    (ann, di) = (screen_of("Ann", id), screen_of("Di", id))
    expect ann.texts(css(".outlook dd")) == ["1 of 4", "5", "4 of 4"]
    expect ann.is_visible("You can still win")
    expect needs_on(ann) == ["The final's total must be at most 45"]
    expect ann.texts(css(".advice p"))
      == ["That isn't enough by itself, since the total may have to be in a narrower range."]

    expect di.texts(css(".outlook dd")) == ["1 of 4", "5", "2 of 4"] and di.is_visible(enough)
    expect needs_on(di)
      == ["Ants must not win the Final", "The final's total must be from 42 to 47"]
  })
}

test "players with the same bracket and guess are announced without a total"
    with scenarios, test_tabs {
  play(() => {
    (admin, id) = locked_cup(guessing_cup, ["Ann: ACEG AE A, 40", "Bo: ACEG AE A, 40"])
    tab = screen_of("Ann", id)
    expect column(tab, ".badge") == "Clinched a share, Clinched a share" and banner_on(tab) == ""
    post_all(admin, id, "ACEG AE A")
    expect becomes_true(5s, () => banner_on(tab) == "Ann and Bo share the win with 12 points")
    expect column(tab, ".badge") == "Joint winner, Joint winner"
    expect tab.is_visible("Waiting for the total")
  })
}

test "a win isn't put down to the tiebreaker if that parted nobody" with scenarios, test_tabs {
  play(() => {
    (admin, id) = locked_cup(guessing_cup, ["Ann: ACEG AE A, 40", "Bo: ACEG AE A, 50"], "ACEG AE A")
    send_and_wait(admin, posting_total(admin, id, 45))
    expect banner_on(screen_of("Ann", id)) == "Ann and Bo share the win with 12 points"
  })
}

test "a player between two adjacent guesses needs the exact total" with scenarios, test_tabs {
  play(() => {
    (_, id) =
      locked_cup(guessing_cup, ["Ann: ACEG AE A, 40", "Bo: ACEG AE A, 41", "Cy: ACEG AE A, 42"])
    for (name, range) in [("Ann", "at most 40"), ("Bo", "exactly 41"), ("Cy", "at least 42")] {
      tab = screen_of(name, id)
      expect tab.texts(css(".outlook dd")) == ["1 of 3", "0", "128 of 128"]
      expect tab.is_visible("You can still win") and tab.is_visible(enough)
      expect needs_on(tab) == ["The final's total must be {range}"]
    }
  })
}

test "a total outlasts an earlier game's result, and counts until it's taken back"
    with scenarios, test_tabs {
  play(() => {
    (admin, id) = locked_cup(guessing_cup, ["Ann: ACEG AE A, 40", "Bo: ADEH AE A, 50"], "ACEH AE A")
    (ann, bo) = (screen_of("Ann", id), screen_of("Bo", id))
    send_and_wait(admin, posting_total(admin, id, 50))
    expect banner_on(ann) == "Bo wins the pool with 11 points, on the tiebreaker"

    send_and_wait(admin, posting(admin, id, 1, none))
    expect ann.is_visible("You are eliminated") and ann.has_text(css(".advice"), "a nearer guess")
    expect bo.is_visible("You have won") and banner_on(bo) == ""
    expect bo.has_text(css(".advice"), "nobody else can finish first")

    send_and_wait(admin, posting_total(admin, id, none))
    expect ann.is_visible("You can still win")
    expect needs_on(ann) == ["Cats must win Quarterfinal 2", "The final's total must be at most 45"]
    expect bo.is_visible("You can still win")
      and bo.texts(css(".outlook dd")) == ["1 of 2", "11", "2 of 2"]
    expect bo.texts(css(".advice p")) == [
      "Nothing yet. No single result can end this run.",
      "Some of the ways to finish first need certain totals, though.",
    ]
  })
}

test "a pool without the tiebreaker finishes with no word of guesses or totals"
    with scenarios, test_tabs {
  play(() => {
    (_, id) = locked_cup(cup, ["Ann: ACEG AE A", "Bo: ACEG AE A"], "ACEG AE A")
    tab = screen_of("Ann", id)
    expect tab.is_visible("Finished")
      and banner_on(tab) == "Ann and Bo share the win with 12 points"
    for link in ["Bo's bracket", "What if?", "Standings"] {
      tab.click(link)
      words = tab.screen().lower_ascii()
      expect not words.contains("guess") and not words.contains("total")
    }
  })
}

// This needs a layout, so it only runs with `stet test --browser`.
test "the standings have room for each guess on a phone" with scenarios, test_tabs {
  test_tabs.browser_only()
  play(() => {
    (_, id) = locked_cup(
      guessing_cup,
      ["{"W".repeat(40)}: ACEG AE A, 999", "Bo: ACEG AE A, 999"],
      "ACEG AE .",
    )
    tab = screen_of("Bo", id)
    tab.resize(each(360, 390), 800)
    expect tab.texts(css(".guess")) == ["999", "999"]
    expect tab.bounding_box(css(".standings table")).width
      <= tab.bounding_box(css(".standings")).width
    expect not tab.overflows_horizontally(css("html"))
  })
}
