// The panel that tells a player where they stand, and what has to happen for them to win.
import test_tabs { css }
import server/scenarios { becomes_true }
import ../main { play, send_and_wait }
import ../results { post_all, posting, posting_total }
import ../sample_pools { cup, five_players, four_guessers, guessing_cup, locked_cup }
import ./reading { banner_on, column, enough, needs_on, screen_of }

test "each player is told where they stand, and what they can't do without"
    with scenarios, test_tabs {
  play(() => {
    (admin, id) = locked_cup(cup, five_players, "ACEG .. .")
    ann = screen_of("ann", id)
    expect ann.is_visible("You can still win")
      and ann.texts(css(".outlook dd")) == ["1 of 5", "4", "3 of 8"]
    expect needs_on(ann) == ["Ants must win Semifinal 1", "Goats must not win the Final"]
    expect ann.is_visible(enough)

    ed = screen_of("ed", id)
    expect ed.is_visible("You can still tie for first") and not ed.is_visible("Place (tied)")
    expect needs_on(ed)
      == ["Cats must win Semifinal 1", "Eels must win Semifinal 2", "Eels must win the Final"]

    di = screen_of("di", id)
    expect di.is_visible("You are eliminated") and di.count(css(".needs li")) == 0
    expect di.is_visible("Place (tied)")
      and di.texts(css(".outlook dd")) == ["2 of 5", "3", "0 of 8"]
    expect admin.open_tab("/pools/{id}")
      .is_visible("You didn't enter this pool, but you can follow along.")
  })
}

test "a player who can't be passed is told so before the final" with scenarios, test_tabs {
  play(() => {
    (admin, id) = locked_cup(cup, five_players, "ACEG AE .")
    ann = screen_of("ann", id)
    expect ann.is_visible("You have won") and column(ann, "tr:has(.me) .badge") == "Clinched"
    post_all(admin, id, "ACEG CE .")
    bo = screen_of("bo", id)
    expect bo.is_visible("You have a share of first place")
    expect column(bo, "tr:has(.me) .badge") == "Clinched a share"
  })
}

// Ann and Bo differ in two quarterfinals, and either of those brings Ann level.
test "a player needs nothing until a result leaves them just one way back"
    with scenarios, test_tabs {
  play(() => {
    (admin, id) = locked_cup(cup, ["ann: ADEH AE A", "bo: ACEG AE A"])
    tab = screen_of("ann", id)
    expect tab.is_visible("You can still win")
    expect tab.is_visible("Nothing yet. No single result can end this run.")

    admin.send(posting(admin, id, 1, 2))
    expect becomes_true(5s, () => tab.is_visible("You can still tie for first"))
    expect needs_on(tab) == ["Hawks must win Quarterfinal 4"]
    expect not tab.is_visible("Nothing yet. No single result can end this run.")
  })
}

test "two teams that must not win a game make one need" with scenarios, test_tabs {
  play(() => {
    (_, id) = locked_cup(cup, ["Ann: ACEG AE A", "Bo: ACEG AE E", "Cy: ACEG CE C"], "ACEG .. .")
    tab = screen_of("Bo", id)
    expect tab.texts(css(".outlook dd")) == ["1 of 3", "4", "3 of 8"]
    expect needs_on(tab) == ["Ants and Cats must not win the Final"]
    expect tab.is_visible("That isn't enough by itself, since other games matter too.")
  })
}

test "players with the same bracket are each told the totals that they need"
    with scenarios, test_tabs {
  play(() => {
    (_, id) = locked_cup(guessing_cup, four_guessers, "ACEG AE .")
    for (name, range) in [("Ann", "at most 45"), ("Bo", "from 45 to 55"), ("Cy", "at least 56")] {
      tab = screen_of(name, id)
      expect needs_on(tab) == ["Ants must win the Final", "The final's total must be {range}"]
      expect tab.is_visible("You can still win") and tab.is_visible(enough)
    }

    di = screen_of("Di", id)
    expect needs_on(di) == ["Eels must win the Final"]
    expect di.is_visible("You can still win") and di.is_visible(enough)
    expect column(di, ".name") == "Ann, Bo, Cy, Di" and column(di, ".guess") == "40, 50, 61, 44"
    expect column(di, ".place") == "1, 1, 1, 1" and column(di, ".points") == "8, 8, 8, 8"
    expect column(di, ".ways") == "1 of 2, 1 of 2, 1 of 2, 1 of 2"
  })
}

test "a player between two adjacent guesses needs the exact total" with scenarios, test_tabs {
  play(() => {
    (_, id) =
      locked_cup(guessing_cup, ["Ann: ACEG AE A, 40", "Bo: ACEG AE A, 41", "Cy: ACEG AE A, 42"])
    for (name, range) in [("Ann", "at most 40"), ("Bo", "exactly 41"), ("Cy", "at least 42")] {
      tab = screen_of(name, id)
      expect tab.texts(css(".outlook dd")) == ["1 of 3", "0", "128 of 128"]
      expect tab.is_visible("You can still win") and tab.is_visible(enough)
      expect needs_on(tab) == ["The final's total must be {range}"]
    }
  })
}

test "other games aren't blamed where only the total is in doubt" with scenarios, test_tabs {
  play(() => {
    (_, id) = locked_cup(guessing_cup, four_guessers, "ACFG A. .")
    (ann, di) = (screen_of("Ann", id), screen_of("Di", id))
    expect ann.texts(css(".outlook dd")) == ["1 of 4", "5", "4 of 4"]
    expect ann.is_visible("You can still win")
    expect needs_on(ann) == ["The final's total must be at most 45"]
    expect ann.texts(css(".advice p"))
      == ["That isn't enough by itself, since the total may have to be in a narrower range."]

    expect di.texts(css(".outlook dd")) == ["1 of 4", "5", "2 of 4"] and di.is_visible(enough)
    expect needs_on(di)
      == ["Ants must not win the Final", "The final's total must be from 42 to 47"]
  })
}

test "a total outlasts an earlier game's result, and counts until it's taken back"
    with scenarios, test_tabs {
  play(() => {
    (admin, id) = locked_cup(guessing_cup, ["Ann: ACEG AE A, 40", "Bo: ADEH AE A, 50"], "ACEH AE A")
    (ann, bo) = (screen_of("Ann", id), screen_of("Bo", id))
    send_and_wait(admin, posting_total(admin, id, 50))
    expect banner_on(ann) == "Bo wins the pool with 11 points, on the tiebreaker"

    send_and_wait(admin, posting(admin, id, 1, none))
    expect ann.is_visible("You are eliminated") and ann.has_text(css(".advice"), "a nearer guess")
    expect bo.is_visible("You have won") and banner_on(bo) == ""
    expect bo.has_text(css(".advice"), "nobody else can finish first")

    send_and_wait(admin, posting_total(admin, id, none))
    expect ann.is_visible("You can still win")
    expect needs_on(ann) == ["Cats must win Quarterfinal 2", "The final's total must be at most 45"]
    expect bo.is_visible("You can still win")
      and bo.texts(css(".outlook dd")) == ["1 of 2", "11", "2 of 2"]
    expect bo.texts(css(".advice p")) == [
      "Nothing yet. No single result can end this run.",
      "Some of the ways to finish first need certain totals, though.",
    ]
  })
}
