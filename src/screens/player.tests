// One player's screen, with their marks, whom to root for and every way to finish first.
import test_tabs { BrowserTab, css }
import server/scenarios { TestClient }
import ../../share/setup { Setup }
import ../brackets { saving }
import ../main { play }
import ../people { id_of, invited }
import ../results { posting }
import ../sample_pools { cup, five_players, four_guessers, guessing_cup, locked_cup, open_cup }
import ./reading { banner_on, screen_of, shown_winners }

// Opens an entrant's screen for someone else.
fn player_screen(viewer: TestClient, id: Str, name: Str) -> BrowserTab {
  tab = viewer.open_tab("/pools/{id}")
  tab.click("{name}'s bracket")
  tab
}

// The rows of "Every way to finish first".
fn ways_on(tab: BrowserTab) -> List<Text> {
  cells = tab.texts(css(".ways-table td"))
  cells.chunks(tab.count(css(".ways-table th"))).map(row => row.join(" | "))
}

test "going straight to a player's address shows nothing before the lock"
    with scenarios, test_tabs {
  play(() => {
    ((admin, id), (ann, ann_id)) = (open_cup(), invited("ann"))
    ann.send(saving(ann, id, "ACEG AE A"))
    for screen in ["players/{ann_id}", Text("what-if")] {
      tab = admin.open_tab("/pools/{id}/{screen}")
      expect tab.is_visible("Brackets are sealed until the lock.") and shown_winners(tab) == ""
    }
  })
}

test "anyone can open a bracket, and see its marks and its ways to win" with scenarios, test_tabs {
  play(() => {
    (_, id) = locked_cup(cup, five_players, "ACEG .. .")
    tab = screen_of("ann", id)
    tab.click("bo's bracket")
    expect tab.is_visible("bo can still win")
      and shown_winners(tab) == "Ants Cats Eels Hawks Cats Eels Cats"
    expect tab.texts(css(".next-games .team")) == ["Ants", "Cats", "Eels", "Goats"]
    expect tab.texts(css(".next-games .ways")) == ["0 of 4", "3 of 4", "2 of 4", "1 of 4"]
    expect tab.texts(css(".favored .team")) == ["Cats", "Eels"]
    expect tab.texts(css(".ways-table th")) == ["Semifinal 1", "Semifinal 2", "Final", "Finish"]
    expect ways_on(tab) == [
      "Cats | Eels | Cats | Outright win",
      "Cats | Goats | Cats | Outright win",
      "Cats | Eels | Eels | Tie with ed",
    ]

    tab.click("Standings")
    tab.click("ed's bracket")
    expect tab.texts(css(".mark"))
      == ["Ants won", "Cats won", "+1", "Goats won", "Already out", "To play", "To play"]
  })
}

test "after the last game, a bracket is marked by its pool's own points" with scenarios, test_tabs {
  play(() => {
    close_race = Setup { ..cup, scoring: :close }
    (admin, id) = locked_cup(close_race, ["Ann: ACEG AE E", "Bo: ADFH AH A"], "ACEG AE A")
    expect banner_on(admin.open_tab("/pools/{id}")) == "Ann wins the pool with 14 points"
    tab = player_screen(admin, id, "Bo")
    expect tab.is_visible("Bo finished 5 points behind")
      and tab.is_visible("Every game has been played.")
    expect tab.texts(css(".mark"))
      == ["+2", "Cats won", "Eels won", "Goats won", "+3", "Eels won", "+4"]
  })
}

test "a player who has won or is eliminated has nobody to root for, and no list of ways"
    with scenarios, test_tabs {
  play(() => {
    (admin, id) = locked_cup(cup, ["Ann: ACEG AE A", "Bo: ADEG AE A"], ".C.. .. .")
    for (name, headline, reason) in [
      ("Ann", "Ann has won", "nobody can catch up"),
      ("Bo", "Bo is eliminated", "someone else finishes with more points"),
    ] {
      tab = player_screen(admin, id, name)
      expect tab.is_visible(headline)
        and tab.is_visible("However the remaining games go, {reason}.")
      expect not tab.is_visible("Who to root for")
        and not tab.is_visible("Every way to finish first")
    }

    own_screen = admin.open_tab("/pools/{id}/players/{id_of(admin, "admin")}")
    expect own_screen.is_visible("That person didn't enter this pool.")
  })
}

test "neither team is favored in a game that makes no difference" with scenarios, test_tabs {
  play(() => {
    (_, id) = locked_cup(cup, five_players, "ACEG .. .")
    tab = screen_of("ann", id)
    tab.click("cy's bracket")
    expect tab.texts(css(".next-games .ways")) == ["1 of 4", "1 of 4", "0 of 4", "2 of 4"]
    expect tab.texts(css(".favored .team")) == ["Goats"]
  })
}

test "a tie names up to two others, and counts any more" with scenarios, test_tabs {
  entries: [Str] = ["Ann: ACEG AE A", "Bo: ACEG AE A", "Cy: ACEG AE A", "Di: ACEG AE A"]
  (count, tie) = each((3, "Tie with Bo and Cy"), (4, "Tie with 3 others"))
  play(() => {
    (admin, id) = locked_cup(cup, entries[..count], "ACEG AE .")
    tab = player_screen(admin, id, "Ann")
    expect tab.is_visible("Ann has a share of first place")
    expect tab.is_visible(
      "However the remaining games go, nobody finishes higher, though there could be a tie."
    )
    expect ways_on(tab) == ["Ants | {tie}", "Eels | {tie}"]
  })
}

test "each way to finish first has its own totals, and any tie at their ends"
    with scenarios, test_tabs {
  play(() => {
    (_, id) = locked_cup(guessing_cup, four_guessers, "ACFG A. .")
    tab = screen_of("Ann", id)
    tab.click("Ann's bracket")
    expect tab.is_visible("Guess at the final's total: 40")
    expect tab.texts(css(".ways-table th")) == ["Semifinal 2", "Final", "Final's total", "Finish"]
    expect ways_on(tab) == [
      "Foxes | Ants | at most 45 | Outright win; at 45, tie with Bo",
      "Goats | Ants | at most 45 | Outright win; at 45, tie with Bo",
      "Foxes | Foxes | at most 42 | Outright win; at 42, tie with Di",
      "Goats | Goats | at most 42 | Outright win; at 42, tie with Di",
    ]

    tab.click("Standings")
    tab.click("Bo's bracket")
    expect tab.texts(css(".ways-table td"))[..4]
      == ["Foxes", "Ants", "from 45 to 55", "Outright win; at 45, tie with Ann"]
  })
}

test "a way that's won on points needs no total" with scenarios, test_tabs {
  play(() => {
    (admin, id) = locked_cup(
      guessing_cup,
      ["Ann: ACEG AE A, 40", "Bo: ADEH AE A, 50", "Cy: ADEH AE A, 50"],
      "ACEH AE A",
    )
    admin.send(posting(admin, id, 1, none))
    tab = screen_of("Ann", id)
    tab.click("Bo's bracket")
    expect ways_on(tab) == [
      "Cats | at least 45 | Tie with Cy; at 45, tie with Cy and Ann",
      "Dogs | any | Tie with Cy",
    ]
  })
}
