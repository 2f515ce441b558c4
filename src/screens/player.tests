// One player's screen, with their marks, whom to root for and every way to finish first.
import test_tabs { css }
import server/scenarios
import ../brackets { saving }
import ../main { play }
import ../people { invited }
import ../results { posting }
import ../sample_pools { cup, five_players, four_guessers, guessing_cup, locked_cup, open_cup }
import ./reading { screen_of, shown_winners }

test "going straight to a player's address shows nothing before the lock"
    with scenarios, test_tabs {
  play(() => {
    ((admin, id), (ann, ann_id)) = (open_cup(), invited("ann"))
    ann.send(saving(ann, id, "ACEG AE A"))
    for screen in ["players/{ann_id}", Text("what-if")] {
      tab = admin.open_tab("/pools/{id}/{screen}")
      expect tab.is_visible("Brackets are sealed until the lock.") and shown_winners(tab) == ""
    }
  })
}

test "anyone can open a bracket, and see its marks and its ways to win" with scenarios, test_tabs {
  play(() => {
    (_, id) = locked_cup(cup, five_players, "ACEG .. .")
    tab = screen_of("ann", id)
    tab.click("bo's bracket")
    expect tab.is_visible("bo can still win")
      and shown_winners(tab) == "Ants Cats Eels Hawks Cats Eels Cats"
    expect tab.texts(css(".next-games .team")) == ["Ants", "Cats", "Eels", "Goats"]
    expect tab.texts(css(".next-games .ways")) == ["0 of 4", "3 of 4", "2 of 4", "1 of 4"]
    expect tab.texts(css(".favored .team")) == ["Cats", "Eels"]
    expect tab.texts(css(".ways-table th")) == ["Semifinal 1", "Semifinal 2", "Final", "Finish"]
    expect tab.texts(css(".ways-table td")).chunks(4).map(cells => cells.join(" ")) == [
      "Cats Eels Cats Outright win",
      "Cats Goats Cats Outright win",
      "Cats Eels Eels Tie with ed",
    ]

    tab.click("Standings")
    tab.click("ed's bracket")
    expect tab.texts(css(".mark"))
      == ["Ants won", "Cats won", "+1", "Goats won", "Already out", "To play", "To play"]
  })
}

test "neither team is favored in a game that makes no difference" with scenarios, test_tabs {
  play(() => {
    (_, id) = locked_cup(cup, five_players, "ACEG .. .")
    tab = screen_of("ann", id)
    tab.click("cy's bracket")
    expect tab.texts(css(".next-games .ways")) == ["1 of 4", "1 of 4", "0 of 4", "2 of 4"]
    expect tab.texts(css(".favored .team")) == ["Goats"]
  })
}

test "each way to finish first has its own totals, and any tie at their ends"
    with scenarios, test_tabs {
  play(() => {
    (_, id) = locked_cup(guessing_cup, four_guessers, "ACFG A. .")
    tab = screen_of("Ann", id)
    tab.click("Ann's bracket")
    expect tab.is_visible("Guess at the final's total: 40")
    expect tab.texts(css(".ways-table th")) == ["Semifinal 2", "Final", "Final's total", "Finish"]
    expect tab.texts(css(".ways-table td")).chunks(4).map(cells => cells.join(" | ")) == [
      "Foxes | Ants | at most 45 | Outright win; at 45, tie with Bo",
      "Goats | Ants | at most 45 | Outright win; at 45, tie with Bo",
      "Foxes | Foxes | at most 42 | Outright win; at 42, tie with Di",
      "Goats | Goats | at most 42 | Outright win; at 42, tie with Di",
    ]

    tab.click("Standings")
    tab.click("Bo's bracket")
    expect tab.texts(css(".ways-table td"))[..4]
      == ["Foxes", "Ants", "from 45 to 55", "Outright win; at 45, tie with Ann"]
  })
}

test "a way that's won on points needs no total" with scenarios, test_tabs {
  play(() => {
    (admin, id) = locked_cup(
      guessing_cup,
      ["Ann: ACEG AE A, 40", "Bo: ADEH AE A, 50", "Cy: ADEH AE A, 50"],
      "ACEH AE A",
    )
    admin.send(posting(admin, id, 1, none))
    tab = screen_of("Ann", id)
    tab.click("Bo's bracket")
    expect tab.texts(css(".ways-table td")).chunks(3).map(cells => cells.join(" | ")) == [
      "Cats | at least 45 | Tie with Cy; at 45, tie with Cy and Ann",
      "Dogs | any | Tie with Cy",
    ]
  })
}
