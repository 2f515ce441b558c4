// "What if?", where anyone tries out the remaining games and the total.
import test_tabs { css }
import server/scenarios { becomes_true }
import ../../share/bracket
import ../account { signed_in }
import ../main { play, send_and_wait }
import ../pools
import ../results { posting, posting_total }
import ../sample_pools { cup, five_players, four_guessers, guessing_cup, locked_cup }
import ./reading { column, screen_of, shown_winners }

test "a player tries out results, which saves nothing and gives way to a real one"
    with scenarios, test_tabs {
  play(() => {
    (admin, id) = locked_cup(cup, five_players, "ACEG .. .")
    ann = signed_in("ann")
    tab = ann.open_tab("/pools/{id}")
    tab.click("What if?")
    expect tab.is_disabled("Bees in Quarterfinal 1")
      and tab.is_visible("4 players could still finish first.")
    tab.click("Goats in Semifinal 2")
    tab.click("Goats in Final")
    expect tab.is_visible("cy would win.")
    expect column(tab, ".name") == "cy, ann, bo, di, ed"
      and column(tab, ".points") == "8, 4, 3, 3, 1"
    expect ann.send(Server.pools.one(id)).results == bracket.winners("ACEG .. .")

    tab.click("Start over")
    for target in ["Cats in Semifinal 1", "Eels in Semifinal 2", "Eels in Final"] {
      tab.click(target)
    }

    expect tab.is_visible("bo and ed would share the win.")
    admin.send(posting(admin, id, 4, 0))
    expect becomes_true(5s, () => shown_winners(tab) == "Ants Cats Eels Goats Ants")
    expect tab.is_visible("ann and cy could still finish first.")
  })
}

test "pressing a tried winner again undoes it, with its later wins" with scenarios, test_tabs {
  play(() => {
    (admin, id) = locked_cup(cup, ["Ann: ACEG AE A", "Bo: ACEG AE E"], "ACEG .. .")
    tab = admin.open_tab("/pools/{id}/what-if")
    tab.click("Ants in Semifinal 1")
    tab.click("Ants in Final")
    expect tab.texts(css(".mark"))
      == ["Played", "Played", "Played", "Played", "Your guess", "Your guess"]
    expect tab.is_visible("Ann would win.")

    tab.click("Ants in Semifinal 1")
    expect shown_winners(tab) == "Ants Cats Eels Goats" and not tab.is_visible("Your guess")
    expect tab.is_visible("Ann and Bo could still finish first.") and tab.is_disabled("Start over")
  })
}

const trial_label = "Try a total for the final"

test "a player tries a total once their final has a winner, which saves nothing"
    with scenarios, test_tabs {
  play(() => {
    (admin, id) = locked_cup(guessing_cup, four_guessers, "ACEG AE .")
    (tab, before) = (screen_of("Ann", id), admin.send(Server.pools.one(id)))
    tab.click("What if?")
    expect not tab.is_visible(trial_label)
    tab.click("Ants in Final")
    for (typed, answer) in [
      ("", "Ann, Bo, and Cy could still finish first."),
      ("1000", "Ann, Bo, and Cy could still finish first."),
      ("45", "Ann and Bo would share the win."),
      ("55", "Bo would win."),
    ] {
      tab.type(trial_label, typed)
      expect tab.is_visible(answer)
      expect tab.is_visible("Enter a total from 0 to 999.") == (typed == "1000")
    }

    expect column(tab, ".name") == "Bo, Cy, Ann, Di" and admin.send(Server.pools.one(id)) == before
    tab.click("Eels in Final")
    expect column(tab, ".name") == "Di, Bo, Cy, Ann"
    tab.click(each("Eels in Final", "Start over"))
    expect column(tab, ".place") == "1, 1, 1, 1"
    tab.click("Ants in Final")
    expect tab.value(trial_label) == ""
  })
}

test "a total that's being tried gives way to the real one" with scenarios, test_tabs {
  play(() => {
    (admin, id) = locked_cup(guessing_cup, four_guessers, "ACEG AE A")
    admin.send(posting(admin, id, 1, none))
    tab = screen_of("Ann", id)
    tab.click("What if?")
    tab.type(trial_label, "55")
    expect not tab.is_disabled("Start over")
    for (total, answer) in [(44, "Ann would win."), (56, "Cy would win.")] {
      tab.click("Dogs in Quarterfinal 2")
      send_and_wait(admin, posting_total(admin, id, total))
      expect tab.is_visible(answer) and tab.is_disabled("Start over")
      expect not tab.is_visible(trial_label)
    }

    send_and_wait(admin, posting_total(admin, id, none))
    expect tab.value(trial_label) == ""
  })
}
