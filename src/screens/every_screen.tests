// What has to hold on several of a pool's screens at once.
import calls
import test_tabs { css }
import server/scenarios { becomes_true }
import ../../share/setup { Setup }
import ../account
import ../brackets { entered, saving }
import ../locking { locking_now }
import ../main { play }
import ../pools
import ../results { post_all }
import ../sample_pools { cup, locked_cup, open_cup }
import ./reading { banner_on, screen_of }

test "a pool that nobody entered still has standings, to its end" with scenarios, test_tabs {
  play(() => {
    (admin, id) = open_cup(Setup { ..cup, deadline: Clock.now() + 1m })
    tab = admin.open_tab("/pools/{id}")
    expect becomes_true(2m, () => tab.is_visible("Nobody entered this pool."))
    post_all(admin, id, "ACEG AE A")
    tab.click("What if?")
    expect tab.is_visible("Finished") and tab.is_visible("Nobody entered this pool.")
    expect tab.texts(css(".board-bar p")) == ["There's nobody to win."]
  })
}

// The players all have the same bracket, so each of them finishes first.
test "each screen that speaks of winners fits their number" with scenarios, test_tabs {
  set_time_limit(2m)
  (count, at_start, at_end, banner) = each(
    (0, "There's nobody to win.", "There's nobody to win.", ""),
    (1, "p0 would win.", "p0 would win.", "p0 wins the pool with 12 points"),
    (
      2,
      "p0 and p1 could still finish first.",
      "p0 and p1 would share the win.",
      "p0 and p1 share the win with 12 points",
    ),
    (
      4,
      "4 players could still finish first.",
      "4 players would share the win.",
      "p0, p1, p2, and p3 share the win with 12 points",
    ),
  )
  play(() => {
    (admin, id) = open_cup(Setup { ..cup, deadline: Clock.now() + 1m })
    for number in 0..count { _ = entered("p{number}", id, "ACEG AE A") }
    tab = admin.open_tab("/pools/{id}/what-if")
    expect becomes_true(2m, () => tab.is_visible("Locked"))
    expect tab.texts(css(".board-bar p")) == [at_start]

    post_all(admin, id, "ACEG AE A")
    expect becomes_true(5s, () => tab.is_visible("Finished"))
    expect tab.texts(css(".board-bar p")) == [at_end]
    tab.click("Standings")
    expect banner_on(tab) == banner
    tab.click("Pools")
    expect tab.is_visible("See who won") == (count > 0)
  })
}

test "a pool without the tiebreaker finishes with no word of guesses or totals"
    with scenarios, test_tabs {
  play(() => {
    (_, id) = locked_cup(cup, ["Ann: ACEG AE A", "Bo: ACEG AE A"], "ACEG AE A")
    tab = screen_of("Ann", id)
    expect tab.is_visible("Finished")
      and banner_on(tab) == "Ann and Bo share the win with 12 points"
    for link in ["Bo's bracket", "What if?", "Standings"] {
      tab.click(link)
      words = tab.screen().lower_ascii()
      expect not words.contains("guess") and not words.contains("total")
    }
  })
}

// This needs a layout, so it only runs with `stet test --browser`.
test "the longest names don't widen any screen of a pool on a phone" with scenarios, test_tabs {
  test_tabs.browser_only()
  play(() => {
    teams = cup.teams.map(name => setup.TeamName(name.pad_end(30, fill: 'W')))
    (admin, id) = open_cup(Setup { ..cup, title: "W".repeat(60), teams })
    _ = admin.send(Server.account.rename(calls.Edit.of("Admin", "W".repeat(100))))
    admin.send(saving(admin, id, "ACEG AE A"))
    tab = admin.open_tab("/pools/{id}")
    tab.resize(390, 800)
    expect not tab.overflows_horizontally(css("html"))

    admin.send(locking_now(admin, id))
    post_all(admin, id, "AD.. .. .")
    player_id = admin.send(Server.pools.players(id))[0].id
    tab.visit("/pools/{id}{each("", "/what-if", "/results", "/players/{player_id}")}")
    expect not tab.overflows_horizontally(css("html"))
  })
}
