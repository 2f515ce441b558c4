// The first screen, which has a card for each pool.
import test_tabs { BrowserTab, css, open_blank_tab }
import server/scenarios { becomes_true, kill, start, wait }
import ../../share/setup { Setup }
import ../account { joined, sign_in_by_form, signed_in }
import ../brackets { entered, saving, withdrawing }
import ../locking { locking_now }
import ../main { play, send_and_wait }
import ../people { id_of }
import ../pools
import ../results { post_all, posting }
import ../sample_pools { cup, guessing_cup, locked_cup, open_cup, read_entry, split_entries }

test "the newest pool is listed first, and each has its own entrants" with scenarios, test_tabs {
  play(() => {
    ((admin, id), _) = (open_cup(), open_cup(Setup { ..cup, title: "Fall Cup" }))
    for name in ["cy", "ann", "Bo"] { _ = entered(name, id, "ACEG AE A") }
    tab = admin.open_tab("/")
    expect tab.texts(css(".pool-cards h2")) == ["Fall Cup", "Spring Cup"]
    expect tab.texts(css(".pool-status > :last-child")) == ["0 brackets", "3 brackets"]
    tab.click("Spring Cup")
    expect tab.texts(css(".entrants .name")) == ["ann", "Bo", "cy"]
  })
}

// ## The office's favorite

// The newest pool's line comes first.
fn favorites_on(tab: BrowserTab) -> List<Text> { tab.texts(css(".pool-cards .favorites")) }

const ants_line = "Office favorite: Ants, picked by 3 of 5"

const backing_ants: [Str] = [
  "Ann: ACEG AE A", "Bo: ACEG AE A", "Cy: ADFH AH A", "Di: ACEG AE E", "Ed: BDFH DH H",
]

test "a card names its favorite to nobody before the lock, and to everyone after"
    with scenarios, test_tabs {
  play(() => {
    (admin, id) = open_cup(cup, backing_ants)
    people = [signed_in("Ann"), copy admin, joined("Flo")]
    tabs = people.map(person => person.open_tab("/"))
    for person in people { expect person.send(Server.pools.list())[0].favorites is none }
    for tab in tabs {
      expect tab.is_visible("5 brackets") and not tab.screen().contains("favorite")
    }

    admin.send(locking_now(admin, id))
    for tab in tabs {
      expect becomes_true(5s, () => favorites_on(tab) == [ants_line])
    }

    expect tabs[0].texts(css(".pool-status + p")) == [ants_line]
  })
}

test "the favorite outlasts results, corrections, a disabled account and a restart"
    with scenarios, test_tabs {
  play(() => {
    (admin, id) = locked_cup(cup, backing_ants)
    tab = signed_in("Ann").open_tab("/")
    for winner in [1, 0] {
      send_and_wait(admin, posting(admin, id, 0, winner))
      expect tab.is_visible("1 of 7 games played") and favorites_on(tab) == [ants_line]
    }

    post_all(admin, id, "ACEG AE E")
    wait(5s)
    expect tab.is_visible("Finished") and favorites_on(tab) == [ants_line]

    send_and_wait(admin, Server.people.set_disabled(id_of(admin, "Cy"), true))
    expect favorites_on(tab) == [ants_line]

    kill()
    start([])
    tab.reload()
    expect favorites_on(tab) == [ants_line]
  })
}

test "two teams are level whatever the guesses, and each pool counts its own brackets"
    with scenarios, test_tabs {
  play(() => {
    (_, (admin, id)) = (locked_cup(cup, backing_ants), open_cup(guessing_cup))
    for entry in split_entries {
      (name, initials, guess) = read_entry(entry)
      player = signed_in(name)
      player.send(saving(player, id, initials, guess))
    }

    tab = admin.open_tab("/")
    expect favorites_on(tab) == [ants_line]
    send_and_wait(admin, locking_now(admin, id))
    expect favorites_on(tab)
      == ["Office favorites: Ants and Eels, each picked by 2 of 5", ants_line]
  })
}

test "three teams that are level are named alike for every reader, and four aren't"
    with scenarios, test_tabs {
  play(() => {
    ((admin, id), (_, other_id)) = (open_cup(), open_cup())
    for (name, initials) in [("Ann", "BDFH DH H"), ("Bo", "ACEG CE C"), ("Cy", "ACEG AE A")] {
      player = entered(name, id, initials)
      player.send(saving(player, other_id, initials))
    }

    _ = entered("Di", other_id, "ACEG AE E")
    admin.send(locking_now(admin, id))
    admin.send(locking_now(admin, other_id))
    tab = open_blank_tab()
    tab.set_language(each("en-US", "en-GB"))
    tab.visit("/")
    sign_in_by_form(tab, "Ann", "a-password")
    expect favorites_on(tab) == [
      "No clear office favorite",
      "Office favorites: Ants, Cats, and Hawks, each picked by 1 of 3",
    ]
  })
}

test "at the deadline an open list gains the favorite of the brackets that are left, if any are"
    with scenarios, test_tabs {
  play(() => {
    due = Setup { ..cup, deadline: Clock.now() + 1m }
    ((_, id), _) = (open_cup(due), open_cup(due))
    (ann, bo) = (entered("Ann", id, "ACEG AE A"), entered("Bo", id, "ACEG AE A"))
    ann.send(saving(ann, id, "BDFH DH H"))
    bo.send(withdrawing(bo, id))
    tab = joined("Flo").open_tab("/")
    expect favorites_on(tab).is_empty() and favorites_on(ann.open_tab("/")).is_empty()

    expect becomes_true(2m, () => tab.texts(css(".badge")) == ["Locked", "Locked"])
    expect favorites_on(tab) == ["Office favorite: Hawks, picked by 1 of 1"]
    expect not tab.has_text(css(".pool-cards > li:first-child"), "favorite")
  })
}

// This needs a layout, so it only runs with `stet test --browser`.
test "the longest favorites wrap inside their card on a phone" with scenarios, test_tabs {
  test_tabs.browser_only()
  play(() => {
    teams = cup.teams.map(name => setup.TeamName(name.pad_end(30, fill: 'W')))
    (admin, _) =
      locked_cup(Setup { ..cup, teams }, ["Ann: BDFH DH H", "Bo: ACEG CE C", "Cy: ACEG AE A"])
    tab = admin.open_tab("/")
    tab.resize(each(360, 390), 800)
    expect tab.has_text(css(".favorites"), teams[7])
    for part in [".favorites", ".pool-cards > li", "html"] {
      expect not tab.overflows_horizontally(css(part))
    }
  })
}
