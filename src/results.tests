import calls { ExportCall }
import test_tabs { BrowserTab, css }
import server/scenarios { TestClient, becomes_true, wait }
import ../share/bracket { winners }
import ../share/setup { Setup }
import ./account { signed_in }
import ./main { Delay, play, race, send_and_wait }
import ./people { invited }
import ./pools
import ./sample_pools {
  cup, guessing_cup, locked_cup, one_guesser, one_player, open_cup, split_entries,
}
import ./screens/reading { shown_winners }

pub fn posting(organizer: TestClient, id: Str, game: Game, winner: Team?) -> ExportCall<()> {
  Server.results.post(id, scoreboard(organizer, id), game, winner)
}

pub fn posting_total(organizer: TestClient, id: Str, total: Total?) -> ExportCall<()> {
  Server.results.post_total(id, scoreboard(organizer, id), total)
}

fn scoreboard(organizer: TestClient, id: Str) -> Seen<Scoreboard> {
  pool = organizer.send(Server.pools.one(id))
  Seen.of(Scoreboard { results: pool.results, total: pool.total })
}

pub fn post_all(organizer: TestClient, id: Str, initials: Str) {
  for game in bracket.games {
    organizer.send(posting(organizer, id, game, winners(initials)[game]))
  }
}

test "an organizer posts, corrects and takes back results, and players see each step"
    with scenarios, test_tabs {
  play(() => {
    (admin, id) = locked_cup(cup, one_player)
    (office, tab) =
      (admin.open_tab("/pools/{id}/results"), signed_in("ann").open_tab("/pools/{id}/results"))
    for target in ["Ants in Quarterfinal 1", "Dogs in Quarterfinal 2", "Ants in Semifinal 1"] {
      office.click(target)
      office.click("Confirm")
    }

    expect becomes_true(5s, () => shown_winners(tab) == "Ants Dogs Ants")
    expect tab.has_text(css(".pool-status"), "3 of 7 games played")
    expect tab.is_disabled("Bees in Quarterfinal 1") and not tab.is_visible("Take back")

    office.click("Bees in Quarterfinal 1")
    expect office.has_text(css("dialog"), "the later wins of that team: Semifinal 1.")
    office.click("Confirm")
    office.click("Take back Quarterfinal 2")
    office.click("Confirm")
    expect becomes_true(5s, () => shown_winners(tab) == "Bees")
    expect tab.texts(css(".history p")) == [
      "Quarterfinal 2: win by Dogs taken back",
      "Quarterfinal 1: won by Bees, not Ants",
      "Semifinal 1: win by Ants taken back",
      "Semifinal 1: won by Ants",
      "Quarterfinal 2: won by Dogs",
      "Quarterfinal 1: won by Ants",
    ]
    expect tab.count(css(".history .badge")) == 2
  })
}

test "a correction is saved for its own pool, and posting it again records nothing" with scenarios {
  play(() => {
    ((admin, id), (_, other_id)) = (locked_cup(cup, one_player, "ACEG AE A"), open_cup())
    ann = signed_in("ann")
    for _ in 0..2 { admin.send(posting(admin, id, 0, 1)) }
    expect ann.send(Server.pools.one(id)).results == winners("BCEG .E .")
    expect ann.send(Server.results.history(id)).size == 7 + 1
    expect ann.send(Server.pools.one(other_id)).results == bracket.undecided
  })
}

test "the history says who posted each result, and when" with scenarios {
  play(() => {
    ((admin, id), (olga, _)) = (locked_cup(cup, one_player), invited("olga", :organizer))
    start = Clock.now()
    wait(1m)
    admin.send(posting(admin, id, 0, 0))
    wait(2m)
    olga.send(posting(olga, id, 0, 1))
    items = signed_in("ann").send(Server.results.history(id))
    expect items.map(item => item.organizer) == ["olga", "Admin"]
    expect items.map(item => (item.at - start).ms() / 60_000) == [3, 1]
  })
}

test "no result is posted before the lock, or by a player" with scenarios {
  play(() => {
    ((admin, id), (_, open_id)) = (locked_cup(cup, one_player), open_cup())
    ann = signed_in("ann")
    expect admin.send(posting(admin, open_id, 0, 0)) fails e
      and e.message.starts_with("Lock the entries")
    expect ann.send(posting(ann, id, 0, 0)) fails e and e.kind is :forbidden
  })
}

test "a game isn't won by a team that's out, or before both of its teams are known" with scenarios {
  play(() => {
    (admin, id) = locked_cup(cup, one_player, "ACE. .. .")
    for call in [posting(admin, id, 3, 0), posting(admin, id, 4, 1), posting(admin, id, 5, 4)] {
      expect admin.send(call) fails e and e.message.starts_with("A game needs both of its teams")
    }
  })
}

test "when two organizers post different winners at once, one is told to look again" (
  delays: [Delay; 2],
) with scenarios {
  play(() => {
    ((admin, id), (olga, _)) = (locked_cup(cup, one_player), invited("olga", :organizer))
    requests = [admin.new_call(posting(admin, id, 0, 0)), olga.new_call(posting(olga, id, 0, 1))]
    replies = race(requests, delays)
    expect replies.count(reply => reply.contains("The results have just changed.")) == 1
    accepted = replies.find_where(reply => reply.status() == 200) else panic("both were refused")
    expect admin.send(Server.pools.one(id)).results == winners(["A... .. .", "B... .. ."][accepted])
    expect admin.send(Server.results.history(id)).map(item => item.organizer)
      == [["Admin", "olga"][accepted]]
  })
}

test "a result is recorded once, even if the server crashes or its disk fails" with scenarios {
  play(() => {
    (admin, id) = locked_cup(cup, one_player)
    ann = signed_in("ann")
    (same_caller, call) = (admin.with_header("idempotency-key", "first"), posting(admin, id, 0, 1))
    _ = simulate(() => same_caller.post_call(call))
    same_caller.send(call)
    expect ann.send(Server.pools.one(id)).results == winners("B... .. .")
    expect ann.send(Server.results.history(id)).map(item => item.organizer) == ["Admin"]
  })
}

// ## The final's total

test "only an organizer posts a total, from 0 to 999, once the final has a winner" with scenarios {
  play(() => {
    (admin, id) = locked_cup(guessing_cup, one_guesser, "ACEG AE .")
    ann = signed_in("ann")
    expect admin.send(posting_total(admin, id, 44)) fails e
      and e.message == "Post the final's winner before its total."
    post_all(admin, id, "ACEG AE A")
    good = posting_total(admin, id, 44)
    expect ann.send(good) fails e and e.kind is :forbidden
    for sent in ["-1", "1000"] {
      forged = ExportCall { ..good, body: good.body.replace(`"total":44`, `"total":` + sent) }
      expect admin.post_call(forged).contains("Enter a total from 0 to 999.")
    }

    for _ in 0..2 { admin.send(posting_total(admin, id, 44)) }
    expect ann.send(Server.pools.one(id)).total == 44
    expect ann.send(Server.results.history(id)).size == 7 + 1
  })
}

test "a pool without the tiebreaker refuses a total" with scenarios {
  play(() => {
    (admin, id) = locked_cup(cup, one_player, "ACEG AE A")
    expect admin.send(posting_total(admin, id, 44)) fails e
      and e.message == "This pool has no tiebreaker, so it takes no total."
  })
}

test "the history has each total, with who posted it and when" with scenarios {
  play(() => {
    ((admin, id), (olga, _)) =
      (locked_cup(guessing_cup, one_guesser, "ACEG AE A"), invited("olga", :organizer))
    start = Clock.now()
    for (organizer, total) in [(copy admin, 44), (olga, 45), (admin, 56)] {
      wait(1m)
      organizer.send(posting_total(organizer, id, total))
    }

    items = signed_in("ann")
      .send(Server.results.history(id))
      .filter(item => item.total_change is not none)
    expect items.filter_map(item => item.total_change?.to) == [56, 45, 44]
    expect items.map(item => item.organizer) == ["Admin", "olga", "Admin"]
    expect items.map(item => (item.at - start).ms() / 60_000) == [3, 2, 1]
  })
}

test "nothing is posted from a screen that's behind on the total or the results" with scenarios {
  play(() => {
    (admin, id) = locked_cup(guessing_cup, one_guesser, "ACEG AE A")
    admin.send(posting_total(admin, id, 44))
    stale_calls = [
      posting_total(admin, id, 56),
      posting_total(admin, id, none),
      posting(admin, id, 6, none),
    ]
    admin.send(each(posting_total(admin, id, 45), posting(admin, id, 6, 4)))
    for call in stale_calls {
      expect admin.send(call) fails e and e.code == "changed_elsewhere"
    }
  })
}

test "a total stays just while the final has a winner, and goes in the same history item"
    with scenarios {
  (game, winner, is_kept) = each<(Game, Team?, Bool)>(
    (6, some(4), true),
    (5, some(6), true),
    (1, none, true),
    (6, none, false),
    (4, some(2), false),
    (0, none, false),
  )
  play(() => {
    (admin, id) = locked_cup(guessing_cup, one_guesser, "ACEG AE A")
    ann = signed_in("ann")
    admin.send(posting_total(admin, id, 0))
    admin.send(posting(admin, id, game, winner))
    items = ann.send(Server.results.history(id))
    expect ann.send(Server.pools.one(id)).total == if is_kept { some(0) } else { none }
    expect items.size == 7 + 2 and (items[0].total_change is none) == is_kept
  })
}

test "if a total races another, and the final's taking back, just one is accepted" (
  delays: [Delay; 3],
) with scenarios {
  set_time_limit(5m)
  play(() => {
    (admin, id) = locked_cup(guessing_cup, one_guesser, "ACEG AE A")
    postings = [
      posting_total(admin, id, 44),
      posting_total(admin, id, 45),
      posting(admin, id, 6, none),
    ]
    replies = race(postings.map(call => admin.new_call(call)), delays)
    pool = admin.send(Server.pools.one(id))
    expect replies.count(reply => reply.contains("The results have just changed.")) == 2
    expect replies.map(reply => reply.status() == 200)
      == [pool.total == 44, pool.total == 45, pool.results[6] is none]
  })
}

test "an organizer posts, corrects and takes back the total, and players see each step"
    with scenarios, test_tabs {
  play(() => {
    (admin, id) = locked_cup(guessing_cup, one_guesser, "ACEG AE A")
    ann = signed_in("ann")
    (office, tab) = (admin.open_tab("/pools/{id}/results"), ann.open_tab("/pools/{id}/results"))
    expect tab.texts(css(".pool-status span")) == ["Waiting for the total", "1 bracket"]
    expect not tab.is_visible("Post the total")
      and ann.open_tab("/").is_visible("See the standings")

    office.type("The final's total", "44")
    office.click("Post the total")
    office.click("Cancel")
    expect ann.send(Server.pools.one(id)).total is none
    office.click("Post the total")
    office.click("Confirm")
    for typed in ["", "-1", "1000", "40.5"] {
      office.type("Corrected total", typed)
      office.click("Post the total")
      expect office.is_visible("Enter a total from 0 to 999.") and not office.is_visible("Confirm")
    }

    office.type("Corrected total", "45")
    office.click("Post the total")
    expect office.has_text(css("dialog"), "Final's total: 45, not 44")
    office.click("Confirm")
    wait(5s)
    expect tab.texts(css(".pool-status span")) == ["Finished", "Final's total: 45", "1 bracket"]
    expect ann.open_tab("/").is_visible("See who won")

    office.click("Take back the total")
    office.click("Confirm")
    expect becomes_true(5s, () => tab.is_visible("Waiting for the total"))
    expect tab.texts(css(".history p"))[..4] == [
      "Final's total: 45 taken back",
      "Final's total: 45, not 44",
      "Final's total: 44",
      "Final: won by Ants",
    ]
    expect tab.count(css(".history .badge")) == 2
  })
}

test "no total is asked for without the tiebreaker, or before the final has a winner"
    with scenarios, test_tabs {
  play(() => {
    has_tiebreaker = each(false, true)
    (admin, id) = if has_tiebreaker {
      locked_cup(guessing_cup, one_guesser, "ACEG AE .")
    } else {
      locked_cup(cup, one_player, "ACEG AE A")
    }

    expect not admin.open_tab("/pools/{id}/results").screen().contains("total")
  })
}

test "a result's dialog says when it takes back the total" with scenarios, test_tabs {
  play(() => {
    (admin, id) = locked_cup(guessing_cup, one_guesser, "ACEG AE A")
    admin.send(posting_total(admin, id, 56))
    office = admin.open_tab("/pools/{id}/results")
    office.click("Eels in Final")
    expect not office.has_text(css("dialog"), "total")
    office.click("Confirm")
    expect office.is_visible("The final's total is 56.")

    office.click("Take back Final")
    expect office.has_text(css("dialog"), "The final's total of 56 is taken back too.")
    office.click("Cancel")
    office.click("Foxes in Quarterfinal 3")
    expect office.has_text(css("dialog"), "Semifinal 2 and Final. The final's total of 56 is taken")
    office.click("Confirm")
    expect office.texts(css(".history li:first-child p")) == [
      "Quarterfinal 3: won by Foxes, not Eels",
      "Semifinal 2: win by Eels taken back",
      "Final: win by Eels taken back",
      "Final's total: 56 taken back",
    ]
  })
}

test "a total that changes while a dialog is open isn't overwritten" with scenarios, test_tabs {
  play(() => {
    (admin, id) = locked_cup(guessing_cup, one_guesser, "ACEG AE A")
    admin.send(posting_total(admin, id, 44))
    office = admin.open_tab("/pools/{id}/results")
    office.type("Corrected total", "56")
    office.click(each("Post the total", "Take back the total", "Take back Final"))
    office.set_network(each(:ok, :offline))
    send_and_wait(admin, posting_total(admin, id, 45))
    office.click("Confirm")
    office.set_network(:ok)
    wait(20s)
    expect signed_in("ann").send(Server.pools.one(id)).total == 45
      and office.screen().contains("changed")
  })
}

// ## The form's place
// These need a layout, so they only run with `stet test --browser`.

// It has to be below the bar that stays at the top of the window.
fn expect_form_in_view(tab: BrowserTab) {
  bar = tab.bounding_box(css(".shell > header"))
  for target in [css(".total-field input"), Text("Post the total")] {
    box = tab.bounding_box(target)
    expect box.y >= max(0.0, bar.y + bar.height) and box.y + box.height <= 800.0
  }
}

test "the total's form is in view once the final is posted, and covers no game"
    with scenarios, test_tabs {
  test_tabs.browser_only()
  play(() => {
    (admin, id) = locked_cup(guessing_cup, split_entries, "ACEG AE .")
    office = admin.open_tab("/pools/{id}/results")
    office.resize(1280, 800)
    office.scroll_by(css(".board"), 0.0, each(0.0, 400.0))
    office.click("Ants in Final")
    office.click("Confirm")
    for tab in [office, admin.open_tab("/pools/{id}/results")] {
      tab.resize(1280, 800)
      expect_form_in_view(tab)
      form = tab.bounding_box(css("form"))
      expect not tab.bounding_boxes(css(".game")).any(game => game.overlaps(form))
    }
  })
}

// Scrolls from the top to past the board, and leaves the screen there.
fn expect_form_covers_nothing(tab: BrowserTab) {
  for _ in 0..12 {
    form = tab.bounding_box(css("form"))
    expect not tab.bounding_boxes(css(".game, .champion")).any(box => box.overlaps(form))
    tab.scroll_by(css("main"), 0.0, 80.0)
  }
}

test "the total's form covers no game and not the champion, in a small window either"
    with scenarios, test_tabs {
  test_tabs.browser_only()
  play(() => {
    (admin, id) = locked_cup(guessing_cup, one_guesser, "ACEG AE A")
    tab = admin.open_tab("/pools/{id}/results")
    (width, height) = each((1366, 650), (1280, 720), (1024, 600), (1280, 800), (390, 800))
    tab.resize(width, height)
    expect_form_covers_nothing(tab)
  })
}

type Width = Int where 320 <= it <= 2000
type Height = Int where 400 <= it <= 1200
type NameLength = Int where 5 <= it <= 30

test "whatever the window and the names, the total's form covers nothing, and shows at 1280 by 800" (
  width: Width,
  height: Height,
  lengths: [NameLength; 8],
) with scenarios, test_tabs {
  test_tabs.browser_only()
  set_time_limit(5m)
  play(() => {
    var long_cup = Setup { ..guessing_cup, title: "W".repeat(2 * lengths[0]) }
    for team, edit name in long_cup.teams { name = name.pad_end(lengths[team], fill: 'W') }
    (admin, id) = locked_cup(long_cup, one_guesser, "ACEG AE A")
    tab = admin.open_tab("/pools/{id}/results")
    tab.resize(1280, 800)
    expect_form_in_view(tab)

    tab.click("Post the total")         // The refusal makes the form taller.
    for window_width in [width, 832] {  // That's the narrowest with the rounds side by side.
      tab.resize(window_width, height)
      tab.scroll_by(css("main"), 0.0, -5000.0)
      expect_form_covers_nothing(tab)
    }
  })
}
