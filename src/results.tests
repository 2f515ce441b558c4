import calls { ExportCall }
import test_tabs { css }
import server/scenarios { TestClient, becomes_true, wait }
import ../share/bracket { winners }
import ./brackets { entered, shown_winners }
import ./locking { locking_now }
import ./main { Delay, play, race }
import ./organizing { open_cup }
import ./people { invited }
import ./pools

pub fn posting(organizer: TestClient, id: Str, game: Game, winner: Team?) -> ExportCall<()> {
  Server.results.post(id, Seen.of(organizer.send(Server.pools.one(id)).results), game, winner)
}

pub fn post_all(organizer: TestClient, id: Str, initials: Str) {
  for game in bracket.games {
    organizer.send(posting(organizer, id, game, winners(initials)[game]))
  }
}

// Returns the organizer, the one player and the id of a pool that has just been locked.
fn locked_cup() -> (TestClient, TestClient, Text) {
  (admin, id) = open_cup()
  ann = entered("ann", id, "ACEG AE A")
  admin.send(locking_now(admin, id))
  (admin, ann, id)
}

test "an organizer posts, corrects and takes back results, and players see each step"
    with scenarios, test_tabs {
  play(() => {
    (admin, ann, id) = locked_cup()
    (office, tab) = (admin.open_tab("/pools/{id}/results"), ann.open_tab("/pools/{id}/results"))
    for target in ["Ants in Quarterfinal 1", "Dogs in Quarterfinal 2", "Ants in Semifinal 1"] {
      office.click(target)
      office.click("Confirm")
    }

    expect becomes_true(5s, () => shown_winners(tab) == "Ants Dogs Ants")
    expect tab.has_text(css(".pool-status"), "3 of 7 games played")
    expect tab.is_disabled("Bees in Quarterfinal 1") and not tab.is_visible("Take back")

    office.click("Bees in Quarterfinal 1")
    expect office.has_text(css("dialog"), "the later wins of that team: Semifinal 1.")
    office.click("Confirm")
    office.click("Take back Quarterfinal 2")
    office.click("Confirm")
    expect becomes_true(5s, () => shown_winners(tab) == "Bees")
    expect tab.texts(css(".history p")) == [
      "Quarterfinal 2: win by Dogs taken back",
      "Quarterfinal 1: won by Bees, not Ants",
      "Semifinal 1: win by Ants taken back",
      "Semifinal 1: won by Ants",
      "Quarterfinal 2: won by Dogs",
      "Quarterfinal 1: won by Ants",
    ]
    expect tab.count(css(".history .badge")) == 2
  })
}

test "a correction is saved for its own pool, and posting it again records nothing" with scenarios {
  play(() => {
    ((admin, ann, id), (_, other_id)) = (locked_cup(), open_cup())
    post_all(admin, id, "ACEG AE A")
    for _ in 0..2 { admin.send(posting(admin, id, 0, 1)) }
    expect ann.send(Server.pools.one(id)).results == winners("BCEG .E .")
    expect ann.send(Server.results.history(id)).size == 7 + 1
    expect ann.send(Server.pools.one(other_id)).results == bracket.undecided
  })
}

test "the history says who posted each result, and when" with scenarios {
  play(() => {
    ((admin, ann, id), (olga, _)) = (locked_cup(), invited("olga", :organizer))
    start = Clock.now()
    wait(1m)
    admin.send(posting(admin, id, 0, 0))
    wait(2m)
    olga.send(posting(olga, id, 0, 1))
    items = ann.send(Server.results.history(id))
    expect items.map(item => item.organizer) == ["olga", "Admin"]
    expect items.map(item => (item.at - start).ms() / 60_000) == [3, 1]
  })
}

test "no result is posted before the lock, or by a player" with scenarios {
  play(() => {
    ((admin, ann, id), (_, open_id)) = (locked_cup(), open_cup())
    expect admin.send(posting(admin, open_id, 0, 0)) fails e
      and e.message.starts_with("Lock the entries")
    expect ann.send(posting(ann, id, 0, 0)) fails e and e.kind is :forbidden
  })
}

test "a game isn't won by a team that's out, or before both of its teams are known" with scenarios {
  play(() => {
    (admin, _, id) = locked_cup()
    post_all(admin, id, "ACE. .. .")
    for call in [posting(admin, id, 3, 0), posting(admin, id, 4, 1), posting(admin, id, 5, 4)] {
      expect admin.send(call) fails e and e.message.starts_with("A game needs both of its teams")
    }
  })
}

test "when two organizers post different winners at once, one is told to look again" (
  delays: [Delay; 2],
) with scenarios {
  play(() => {
    ((admin, _, id), (olga, _)) = (locked_cup(), invited("olga", :organizer))
    requests = [admin.new_call(posting(admin, id, 0, 0)), olga.new_call(posting(olga, id, 0, 1))]
    replies = race(requests, delays)
    expect replies.count(reply => reply.contains("The results have just changed.")) == 1
    accepted = replies.find_where(reply => reply.status() == 200) else panic("both were refused")
    expect admin.send(Server.pools.one(id)).results == winners(["A... .. .", "B... .. ."][accepted])
    expect admin.send(Server.results.history(id)).map(item => item.organizer)
      == [["Admin", "olga"][accepted]]
  })
}

test "a result is recorded once, even if the server crashes or its disk fails" with scenarios {
  play(() => {
    (admin, ann, id) = locked_cup()
    (same_caller, call) = (admin.with_header("idempotency-key", "first"), posting(admin, id, 0, 1))
    _ = simulate(() => same_caller.post_call(call))
    same_caller.send(call)
    expect ann.send(Server.pools.one(id)).results == winners("B... .. .")
    expect ann.send(Server.results.history(id)).map(item => item.organizer) == ["Admin"]
  })
}
