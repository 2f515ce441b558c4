import calls { ExportCall }
import server/scenarios { TestClient, wait }
import ../share/bracket { winners }
import ./account { signed_in }
import ./main { Delay, play, race }
import ./people { invited }
import ./pools
import ./sample_pools { cup, guessing_cup, locked_cup, one_guesser, one_player, open_cup }

pub fn posting(organizer: TestClient, id: Str, game: Game, winner: Team?) -> ExportCall<()> {
  Server.results.post(id, scoreboard(organizer, id), game, winner)
}

pub fn posting_total(organizer: TestClient, id: Str, total: Total?) -> ExportCall<()> {
  Server.results.post_total(id, scoreboard(organizer, id), total)
}

fn scoreboard(organizer: TestClient, id: Str) -> Seen<Scoreboard> {
  pool = organizer.send(Server.pools.one(id))
  Seen.of(Scoreboard { results: pool.results, total: pool.total })
}

pub fn post_all(organizer: TestClient, id: Str, initials: Str) {
  for game in bracket.games {
    organizer.send(posting(organizer, id, game, winners(initials)[game]))
  }
}

test "a correction is saved for its own pool, and posting it again records nothing" with scenarios {
  play(() => {
    ((admin, id), (_, other_id)) = (locked_cup(cup, one_player, "ACEG AE A"), open_cup())
    ann = signed_in("ann")
    for _ in 0..2 { admin.send(posting(admin, id, 0, 1)) }
    expect ann.send(Server.pools.one(id)).results == winners("BCEG .E .")
    expect ann.send(Server.results.history(id)).size == 7 + 1
    expect ann.send(Server.pools.one(other_id)).results == bracket.undecided
  })
}

test "the history says who posted each result, and when" with scenarios {
  play(() => {
    ((admin, id), (olga, _)) = (locked_cup(cup, one_player), invited("olga", :organizer))
    start = Clock.now()
    wait(1m)
    admin.send(posting(admin, id, 0, 0))
    wait(2m)
    olga.send(posting(olga, id, 0, 1))
    items = signed_in("ann").send(Server.results.history(id))
    expect items.map(item => item.organizer) == ["olga", "Admin"]
    expect items.map(item => (item.at - start).ms() / 60_000) == [3, 1]
  })
}

test "no result is posted before the lock, or by a player" with scenarios {
  play(() => {
    ((admin, id), (_, open_id)) = (locked_cup(cup, one_player), open_cup())
    ann = signed_in("ann")
    expect admin.send(posting(admin, open_id, 0, 0)) fails e
      and e.message.starts_with("Lock the entries")
    expect ann.send(posting(ann, id, 0, 0)) fails e and e.kind is :forbidden
  })
}

test "a game isn't won by a team that's out, or before both of its teams are known" with scenarios {
  play(() => {
    (admin, id) = locked_cup(cup, one_player, "ACE. .. .")
    for call in [posting(admin, id, 3, 0), posting(admin, id, 4, 1), posting(admin, id, 5, 4)] {
      expect admin.send(call) fails e and e.message.starts_with("A game needs both of its teams")
    }
  })
}

test "when two organizers post different winners at once, one is told to look again" (
  delays: [Delay; 2],
) with scenarios {
  play(() => {
    ((admin, id), (olga, _)) = (locked_cup(cup, one_player), invited("olga", :organizer))
    requests = [admin.new_call(posting(admin, id, 0, 0)), olga.new_call(posting(olga, id, 0, 1))]
    replies = race(requests, delays)
    expect replies.count(reply => reply.contains("The results have just changed.")) == 1
    accepted = replies.find_where(reply => reply.status() == 200) else panic("both were refused")
    expect admin.send(Server.pools.one(id)).results == winners(["A... .. .", "B... .. ."][accepted])
    expect admin.send(Server.results.history(id)).map(item => item.organizer)
      == [["Admin", "olga"][accepted]]
  })
}

test "a result is recorded once, even if the server crashes or its disk fails" with scenarios {
  play(() => {
    (admin, id) = locked_cup(cup, one_player)
    ann = signed_in("ann")
    (same_caller, call) = (admin.with_header("idempotency-key", "first"), posting(admin, id, 0, 1))
    _ = simulate(() => same_caller.post_call(call))
    same_caller.send(call)
    expect ann.send(Server.pools.one(id)).results == winners("B... .. .")
    expect ann.send(Server.results.history(id)).map(item => item.organizer) == ["Admin"]
  })
}

// ## The final's total

test "only an organizer posts a total, from 0 to 999, once the final has a winner" with scenarios {
  play(() => {
    (admin, id) = locked_cup(guessing_cup, one_guesser, "ACEG AE .")
    ann = signed_in("ann")
    expect admin.send(posting_total(admin, id, 44)) fails e
      and e.message == "Post the final's winner before its total."
    post_all(admin, id, "ACEG AE A")
    good = posting_total(admin, id, 44)
    expect ann.send(good) fails e and e.kind is :forbidden
    for sent in ["-1", "1000"] {
      forged = ExportCall { ..good, body: good.body.replace(`"total":44`, `"total":` + sent) }
      expect admin.post_call(forged).contains("Enter a total from 0 to 999.")
    }

    for _ in 0..2 { admin.send(posting_total(admin, id, 44)) }
    expect ann.send(Server.pools.one(id)).total == 44
    expect ann.send(Server.results.history(id)).size == 7 + 1
  })
}

test "a pool without the tiebreaker refuses a total" with scenarios {
  play(() => {
    (admin, id) = locked_cup(cup, one_player, "ACEG AE A")
    expect admin.send(posting_total(admin, id, 44)) fails e
      and e.message == "This pool has no tiebreaker, so it takes no total."
  })
}

test "the history has each total, with who posted it and when" with scenarios {
  play(() => {
    ((admin, id), (olga, _)) =
      (locked_cup(guessing_cup, one_guesser, "ACEG AE A"), invited("olga", :organizer))
    start = Clock.now()
    for (organizer, total) in [(copy admin, 44), (olga, 45), (admin, 56)] {
      wait(1m)
      organizer.send(posting_total(organizer, id, total))
    }

    items = signed_in("ann")
      .send(Server.results.history(id))
      .filter(item => item.total_change is not none)
    expect items.filter_map(item => item.total_change?.to) == [56, 45, 44]
    expect items.map(item => item.organizer) == ["Admin", "olga", "Admin"]
    expect items.map(item => (item.at - start).ms() / 60_000) == [3, 2, 1]
  })
}

test "nothing is posted from a screen that's behind on the total or the results" with scenarios {
  play(() => {
    (admin, id) = locked_cup(guessing_cup, one_guesser, "ACEG AE A")
    admin.send(posting_total(admin, id, 44))
    stale_calls = [
      posting_total(admin, id, 56),
      posting_total(admin, id, none),
      posting(admin, id, 6, none),
    ]
    admin.send(each(posting_total(admin, id, 45), posting(admin, id, 6, 4)))
    for call in stale_calls {
      expect admin.send(call) fails e and e.code == "changed_elsewhere"
    }
  })
}

test "a total stays just while the final has a winner, and goes in the same history item"
    with scenarios {
  (game, winner, is_kept) = each<(Game, Team?, Bool)>(
    (6, some(4), true),
    (5, some(6), true),
    (1, none, true),
    (6, none, false),
    (4, some(2), false),
    (0, none, false),
  )
  play(() => {
    (admin, id) = locked_cup(guessing_cup, one_guesser, "ACEG AE A")
    ann = signed_in("ann")
    admin.send(posting_total(admin, id, 0))
    admin.send(posting(admin, id, game, winner))
    items = ann.send(Server.results.history(id))
    expect ann.send(Server.pools.one(id)).total == if is_kept { some(0) } else { none }
    expect items.size == 7 + 2 and (items[0].total_change is none) == is_kept
  })
}

test "if a total races another, and the final's taking back, just one is accepted" (
  delays: [Delay; 3],
) with scenarios {
  set_time_limit(5m)
  play(() => {
    (admin, id) = locked_cup(guessing_cup, one_guesser, "ACEG AE A")
    postings = [
      posting_total(admin, id, 44),
      posting_total(admin, id, 45),
      posting(admin, id, 6, none),
    ]
    replies = race(postings.map(call => admin.new_call(call)), delays)
    pool = admin.send(Server.pools.one(id))
    expect replies.count(reply => reply.contains("The results have just changed.")) == 2
    expect replies.map(reply => reply.status() == 200)
      == [pool.total == 44, pool.total == 45, pool.results[6] is none]
  })
}
