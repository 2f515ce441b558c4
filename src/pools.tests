// The figures here were worked out by hand. After the quarterfinals, the semifinals are Ants
// against Cats and Eels against Goats, which leaves eight outcomes. A star marks first place.
//
//                     now   AE A   AE E   AG A   AG G   CE C   CE E   CG C   CG G
//     ann  ACEG AE A    4    12*     8*    10*     6      6      6      4      4
//     bo   ACEH CE C    3     5      5      3      3     11*     7*     9*     5
//     cy   BDEG DG G    2     2      2      4      8*     2      2      4      8*
//     di   ADEG AE A    3    11      7      9      5      5      5      3      3
//     ed   BDEH BE E    1     3      7      1      1      3      7*     1      1
import test_tabs { BrowserTab, css }
import server/scenarios { TestClient, becomes_true, kill, start }
import ./brackets { entered }
import ./locking { locking_now }
import ./main { play }
import ./organizing { open_cup }
import ./results { post_all, posting }

// Returns the organizer, Ann and the id of the pool above.
fn after_quarterfinals() -> (TestClient, TestClient, Text) {
  (admin, id) = open_cup()
  _ = entered("ed", id, "BDEH BE E")
  _ = entered("di", id, "ADEG AE A")
  ann = entered("ann", id, "ACEG AE A")
  _ = entered("cy", id, "BDEG DG G")
  _ = entered("bo", id, "ACEH CE C")
  admin.send(locking_now(admin, id))
  post_all(admin, id, "ACEG .. .")
  (admin, ann, id)
}

fn column(tab: BrowserTab, selector: Str) -> Text {
  tab.texts(css(".standings {selector}")).join(", ")
}

test "nobody's bracket is revealed before the lock, and everyone's is after" with scenarios {
  play(() => {
    (admin, id) = open_cup()
    ann = entered("ann", id, "ACEG AE A")
    expect admin.send(Server.pools.players(id)).is_empty()
      and ann.send(Server.pools.players(id)).is_empty()
    admin.send(locking_now(admin, id))
    expect admin.send(Server.pools.players(id)).map(it => it.picks) == [bracket.picks("ACEG AE A")]
  })
}

test "the standings show each player's figures, after a restart too" with scenarios, test_tabs {
  play(() => {
    (_, ann, id) = after_quarterfinals()
    kill()
    start([])
    tab = ann.open_tab("/pools/{id}")
    expect column(tab, ".name") == "ann, bo, di, cy, ed" and column(tab, ".me .name") == "ann"
    expect column(tab, ".place") == "1, 2, 2, 4, 5"
    expect column(tab, ".points") == "4, 3, 3, 2, 1"
    expect column(tab, "td:nth-child(4)") == "12, 11, 11, 8, 7"
    expect column(tab, ".team") == "Ants, Cats, Ants, Goats, Eels"
    expect column(tab, ".ways") == "3 of 8, 3 of 8, 0 of 8, 2 of 8, 1 of 8"
    expect tab.attribute(css("tr:has(.me) .bar > span"), "style")?.contains("38%") == true
    expect column(tab, ".badge")
      == "In the running, In the running, Eliminated, In the running, Can still tie"
  })
}

// With Dogs in place of Cats, Ann and Bo lose a point and the rest gain one. Di is then always one
// ahead of Ann, and Bo has lost his champion. Ed wins if Eels beat Dogs in the final.
test "a correction rescores everyone, and can bring back an eliminated player"
    with scenarios, test_tabs {
  play(() => {
    (admin, ann, id) = after_quarterfinals()
    tab = ann.open_tab("/pools/{id}")
    admin.send(posting(admin, id, 1, 3))
    expect becomes_true(5s, () => column(tab, ".name") == "di, cy, ann, ed, bo")
    expect column(tab, ".points") == "4, 3, 3, 2, 2"
    expect column(tab, ".badge")
      == "In the running, In the running, Eliminated, In the running, Eliminated"
  })
}

test "players who finish level share the win" with scenarios, test_tabs {
  play(() => {
    (admin, ann, id) = after_quarterfinals()
    post_all(admin, id, "ACEG CE E")
    tab = ann.open_tab("/pools/{id}")
    expect column(tab, ".points") == "7, 7, 6, 5, 2"
    expect column(tab, ".badge") == "Joint winner, Joint winner, Eliminated, Eliminated, Eliminated"
    expect tab.is_visible("bo and ed share the win with 7 points")
  })
}
