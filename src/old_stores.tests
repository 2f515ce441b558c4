// Data that earlier builds saved has to open. Each store here was written by such a build, in a
// scene.
import test_tabs { css }
import server/scenarios { TestClient }
import ../share/bracket { picks }
import ../share/setup { Setup }
import ./account { name_now, signed_in }
import ./brackets { saved_picks, withdrawing }
import ./main { play_on }
import ./organizing { editing_to }
import ./pools
import ./results { posting_total }
import ./sample_pools { cup, cup_with }
import ./screens/reading { banner_on, screen_of }
import ./text_direction { direction_refused }

// Starts the server on a folder of test/, and runs a scene.
fn play_on_store(store: [(Str, [u8])], scene: fn()) {
  paths = store.map(((name, _)) => Text("data/{name}"))
  play_on(List.filled_by(store.size, i => (paths[i][..], store[i].1)), scene)
}

// The scene that wrote a store has used the keys that `send` would choose, so the server would take
// a mutation for a repeat of one of those. This gives each person a key for one mutation.
fn with_new_key(person: TestClient) -> TestClient {
  person.with_header("idempotency-key", "after-the-upgrade")
}

// From the last build without the tiebreaker. Ann and Bo saved "ACEG AE A", and those are the
// results, after Bees were first posted as beating Ants.
const before_tiebreaker = embed "../test/before_tiebreaker/"

test "a pool that was saved before there was a tiebreaker opens without one"
    with scenarios, test_tabs {
  play_on_store(before_tiebreaker, () => {
    admin = signed_in("admin")
    pool = copy admin.send(Server.pools.list())[0].pool
    expect pool.setup == cup and pool.total is none
    expect admin.send(Server.pools.players(pool.id))
        .map(it => it.picks == bracket.picks("ACEG AE A") and it.guess is none)
      == [true, true]

    expect with_new_key(admin).send(posting_total(admin, pool.id, 44)) fails e
      and e.message.contains("no tiebreaker")

    tab = screen_of("Ann", pool.id)
    expect tab.is_visible("Finished")
      and banner_on(tab) == "Ann and Bo share the win with 12 points"
    tab.click("Results")
    expect tab.texts(css(".history p")) == [
      "Final: won by Ants",
      "Semifinal 2: won by Eels",
      "Semifinal 1: won by Ants",
      "Quarterfinal 4: won by Goats",
      "Quarterfinal 3: won by Eels",
      "Quarterfinal 2: won by Cats",
      "Quarterfinal 1: won by Ants, not Bees",
      "Quarterfinal 1: won by Bees",
    ]
  })
}

// From the last build that took such names. Ann has saved "ACEG AE A" in an open pool.
const before_direction_check = embed "../test/before_direction_check/"

test "names that were saved with a change of direction stay, and block nothing"
    with scenarios, test_tabs {
  play_on_store(before_direction_check, () => {
    (admin, ann) = (signed_in("admin"), signed_in("ann"))
    pool = copy ann.send(Server.pools.list())[0].pool
    expect pool.setup == Setup { ..cup_with(3, "\u{202e}Dogs"), title: "Spring\u{202b} Cup" }
    expect pool.entrants == ["\u{202e}Ann"]

    tab = ann.open_tab("/pools/{pool.id}")
    tab.click("Eels in Final")
    tab.click("Save bracket")
    expect saved_picks(ann, pool.id) == picks("ACEG AE E")
    tab.click("Account")
    tab.type("Your name, as coworkers see it", "Ann")
    tab.click("Change name")
    expect name_now(ann) == "Ann"

    office = admin.open_tab("/edit-pool/{pool.id}")
    office.type("Deadline", "2027-03-05T18:00")
    office.click("Save changes")
    edited = admin.send(Server.pools.one(pool.id)).setup
    expect edited.deadline is not none and Setup { ..edited, deadline: none } == pool.setup

    // Such a team can move in the draw, but respelling it makes a new name.
    with_new_key(ann).send(withdrawing(ann, pool.id))
    var redrawn = Setup { ..edited, teams: edited.teams.reversed() }
    _ = with_new_key(admin).send(editing_to(admin, pool.id, redrawn))
    redrawn.teams[4] = "\u{202e}Ducks"
    expect admin.send(editing_to(admin, pool.id, redrawn)) fails e
      and e.message == direction_refused
  })
}
