import calls { ExportCall }
import test_tabs { BrowserTab, css }
import server/scenarios { TestClient, becomes_true, kill, start, wait }
import ../share/bracket { picks }
import ./account { joined }
import ./locking { locking_now }
import ./main { play }
import ./organizing
import ./pools
import ./sample_pools { cup, guessing_cup, open_cup }

// The call that a player's screen would make now, with picks written as for `bracket.picks`.
pub fn saving(player: TestClient, id: Str, initials: Str, guess: Total? = none) -> ExportCall<()> {
  Server.brackets.save(id, Seen.of(player.send(Server.brackets.sheet(id))), picks(initials), guess)
}

pub fn withdrawing(player: TestClient, id: Str) -> ExportCall<()> {
  Server.brackets.withdraw(id, Seen.of(player.send(Server.brackets.sheet(id))))
}

// Returns someone who has joined and entered a bracket.
pub fn entered(name: Str, id: Str, initials: Str, guess: Total? = none) -> TestClient {
  player = joined(name)
  player.send(saving(player, id, initials, guess))
  player
}

pub fn saved_picks(player: TestClient, id: Str) -> Bracket? {
  player.send(Server.brackets.sheet(id)).picks
}

pub fn saved_guess(player: TestClient, id: Str) -> Total? {
  player.send(Server.brackets.sheet(id)).guess
}

test "a player has one bracket in each pool, which lasts through a restart" with scenarios {
  play(() => {
    ((_, id), (_, other_id)) = (open_cup(), open_cup())
    (ann, bo) = (entered("ann", id, "ACEG AE A"), entered("bo", id, "BDFH DH H"))
    ann.send(saving(ann, id, "ACEG AE E"))
    kill()
    start([])
    expect saved_picks(ann, id) == picks("ACEG AE E") and saved_picks(ann, other_id) is none
    ann.send(withdrawing(ann, id))
    expect saved_picks(ann, id) is none and saved_picks(bo, id) == picks("BDFH DH H")
    expect ann.send(Server.pools.one(id)).entrants == ["bo"]
  })
}

test "a screen that's behind can't replace or withdraw a newer bracket" with scenarios {
  play(() => {
    (_, id) = open_cup()
    ann = entered("ann", id, "ACEG AE A")
    stale_calls = [saving(ann, id, "BDFH DH H"), withdrawing(ann, id)]
    ann.send(saving(ann, id, "ACEG AE E"))
    for call in stale_calls {
      expect ann.send(call) fails e and e.code == "changed_elsewhere"
    }

    expect saved_picks(ann, id) == picks("ACEG AE E")
  })
}

test "the server refuses a bracket that's incomplete or impossible" with scenarios {
  play(() => {
    ((_, id), ann) = (open_cup(), joined("ann"))
    good = saving(ann, id, "ACEG AE A")
    for (sent, reason) in [
      ("[0,2,4,6,0,4,null]", "Pick a winner for all seven games."),
      ("[0,2,4,6,0,4,2]", "A team can only win a game that it's playing in."),
    ] {
      forged = ExportCall { ..good, body: good.body.replace("[0,2,4,6,0,4,0]", sent) }
      expect ann.post_call(forged).contains(reason)
    }

    expect saved_picks(ann, id) is none
  })
}

test "with the tiebreaker, the server refuses a bracket without a guess from 0 to 999"
    with scenarios {
  play(() => {
    ((_, id), ann) = (open_cup(guessing_cup), joined("ann"))
    expect ann.send(saving(ann, id, "ACEG AE A")) fails e
      and e.message == "Enter a total from 0 to 999."
    good = saving(ann, id, "ACEG AE A", 40)
    for (sent, reason) in [
      ("-1", "Enter a total from 0 to 999."),
      ("1000", "Enter a total from 0 to 999."),
      ("40.5", "out_of_date"),  // No page can send this, so Stet refuses it in its own words.
    ] {
      forged = ExportCall { ..good, body: good.body.replace(`"guess":40`, `"guess":` + sent) }
      expect ann.post_call(forged).contains(reason)
    }

    expect saved_picks(ann, id) is none
  })
}

test "without the tiebreaker, the server refuses a guess" with scenarios {
  play(() => {
    ((_, id), ann) = (open_cup(), joined("ann"))
    expect ann.send(saving(ann, id, "ACEG AE A", each(0, 40))) fails e
      and e.message == "This pool has no tiebreaker, so it takes no guess."
    expect saved_picks(ann, id) is none
  })
}

test "a guess is withdrawn, changed, locked and revealed with its bracket" with scenarios {
  play(() => {
    (admin, id) = open_cup(guessing_cup)
    ann = entered("ann", id, "ACEG AE A", 0)
    expect saved_guess(ann, id) == 0
    ann.send(withdrawing(ann, id))
    expect saved_guess(ann, id) is none

    ann.send(saving(ann, id, "ACEG AE A", 999))
    stale_calls = [saving(ann, id, "ACEG AE A", 7), withdrawing(ann, id)]
    ann.send(saving(ann, id, "ACEG AE A", 40))
    for call in stale_calls {
      expect ann.send(call) fails e and e.code == "changed_elsewhere"
    }

    admin.send(locking_now(admin, id))
    kill()
    start([])
    expect ann.send(saving(ann, id, "ACEG AE A", 41)) fails e and e.message == too_late
    expect admin.send(Server.pools.players(id)).map(it => it.guess) == [some(40)]
  })
}

// ## Through the page

// The names of the teams that the board shows as winners, in the order of the games.
pub fn shown_winners(tab: BrowserTab) -> Text {
  tab.texts(css(".board [aria-pressed=true]")).join(" ")
}

fn pick_all(tab: BrowserTab) {
  for game, name in ["Bees", "Cats", "Eels", "Hawks", "Bees", "Hawks", "Bees"] {
    expect tab.is_disabled("Save bracket") and tab.is_visible("{game} of 7 picked.")
    tab.click("{name} in {bracket.game_name(game)}")
  }
}

test "a player fills in a bracket, changes it, and withdraws it" with scenarios, test_tabs {
  play(() => {
    ((_, id), ann) = (open_cup(), joined("ann"))
    tab = ann.open_tab("/")
    expect tab.is_visible("Fill in your bracket")
    tab.click("Spring Cup")
    expect tab.texts(css(".board h3 small")) == ["1 point", "2 points", "4 points"]
    pick_all(tab)
    expect tab.texts(css(".champion strong")) == ["Bees"] and saved_picks(ann, id) is none
    tab.click("Save bracket")
    expect tab.is_visible("Your bracket is saved and sealed.")
    expect saved_picks(ann, id) == picks("BCEH BH B")
      and tab.texts(css(".entrants .name")) == ["ann"]
    expect ann.open_tab("/").is_visible("You're in. Review your picks")

    tab.click("Ants in Quarterfinal 1")
    expect shown_winners(tab) == "Ants Cats Eels Hawks Hawks" and tab.is_disabled("Save bracket")
    tab.click("Discard changes")
    expect shown_winners(tab) == "Bees Cats Eels Hawks Bees Hawks Bees"

    tab.click("Withdraw")
    tab.click("Withdraw it")
    expect saved_picks(ann, id) is none and shown_winners(tab) == ""
  })
}

test "a player is asked before leaving picks that aren't saved" with scenarios, test_tabs {
  play(() => {
    (_, id) = open_cup()
    tab = joined("ann").open_tab("/pools/{id}")
    pick_all(tab)
    tab.click("Pools")
    expect tab.browser_messages() == ["Leave without saving your picks?"]
    expect tab.is_visible("All 7 picked, but not saved yet.")
  })
}

test "a bracket is saved whatever the network does" with scenarios, test_tabs {
  play(() => {
    ((_, id), ann) = (open_cup(), joined("ann"))
    tab = ann.open_tab("/pools/{id}")
    pick_all(tab)
    tab.set_network(each(:lost_request(1), :lost_reply(1), :repeat(5s)))
    tab.click("Save bracket")
    wait(45s)
    expect tab.is_visible("Your bracket is saved and sealed.")
    expect saved_picks(ann, id) == picks("BCEH BH B")
  })
}

test "a player who changes their mind during a save keeps their latest pick"
    with scenarios, test_tabs {
  play(() => {
    (_, id) = open_cup()
    ann = entered("ann", id, "ACEG AE A")
    tab = ann.open_tab("/pools/{id}")
    tab.click("Eels in Final")
    tab.set_network(:late_request(3s))
    tab.click("Save bracket")
    tab.click("Ants in Final")
    expect not tab.is_visible("Your bracket is saved and sealed.")

    wait(10s)
    expect tab.texts(css(".champion strong")) == ["Ants"]
    tab.click("Save bracket")
    expect saved_picks(ann, id) == picks("ACEG AE A")
  })
}

// Each of these leaves "ACEG AE A" complete.
table Press | target: Str {
  ants      | "Ants in Final"
  eels      | "Eels in Final"
  cats      | "Cats in Quarterfinal 2"
  dogs      | "Dogs in Quarterfinal 2"
  discard   | "Discard changes"
}

type SavedChange = save | withdrawal | save_elsewhere

// What `shown_winners` gives for the bracket that's saved.
pub fn saved_winners(player: TestClient, id: Str) -> Text {
  Sheet { teams, picks: saved, .. } = player.send(Server.brackets.sheet(id))
  (saved else return "").filter_map(team => team).map(team => Text(teams[team])).join(" ")
}

test "while the saved bracket changes, no press is lost, and only what's saved is called saved" (
  change: SavedChange,
  is_reply_late: Bool,
  presses: [Press; 2],
) with scenarios, test_tabs {
  set_time_limit(5m)
  play(() => {
    (_, id) = open_cup()
    ann = entered("ann", id, "ACEG AE A")
    tab = ann.open_tab("/pools/{id}")
    if change is not :withdrawal { tab.click("Eels in Final") }
    if change is not :save_elsewhere {
      tab.set_network(if is_reply_late { :late_reply(3s) } else { :late_request(3s) })
    }

    match change {
      :save => tab.click("Save bracket")
      :withdrawal => {
        tab.click("Withdraw")
        tab.click("Withdraw it")
      }
      :save_elsewhere => ann.send(saving(ann, id, "ACEG AE E"))
    }

    var wanted = if change is :withdrawal { "" } else { shown_winners(tab) }
    for press in presses {
      if not tab.is_visible(press.target) { continue }
      tab.click(press.target)

      // The screen hasn't heard of the other save yet, so going back to the old one holds nothing.
      is_giving_way = change is :save_elsewhere
        and (press is :discard or shown_winners(tab) == "Ants Cats Eels Goats Ants Eels Ants")
      wanted = if is_giving_way { saved_winners(ann, id) } else { shown_winners(tab) }
    }

    wait(10s)
    expect shown_winners(tab) == wanted
    is_sealed = wanted != "" and wanted == saved_winners(ann, id)
    expect tab.is_visible("Your bracket is saved and sealed.") == is_sealed
    tab.click("Pools")
    expect tab.browser_messages().is_empty() == (wanted == saved_winners(ann, id))
  })
}

// ## The guess, through the page

pub const guess_label = "Your guess at the final's total"

test "a bracket is only saved with a guess from 0 to 999" with scenarios, test_tabs {
  play(() => {
    ((_, id), ann) = (open_cup(guessing_cup), joined("ann"))
    tab = ann.open_tab("/pools/{id}")
    pick_all(tab)
    expect not tab.is_visible("Enter a total from 0 to 999.")
    for typed in ["", "-1", "1000", "40.5"] {
      tab.type(guess_label, typed)
      tab.click("Save bracket")
      expect tab.is_visible("Enter a total from 0 to 999.") and saved_picks(ann, id) is none
    }

    for guess in [0, 999, 40] {
      tab.type(guess_label, "{guess}")
      expect not tab.is_visible("Your bracket is saved and sealed.")
      tab.click("Save bracket")
      expect tab.is_visible("Your bracket is saved and sealed.") and saved_guess(ann, id) == guess
      expect not tab.is_visible("Enter a total from 0 to 999.")
    }

    tab.click("Withdraw")
    tab.click("Withdraw it")
    expect tab.value(guess_label) == "" and not tab.is_visible("Enter a total from 0 to 999.")
  })
}

test "an unsaved guess counts as unsaved picks" with scenarios, test_tabs {
  play(() => {
    (_, id) = open_cup(guessing_cup)
    tab = entered("ann", id, "ACEG AE A", 40).open_tab("/pools/{id}")
    tab.type(guess_label, each("41", "", "x"))
    tab.click("Pools")
    expect tab.browser_messages() == ["Leave without saving your picks?"]
    tab.click("Discard changes")
    expect tab.value(guess_label) == "40" and tab.is_visible("Your bracket is saved and sealed.")
  })
}

test "a guess that's typed during a save stays on the screen, unsaved" with scenarios, test_tabs {
  play(() => {
    (_, id) = open_cup(guessing_cup)
    ann = entered("ann", id, "ACEG AE A", 40)
    tab = ann.open_tab("/pools/{id}")
    tab.type(guess_label, "41")
    tab.set_network(each(:late_request(3s), :late_reply(3s)))
    tab.click("Save bracket")
    tab.type(guess_label, "40")
    wait(10s)
    expect saved_guess(ann, id) == 41 and tab.value(guess_label) == "40"
    expect tab.is_visible("All 7 picked, but not saved yet.")
  })
}

test "without the tiebreaker, the picker asks for no guess, and sends none that was typed"
    with scenarios, test_tabs {
  play(() => {
    ((admin, id), ann) = (open_cup(guessing_cup), joined("ann"))
    tab = ann.open_tab("/pools/{id}")
    tab.type(guess_label, "40")
    _ = admin.send(Server.organizing.update(id, calls.Edit.of(guessing_cup, cup)))
    expect becomes_true(5s, () => not tab.screen().contains("guess"))
    expect not tab.is_visible("Discard changes")

    pick_all(tab)
    tab.click("Save bracket")
    expect saved_picks(ann, id) is none  // She's told of the change first.
    tab.click("Save bracket")
    expect saved_picks(ann, id) == picks("BCEH BH B") and saved_guess(ann, id) is none
  })
}
