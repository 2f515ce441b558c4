// What a player's screen holds while their bracket or the pool is changed somewhere else.
import calls { ExportCall }
import test_tabs { BrowserTab, css }
import server/scenarios { TestClient, wait }
import ./brackets { entered, guess_label, saving, shown_winners, withdrawing }
import ./locking { locking_now }
import ./main { play }
import ./organizing { guessing_cup, open_cup }

const sealed = "Your bracket is saved and sealed."
const not_saved = "All 7 picked, but not saved yet."
const locked_out = "The pool locked before your latest picks were saved, so they don't count."

fn status(tab: BrowserTab) -> Text { tab.texts(css(".board-bar .status")).join("") }

// Makes a call from another device, and gives the open screens time to follow.
fn elsewhere(person: TestClient, call: ExportCall<()>) {
  person.send(call)
  wait(5s)
}

// ## A save or a withdrawal that's made elsewhere

test "picks that match the saved ones follow a save elsewhere, and a real change stays"
    with scenarios, test_tabs {
  play(() => {
    (admin, id) = open_cup()
    ann = entered("ann", id, "ACEG AE A")
    laptop = ann.open_tab("/pools/{id}")
    champions = each("Ants", "Eels Ants", "Eels")
    for name in champions.words() { laptop.click("{name} in Final") }
    elsewhere(ann, saving(ann, id, "BDFH DH H"))

    is_changed = champions == "Eels"
    expect (shown_winners(laptop), status(laptop))
      == if is_changed {
        ("Ants Cats Eels Goats Ants Eels Eels", not_saved)
      } else {
        ("Bees Dogs Foxes Hawks Dogs Hawks Hawks", sealed)
      }

    elsewhere(admin, locking_now(admin, id))
    expect laptop.is_visible(locked_out) == is_changed
  })
}

test "a guess that's typed back follows a save elsewhere, and then a withdrawal"
    with scenarios, test_tabs {
  play(() => {
    (_, id) = open_cup(guessing_cup)
    ann = entered("ann", id, "ACEG AE A", 40)
    laptop = ann.open_tab("/pools/{id}")
    laptop.type(guess_label, "41")
    laptop.type(guess_label, each("40", " 040 "))
    elsewhere(ann, saving(ann, id, "ACEG AE A", 55))
    expect laptop.value(guess_label) == "55" and status(laptop) == sealed

    laptop.click("Eels in Final")
    laptop.click("Ants in Final")
    elsewhere(ann, withdrawing(ann, id))
    expect status(laptop) == "0 of 7 picked." and laptop.value(guess_label) == ""
    laptop.click("Pools")
    expect laptop.browser_messages().is_empty() and laptop.address() == "/"
  })
}

test "a guess that was refused and then put back is no longer complained of"
    with scenarios, test_tabs {
  play(() => {
    (_, id) = open_cup(guessing_cup)
    ann = entered("ann", id, "ACEG AE A", 40)
    laptop = ann.open_tab("/pools/{id}")
    laptop.type(guess_label, "")
    laptop.click("Save bracket")
    laptop.type(guess_label, "40")
    elsewhere(ann, withdrawing(ann, id))
    expect laptop.value(guess_label) == "" and laptop.count(css(".field-error")) == 0
  })
}
