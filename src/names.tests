import test_tabs { css }
import server/scenarios { TestClient, anonymous, checkpoint, wait }
import ../share/bracket { picks }
import ../share/joining { anyone_may_join }
import ../share/setup { Setup }
import ./account { joined, mailed_code, name_now, renaming, signed_in }
import ./brackets { saved_picks, withdrawing }
import ./main { play, play_on }
import ./organizing { editing_to }
import ./people
import ./pools
import ./sample_pools { cup, cup_with, open_cup }

test "names are the same if they differ only in case or spacing" {
  same = each("ann lee", " Ann Lee ", "Ann  Lee", "ANN\tLEE", "Ann\u{a0}Lee\u{3000}")
  expect key_of(same) == key_of("Ann Lee")
  expect key_of("ZOË STRAUSS") == key_of("Zoë Strauß") and key_of("ΝΊΚΟΣ") == key_of("Νίκος")
}

test "any other difference makes another name, even one that looks the same" {
  other = each("AnnLee", "An nLee", "Ann-Lee", "Ann Lee.", "Ann Lée", "\u{410}nn Lee")
  expect key_of(other) != key_of("Ann Lee")
}

test "accounts that already share a name keep it, but can't go back to it" {
  var db = State {}
  for id in ["sam", "samuel"] { db.names.insert(id, "Sam") }
  give(edit db, "sam", "Sam")
  give(edit db, "samuel", "SAM")
  expect db.names.all().values() == ["Sam", "SAM"]
  expect give(edit db, "bo", "Sam") fails _

  give(edit db, "samuel", "Samuel")
  expect give(edit db, "samuel", "Sam") fails _
}

// ## Characters that change the direction of text

const refusal =
  "That name has a hidden character that changes the direction of text. Please type it again."

test "just the nine characters that embed, override or isolate text change its direction" {
  codes = List.filled_by(0x3000, code => code).filter(code => changes_direction("A{Char(code)}n"))
  expect codes == [0x202a, 0x202b, 0x202c, 0x202d, 0x202e, 0x2066, 0x2067, 0x2068, 0x2069]
}

test "nobody renames with a change of direction, but any script is welcome"
    with scenarios, test_tabs {
  play(() => {
    (ann, bo) = (joined("Ann"), joined("Bo"))
    tab = ann.open_tab("/account")
    tab.type("Your name, as coworkers see it", "\u{202e}Ann")
    tab.click("Change name")
    expect tab.is_visible(refusal) and name_now(ann) == "Ann"
    _ = bo.send(renaming(bo, "דנה"))
    expect name_now(bo) == "דנה"
  })
}

test "nobody joins or is invited with a change of direction in their name" with scenarios {
  play(() => {
    (admin, since) = (signed_in("admin"), checkpoint())
    inviting = Server.people.invite("Cy\u{2067}", "cy@example.com", :player)
    expect admin.send(inviting) fails e and e.message == refusal
    if anyone_may_join {
      asking = Server.account.join("Cy\u{2067}", "cy@example.com", "a-password", none)
      expect anonymous().send(asking) fails e and e.message == refusal
      wait(1m)
      expect since.outgoing_calls("MAIL cy@example.com").is_empty()

      // The name can be changed once the code has come.
      anonymous().send(Server.account.join("Cy", "cy@example.com", "a-password", none))
      code = mailed_code("cy", since)
      joining = Server.account.join("Cy\u{2067}", "cy@example.com", "a-password", code)
      expect anonymous().send(joining) fails e and e.message == refusal
    }

    expect admin.send(Server.people.list()).map(person => person.name) == ["Admin"]
  })
}

// The character can't be seen, so the form has to say which of its nine names has it.
test "a pool's or a team's name with a change of direction is refused at its field"
    with scenarios, test_tabs {
  play(() => {
    (admin, id) = open_cup()
    is_new = each(false, true)
    office = admin.open_tab(if is_new { "/new-pool" } else { "/edit-pool/{id}" })
    organizing.fill_in(office, cup)
    (label, name) = each(("Pool name", "Fall\u{202b} Cup"), ("Team 4", "Du\u{202e}cks"))
    office.type(label, name)
    office.click(if is_new { "Open the pool" } else { "Save changes" })
    expect office.texts(css(".field-error")) == [refusal]
    expect office.attribute(label, "aria-invalid") == "true"
    expect admin.send(Server.pools.list()).map(card => card.pool.setup) == [cup]
  })
}

// The store's files, as the last build that took such names wrote them in a scene. Ann has saved
// "ACEG AE A" in an open pool.
const old_state_0: [u8] = embed "../test/before_direction_check/state.0"
const old_state_1: [u8] = embed "../test/before_direction_check/state.1"

// The scene that wrote those files has used the keys that this one would choose.
fn with_new_key(person: TestClient) -> TestClient {
  person.with_header("idempotency-key", "after-the-upgrade")
}

test "names that were saved with a change of direction stay, and block nothing"
    with scenarios, test_tabs {
  files: [(Str, [u8])] = [("data/state.0", old_state_0), ("data/state.1", old_state_1)]
  play_on(files, () => {
    (admin, ann) = (signed_in("admin"), signed_in("ann"))
    pool = copy ann.send(Server.pools.list())[0].pool
    expect pool.setup == Setup { ..cup_with(3, "\u{202e}Dogs"), title: "Spring\u{202b} Cup" }
    expect pool.entrants == ["\u{202e}Ann"]

    tab = ann.open_tab("/pools/{pool.id}")
    tab.click("Eels in Final")
    tab.click("Save bracket")
    expect saved_picks(ann, pool.id) == picks("ACEG AE E")
    tab.click("Account")
    tab.type("Your name, as coworkers see it", "Ann")
    tab.click("Change name")
    expect name_now(ann) == "Ann"

    office = admin.open_tab("/edit-pool/{pool.id}")
    office.type("Deadline", "2027-03-05T18:00")
    office.click("Save changes")
    edited = admin.send(Server.pools.one(pool.id)).setup
    expect edited.deadline is not none and Setup { ..edited, deadline: none } == pool.setup

    // Such a team can move in the draw, but respelling it makes a new name.
    with_new_key(ann).send(withdrawing(ann, pool.id))
    var redrawn = Setup { ..edited, teams: edited.teams.reversed() }
    _ = with_new_key(admin).send(editing_to(admin, pool.id, redrawn))
    redrawn.teams[4] = "\u{202e}Ducks"
    expect admin.send(editing_to(admin, pool.id, redrawn)) fails e and e.message == refusal
  })
}
