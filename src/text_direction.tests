import test_tabs
import server/scenarios { anonymous, checkpoint, wait }
import ../share/joining { anyone_may_join }
import ./account { joined, mailed_code, name_now, renaming, signed_in }
import ./main { play }
import ./people

pub const direction_refused =
  "That name has a hidden character that changes the direction of text. Please type it again."

test "just the nine characters that embed, override or isolate text change its direction" {
  codes = List.filled_by(0x3000, code => code).filter(code => changes_direction("A{Char(code)}n"))
  expect codes == [0x202a, 0x202b, 0x202c, 0x202d, 0x202e, 0x2066, 0x2067, 0x2068, 0x2069]
}

test "nobody renames with a change of direction, but any script is welcome"
    with scenarios, test_tabs {
  play(() => {
    (ann, bo) = (joined("Ann"), joined("Bo"))
    tab = ann.open_tab("/account")
    tab.type("Your name, as coworkers see it", "\u{202e}Ann")
    tab.click("Change name")
    expect tab.is_visible(direction_refused) and name_now(ann) == "Ann"
    _ = bo.send(renaming(bo, "דנה"))
    expect name_now(bo) == "דנה"
  })
}

test "nobody joins or is invited with a change of direction in their name" with scenarios {
  play(() => {
    (admin, since) = (signed_in("admin"), checkpoint())
    inviting = Server.people.invite("Cy\u{2067}", "cy@example.com", :player)
    expect admin.send(inviting) fails e and e.message == direction_refused
    if anyone_may_join {
      asking = Server.account.join("Cy\u{2067}", "cy@example.com", "a-password", none)
      expect anonymous().send(asking) fails e and e.message == direction_refused
      wait(1m)
      expect since.outgoing_calls("MAIL cy@example.com").is_empty()

      // The name can be changed once the code has come.
      anonymous().send(Server.account.join("Cy", "cy@example.com", "a-password", none))
      code = mailed_code("cy", since)
      joining = Server.account.join("Cy\u{2067}", "cy@example.com", "a-password", code)
      expect anonymous().send(joining) fails e and e.message == direction_refused
    }

    expect admin.send(Server.people.list()).map(person => person.name) == ["Admin"]
  })
}
