import test_tabs { open_tab }
import server/scenarios { TestClient, anonymous, checkpoint, start, wait }
import ../share/joining { anyone_may_join }
import ./account { mailed_code, name_now, name_taken, renaming, signed_in }
import ./main { Delay, play, race }
import ./people
import ./reset
import ./roles { Role }

// Returns someone whom the admin has invited, and their account's id.
pub fn invited(name: Str, role: Role = :player) -> (TestClient, Text) {
  (admin, since) = (signed_in("admin"), checkpoint())
  admin.send(Server.people.invite(name, "{name}@example.com", role))
  anonymous().send(Server.reset.set_password(mailed_code(name, since), "a-password"))
  (signed_in(name), id_of(admin, name))
}

pub fn id_of(staff: TestClient, name: Str) -> Text {
  everyone = staff.send(Server.people.list())
  copy (everyone.first_where(it => it.email == "{name}@example.com") else panic("not listed")).id
}

test "an admin invites an organizer, demotes them, and disables them" with scenarios, test_tabs {
  play(() => {
    (office, since) = (signed_in("admin").open_tab("/account"), checkpoint())
    office.click("People")
    office.type("Their name", "ann")
    office.type("Their email", "ann@example.com")
    office.type("Their role", "organizer")
    office.click("Invite")
    anonymous().send(Server.reset.set_password(mailed_code("ann", since), "a-password"))

    ann = signed_in("ann")
    expect ann.send(Server.people.list()).size == 2
    office.click("Make ann@example.com player")
    expect ann.send(Server.people.list()) fails e and e.kind is :forbidden
    office.click("Disable ann@example.com")
    expect ann.send(Server.people.list()) fails e and e.kind is :signed_out
  })
}

test "an organizer can't give a role, or change their equals or an admin" with scenarios {
  play(() => {
    ((ann, _), _) = (invited("ann", :organizer), invited("bo", :organizer))
    inviting = Server.people.invite("cy", "cy@example.com", :organizer)
    expect ann.send(inviting) fails e and e.kind is :forbidden
    for person in ann.send(Server.people.list()) {
      expect ann.send(Server.people.set_disabled(person.id, true)) fails e and e.kind is :forbidden
    }
  })
}

test "an admin can disable another, even the first, but not themselves" with scenarios {
  play(() => {
    ((ann, ann_id), first) = (invited("ann", :admin), signed_in("admin"))
    ann.send(Server.people.set_disabled(id_of(ann, "admin"), true))
    expect first.send(Server.people.list()) fails e and e.kind is :signed_out
    expect ann.send(Server.people.set_disabled(ann_id, true)) fails e and e.kind is :forbidden
  })
}

// ## Names

fn all_names(staff: TestClient) -> List<Text> {
  staff.send(Server.people.list()).map(person => person.name).sorted()
}

test "an invitation holds its name until it's withdrawn" with scenarios, test_tabs {
  play(() => {
    admin = signed_in("admin")
    for _ in 0..2 {
      admin.send(Server.people.invite("Cy", "cy@example.com", :player))
    }

    (office, since) = (admin.open_tab("/people"), checkpoint())
    office.type("Their name", "cy")
    office.type("Their email", "cyrus@example.com")
    office.click("Invite")
    wait(1m)
    expect office.is_visible(name_taken) and all_names(admin) == ["Admin", "Cy"]
    expect since.outgoing_calls("MAIL cyrus@example.com").is_empty()

    office.click("Delete cy@example.com")
    office.click("Invite")
    _ = mailed_code("cyrus", since)
    expect all_names(admin) == ["Admin", "cy"]
  })
}

test "a second invitation that's refused for its name leaves the first as it was" with scenarios {
  play(() => {
    (admin, since) = (signed_in("admin"), checkpoint())
    admin.send(Server.people.invite("Cy", "cy@example.com", :player))
    code = mailed_code("cy", since)
    again = Server.people.invite("admin", "cy@example.com", :player)
    expect admin.send(again) fails e and e.message == name_taken
    anonymous().send(Server.reset.set_password(code, "a-password"))
    expect name_now(signed_in("cy")) == "Cy"
  })
}

test "a visitor whose name is taken has no account, and joins under another with the same code"
    with scenarios, test_tabs {
  if not anyone_may_join { return }
  play(() => {
    (admin, tab, since) = (signed_in("admin"), open_tab("/"), checkpoint())
    admin.send(Server.people.invite("Cy", "cy@example.com", :player))
    tab.click("Create an account")
    tab.type("Email", "cyrus@example.com")
    tab.type("Name", "CY")
    tab.type("Password", "a-password")
    tab.click("Join")
    expect not tab.is_visible(name_taken)  // That would tell any stranger who has an account.
    tab.type("Code", mailed_code("cyrus", since))
    for _ in 0..each(1, 8) {
      tab.click("Join")
      expect tab.is_visible(name_taken) and all_names(admin) == ["Admin", "Cy"]
      wait(10s)
    }

    tab.type("Name", "Cy B")
    tab.click("Join")
    expect tab.is_visible("Sign out") and name_now(signed_in("cyrus")) == "Cy B"
  })
}

test "if a rename, an invitation and a join race for a name, just one gets it" (delays: [Delay; 3])
    with scenarios {
  if not anyone_may_join { return }
  play(() => {
    (admin, (ann, _), since) = (signed_in("admin"), invited("ann"), checkpoint())
    anonymous().send(Server.account.join("SAM", "cy@example.com", "a-password", none))
    joining = Server.account.join("SAM", "cy@example.com", "a-password", mailed_code("cy", since))
    requests = [
      ann.new_call(renaming(ann, "Sam")),
      admin.new_call(Server.people.invite("sam", "bo@example.com", :player)),
      anonymous().new_call(joining),
    ]
    replies = race(requests, delays)
    expect replies.count(reply => reply.contains(name_taken)) == 2
    winner = replies.find_where(reply => reply.status() == 200) else panic("all were refused")
    expect all_names(admin).join(" ") == ["Admin Sam", "Admin ann sam", "Admin SAM ann"][winner]
  })
}

// Restarts the server with a new admin's address, as when no admin can sign in any more.
fn added_admin(name: Str) -> TestClient {
  start(["ADMIN_EMAIL={name}@example.com"])
  signed_in(name)
}

test "an admin from the settings is added under the first free name" with scenarios {
  play(() => {
    second = added_admin("second")
    expect name_now(second) == "Admin 2" and name_now(added_admin("third")) == "Admin 3"
    _ = second.send(renaming(second, "ADMIN  4"))
    expect name_now(added_admin("fourth")) == "Admin 2"
    fifth = added_admin("fifth")
    expect name_now(fifth) == "Admin 5" and fifth.send(Server.account.is_admin())
  })
}
