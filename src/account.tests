// Scenes get their users from `joined`, `signed_in` and `join_by_form`, and from people.tests.
import calls { ExportCall }
import test_tabs { BrowserTab, open_tab }
import server/scenarios {
  Checkpoint, Reply, TestClient, anonymous, as_user, becomes_true, checkpoint, last_as_reply,
}
import ./main { Delay, play, race }
import ./people { invited }

// `Server.FILE.NAME(…)` makes the call that the page would. A client's `send` sends it and returns
// the result, or fails as it would on the page. `post_call` returns the whole reply.
pub fn joined(name: Str) -> TestClient {
  if not anyone_may_join { return invited(name).0 }
  since = checkpoint()
  _ = post_join(name, none)
  as_user(name).with_login(post_join(name, mailed_code(name, since)))
}

fn post_join(name: Str, code: Text?) -> Reply {
  anonymous().post_call(Server.account.join(name, "{name}@example.com", "a-password", code))
}

// Returns the code in the newest mail to them, which starts with that or with a link that ends in
// it.
pub fn mailed_code(name: Str, since: Checkpoint) -> Text {
  to_them: Text = "MAIL {name.lower_ascii()}@example.com"
  expect becomes_true(20s, () => not since.outgoing_calls(to_them).is_empty())
  line = copy last_as_reply(since.outgoing_calls(to_them)).body.lines()[0]
  Text(line.cut('#').1 else line)
}

// The settings in `play` add an admin, who is `signed_in("admin")`.
pub fn signed_in(name: Str) -> TestClient {
  signing_in = Server.account.sign_in("{name}@example.com", "a-password")
  as_user(name).with_login(anonymous().post_call(signing_in))
}

pub fn join_by_form(tab: BrowserTab, name: Str) {
  if not anyone_may_join {
    _ = invited(name)
    return sign_in_by_form(tab, name, "a-password")
  }

  tab.click("Create an account")
  tab.type("Email", "{name}@example.com")
  tab.type("Name", name)
  tab.type("Password", "a-password")
  since = checkpoint()
  tab.click("Join")
  tab.type("Code", mailed_code(name, since))
  tab.click("Join")
}

pub fn sign_in_by_form(tab: BrowserTab, name: Str, password: Str) {
  tab.type("Email", "{name}@example.com")
  tab.type("Password", password)
  tab.click("Sign in")
}

test "signing in takes the right password, which its owner can change" with scenarios, test_tabs {
  play(() => {
    (_, tab) = (joined("ann"), open_tab("/"))
    sign_in_by_form(tab, "ann", "a-wrong-one")
    expect tab.is_visible("Those details don't match an account.")
    sign_in_by_form(tab, "ann", "a-password")
    tab.visit("/account")
    tab.type("Current password", "a-password")
    tab.type("New password", "another-password")
    tab.click("Change password")
    expect tab.is_visible("Your password has been changed.")
  })
}

test "nobody joins without the code that was mailed to their address" with scenarios {
  play(() => {
    since = checkpoint()
    _ = post_join("ann", none)
    code = if anyone_may_join { mailed_code("ann", since) } else { "" }
    refusal = if anyone_may_join { "That code is wrong" } else { "You need an invitation" }
    expect post_join("bo", code).contains(refusal)
    expect anonymous().send(Server.account.sign_in("bo@example.com", "a-password")) fails _
  })
}

test "the first admin replaces the name that the server gave them" with scenarios, test_tabs {
  play(() => {
    admin = signed_in("admin")
    tab = admin.open_tab("/account")
    expect tab.value("Your name, as coworkers see it") == "Admin"
    tab.type("Your name, as coworkers see it", "Olga")
    tab.click("Change name")
    expect admin.send(Server.account.my_name()) == "Olga"
  })
}

// ## Names

pub const name_taken = "Someone already has that name. Add a surname or an initial."

pub fn name_now(person: TestClient) -> UserName { person.send(Server.account.my_name()) }

pub fn renaming(person: TestClient, name: UserName) -> ExportCall<UserName> {
  Server.account.rename(Edit.of(name_now(person), name))
}

test "nobody renames to a coworker's name, until the coworker gives it up" with scenarios {
  play(() => {
    (ann, bo) = (joined("Ann"), joined("Bo"))
    _ = ann.send(renaming(ann, "Ann Lee"))
    for name in ["ann lee", " Ann Lee ", "Ann  Lee"] {
      expect bo.send(renaming(bo, name)) fails e and e.message == name_taken
      expect name_now(bo) == "Bo"
    }

    _ = ann.send(renaming(ann, "ANN LEE"))
    expect name_now(ann) == "ANN LEE"
    _ = ann.send(renaming(ann, "Annie"))
    _ = bo.send(renaming(bo, "Ann Lee"))
    expect name_now(ann) == "Annie" and name_now(bo) == "Ann Lee"
  })
}

test "the account screen says that a name is taken, and takes another" with scenarios, test_tabs {
  play(() => {
    bo = joined("Bo")
    tab = bo.open_tab("/account")
    tab.type("Your name, as coworkers see it", "admin")
    tab.click("Change name")
    expect tab.is_visible(name_taken) and not tab.is_visible("Your name has been changed.")
    tab.type("Your name, as coworkers see it", "Bo B")
    tab.click("Change name")
    expect name_now(bo) == "Bo B" and not tab.is_visible(name_taken)
  })
}

test "of two who rename to one name at once, one gets it, and keeps it when disabled" (
  delays: [Delay; 2],
) with scenarios {
  play(() => {
    ((ann, ann_id), (bo, bo_id)) = (invited("ann"), invited("bo"))
    replies = race([ann.new_call(renaming(ann, "Sam")), bo.new_call(renaming(bo, "Sam"))], delays)
    winner = replies.find_where(reply => reply.status() == 200) else panic("both were refused")
    expect replies[1 - winner].contains(name_taken)
    expect "{name_now(ann)} {name_now(bo)}" == ["Sam bo", "ann Sam"][winner]

    (sam_id, other) = if winner == 0 { (ann_id, bo) } else { (bo_id, ann) }
    signed_in("admin").send(Server.people.set_disabled(sam_id, true))
    expect other.send(renaming(other, "Sam")) fails e and e.message == name_taken
  })
}
