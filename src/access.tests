import calls { Edit }
import server/access_test { Customer }
import server/scenarios { TestClient, anonymous }
import server/two_worlds
import ../share/setup { Setup }
import ./account { joined, signed_in }
import ./brackets { entered, saving, withdrawing }
import ./locking { locking_now }
import ./main { play }
import ./organizing
import ./people { id_of, invited }
import ./results { post_all, posting, posting_total }
import ./sample_pools { cup, guessing_cup, open_cup }

// This fails if a user can see or change what's another's, or use what's only for staff. It finds
// each export by itself. What the whole office is meant to share is listed here.
test "each route keeps users apart" with scenarios {
  set_time_limit(5m)
  access_test.run(play, set_up_users, [
    :shared("/_calls/account/join"),
    :shared("/_calls/reset/*"),
    :shared("/_calls/pools/*"),
    :shared("/_calls/results/history"),
    :shared_input("/_calls/brackets/*", "id"),  // Anyone may enter any pool.
  ])
}

// The test above lets a `:shared` route send anything. This one plays a scene twice, changing only
// a secret, and fails if any route then sends an outsider something different.
test "only organizers can tell what a player's email address is" with scenarios {
  set_time_limit(5m)
  two_worlds.run(play, worlds => {
    (admin, (bo, _)) = (signed_in("admin"), invited("bo"))
    _ = worlds.secretly_either(
      owner: admin,
      outsiders: [bo, anonymous()],
      () => admin.post_call(Server.people.invite("Ann", "ann@example.com", :player)),
      () => admin.post_call(Server.people.invite("Ann", "amy@example.com", :player)),
    )

    (_, id) = open_cup()
    bo.send(saving(bo, id, "ACEG AE A"))
    expect bo.send(locking_now(bo, id)) fails _
    expect bo.send(posting(bo, id, 0, 0)) fails _
    expect bo.send(posting_total(bo, id, 40)) fails _
    bo.send(withdrawing(bo, id))
  })
}

test "before the lock, not even an admin can tell what a player has picked" with scenarios {
  set_time_limit(5m)
  two_worlds.run(play, worlds => {
    (admin, id) = open_cup()
    (ann, bo) = (joined("ann"), entered("bo", id, "ACEG AE A"))
    _ = worlds.secretly_either(
      owner: ann,
      outsiders: [admin, bo, anonymous()],
      () => ann.post_call(saving(ann, id, "ACEG AE A")),
      () => ann.post_call(saving(ann, id, "BDFH DH H")),
    )

    bo.send(saving(bo, id, "BDFH DH H"))
    use_other_routes(admin, ann, id)
  })
}

test "before the lock, not even an admin can tell what a player has guessed" with scenarios {
  set_time_limit(5m)
  two_worlds.run(play, worlds => {
    (admin, id) = open_cup(guessing_cup)
    (ann, bo) = (joined("ann"), entered("bo", id, "ACEG AE A", 40))
    _ = worlds.secretly_either(
      owner: ann,
      outsiders: [admin, bo, anonymous()],
      () => ann.post_call(saving(ann, id, "ACEG AE A", 999)),
      () => ann.post_call(saving(ann, id, "ACEG AE A", 40)),
    )

    bo.send(saving(bo, id, "ACEG AE A", 999))
    use_other_routes(admin, ann, id)
  })
}

// Makes the calls that two_worlds can't find arguments for, while the pool `id` stays open.
fn use_other_routes(admin: TestClient, ann: TestClient, id: Str) {
  expect admin.send(posting(admin, id, 0, 0)) fails _
  expect admin.send(posting_total(admin, id, 40)) fails _

  // Locking another pool reveals Ann's bracket in that one alone.
  (_, other_id) = open_cup(guessing_cup)
  ann.send(saving(ann, other_id, "ACEG AE A", 40))
  admin.send(locking_now(admin, other_id))
  post_all(admin, other_id, "ACEG AE A")
  admin.send(posting_total(admin, other_id, 40))
  _ = invited("cy")  // A visitor sets a password.
  admin.send(Server.people.invite("Di", "di@example.com", :player))
  admin.send(Server.people.withdraw(id_of(admin, "di")))
}

// List what a lower role may use after `except`, so that a route that's added later is refused too.
const only_for_admins = """
  /_calls/people/* except /_calls/people/list /_calls/people/invite /_calls/people/withdraw
  /_calls/people/set_disabled
  """

// This is called for each of two users, on one server. If the test can't make an export work, it
// prints a line to add here, and a release waits for that.
fn set_up_users(name: Str) -> Customer {
  (user, signed_out, admin) = (joined(name), joined("old-{name}"), signed_in("admin"))
  expect signed_out.post("/_calls/sign_out", "").status() == 204
  ((clerk, _), (leaver, leaver_id)) =
    (invited("clerk-{name}", :organizer), invited("left-{name}", :organizer))
  setup = Setup { ..cup, title: name, deadline: Clock.now() + 720h }
  (_, pool_id) = open_cup(setup)
  for player in [copy user, copy leaver] { player.send(saving(player, pool_id, "ACEG AE A")) }
  _ = admin.send(Server.organizing.update(pool_id, Edit.of(setup, Setup {
    ..setup,
    title: cup.title,
  })))

  (_, locked_id) = open_cup()
  for player in [copy user, copy leaver] { player.send(saving(player, locked_id, "BDFH DH H")) }
  admin.send(locking_now(admin, locked_id))
  post_all(admin, locked_id, "A... .. .")
  Customer {
    people: [user],
    staff: [copy admin, copy clerk],  // They may see every user's data.
    staff_only: [
      "/_calls/people/*", "/_calls/organizing/*", "/_calls/locking/*", "/_calls/results/post",
      "/_calls/results/post_total",
    ],
    refused: [(signed_out, "/_calls/account/my_name"), (clerk, only_for_admins)],
    leavers: [(leaver, admin.new_call(Server.people.set_disabled(leaver_id, true)))],
  }
}
