import server/access_test { Customer }
import server/scenarios { anonymous }
import server/two_worlds
import ../share/army { UnitDetails }
import ./account { joined, signed_in }
import ./fixtures { open_hall }
import ./main { play }
import ./people { invited }
import ./units
import ./schedule

// This fails if a user can see or change what's another's, or use what's only for staff. It finds
// each export by itself. What the app is meant to share is listed here.
test "each route keeps users apart" with scenarios {
  set_time_limit(5m)
  access_test.run(play_in_hall, set_up_users, [
    :shared("/_calls/account/join"),
    :shared("/_calls/reset/*"),
    :shared("/_calls/convention/details"),
    :shared("/_calls/sessions/list"),
    :shared("/_calls/systems/list"),
    :shared("/_calls/opponents/*"),
    :shared_input("/*", "system_id"),
    :shared_input("/*", "session_id"),
  ])
}

// The test above lets a `:shared` route send anything. This one plays a scene twice, changing only
// a secret, and fails if any route then sends an outsider something different.
test "only staff can tell what a member's email address is" with scenarios {
  set_time_limit(5m)
  two_worlds.run(play, worlds => {
    (admin, (bo, _)) = (signed_in("admin"), invited("bo"))
    _ = worlds.secretly_either(
      owner: admin,
      outsiders: [bo, anonymous()],
      () => admin.post_call(Server.people.invite("Ann", "ann@example.com", :attendee)),
      () => admin.post_call(Server.people.invite("Ann", "amy@example.com", :attendee)),
    )
  })
}

// List what a lower role may use after `except`, so that a route that's added later is refused too.
const only_for_admins = """
  /_calls/people/* except /_calls/people/list /_calls/people/invite /_calls/people/withdraw
  /_calls/people/set_disabled
  """

// This is called for each of two users, on one server. If the test can't make an export work, it
// prints a line to add here, and a release waits for that.
fn set_up_users(name: Str) -> Customer {
  (user, signed_out, admin) = (joined(name), joined("old-{name}"), signed_in("admin"))
  expect signed_out.post("/_calls/sign_out", "").status() == 204
  ((clerk, _), (leaver, leaver_id)) =
    (invited("clerk-{name}", :organizer), invited("left-{name}", :organizer))
  hall = open_hall()
  user.send(Server.units.add(UnitDetails {
    name: "{name} guard",
    system_id: hall.saga,
    points: 100,
  }))

  user.send(Server.schedule.set_free(hall.evening, true))
  Customer {
    people: [user],
    staff: [copy admin, copy clerk],  // They may see every user's data.
    staff_only: [
      "/_calls/board/*",
      "/_calls/people/*",
      "/_calls/convention/* except /_calls/convention/details",
      "/_calls/sessions/* except /_calls/sessions/list",
      "/_calls/systems/* except /_calls/systems/list",
    ],
    refused: [(signed_out, "/_calls/account/my_name"), (clerk, only_for_admins)],
    leavers: [(leaver, admin.new_call(Server.people.set_disabled(leaver_id, true)))],
  }
}

fn play_in_hall(scene: fn()) {
  play(() => {
    _ = open_hall()
    scene()
  })
}
