import calls { Edit, Seen }
import server/access_test { Customer }
import server/scenarios { TestClient, anonymous }
import server/two_worlds
import ../share/game_system { SystemDetails }
import ../share/points_limit { PointsLimit }
import ./account { joined, signed_in }
import ./answering
import ./convention
import ./fixtures { Hall, open_hall, Player, session }
import ./main { play }
import ./messages
import ./news { Glimpse }
import ./people { id_of, invited }
import ./sessions { ListedSession }
import ./suggesting
import ./units
import ./systems
import ./opponents

// This fails if a user can see or change what's another's, or use what's only for staff. It finds
// each export by itself. What the app is meant to share is listed here.
test "each route keeps users apart" with scenarios {
  set_time_limit(5m)
  access_test.run(play_in_hall, set_up_users, [
    :shared("/_calls/account/join"),
    :shared("/_calls/reset/*"),
    :shared("/_calls/convention/details"),
    :shared("/_calls/sessions/list"),
    :shared("/_calls/systems/list"),
    :shared("/_calls/opponents/*"),
    :shared_reply("/_calls/schedule/mine"),       // It lists the sessions, which are everyone's.
    :shared_reply("/_calls/suggesting/choices"),  // So does this, to a challenge's own players.
    :shared_input("/*", "system_id"),
    :shared_input("/*", "session_id"),
  ])
}

// The test above lets a `:shared` route send anything. This one plays a scene twice, changing only
// a secret, and fails if any route then sends an outsider something different.
test "only organizers can tell what an attendee's email address is" with scenarios {
  set_time_limit(5m)
  two_worlds.run(play, worlds => {
    (admin, (bo, _)) = (signed_in("admin"), invited("bo"))
    _ = worlds.secretly_either(
      owner: admin,
      outsiders: [bo, anonymous()],
      () => admin.post_call(Server.people.invite("Ann", "ann@example.com", :attendee)),
      () => admin.post_call(Server.people.invite("Ann", "amy@example.com", :attendee)),
    )
    saga = admin.send(Server.systems.add(SystemDetails { name: "Saga", gap: 10 }))
    ann_id = admin.send(Server.people.list()).first_where(it => it.tag.name == "Ann")?.id
      else panic("she's invited")
    for outsider in [bo, anonymous()] {
      try_timetable_calls(outsider)
      try_limits(outsider, saga, ann_id)
    }
  })
}

test "only its players can tell what a waiting challenge is for, or what they said" with scenarios {
  set_time_limit(5m)
  two_worlds.run(play, worlds => {
    hall = open_hall()
    (ann, bo, cy) =
      (hall.attendee("ann", [100]), hall.attendee("bo", [100]), hall.attendee("cy", [100]))
    _ = worlds.secretly_either(
      owner: bo.client,
      outsiders: [cy.client, hall.admin],
      () => ann.client.post_call(
        Server.messages.send(ann.client.send(hall.challenge(ann, bo, hall.morning)), "Table 1")
      ),
      () => ann.client.post_call(
        Server.messages.send(ann.client.send(hall.challenge(ann, bo, hall.evening)), "Table 2")
      ),
    )
    _ = cy.client.send(hall.challenge(cy, bo, hall.morning))
    _ = cy.client.send(Server.account.rename(Edit.of("cy", "ann")))
    _ = hall.admin.send(Server.account.rename(Edit.of("Admin", "bo")))
    for outsider in [cy.client, hall.admin] {
      try_new_zone(outsider)
      try_limits(outsider, hall.saga, ann.id)
    }
  })
}

// Both of those worlds have a challenge and a message, so they wouldn't notice a count of either.
// Organizers may count the challenges that a new gap or limit would lapse, but none lapses 1 point
// against 1.
test "only its players can tell that there's a waiting challenge, or a message, at all"
    with scenarios {
  set_time_limit(5m)
  two_worlds.run(play, worlds => {
    hall = open_hall()
    (ann, bo, cy) = (hall.attendee("ann", [1]), hall.attendee("bo", [1]), hall.attendee("cy", [1]))
    _ = worlds.secretly(
      owner: bo.client,
      outsiders: [cy.client, hall.admin],
      () => ann.client.post_call(
        Server.messages.send(ann.client.send(hall.challenge(ann, bo, hall.morning)), "Table 1")
      ),
    )
    _ = cy.client.send(hall.challenge(cy, bo, hall.morning))
    _ = cy.client.send(Server.account.rename(Edit.of("cy", "ann")))
    _ = hall.admin.send(Server.account.rename(Edit.of("Admin", "bo")))
    for outsider in [cy.client, hall.admin] {
      try_new_zone(outsider)
      try_limits(outsider, hall.saga, ann.id)
    }
  })
}

// two_worlds can't make up a time of day, so a scene has to send the calls that take one.
fn try_timetable_calls(outsider: TestClient) {
  details = session("Morning", 2, 9, 12)
  _ = outsider.post_call(Server.sessions.add(details))
  _ = outsider.post_call(Server.sessions.update("1", Edit.of(details, details)))
  _ = outsider.post_call(Server.sessions.cancel(Seen.of(ListedSession {
    id: "1",
    details,
    is_over: false,
  })))

  _ = outsider.post_call(Server.answering.accept("1", Seen.of(details)))
  _ = outsider.post_call(Server.suggesting.send("1", "1", Seen.of(some(details))))
  _ = outsider.post_call(Server.news.mark_read("1", Glimpse {
    stage: :sent,
    session: details,
    message_count: 0,
  }))
}

// Nor can it make up a time zone. This one would end the morning.
fn try_new_zone(outsider: TestClient) {
  _ = outsider.post_call(Server.convention.zone_impact("Asia/Tokyo"))
}

// These have too many combinations of arguments for it to try them all.
fn try_limits(outsider: TestClient, system_id: Str, player_id: Str) {
  for limit in [none, PointsLimit.of(1), PointsLimit.of(100)] {
    details = SystemDetails { name: "Saga", gap: 0, points_limit: limit }
    _ = outsider.post_call(Server.systems.update_impact(system_id, details))
    _ = outsider.post_call(Server.opponents.offer(system_id, player_id, limit))
  }
}

// List what a lower role may use after `except`, so that a route that's added later is refused too.
const only_for_admins = """
  /_calls/people/* except /_calls/people/list /_calls/people/invite /_calls/people/withdraw
  /_calls/people/set_disabled
  """

// This is called for each of two users, on one server. If the test can't make an export work, it
// prints a line to add here, and a release waits for that.
fn set_up_users(name: Str) -> Customer {
  hall = open_hall()
  (user, rival) = (hall.attendee(name, [100, 500, 700]), hall.attendee("rival-{name}", [100]))
  (signed_out, admin) = (joined("old-{name}"), hall.admin)
  expect signed_out.post("/_calls/sign_out", "").status() == 204
  ((clerk, _), (leaver, leaver_id)) =
    (invited("clerk-{name}", :organizer), invited("left-{name}", :organizer))
  admin.send(Server.people.set_role(invited("helper-{name}").1, :organizer))
  admin.send(Server.people.invite("late-{name}", "late-{name}@example.com", :attendee))
  use_every_feature(hall, user, rival, name)

  // These only work once, so they come last, where the test can have every attendee try them first.
  admin.send(Server.people.withdraw(id_of(admin, "late-{name}")))
  day = if name == access_test.names[0] { 2 } else { 3 }
  _ = admin.send(Server.sessions.add(session("Day {day}", day, 9, 12)))

  Customer {
    people: [user.client, rival.client],
    staff: [copy admin, copy clerk],  // They may see every user's data.
    staff_only: [
      "/_calls/board/*",
      "/_calls/people/*",
      "/_calls/convention/* except /_calls/convention/details",
      "/_calls/sessions/* except /_calls/sessions/list",
      "/_calls/systems/* except /_calls/systems/list",
    ],
    refused: [(signed_out, "/_calls/account/my_name"), (clerk, only_for_admins)],
    leavers: [(leaver, admin.new_call(Server.people.set_disabled(leaver_id, true)))],
  }
}

// The test learns from these calls how to make each one.
fn use_every_feature(hall: Hall, user: Player, rival: Player, name: Str) {
  user.reprice(500, 600)
  user.client.send(Server.units.set_must_play(user.unit(100).id, true))
  user.client.send(Server.units.remove(Seen.of(user.unit(700))))

  withdrawn = user.client.send(hall.challenge(user, rival, hall.evening))
  user.client.send(Server.answering.withdraw(withdrawn))
  declined = rival.client.send(hall.challenge(rival, user, hall.evening))
  user.client.send(Server.answering.decline(declined))
  called_off = rival.client.send(hall.challenge(rival, user, hall.evening))
  user.client.send(user.acceptance(called_off))
  user.client.send(Server.answering.call_off(called_off))
  moved = rival.client.send(hall.challenge(rival, user, hall.morning))
  user.client.send(
    Server.answering.withdraw(user.client.send(hall.suggestion(moved, hall.evening)))
  )
  waiting = rival.client.send(hall.challenge(rival, user, hall.evening))
  user.client.send(Server.messages.send(waiting, "This is {name}."))
  user.look_at(waiting)
}

fn play_in_hall(scene: fn()) {
  play(() => {
    _ = open_hall()
    scene()
  })
}
