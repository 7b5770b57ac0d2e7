import calls { Edit }
import test_tabs { BrowserTab, css }
import server/scenarios { becomes_true, wait }
import ../share/game_system { SystemDetails }
import ./answering
import ./convention { ConventionDetails }
import ./fixtures { Hall, open_duel, open_hall, open_warbands, Player, session, warnings }
import ./inbox { Stage }
import ./main { play }
import ./sessions
import ./staging { race }
import ./systems

with scenarios

// A challenge, with its two players.
data Pairing { id: Text, sender: Player, receiver: Player }

// Two new players with one unit each, and a challenge between them for the morning.
fn pair(hall: Hall, ours: Int, theirs: Int) -> Pairing {
  (sender, receiver) = (hall.attendee("s{ours}", [ours]), hall.attendee("r{theirs}", [theirs]))
  Pairing {
    id: sender.client.send(hall.challenge(sender, receiver, hall.morning)),
    sender,
    receiver,
  }
}

fn Pairing.accept(self) { @receiver.client.send(@receiver.acceptance(@id)) }

fn Pairing.look(self) {
  for player in [@sender, @receiver] { player.look_at(@id) }
}

fn Pairing.is_news(self) -> Bool {
  [@sender, @receiver].any(player => player.sees(@id).is_unread)
}

// A gap's form has a Cancel of its own, under the question's.
fn cancel(tab: BrowserTab) { tab.click(css("[role=alertdialog] button", text: "Cancel")) }

const changed = "Things have changed, so nothing was saved."

fn stages(pairings: [Pairing]) -> List<Stage> { pairings.map(it => it.sender.sees(it.id).stage) }

// ## A new gap

// Saga's gap is 50. There are games of 500 against 470 and of 300 against 295, and then a waiting
// challenge of 400 against 380.
fn open_saga() -> (Hall, List<Pairing>) {
  hall = open_hall()
  hall.set_saga_gap(50)
  pairings: List<Pairing> = [pair(hall, 500, 470), pair(hall, 300, 295), pair(hall, 400, 380)]
  for game in pairings[..2] { game.accept() }
  (hall, pairings)
}

// Types a new name and this gap into Saga's form, and presses Save.
fn type_gap(hall: Hall, gap: Str) -> BrowserTab {
  tab = hall.admin.open_tab("/organize/systems")
  tab.click("Edit Saga")
  tab.type("Name", "Saga II")
  tab.type("Allowed point gap", gap)
  tab.click("Save")
  tab
}

const one_of_each = "1 accepted game and 1 waiting challenge would lapse. This can't be undone."

test "a mistyped gap ends nothing before the organizer has been asked" with test_tabs {
  play(() => {
    (hall, pairings) = open_saga()
    for pairing in pairings { pairing.look() }
    tab = type_gap(hall, "5")
    expect tab.is_visible("Change the gap to 5 pts?") and tab.is_visible(one_of_each)
    expect stages(pairings) == [:accepted, :accepted, :sent]

    if each(true, false) { tab.press("escape") } else { cancel(tab) }

    expect not tab.is_visible(one_of_each)
    expect (tab.value("Name"), tab.value("Allowed point gap")) == ("Saga II", "5")
    expect hall.saga_details() == SystemDetails { name: "Saga", gap: 50 }
    expect stages(pairings) == [:accepted, :accepted, :sent]
      and not pairings.any(it => it.is_news())

    tab.type("Allowed point gap", "30")
    tab.click("Save")
    expect tab.count(css("dialog")) == 0
      and hall.saga_details() == SystemDetails { name: "Saga II", gap: 30 }
    expect stages(pairings) == [:accepted, :accepted, :sent]
  })
}

test "if a gap's counts change while the question is open, it's asked again" with test_tabs {
  set_time_limit(2m)
  play(() => {
    (hall, pairings) = open_saga()
    tab = type_gap(hall, "5")
    pairings[2].accept()

    // A double click's second press mustn't answer the new question.
    if each(true, false) { tab.click("Change it") } else { tab.double_click("Change it") }
    expect tab.is_visible(
      "{changed} 2 accepted games and 0 waiting challenges would lapse. This can't be undone."
    )
    expect hall.saga_details() == SystemDetails { name: "Saga", gap: 50 }
    expect stages(pairings) == [:accepted, :accepted, :accepted]

    tab.set_network(each(:ok, :lost_reply(1)))
    tab.click("Change it")
    expect becomes_true(45s, () => tab.count(css("dialog")) == 0)
    expect hall.saga_details() == SystemDetails { name: "Saga II", gap: 5 }
    expect stages(pairings) == [:lapsed, :accepted, :lapsed] and pairings[0].is_news()
    expect warnings(tab) == []
  })
}

test "it's asked again even if nothing would lapse any more" with test_tabs {
  play(() => {
    (hall, pairings) = open_saga()
    tab = type_gap(hall, "29")
    pairings[0].sender.client.send(Server.answering.call_off(pairings[0].id))
    tab.click("Change it")
    expect tab.is_visible("{changed} Nothing would lapse.") and hall.saga_details().gap == 50
    tab.click("Change it")
    expect hall.saga_details().gap == 29
  })
}

test "a name that's taken is refused before any question is asked" with test_tabs {
  play(() => {
    (hall, ann, bo) = open_warbands()
    _ = ann.client.send(hall.challenge(ann, bo, hall.morning))
    tab = hall.admin.open_tab("/organize/systems")
    tab.click("Edit Saga")
    tab.type("Name", "bolt action")
    tab.type("Allowed point gap", "2")
    tab.click("Save")
    expect warnings(tab) == ["Bolt Action is already listed."] and not tab.is_visible("Change it")

    tab.type("Name", "Saga")
    tab.click("Save")
    expect tab.is_visible("Change the gap to 2 pts?")
    expect tab.is_visible(
      "0 accepted games and 1 waiting challenge would lapse. This can't be undone."
    )
  })
}

test "confirming doesn't overwrite what another organizer saved meanwhile" with test_tabs {
  play(() => {
    (hall, pairings) = open_saga()
    tab = type_gap(hall, "5")
    hall.set_saga_gap(60)
    wait(5s)
    tab.click("Change it")
    expect hall.saga_details().gap == 60 and stages(pairings) == [:accepted, :accepted, :sent]
    expect not tab.is_visible("Change it") and tab.value("Allowed point gap") == "5"
  })
}

test "the server refuses a gap unless its true counts are confirmed, whichever page sent it" {
  play(() => {
    (hall, pairings) = open_saga()
    change = Edit.of(hall.saga_details(), SystemDetails { name: "Saga II", gap: 5 })
    for games in 0..3 {
      for challenges in 0..3 {
        if (games, challenges) == (1, 1) { continue }
        call = Server.systems.update(hall.saga, change, Impact { games, challenges })
        expect hall.admin.send(call) fails e and e.code == unconfirmed
      }
    }

    // This is what a page from before there was a question sends.
    old_call = """
      \{"id":"{hall.saga}","change":\{"was":\{"name":"Saga","gap":50},"now":\{"name":"Saga","gap":5}}}
      """
    expect hall.admin.post("/_calls/systems/update", old_call).contains("has to be confirmed")
    expect hall.saga_details().gap == 50 and stages(pairings) == [:accepted, :accepted, :sent]
  })
}

test "a confirmation that races an acceptance never lapses a game that wasn't counted" {
  play(() => {
    (hall, ann, bo, id) = open_duel()
    change = Edit.of(hall.saga_details(), SystemDetails { name: "Saga", gap: 0 })
    narrow = Server.systems.update(hall.saga, change, Impact { challenges: 1 })
    accept = bo.acceptance(id)
    race((hall.admin, narrow), (bo.client, accept), replies => {
      expect replies.count(reply => reply.status() == 200) == 1
      expect (hall.saga_details().gap, ann.sees(id).stage)
        == if replies[0].status() == 200 { (0, Stage.lapsed) } else { (10, Stage.accepted) }
    })
  })
}

// ## A new points limit

// There's a game of 900 against 900 in a session that's over. Then come games of 850 against 855
// and of 800 against 795, and a waiting challenge of 800 against 805, all for the evening.
fn open_large_games() -> (Hall, List<Pairing>) {
  hall = open_hall()
  var pairings: List<Pairing> = [pair(hall, 900, 900)]
  for (name, ours, theirs) in [("a", 850, 855), ("b", 800, 795), ("c", 800, 805)] {
    (sender, receiver) = (hall.attendee("{name}1", [ours]), hall.attendee("{name}2", [theirs]))
    id = sender.client.send(hall.challenge(sender, receiver, hall.evening))
    pairings.push(Pairing { id, sender, receiver })
  }

  for game in pairings[..3] { game.accept() }
  wait(3h)
  for pairing in pairings { pairing.look() }
  (hall, pairings)
}

// What both of its players are told.
fn Pairing.explanation(self) -> Text {
  expect @sender.sees(@id).explanation == @receiver.sees(@id).explanation
  @sender.sees(@id).explanation
}

const over_limit = "The organizers set a points limit that this battle is over."

test "a new limit asks first, in one question with any new gap" with test_tabs {
  set_time_limit(2m)
  play(() => {
    (hall, pairings) = open_large_games()
    tab = hall.admin.open_tab("/organize/systems")
    tab.click("Edit Saga")
    tab.type("Points limit", "800")
    tab.click("Save")
    expect tab.is_visible("Change the points limit to 800 pts?") and tab.is_visible(one_of_each)
    cancel(tab)

    tab.type("Allowed point gap", "0")
    tab.click("Save")
    expect tab.is_visible("Change the gap to 0 pts and the points limit to 800 pts?")
    expect tab.is_visible(
      "2 accepted games and 1 waiting challenge would lapse. This can't be undone."
    )
    cancel(tab)
    expect hall.saga_details() == SystemDetails { name: "Saga", gap: 10 }
    expect stages(pairings) == [:played, :accepted, :accepted, :sent]
      and not pairings.any(it => it.is_news())

    tab.type("Allowed point gap", "10")
    tab.click("Save")
    tab.click("Change it")
    expect hall.saga_details() == SystemDetails { name: "Saga", gap: 10, points_limit: 800 }
    expect stages(pairings) == [:played, :lapsed, :accepted, :lapsed]
    for lapsed in [pairings[1], pairings[3]] {
      expect lapsed.explanation() == over_limit
      expect lapsed.sender.sees(lapsed.id).is_unread and lapsed.receiver.sees(lapsed.id).is_unread
    }

    // Raising or clearing it asks nothing, and brings nothing back.
    wait(1s)
    tab.click("Edit Saga")
    (text, limit) = each(("1,000", some(1000)), ("", none))
    tab.type("Points limit", text)
    tab.click("Save")
    expect tab.count(css("dialog")) == 0 and hall.saga_details().points_limit == limit
    expect stages(pairings) == [:played, :lapsed, :accepted, :lapsed]
  })
}

test "where a new gap and a new limit both rule a challenge out, the reason is the gap" {
  play(() => {
    (hall, pairings) = open_large_games()
    (gap, reason) = each((4, "The organizers narrowed the allowed point gap."), (5, over_limit))
    expect hall.set_saga(SystemDetails { name: "Saga", gap, points_limit: 799 })
      == Impact { games: 2, challenges: 1 }
    expect pairings[1..].all(it => it.explanation() == reason)
  })
}

test "the server refuses a limit unless its true counts are confirmed" {
  play(() => {
    (hall, pairings) = open_large_games()
    change =
      Edit.of(hall.saga_details(), SystemDetails { ..hall.saga_details(), points_limit: 800 })
    for confirmed in [Impact {}, Impact { games: 1 }, Impact { games: 2, challenges: 1 }] {
      expect hall.admin.send(Server.systems.update(hall.saga, change, confirmed)) fails e
        and e.code == unconfirmed
    }

    expect hall.saga_details().points_limit is none
      and stages(pairings) == [:played, :accepted, :accepted, :sent]
  })
}

test "a gap or a limit that's confirmed closes the form with no warning" with test_tabs {
  set_time_limit(2m)
  play(() => {
    (hall, ann, bo) = open_warbands()
    id = ann.client.send(hall.challenge(ann, bo, hall.morning))
    bo.client.send(bo.acceptance(id))
    (field, typed, row) = each(
      ("Allowed point gap", "2", "Sides may be 2 pts apart"),
      ("Points limit", "500", "Sides may be 10 pts apart · Limit of 500 pts"),
    )
    tab = hall.admin.open_tab("/organize/systems")
    tab.click("Edit Saga")
    tab.type(field, typed)
    tab.click("Save")
    if each(true, false) {
      cancel(tab)
      expect tab.value(field) == typed
        and hall.saga_details() == SystemDetails { name: "Saga", gap: 10 }
      tab.click("Save")
    }

    tab.click("Change it")
    expect tab.count(css("dialog")) == 0 and tab.is_visible(row) and ann.sees(id).stage is :lapsed
    expect warnings(tab) == []
    tab.click("Games")
    wait(20s)
    expect warnings(tab) == []
  })
}

test "a limit that races a challenge never leaves a side over it" {
  play(() => {
    hall = open_hall()
    (ann, bo) = (hall.attendee("ann", [100, 300]), hall.attendee("bo", [100, 300]))
    change =
      Edit.of(hall.saga_details(), SystemDetails { ..hall.saga_details(), points_limit: 300 })
    (lower, send) =
      (Server.systems.update(hall.saga, change), hall.challenge(ann, bo, hall.morning))
    race((hall.admin, lower), (ann.client, send), replies => {
      expect replies.count(reply => reply.status() == 200) == 1
      expect ann.client.send(Server.inbox.list()).is_empty()
        == (hall.saga_details().points_limit == 300)
    })
  })
}

// ## A new time zone

// "Monday morning" runs from 09:00 to 12:00 on this day in March, and has two games.
fn open_monday(day: Int) -> (Hall, List<Pairing>) {
  hall = open_hall()
  hall.edit_session(hall.morning, session("Monday morning", day, 9, 12))
  games: List<Pairing> = [pair(hall, 100, 100), pair(hall, 200, 200)]
  for game in games { game.accept() }
  hall.cancel(hall.evening)
  (hall, games)
}

// Types a new name, picks this zone, and presses Save.
fn pick_zone(hall: Hall, zone: Str) -> BrowserTab {
  tab = hall.admin.open_tab("/organize/convention")
  tab.type("Convention name", "Skirmish")
  tab.type("Time zone", zone)
  tab.click(zone)
  tab.click("Save")
  tab
}

fn settings(hall: Hall) -> ConventionDetails { hall.admin.send(Server.convention.details()) }

const untouched = ConventionDetails { name: "Our convention", zone: "UTC" }

test "a wrong zone doesn't lapse a played game before the organizer has been asked" with test_tabs {
  play(() => {
    (hall, games) = open_monday(1)
    wait(4h)
    games[0].receiver.reprice(100, 101)
    tab = pick_zone(hall, "America/New York")
    expect tab.is_visible("Change the time zone to America/New York?")
    expect tab.is_visible(
      "Monday morning would reopen. 1 game and 0 other challenges would lapse. This can't be undone."
    )

    cancel(tab)
    expect settings(hall) == untouched and stages(games) == [:played, :played]
    expect tab.value("Convention name") == "Skirmish" and not tab.is_visible("Saved.")
    expect tab.value("Time zone") == "America/New York"

    tab.click("Save")
    tab.click("Change it")
    expect settings(hall) == ConventionDetails { name: "Skirmish", zone: "America/New_York" }
    expect stages(games) == [:lapsed, :accepted] and tab.is_visible("Saved.")
  })
}

test "a zone that would end a session is asked about, but not a week earlier" with test_tabs {
  play(() => {
    is_today = each(true, false)
    (hall, games) = open_monday(if is_today { 1 } else { 8 })
    wait(1h)
    tab = pick_zone(hall, "Asia/Tokyo")
    if is_today {
      expect tab.is_visible("Monday morning would end. Nothing would lapse.")
      expect settings(hall) == untouched
      tab.click("Change it")
    }

    expect tab.count(css("dialog")) == 0 and settings(hall).zone == "Asia/Tokyo"
    expect stages(games) == if is_today { [:played, :played] } else { [:accepted, :accepted] }
  })
}

test "if a zone's sessions or counts change while the question is open, it's asked again"
    with test_tabs {
  play(() => {
    (hall, ann, _, id) = open_duel()
    _ = hall.admin.send(Server.sessions.add(session("Lunch", 1, 12, 14)))
    wait(4h + 55m)
    tab = pick_zone(hall, "America/New York")
    expect tab.is_visible("Morning would reopen. Nothing would lapse.")

    wait(5m)
    tab.click("Change it")
    expect tab.is_visible("{changed} Morning and Lunch would reopen. Nothing would lapse.")

    ann.reprice(300, 301)
    tab.click("Change it")
    expect tab.has_text(css("dialog"), "would reopen. 0 games and 1 other challenge would lapse.")
    expect settings(hall) == untouched and ann.sees(id).stage is :expired

    tab.click("Change it")
    expect settings(hall).zone == "America/New_York" and ann.sees(id).stage is :lapsed
  })
}

test "the server refuses a zone unless all that it does is confirmed, whichever page sent it" {
  play(() => {
    (hall, games) = open_monday(1)
    wait(4h)
    games[0].receiver.reprice(100, 101)
    change = Edit.of(untouched, ConventionDetails { name: "Skirmish", zone: "America/New_York" })
    truth = Impact { games: 1, reopened: ["Monday morning"] }
    for confirmed in [
      Impact {},
      Impact { ..truth, games: 0 },
      Impact { ..truth, challenges: 1 },
      Impact { ..truth, reopened: [] },
      Impact { ..truth, ended: ["Monday morning"] },
    ] {
      expect hall.admin.send(Server.convention.update(change, confirmed)) fails e
        and e.code == unconfirmed
    }

    expect settings(hall) == untouched and stages(games) == [:played, :played]
  })
}

test "a removed session isn't named, and an unknown zone is refused" {
  play(() => {
    (hall, _) = open_monday(1)
    wait(4h)  // It's 22:00 in Tokyo, which is after the evening that was removed.
    expect hall.admin.send(Server.convention.zone_impact("Asia/Tokyo")) == Impact {}
    expect hall.admin.send(Server.convention.zone_impact("Middle/Earth")) fails e
      and e.message == "Choose a time zone from the list."
  })
}
