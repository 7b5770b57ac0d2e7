// Points limits, both a player's own and the organizers'.
import test_tabs { BrowserTab, css }
import server/scenarios { wait }
import ../share/points_limit { PointsLimit }
import ./answering
import ./fixtures { in_words, open_warbands, Player }
import ./inbox
import ./main { play }
import ./opponents { Search }
import ./challenging
import ./systems

with scenarios

// Each opponent in this player's list, with the two totals.
fn listed(player: Player, limit: PointsLimit?) -> List<(Text, Int, Int)> {
  player.client.send(Server.opponents.find(Search {}, 10, limit)).matches
    .map(it => (it.opponent.name, it.ours.sum(), it.theirs.sum()))
}

// ## A player's limit

test "a player's limit shapes their own battles, and nobody else's" {
  play(() => {
    (hall, ann, bo) = open_warbands()
    expect hall.offered(ann, bo, 560) == "Guard, Riders (550) v Hirdmen, Thralls (560)"
    expect hall.offered(ann, bo, 559) == "Guard, Riders (550) v Bondi, Thralls, Jarl (545)"
    expect hall.offered(ann, bo, 100) == "Levy (100) v Jarl (90)"
    expect hall.offered(ann, bo, 99) == "no battle"
    expect listed(ann, 559) == [("bo", 550, 545)] and listed(ann, 99) == []
    expect listed(ann, 1_000_000) == [("bo", 850, 855)]

    _ = ann.client.send(hall.challenge(ann, bo, hall.morning, 100))
    expect listed(bo, none) == [("ann", 855, 850)] and listed(ann, none) == [("bo", 850, 855)]
  })
}

test "marked units have to fit the limit" {
  play(() => {
    (hall, ann, bo) = open_warbands()
    for name in ["Guard", "Warlord"] { ann.mark(name) }
    expect hall.offered(ann, bo, 500) == "Guard, Warlord (450) v Bondi, Thralls (455)"
    expect hall.offered(ann, bo, each(450, 449)) == "no battle"
  })
}

test "the server refuses a limit that isn't a whole number from 1 to 1,000,000" {
  play(() => {
    (hall, ann, bo) = open_warbands()
    pairing = `"system_id":"` + hall.saga + `","opponent_id":"` + bo.id + `"`
    sending = hall.challenge(ann, bo, hall.morning, 999_999)
    for limit in ["0", "-5", "2.5", "1000001", "1000000"] {
      replies = [
        ann.client.post(
          "/_calls/opponents/find",
          `{"search":{},"limit":9,"points_limit":` + limit + "}",
        ),
        ann.client.post("/_calls/opponents/offer", "\{{pairing},\"points_limit\":{limit}}"),
        ann.client.post("/_calls/challenging/send", sending.body.replace("999999", limit)),
      ]

      expect replies.all(reply => reply.status() == if limit == "1000000" { 200 } else { 400 })
    }
  })
}

test "a battle can't be sent with a limit that changes its units" {
  play(() => {
    (hall, ann, bo) = open_warbands()
    battle =
      ann.client.send(Server.opponents.offer(hall.saga, bo.id)).battle else panic("there is one")
    seen = hall.proposal(battle, hall.morning)
    expect ann.refusal(Server.challenging.send(hall.saga, bo.id, seen, hall.morning, 854))
      .starts_with("This battle has changed")
    id = ann.client.send(Server.challenging.send(hall.saga, bo.id, seen, hall.morning, 855))
    expect ann.sees(id).points_limit == 855 and bo.sees(id).points_limit == 855
  })
}

test "challenges with different limits count together" {
  play(() => {
    (hall, ann, bo) = open_warbands()
    for limit in 500..520 {
      id = ann.client.send(hall.challenge(ann, bo, hall.morning, limit))
      expect ann.refusal(hall.challenge(ann, bo, hall.morning, 700))
        == "You and bo already have a challenge waiting for Morning."
      ann.client.send(Server.answering.withdraw(id))
    }

    expect ann.refusal(hall.challenge(ann, bo, hall.morning, 700))
      .contains("already sent bo 20 challenges")
  })
}

// ## On the page

fn type_limit(tab: BrowserTab, text: Str) {
  tab.type("Points limit", text)
  wait(2s)
}

test "a limit narrows the list, survives a reload, and goes with the battle to its challenge"
    with test_tabs {
  play(() => {
    (hall, ann, bo) = open_warbands()
    ann.mark("Warlord")
    _ = (hall.attendee("cy", [400]), hall.attendee("bob", [700]))
    tab = ann.client.open_tab("/?session={hall.morning}")
    expect tab.texts(css(".match h2")) == ["bob #5", "bo #3", "cy #4"]
    type_limit(tab, "500")
    expect tab.texts(css(".match h2")) == ["bo #3", "cy #4"]
    tab.type("Opponent's name", "bo")
    wait(2s)
    tab.reload()
    expect tab.value("Points limit") == "500"
      and tab.texts(css(".balance strong")) == ["500 pts", "490 pts"]

    tab.click("Battle player 3, bo, at Saga")
    expect tab.value("Points limit") == "500"
    expect tab.texts(css(".force strong"))
      == ["500 pts", "Riders", "Levy", "Warlord", "490 pts", "Hirdmen", "Jarl"]
    tab.click("Send challenge")
    expect tab.is_visible("bo hasn't answered yet.") and tab.is_visible("Limit of 500 pts")
    expect bo.client.open_tab(tab.address()).is_visible("Limit of 500 pts")
  })
}

test "a limit that's typed on a battle keeps the session, and one press sends it" with test_tabs {
  play(() => {
    (hall, ann, bo) = open_warbands()
    tab = ann.client.open_tab("/battle/{hall.saga}/{bo.id}")
    expect tab.texts(css(".versus small")) == ["10 pts allowed"]
    tab.click(css(".choices strong", text: "Evening"))

    // There's no battle at 5 points, so the form goes and comes back.
    if each(true, false) { type_limit(tab, "5") }
    type_limit(tab, "560")
    tab.click("Send challenge")
    expect bo.client.send(Server.inbox.list())
        .map(it => (it.session.name, it.points_limit, in_words(it.battle)))
      == [("Evening", 560, "Hirdmen, Thralls (560) v Guard, Riders (550)")]
  })
}

test "a battle that the limit in the field rules out isn't sent, however slow the network"
    with test_tabs {
  play(() => {
    (hall, ann, bo) = open_warbands()
    tab = ann.client.open_tab("/battle/{hall.saga}/{bo.id}?session={hall.morning}")
    tab.set_network(:lost_reply(1000), only: "opponents/offer")
    tab.type("Points limit", "560")
    expect tab.texts(css(".total")) == ["850 pts", "855 pts"]
    tab.click("Send challenge")
    tab.set_network(:ok)
    wait(30s)
    expect bo.client.send(Server.inbox.list()).is_empty()
      and tab.texts(css(".total")) == ["550 pts", "560 pts"]
  })
}

test "a limit that's refused shows a message, and no battle" with test_tabs {
  play(() => {
    (hall, ann, bo) = open_warbands()
    tab = ann.client.open_tab(each(Text("/"), "/battle/{hall.saga}/{bo.id}"))
    message = "Enter a whole number from 1 to 1,000,000."
    for text in ["0", "-5", "2.5", "1,000,001"] {
      type_limit(tab, text)
      expect tab.is_visible(message) and tab.count(css(".match, .tabletop, main form")) == 0
    }

    tab.reload()
    expect tab.is_visible(message)
    type_limit(tab, "")
    expect not tab.is_visible(message) and tab.count(css(".match, .tabletop")) == 1
  })
}

test "where there's no battle, its page gives the first reason that's true" with test_tabs {
  play(() => {
    (hall, ann, bo) = open_warbands()
    (hers, his) = (
      ann.client.open_tab("/battle/{hall.saga}/{bo.id}"),
      bo.client.open_tab("/battle/{hall.saga}/{ann.id}"),
    )
    too_far = "Your units and theirs can't get within 10 pts of each other with a limit of"
    type_limit(hers, "99")
    expect hers.is_visible("{too_far} 99 pts.")

    for name in ["Guard", "Warlord"] { ann.mark(name) }
    type_limit(hers, "450")
    expect hers.is_visible("{too_far} 450 pts. Your Guard and Warlord must play.")

    type_limit(hers, "449")
    type_limit(his, "449")
    expect hers.is_visible("Your marked units come to 450 pts, which is over the limit of 449 pts.")
    expect his.is_visible("Their marked units come to 450 pts, which is over the limit of 449 pts.")

    for name in ["Hirdmen", "Jarl"] { bo.mark(name) }
    wait(5s)
    expect his.is_visible("Your marked units come to 490 pts, which is over the limit of 449 pts.")
  })
}

// ## The organizers' limit

test "the lower of the two limits applies, and a challenge keeps it" {
  play(() => {
    (hall, ann, bo) = open_warbands()
    hall.set_saga_limit(700)
    expect hall.offered(ann, bo, 500) == "Guard, Archers (500) v Hirdmen, Jarl (490)"
    own: PointsLimit? = each(none, 900)
    expect listed(ann, own) == [("bo", 700, 695)]
    id = ann.client.send(hall.challenge(ann, bo, hall.morning, own))
    expect in_words(ann.sees(id).battle) == "Guard, Riders, Warlord (700) v Hirdmen, Bondi (695)"
    expect ann.sees(id).points_limit == 700

    hall.set_saga_limit(none)
    expect ann.sees(id).stage is :sent and bo.sees(id).points_limit == 700
  })
}

test "a new limit stops a battle from being sent only if it changes the units" {
  play(() => {
    (hall, ann, bo) = open_warbands()
    seen = hall.challenge(ann, bo, hall.morning)
    hall.set_saga_limit(854)
    expect ann.refusal(seen).starts_with("This battle has changed")
    hall.set_saga_limit(855)
    expect ann.sees(ann.client.send(seen)).points_limit == 855
  })
}

test "an organizer's limit has to be a whole number from 1 to 1,000,000" with test_tabs {
  play(() => {
    (hall, _, _) = open_warbands()
    tab = hall.admin.open_tab("/organize/systems")
    tab.click("Add a game system")
    tab.type("Name", "Epic")
    tab.type("Allowed point gap", "5")
    for text in ["0", "-5", "2.5", "1000001"] {
      tab.type("Points limit", text)
      tab.click("Save")
      expect tab.count(css(".field-error")) == 1
      body = `{"details":{"name":"Epic","gap":5,"points_limit":` + text + "}}"
      expect hall.admin.post("/_calls/systems/add", body).status() == 400
    }

    tab.type("Points limit", "1,000,000")
    tab.click("Save")
    expect hall.admin.send(Server.systems.list()).map(it => it.details.points_limit)
      == [none, 1_000_000, none]
  })
}

test "attendees see the organizers' limit wherever they see the current gap" with test_tabs {
  play(() => {
    (hall, ann, bo) = open_warbands()
    older = ann.client.send(hall.challenge(ann, bo, hall.evening))
    hall.set_saga_limit(900)
    summary = "Sides may be 10 pts apart · Limit of 900 pts"
    expect hall.admin.open_tab("/organize/systems").is_visible(summary)
    tab = ann.client.open_tab("/units")
    expect tab.is_visible(summary)

    current = "The organizers' limit for Saga is 900 pts."
    for (own, applied) in [("", "900"), ("1000", "900"), ("500", "500")] {
      tab.visit("/battle/{hall.saga}/{bo.id}?points_limit={own}")
      expect tab.has_text(css("main"), current)
      expect tab.texts(css(".versus small")) == ["10 pts allowed", "Limit of {applied} pts"]
    }

    // It was sent with no limit, and its game system's is only shown while it may be played.
    tab.visit("/challenges/{older}")
    expect tab.texts(css(".versus small")) == ["10 pts allowed"] and tab.is_visible(current)
    tab.click("Withdraw")
    expect not tab.is_visible(current)
  })
}
