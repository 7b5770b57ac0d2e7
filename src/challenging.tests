import calls { Edit }
import test_tabs { css }
import server/scenarios { kill, start, wait }
import ./account
import ./answering
import ./fixtures { open_duel, open_hall, session }
import ./inbox
import ./main { play }
import ./schedule
import ./staging { press_around, race }

with scenarios

test "both players see a challenge from their own side, and nobody else sees it" {
  play(() => {
    hall = open_hall()
    (ann, bo) = (hall.attendee("ann", [100, 300]), hall.attendee("bo", [295]))
    id = ann.client.send(hall.challenge(ann, bo, hall.morning))
    (sent, received) = (ann.sees(id), bo.sees(id))
    expect sent.stage is :sent
      and sent.opponent.name == "bo"
      and sent.battle.ours == [ann.unit(300)]
    expect received.stage is :to_answer and received.battle.ours == [bo.unit(295)]

    for other in [hall.attendee("cy", []).client, copy hall.admin] {
      expect other.send(Server.inbox.list()).is_empty()
      expect other.send(Server.inbox.one(id)) fails e and e.kind is :not_found
    }
  })
}

test "a battle that's forged or out of date can't be sent" {
  play(() => {
    hall = open_hall()
    (ann, bo) = (hall.attendee("ann", [100, 300]), hall.attendee("bo", [295]))
    lopsided = Battle { ours: [ann.unit(100), ann.unit(300)], theirs: [bo.unit(295)] }
    forged =
      Server.challenging.send(hall.saga, bo.id, hall.proposal(lopsided, hall.morning), hall.morning)
    expect ann.refusal(forged).starts_with("This battle has changed")

    stale = hall.challenge(ann, bo, hall.morning)
    bo.reprice(295, 296)
    expect ann.refusal(stale).starts_with("This battle has changed")
    bo.reprice(296, 900)
    expect ann.refusal(stale) == "Your units and theirs no longer make a fair battle."
  })
}

test "a challenge needs two players who are free in a session that isn't over" {
  play(() => {
    hall = open_hall()
    (ann, bo) = (hall.attendee("ann", [100]), hall.attendee("bo", [100]))
    mirror = hall.proposal(Battle { ours: [ann.unit(100)], theirs: [ann.unit(100)] }, hall.evening)
    expect ann.refusal(Server.challenging.send(hall.saga, ann.id, mirror, hall.evening))
      == "You can't challenge yourself."

    evening = hall.challenge(ann, bo, hall.evening)
    bo.client.send(Server.schedule.set_free(hall.evening, false))
    expect ann.refusal(evening) == "bo is no longer free in Evening."
    ann.client.send(Server.schedule.set_free(hall.evening, false))
    expect ann.refusal(evening) == "You're no longer free in Evening."
    wait(3h)
    expect ann.refusal(hall.challenge(ann, bo, hall.morning)) == "Morning is over."
  })
}

test "two players have at most one challenge waiting in each session" {
  play(() => {
    hall = open_hall()
    (ann, bo) = (hall.attendee("ann", [100]), hall.attendee("bo", [100]))
    _ = ann.client.send(hall.challenge(ann, bo, hall.morning))
    expect bo.refusal(hall.challenge(bo, ann, hall.morning))
      == "You and ann already have a challenge waiting for Morning."
    _ = bo.client.send(hall.challenge(bo, ann, hall.evening))
  })
}

test "nobody can bury another player's list by sending and withdrawing over and over" {
  play(() => {
    hall = open_hall()
    (ann, bo) = (hall.attendee("ann", [100]), hall.attendee("bo", [100]))
    pestering = hall.challenge(bo, ann, hall.morning)
    for _ in 0..20 {
      bo.client.send(Server.answering.withdraw(bo.client.send(pestering)))
    }

    expect bo.refusal(pestering)
      == "You've already sent ann 20 challenges for Morning, which is the limit."
    expect ann.client.send(Server.inbox.list()).size == 20

    // That holds up no other session or opponent, and Ann can still challenge Bo.
    _ = bo.client.send(hall.challenge(bo, ann, hall.evening))
    _ = bo.client.send(hall.challenge(bo, hall.attendee("cy", [100]), hall.morning))
    bo.client.send(bo.acceptance(ann.client.send(hall.challenge(ann, bo, hall.morning))))
  })
}

test "a challenge can be sent afresh after each of an opponent's ten units is edited in turn" {
  play(() => {
    hall = open_hall()
    values = List.filled_by(10, i => 100 + 10 * i)
    (ann, bo) = (hall.attendee("ann", values), hall.attendee("bo", values))
    for points in values {
      _ = ann.client.send(hall.challenge(ann, bo, hall.morning))
      bo.reprice(points, points + 1)
    }

    bo.client.send(bo.acceptance(ann.client.send(hall.challenge(ann, bo, hall.morning))))
  })
}

test "if two players challenge each other at once, one challenge is saved" {
  play(() => {
    hall = open_hall()
    (ann, bo) = (hall.attendee("ann", [100]), hall.attendee("bo", [100]))
    (hers, his) = (hall.challenge(ann, bo, hall.morning), hall.challenge(bo, ann, hall.morning))
    race((ann.client, hers), (bo.client, his), replies => {
      expect replies.count(reply => reply.status() == 200) == 1
      expect replies.count(reply => reply.contains("already have a challenge waiting")) == 1
      expect ann.client.send(Server.inbox.list()).size == 1
    })
  })
}

test "challenges are listed by their sessions, and not by when they were sent" {
  play(() => {
    hall = open_hall()
    (ann, bo) = (hall.attendee("ann", [100]), hall.attendee("bo", [100]))
    for session_id in [hall.evening, hall.morning] {
      _ = ann.client.send(hall.challenge(ann, bo, session_id))
    }

    expect bo.client.send(Server.inbox.list()).map(it => it.session.name) == ["Morning", "Evening"]
  })
}

test "a challenge is saved once, even if it's sent again after the server is killed" {
  play(() => {
    hall = open_hall()
    (ann, bo) = (hall.attendee("ann", [100]), hall.attendee("bo", [100]))
    (retrying, call) =
      (ann.client.with_header("idempotency-key", "k1"), hall.challenge(ann, bo, hall.morning))
    id = retrying.send(call)
    kill()
    start([])
    expect retrying.send(call) == id and bo.client.send(Server.inbox.list()).size == 1
  })
}

// ## Through the page

test "a player picks a session and sends a challenge, which expires with it" with test_tabs {
  play(() => {
    hall = open_hall()
    (ann, bo) = (hall.attendee("ann", [100, 300]), hall.attendee("bo", [295]))
    tab = ann.client.open_tab("/")
    tab.click("Battle player 3, bo, at Saga")
    tab.click("Send challenge")
    expect tab.is_visible("Choose a session first.")
    tab.click(css(".choices strong", text: "Evening"))
    tab.click("Send challenge")
    expect tab.is_visible("bo hasn't answered yet.")
    expect tab.is_visible("Evening · Mon, Mar 1 · 6:00 PM – 9:00 PM")
    tab.close()

    theirs = bo.client.open_tab("/challenges")
    expect theirs.texts(css(".group-to_answer .number")) == ["295 v 300 pts"]
    theirs.click("Saga with ann #2")
    expect theirs.texts(css(".ours strong")) == ["295 pts", "bo 295"]
    theirs.close()
    wait(12h)
    expect bo.client.open_tab("/challenges").texts(css(".group-ended .badge")) == ["Expired"]
  })
}

test "a battle that changes while it's being sent has to be sent again" with test_tabs {
  play(() => {
    hall = open_hall()
    (ann, bo) = (hall.attendee("ann", [100, 300]), hall.attendee("bo", [295]))
    tab = ann.client.open_tab("/battle/{hall.saga}/{bo.id}?session={hall.morning}")
    tab.set_network(:late_request(2s))
    tab.click("Send challenge")
    bo.reprice(295, 400)
    tab.set_network(:ok)
    wait(10s)
    expect tab.is_visible(
      "This battle has changed since you saw it. Look it over, and send it again."
    )
    expect tab.texts(css(".total")) == ["400 pts", "400 pts"]
    tab.click("Send challenge")
    expect bo.client.send(Server.inbox.list()).map(it => it.session.name) == ["Morning"]
  })
}

test "a session that moves while a challenge is being sent has to be looked at again"
    with test_tabs {
  play(() => {
    hall = open_hall()
    (ann, bo) = (hall.attendee("ann", [100]), hall.attendee("bo", [100]))
    tab = ann.client.open_tab("/battle/{hall.saga}/{bo.id}?session={hall.evening}")
    tab.set_network(:late_request(2s))
    tab.click("Send challenge")
    hall.edit_session(hall.evening, session("Evening", 2, 18, 21))
    wait(10s)
    expect bo.client.send(Server.inbox.list()).is_empty()
    expect tab.is_visible("Tue, Mar 2 · 6:00 PM – 9:00 PM")
    tab.click("Send challenge")
    expect bo.client.send(Server.inbox.list()).map(it => it.session.day.day) == [2]
  })
}

test "neither player agrees to a session that has changed since they looked" with test_tabs {
  set_time_limit(5m)
  play(() => {
    (hall, ann, bo, id) = open_duel()
    cy = hall.attendee("cy", [300])
    (tab, button) = if each(true, false) {
      (bo.client.open_tab("/challenges/{id}"), "Accept")
    } else {
      (cy.client.open_tab("/battle/{hall.saga}/{ann.id}?session={hall.morning}"), "Send challenge")
    }

    changed = each(
      session("Morning", 2, 10, 12),
      session("Morning", 1, 11, 12),
      session("Morning", 1, 10, 13),
      session("Finals", 1, 10, 12),
    )

    press_around(tab, button, () => hall.edit_session(hall.morning, changed))
    expect ann.client.send(Server.inbox.list()).map(it => it.stage) == [:sent]

    tab.click(button)
    expect ann.client.send(Server.inbox.list()).map(it => it.stage) != [:sent]
  })
}

test "a long name with no spaces doesn't push a battle off a phone's screen" with test_tabs {
  set_time_limit(2m)
  play(() => {
    (hall, ann, bo, _) = open_duel()
    _ = bo.client.send(Server.account.rename(Edit.of("bo", "WarbossGhazghkullMagUrukThraka")))
    tab = ann.client.open_tab("/battle/{hall.saga}/{bo.id}")
    tab.resize(390, 800)
    expect not tab.overflows_horizontally(css("html"))
  })
}
