import calls { Edit }
import tasks
import test_tabs { css }
import server/scenarios { becomes_true, kill, start, wait }
import ../share/army { UnitDetails }
import ./fixtures { open_duel, session }
import ./main { play }
import ./opponents
import ./schedule
import ./staging { race }
import ./units

with scenarios

test "accepting books both players, and their other challenges in that session lapse" {
  play(() => {
    (hall, ann, bo, id) = open_duel()
    cy = hall.attendee("cy", [300])
    to_ann = cy.client.send(hall.challenge(cy, ann, hall.morning))
    from_bo = bo.client.send(hall.challenge(bo, cy, hall.morning))
    later = cy.client.send(hall.challenge(cy, bo, hall.evening))
    bo.client.send(bo.acceptance(id))
    kill()
    start([])

    expect ann.sees(id).stage is :accepted
    expect cy.sees(to_ann).explanation == "ann is no longer free in this session."
    expect cy.refusal(cy.acceptance(from_bo))
      == "You can't do that now. bo is no longer free in this session."
    expect cy.refusal(hall.challenge(cy, ann, hall.morning)) == "ann is no longer free in Morning."
    found = cy.client.send(Server.opponents.find(opponents.Search {}, 10))
    expect found.matches.flat_map(it => it.session_names) == ["Evening", "Evening"]
    bo.client.send(bo.acceptance(later))
  })
}

test "of three opponents who accept one player's challenges at once, one gets the game" {
  play(() => {
    (hall, ann, bo, id) = open_duel()
    var racers = List<(fixtures.Player, calls.ExportCall<()>)>()
    racers.push((bo, bo.acceptance(id)))
    for name in ["cy", "di"] {
      rival = hall.attendee(name, [300])
      racers.push(
        (rival, rival.acceptance(ann.client.send(hall.challenge(ann, rival, hall.morning))))
      )
    }

    simulate(only: [], () => {
      replies = tasks.map_index(3, i => racers[i].0.client.post_call(racers[i].1))
      expect replies.count(reply => reply.status() == 200) == 1
      expect replies.count(reply => reply.contains("ann is no longer free")) == 2
      expect ann.client.send(Server.inbox.list()).count(it => it.stage is :accepted) == 1
    })
  })
}

test "an acceptance that races an edit never leaves a game with the edited unit" {
  play(() => {
    (_, ann, bo, id) = open_duel()
    (unit, accept) = (ann.unit(300), bo.acceptance(id))
    repriced = UnitDetails { ..unit.details, points: 301 }
    change = Server.units.update(unit.id, Edit.of(unit.details, repriced), warned: 1)

    race((ann.client, change), (bo.client, accept), replies => {
      expect replies[0].status() == 200
      expect replies[1].status() == 200 or replies[1].contains("ann edited or removed")
      expect bo.sees(id).explanation == "ann edited or removed “ann 300”."
    })
  })
}

test "of an acceptance and a withdrawal that race, the one that succeeds stands" {
  play(() => {
    (_, ann, bo, id) = open_duel()
    race((ann.client, Server.answering.withdraw(id)), (bo.client, bo.acceptance(id)), replies => {
      expect replies.count(reply => reply.status() == 200) == 1
      expect replies.count(reply => reply.contains("You can't do that now.")) == 1
      expect ann.sees(id).stage == if replies[0].status() == 200 { :withdrawn } else { :accepted }
    })
  })
}

test "an acceptance is saved whole, even if the server crashes or its disk fails" {
  set_time_limit(5m)
  play(() => {
    (hall, ann, bo, id) = open_duel()
    other = ann.client.send(hall.challenge(ann, hall.attendee("cy", [300]), hall.morning))
    (retrying, call) = (bo.client.with_header("idempotency-key", "k1"), bo.acceptance(id))
    _ = simulate(() => retrying.post_call(call))
    retrying.send(call)
    expect ann.sees(id).stage is :accepted and ann.sees(other).stage is :lapsed
  })
}

test "each answer is only for the player whose answer it is" {
  play(() => {
    (hall, ann, bo, id) = open_duel()
    (accept, decline) = (bo.acceptance(id), Server.answering.decline(id))
    (withdraw, call_off) = (Server.answering.withdraw(id), Server.answering.call_off(id))
    expect ann.refusal(accept) == "Only the player who was challenged can answer."
    expect ann.refusal(decline) == "Only the player who was challenged can answer."
    expect bo.refusal(withdraw) == "Only the player who sent a challenge can withdraw it."
    expect ann.refusal(call_off) == "You can't do that now. bo hasn't answered yet."
    stranger = hall.attendee("cy", []).client
    for call in [accept, decline, withdraw, call_off] {
      expect stranger.send(call) fails e and e.kind is :not_found
      expect hall.admin.send(call) fails e and e.kind is :not_found
    }
  })
}

test "an answer that comes too late says what happened first" {
  play(() => {
    (_, ann, bo, id) = open_duel()
    accept = bo.acceptance(id)
    first = each(
      "ann withdrew it.",
      "ann edited or removed “ann 300”.",
      "The session ended before it was answered.",
    )
    if first.contains("withdrew") {
      ann.client.send(Server.answering.withdraw(id))
    } else if first.contains("edited") {
      ann.reprice(300, 301)
    } else {
      wait(3h)
    }

    expect bo.refusal(accept) == "You can't do that now. {first}"
  })
}

test "nobody accepts a time that they haven't seen" {
  play(() => {
    (hall, _, bo, id) = open_duel()
    accept = bo.acceptance(id)
    hall.edit_session(hall.morning, session("Morning", 2, 7, 9))
    expect bo.refusal(accept).starts_with("This session has changed")
  })
}

test "a stale page can't end an accepted game by withdrawing it or unticking its session" {
  play(() => {
    (hall, ann, bo, id) = open_duel()
    bo.client.send(bo.acceptance(id))
    expect ann.refusal(Server.answering.withdraw(id))
      == "You can't do that now. bo accepted. The game is on."
    expect ann.refusal(Server.schedule.set_free(hall.morning, false))
      == "You have a game in Morning. Call it off first."
  })
}

test "editing a unit ends an accepted game, unless it has been played" {
  play(() => {
    (_, ann, bo, id) = open_duel()
    bo.client.send(bo.acceptance(id))
    is_played = each(true, false)
    if is_played { wait(3h) }
    ann.reprice(300, 301)
    expect bo.sees(id).stage == if is_played { :played } else { :lapsed }
    expect bo.refusal(Server.answering.call_off(id)).starts_with("You can't do that now.")
  })
}

// ## Through the page

test "an accepted game fills both schedules, until it's called off" with test_tabs {
  play(() => {
    (_, ann, bo, id) = open_duel()
    (hers, his) = (ann.client.open_tab("/schedule"), bo.client.open_tab("/challenges/{id}"))
    expect hers.texts(css(".entry .badge")) == ["Sent"] and not his.is_visible("Withdraw")
    his.set_network(each(:ok, :lost_reply(1)))
    his.click("Accept")
    expect becomes_true(45s, () => his.is_visible("You accepted. The game is on."))
    expect becomes_true(
      15s,
      () => hers.texts(css(".booked h3, .booked a")) == ["Morning", "Saga with bo #3"],
    )
    expect not hers.is_visible("I'm free to play in Morning")

    wait(45s)
    his.click("Call off the game")
    his.click("Call it off")
    expect ann.sees(id).explanation == "bo called it off."
    expect becomes_true(15s, () => hers.is_visible("Find an opponent for Morning"))
    expect hers.count(css(".entry")) == 0
  })
}

test "the list puts each challenge under its stage" with test_tabs {
  play(() => {
    (hall, ann, bo, first) = open_duel()
    bo.client.open_tab("/challenges/{first}").click("Decline")
    second = ann.client.send(hall.challenge(ann, bo, hall.morning))
    tab = ann.client.open_tab("/challenges/{second}")
    expect not tab.is_visible("Accept")
    tab.click("Withdraw")
    ann.client.send(ann.acceptance(bo.client.send(hall.challenge(bo, ann, hall.morning))))
    _ = ann.client.send(hall.challenge(ann, hall.attendee("cy", [103]), hall.evening))

    tab.visit("/challenges")
    expect tab.texts(css("main h2")) == ["Games to play", "Waiting for their answer", "Ended"]
    expect tab.texts(css(".group-upcoming .number")) == ["300 v 295 pts"]
    expect tab.texts(css(".group-sent .number")) == ["100 v 103 pts"]
    expect tab.texts(css(".group-ended .stage")) == ["Declined", "Withdrawn"]
    expect tab.is_visible("bo declined.") and tab.is_visible("You withdrew it.")
  })
}
