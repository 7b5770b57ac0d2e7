import test_tabs { BrowserTab, css }
import server/scenarios { becomes_true, kill, start, wait }
import ../share/army { UnitDetails }
import ../share/points_limit { PointsLimit }
import ./fixtures { Hall, in_words, open_duel, open_warbands, Player, session }
import ./inbox
import ./main { play }
import ./messages
import ./schedule
import ./sessions
import ./staging { press_around, race, Timing }
import ./units

with scenarios

// Ann has challenged Bo for the morning, and both are free in the afternoon and the evening too.
// This returns the hall, Ann, Bo, the challenge's id and the afternoon's.
fn open_day(limit: PointsLimit? = none) -> (Hall, Player, Player, Text, Text) {
  (hall, ann, bo) = open_warbands()
  afternoon = hall.admin.send(Server.sessions.add(session("Afternoon", 1, 13, 16)))
  for player in [ann, bo] {
    player.client.send(Server.schedule.set_free(afternoon, true))
  }

  id = ann.client.send(hall.challenge(ann, bo, hall.morning, limit))
  (hall, ann, bo, id, afternoon)
}

// Each of a player's challenges, oldest first, as in "Morning declined".
fn summary(player: Player) -> List<Text> {
  player.client.send(Server.inbox.list())
    .sorted_by(it => it.id[..])
    .map(it => "{it.session.name} {it.stage.name}")
}

const largest = "Hirdmen, Bondi, Thralls (855) v Guard, Riders, Archers, Levy (850)"

test "a suggestion declines the challenge, and sends its battle back for another session" {
  play(() => {
    (hall, ann, bo, first, _) = open_day()
    second = bo.client.send(hall.suggestion(first, hall.evening))
    before = [ann, bo].map(player => player.client.send(Server.inbox.list()))
    kill()
    start([])
    expect [ann, bo].map(player => player.client.send(Server.inbox.list())) == before

    expect summary(ann) == ["Morning declined", "Evening to_answer"]
    expect summary(bo) == ["Morning declined", "Evening sent"]
    expect ann.sees(first).explanation == "bo declined."
    expect in_words(bo.sees(second).battle) == largest and bo.sees(second).points_limit is none
    expect ann.sees(first).is_unread and ann.sees(second).is_unread
    expect not bo.sees(second).is_unread

    ann.client.send(ann.acceptance(second))
    for player in [ann, bo] {
      expect summary(player) == ["Morning declined", "Evening accepted"]
      expect player.client.send(Server.schedule.mine()).map(it => it.is_open) == [true, true, false]
    }
  })
}

test "a suggestion keeps the limit but not the messages, and can be answered with another" {
  play(() => {
    (hall, ann, bo, first, _) = open_day(560)
    ann.client.send(Server.messages.send(first, "Table 1"))
    second = bo.client.send(hall.suggestion(first, hall.evening))
    expect in_words(bo.sees(second).battle) == "Hirdmen, Thralls (560) v Guard, Riders (550)"
    for player in [ann, bo] {
      expect player.sees(second).points_limit == 560
      expect player.client.send(Server.messages.list(second)).is_empty()
      expect player.client.send(Server.messages.list(first)).map(it => it.text) == ["Table 1"]
    }

    third = ann.client.send(hall.suggestion(second, hall.morning))
    expect summary(bo) == ["Morning declined", "Evening declined", "Morning to_answer"]
    expect bo.sees(third).battle == bo.sees(first).battle and bo.sees(third).points_limit == 560
  })
}

test "a suggestion has the lower of the first challenge's limit and the organizers' current one" {
  play(() => {
    choices: List<(PointsLimit?, PointsLimit?, PointsLimit?)> = [
      (900, 860, 860), (none, 860, 860), (900, 950, 900),
    ]
    (own, organizers, expected) = choices[each(0..3)]
    (hall, ann, bo, first, _) = open_day(own)
    hall.set_saga_limit(organizers)
    second = bo.client.send(hall.suggestion(first, hall.evening))
    expect in_words(bo.sees(second).battle) == largest and bo.sees(second).points_limit == expected
    expect ann.sees(first).points_limit == own

    // The limit that it was sent under stays with the battle, though the organizers lift theirs.
    hall.set_saga_limit(none)
    expect ann.sees(ann.client.send(hall.suggestion(second, hall.morning))).points_limit == expected
  })
}

test "a suggestion that comes too late says why, and changes nothing" {
  play(() => {
    (hall, ann, bo, first, _) = open_day()
    suggestion = hall.suggestion(first, hall.evening)
    reason = match each(0..8) {
      0 => {
        ann.client.send(Server.schedule.set_free(hall.evening, false))
        "ann is no longer free in Evening."
      }
      1 => {
        ann.client.send(Server.answering.withdraw(first))
        "You can't do that now. ann withdrew it."
      }
      2 => {
        hall.edit_session(hall.evening, session("Evening", 1, 19, 22))
        "This session has changed since you saw it. Check its time, and send it again."
      }
      3 => {
        hall.cancel(hall.evening)
        "Evening has been canceled."
      }
      4 => {
        _ = ann.client.send(hall.challenge(ann, bo, hall.evening))
        "You and ann already have a challenge waiting for Evening."
      }
      5 => {
        cy = hall.attendee("cy", [400])
        bo.client.send(bo.acceptance(cy.client.send(hall.challenge(cy, bo, hall.evening))))
        "You're no longer free in Evening."
      }
      6 => {
        ann.reprice(300, 301)
        "You can't do that now. ann edited or removed “Guard”."
      }
      else => {
        wait(3h)
        "You can't do that now. The session ended before it was answered."
      }
    }

    before = ann.client.send(Server.inbox.list())
    expect bo.refusal(suggestion) == reason
    expect ann.client.send(Server.inbox.list()) == before
  })
}

test "only the player who was challenged can suggest, and only another session while it waits" {
  play(() => {
    (hall, ann, bo, first, _) = open_day()
    suggestion = hall.suggestion(first, hall.evening)
    expect ann.refusal(suggestion) == "Only the player who was challenged can answer."
    for stranger in [hall.attendee("cy", [300]).client, copy hall.admin] {
      expect stranger.send(suggestion) fails e and e.kind is :not_found
      expect stranger.send(Server.suggesting.choices(first)) fails e and e.kind is :not_found
    }

    expect bo.refusal(hall.suggestion(first, hall.morning))
      == "This challenge is already for that session. Choose another."
    expect bo.refusal(hall.suggestion(first, "never")) == "There's no such session."
    expect summary(ann) == ["Morning sent"]

    bo.client.send(bo.acceptance(first))
    expect bo.refusal(suggestion) == "You can't do that now. You accepted. The game is on."
    expect summary(ann) == ["Morning accepted"]
  })
}

test "a suggestion counts toward its sender's 20 for that session" {
  play(() => {
    (hall, ann, bo, first, afternoon) = open_day()
    for (session_id, count) in [(hall.evening, 20), (afternoon, 19)] {
      pestering = hall.challenge(bo, ann, session_id)
      for _ in 0..count {
        bo.client.send(Server.answering.withdraw(bo.client.send(pestering)))
      }
    }

    expect bo.refusal(hall.suggestion(first, hall.evening))
      == "You've already sent ann 20 challenges for Evening, which is the limit."
    expect ann.sees(first).stage is :sent
    bo.client.send(Server.answering.withdraw(bo.client.send(hall.suggestion(first, afternoon))))
    expect bo.refusal(hall.challenge(bo, ann, afternoon))
      == "You've already sent ann 20 challenges for Afternoon, which is the limit."
  })
}

// ## When the battle would no longer be offered

test "a battle that leaves out a unit that has since been marked can't be suggested" {
  play(() => {
    (hall, ann, bo, first, _) = open_day()
    (player, unit, who) = each((copy ann, "Warlord", "ann has"), (copy bo, "Jarl", "you've"))
    player.mark(unit)
    expect bo.refusal(hall.suggestion(first, hall.evening))
      == "This battle can't be sent again, since it leaves out {unit}, which {who} marked “Must play”."
    expect summary(ann) == ["Morning sent"]

    // Marks on the units that it has are no obstacle.
    player.mark(unit, false)
    ann.mark("Levy")
    bo.mark("Bondi")
    expect in_words(bo.sees(bo.client.send(hall.suggestion(first, hall.evening))).battle) == largest
  })
}

test "a battle that's no longer the largest can't be suggested, but can still be accepted" {
  play(() => {
    (hall, ann, bo, first, _) = open_day()
    if each(true, false) {
      hall.set_saga_gap(55)
    } else {
      bo.client.send(Server.units.add(UnitDetails { name: "Ox", system_id: hall.saga, points: 55 }))
    }

    expect bo.refusal(hall.suggestion(first, hall.evening))
      == "This battle can't be sent again, since your units and theirs now make a larger one."
    expect summary(ann) == ["Morning sent"]
    bo.client.send(bo.acceptance(first))
  })
}

test "a suggestion keeps its units where others would now be picked for the same totals" {
  play(() => {
    (hall, ann, bo) = open_warbands()
    ann.mark("Warlord")
    first = ann.client.send(hall.challenge(ann, bo, hall.morning, 560))
    ann.mark("Warlord", false)
    hall.set_saga_gap(11)  // A new gap is no obstacle either, if it allows nothing larger.
    expect hall.offered(bo, ann, 560) == "Hirdmen, Thralls (560) v Guard, Riders (550)"
    second = bo.sees(bo.client.send(hall.suggestion(first, hall.evening)))
    expect in_words(second.battle) == "Hirdmen, Thralls (560) v Guard, Levy, Warlord (550)"
  })
}

// ## At the same time

test "of two suggestions that are sent at once, one is saved" {
  play(() => {
    (hall, ann, bo, first, afternoon) = open_day()
    one = hall.suggestion(first, hall.evening)
    another = hall.suggestion(first, each(afternoon, hall.evening))
    race((bo.client, one), (bo.client, another), replies => {
      expect replies.count(reply => reply.status() == 200) == 1
      expect replies.count(reply => reply.contains("You can't do that now. You declined.")) == 1
      expect ann.client.send(Server.inbox.list()).map(it => it.stage) == [:declined, :to_answer]
    })
  })
}

test "of a suggestion and a withdrawal that race, the one that succeeds stands" {
  play(() => {
    (hall, ann, bo, first) = open_duel()
    suggestion = hall.suggestion(first, hall.evening)
    race((ann.client, Server.answering.withdraw(first)), (bo.client, suggestion), replies => {
      expect replies.count(reply => reply.status() == 200) == 1
      expect summary(ann).join(", ")
        == if replies[0].status() == 200 {
          "Morning withdrawn"
        } else {
          "Morning declined, Evening to_answer"
        }
    })
  })
}

test "a suggestion is saved whole and once, even if the server crashes or its disk fails" {
  set_time_limit(5m)
  play(() => {
    (hall, ann, bo, first) = open_duel()
    (retrying, call) =
      (bo.client.with_header("idempotency-key", "k1"), hall.suggestion(first, hall.evening))
    _ = simulate(() => retrying.post_call(call))
    expect summary(ann).join(", ") is "Morning sent" | "Morning declined, Evening to_answer"
    _ = retrying.send(call)
    expect summary(ann) == ["Morning declined", "Evening to_answer"]
  })
}

// ## Through the page

fn listed(tab: BrowserTab) -> List<Text> { tab.texts(css(".choices strong")) }

fn choose(tab: BrowserTab, name: Str) { tab.click(css(".choices strong", text: name)) }

const one_late_press = Timing { delays_only_the_press: true }

test "a player picks another session, and lands on their own challenge for it" with test_tabs {
  play(() => {
    (_, ann, bo, first, _) = open_day(560)
    hers = ann.client.open_tab("/challenges/{first}")
    his = bo.client.open_tab("/challenges/{first}")
    expect listed(his) == ["Afternoon", "Evening"]
      and not hers.is_visible("Suggest another session")
    his.click("Send suggestion")
    expect his.is_visible("Choose a session first.")

    choose(his, "Evening")
    his.set_network(each(:ok, :lost_reply(1)))
    if each(true, false) {
      his.click("Send suggestion")
    } else {
      his.double_click("Send suggestion")
    }

    expect becomes_true(45s, () => his.is_visible("ann hasn't answered yet."))
    expect his.is_visible("Evening · Mon, Mar 1 · 6:00 PM – 9:00 PM")
    expect his.texts(css(".total")) == ["560 pts", "550 pts"] and his.is_visible("Limit of 560 pts")
    expect not his.is_visible("Suggest another session")
    expect summary(ann) == ["Morning declined", "Evening to_answer"]

    expect becomes_true(15s, () => hers.is_visible("bo declined."))
    hers.visit(his.address())
    expect listed(hers) == ["Morning", "Afternoon"]
  })
}

test "a session isn't listed if a challenge is waiting between them there, or either has a game"
    with test_tabs {
  play(() => {
    (hall, ann, bo, first, afternoon) = open_day()
    cy = hall.attendee("cy", [300])
    _ = bo.client.send(hall.challenge(bo, hall.attendee("di", [400]), hall.evening))
    (sender, receiver) = each((copy ann, copy bo), (copy bo, copy ann))
    _ = sender.client.send(hall.challenge(sender, receiver, afternoon))
    tab = bo.client.open_tab("/challenges/{first}")
    expect listed(tab) == ["Evening"]

    ann.client.send(ann.acceptance(cy.client.send(hall.challenge(cy, ann, hall.evening))))
    expect becomes_true(15s, () => tab.is_visible("There's no other session that you can suggest."))
    expect listed(tab) == [] and not tab.is_visible("Send suggestion")
    (button, outcome) =
      each(("Accept", "You accepted. The game is on."), ("Decline", "You declined."))
    tab.click(button)
    expect tab.is_visible(outcome) and not tab.is_visible("Suggest another session")
  })
}

test "a session isn't listed once it's over or canceled, or if either player isn't free"
    with test_tabs {
  play(() => {
    (hall, ann, bo, first, afternoon) = open_day()
    second = bo.client.send(hall.suggestion(first, hall.evening))
    wait(3h)
    expect listed(ann.client.open_tab("/challenges/{second}")) == ["Afternoon"]
    match each(0..3) {
      0 => hall.cancel(afternoon)
      1 => ann.client.send(Server.schedule.set_free(afternoon, false))
      else => bo.client.send(Server.schedule.set_free(afternoon, false))
    }

    expect listed(ann.client.open_tab("/challenges/{second}")) == []
  })
}

test "a player is told that the other is no longer free, and can suggest another session"
    with test_tabs {
  play(() => {
    (hall, ann, bo, first, _) = open_day()
    tab = bo.client.open_tab("/challenges/{first}")
    choose(tab, "Evening")
    press_around(
      tab,
      "Send suggestion",
      () => ann.client.send(Server.schedule.set_free(hall.evening, false)),
      one_late_press,
    )
    expect tab.is_visible("ann is no longer free in Evening.") and listed(tab) == ["Afternoon"]
    expect summary(ann) == ["Morning sent"]

    choose(tab, "Afternoon")
    tab.click("Send suggestion")
    expect summary(ann) == ["Morning declined", "Afternoon to_answer"]
  })
}

test "a player is told why, even if the refusal leaves nothing to suggest" with test_tabs {
  play(() => {
    (hall, ann, bo, first) = open_duel()
    (call, reason, after) = each(
      (Server.schedule.set_free(hall.evening, false), "ann is no longer free in Evening.", "sent"),
      (Server.answering.withdraw(first), "You can't do that now. ann withdrew it.", "withdrawn"),
    )

    tab = bo.client.open_tab("/challenges/{first}")
    tab.set_network(:late_request(2s))
    tab.click("Send suggestion")
    ann.client.send(call)
    tab.set_network(:ok)
    wait(4s)
    expect tab.is_visible(reason) and not tab.is_visible("Send suggestion")
    expect summary(ann) == ["Morning {after}"]
  })
}

test "a session that has moved since it was shown takes a second press" with test_tabs {
  play(() => {
    (hall, ann, bo, first, _) = open_day()
    tab = bo.client.open_tab("/challenges/{first}")
    choose(tab, "Evening")
    press_around(
      tab,
      "Send suggestion",
      () => hall.edit_session(hall.evening, session("Evening", 1, 19, 22)),
      one_late_press,
    )
    expect summary(ann) == ["Morning sent"] and tab.is_visible("Mon, Mar 1 · 7:00 PM – 10:00 PM")

    tab.click("Send suggestion")
    expect tab.is_visible("Evening · Mon, Mar 1 · 7:00 PM – 10:00 PM")
    expect summary(ann) == ["Morning declined", "Evening to_answer"]
  })
}
