import calls { Edit, Seen }
import test_tabs { css }
import server/scenarios { becomes_true, wait }
import ../share/army { UnitDetails }
import ./fixtures { open_duel }
import ./main { play }
import ./units
import ./schedule
import ./people
import ./opponents

with scenarios

test "a challenge lapses if either player changes anything about a unit in it" {
  play(() => {
    (hall, ann, bo, id) = open_duel()
    (owner, unit) = if each(true, false) {
      (copy ann, ann.unit(300))
    } else {
      (copy bo, bo.unit(295))
    }

    var details = copy unit.details
    match each(0..4) {
      0 => details.points += 1
      1 => details.name = "Renamed"
      2 => details.figures = 5
      else => details.system_id = hall.bolt_action
    }

    _ = owner.client.send(Server.units.update(unit.id, Edit.of(unit.details, details), warned: 1))
    expect ann.sees(id).stage is :lapsed and bo.sees(id).stage is :lapsed
  })
}

test "it stays lapsed if the edit is undone, and still shows what was sent" {
  play(() => {
    (_, ann, bo, id) = open_duel()
    sent = ann.sees(id).battle
    bo.reprice(295, 296)
    expect ann.sees(id).battle == sent
    bo.reprice(296, 295)
    expect ann.sees(id).explanation == "bo edited or removed “bo 295”."
  })
}

test "it stands if a unit is saved unchanged, or one that isn't in it changes" {
  play(() => {
    (hall, ann, bo, id) = open_duel()
    ann.reprice(300, 300)
    ann.reprice(100, 5)
    ann.client.send(Server.units.remove(Seen.of(ann.unit(5))))
    bo.client.send(Server.units.add(UnitDetails { name: "More", system_id: hall.saga, points: 5 }))
    bo.client.send(Server.schedule.set_free(hall.evening, false))
    expect ann.sees(id).stage is :sent

    ann.client.send(Server.units.remove(Seen.of(ann.unit(300)), warned: 1))
    expect ann.sees(id).explanation == "You edited or removed “ann 300”."
  })
}

test "it lapses once the gap is narrower than its difference" {
  play(() => {
    (hall, ann, _, id) = open_duel()
    hall.set_saga_gap(5)
    expect ann.sees(id).stage is :sent and ann.sees(id).gap == 5
    hall.set_saga_gap(4)
    expect ann.sees(id).explanation == "The organizers narrowed the allowed point gap."
  })
}

test "it lapses if its session is canceled" {
  play(() => {
    (hall, ann, _, id) = open_duel()
    hall.cancel(hall.morning)
    expect ann.sees(id).explanation == "The organizers canceled the session."
  })
}

test "it lapses if a player is no longer free, or their account is disabled" {
  play(() => {
    (hall, ann, bo, id) = open_duel()
    is_disabled = each(true, false)
    if is_disabled {
      hall.admin.send(Server.people.set_disabled(bo.id, true))
    } else {
      bo.client.send(Server.schedule.set_free(hall.morning, false))
    }

    expect ann.sees(id).explanation == "bo is no longer free in this session."
    expect ann.client.send(Server.opponents.offer(hall.saga, bo.id)).sessions.is_empty()
      == is_disabled
  })
}

test "an edit after the session doesn't change how it ended" {
  play(() => {
    (_, ann, _, id) = open_duel()
    wait(3h)
    ann.reprice(300, 301)
    expect ann.sees(id).stage is :expired
  })
}

test "correcting the time zone reopens a challenge, unless it was edited meanwhile" {
  play(() => {
    (hall, ann, bo, id) = open_duel()
    (is_accepted, is_edited) = (each(true, false), each(true, false))
    if is_accepted { bo.client.send(bo.acceptance(id)) }
    stage = ann.sees(id).stage
    wait(3h)
    if is_edited { bo.reprice(295, 296) }
    hall.set_zone("Europe/Paris")
    expect ann.sees(id).stage == if is_accepted { :played } else { :expired }

    ann.look_at(id)
    hall.set_zone("America/New_York")
    expect ann.sees(id).stage == if is_edited { :lapsed } else { stage }
    if is_edited {
      expect ann.sees(id).is_unread and ann.sees(id).explanation.contains("a new time zone")
      bo.client.send(bo.acceptance(ann.client.send(hall.challenge(ann, bo, hall.morning))))
    }
  })
}

test "a game that a new time zone lapses gets a true reason, whichever zone was the wrong one" {
  play(() => {
    (hall, ann, bo, id) = open_duel()
    bo.client.send(bo.acceptance(id))
    wait(3h)
    bo.reprice(295, 296)
    hall.set_zone("America/New_York")
    was_mistake = each(true, false)
    if was_mistake { hall.set_zone("UTC") }
    expect ann.sees(id).explanation
      == "Something in it had changed, and then a new time zone reopened its session."
  })
}

test "the editor warns of a lapse, and the other player's screen then shows it" with test_tabs {
  play(() => {
    (_, ann, bo, id) = open_duel()
    (mine, theirs) = (ann.client.open_tab("/units"), bo.client.open_tab("/challenges/{id}"))
    expect mine.texts(css(".army small")) == ["1 figure", "1 figure · In 1 challenge"]
    mine.click("Edit ann 300")
    expect mine.has_text(css("dialog .alert"), "It's in 1 challenge, which will lapse")
    mine.type("Points", "290")
    mine.click("Save")
    expect becomes_true(15s, () => theirs.is_visible("ann edited or removed “ann 300”."))
    expect mine.texts(css(".army small")) == ["1 figure", "1 figure"]
    theirs.click("Set up a new battle")
    expect theirs.texts(css(".total")) == ["295 pts", "290 pts"]
  })
}
