import tasks
import test_tabs { BrowserTab, css }
import server/scenarios { wait }
import ./answering
import ./fixtures { Hall, open_hall, open_warbands, Player, warnings }
import ./main { play }
import ./staging { press_around, race, Timing }
import ./systems
import ./inbox

with scenarios

test "an attendee adds, edits and removes units, and each system has its total" with test_tabs {
  play(() => {
    tab = open_hall().attendee("ann", [100, 250]).client.open_tab("/units")
    tab.click("Add a unit")
    tab.type("Name", "Rifles")
    tab.type("Game system", "Bolt Action")
    tab.type("Points", "0")
    tab.click("Save")
    expect tab.is_visible("Enter a whole number from 1 to 100,000.")
    tab.type("Points", "1200")
    tab.type("Figures", "12")
    tab.click("Save")
    expect tab.texts(css(".army h2")) == ["Bolt Action", "Saga"] and tab.is_visible("12 figures")
    expect tab.texts(css(".total")) == ["1,200 pts", "350 pts"]

    tab.click("Edit ann 100")
    tab.type("Points", "130")
    tab.click("Save")
    tab.click("Remove Rifles")
    tab.click("Remove")
    expect tab.texts(css("li .number")) == ["130 pts", "250 pts"]
    expect tab.texts(css(".total")) == ["380 pts"] and tab.has_text(css("main"), "2 of 10 listed")
  })
}

test "a new unit starts with one figure in the last unit's game system, and has limits"
    with test_tabs {
  play(() => {
    (_, _, bo) = open_warbands()
    tab = bo.client.open_tab("/units")
    tab.click("Add a unit")
    expect tab.texts(css("option:checked")) == ["Saga"] and tab.value("Figures") == "1"
    expect tab.attribute("Name", "placeholder") == "Spearmen"
    tab.type("Name", "a".repeat(61))
    tab.type("Points", "5")
    tab.type("Figures", "1000")
    tab.click("Save")
    expect warnings(tab)
      == ["Enter a name of up to 60 characters.", "Enter a whole number from 1 to 999."]

    tab.type("Name", "a".repeat(60))
    tab.type("Figures", "999")
    tab.click("Save")
    expect bo.named("a".repeat(60)).details.figures == 999

    tab.click("Add a unit")
    tab.type("Name", "Rifles")
    tab.type("Game system", "Bolt Action")
    tab.type("Points", "120")
    tab.click("Save")
    tab.click("Add a unit")
    expect tab.texts(css("option:checked")) == ["Bolt Action"]
    tab.click("Cancel")
    tab.click("Edit Rifles")
    expect tab.attribute("Name", "placeholder") is none
  })
}

test "a new unit's game system keeps up with the list until the player picks one" with test_tabs {
  play(() => {
    hall = open_hall()
    ann = hall.attendee("ann", [])
    tab = ann.client.open_tab("/units")
    tab.click("Add a unit")
    tab.type("Name", "Rifles")
    tab.type("Points", "120")
    expect tab.texts(css("option:checked")) == ["Bolt Action"]
    hall.admin.send(Server.systems.remove(Seen.of(hall.admin.send(Server.systems.list())[0])))
    wait(5s)
    expect tab.texts(css("option:checked")) == ["Saga"]
    tab.click("Save")
    expect ann.named("Rifles").details.system_id == hall.saga
  })
}

test "of three units that are sent at once for the tenth place, one is listed" with test_tabs {
  play(() => {
    hall = open_hall()
    ann = hall.attendee("ann", [1, 2, 3, 4, 5, 6, 7, 8, 9]).client
    adding = Server.units.add(UnitDetails { name: "Tank", system_id: hall.bolt_action, points: 9 })
    replies = tasks.map_index(3, _ => ann.post_call(adding))
    expect replies.count(reply => reply.contains("You've already listed 10 units.")) == 2
    expect ann.send(Server.units.mine()).size == 10
    expect ann.open_tab("/units").is_disabled("Add a unit")
  })
}

test "a unit is listed once, whatever the network does" with test_tabs {
  play(() => {
    ann = open_hall().attendee("ann", []).client
    tab = ann.open_tab("/units")
    tab.click("Add a unit")
    tab.type("Name", "Rifles")
    tab.type("Points", "120")
    tab.set_network(each(:lost_request(1), :lost_reply(1), :repeat(5s)))
    tab.click("Save")
    wait(45s)
    expect ann.send(Server.units.mine()).size == 1
  })
}

test "nobody can edit or remove someone else's unit, not even an admin" {
  play(() => {
    hall = open_hall()
    unit = hall.attendee("ann", [100]).unit(100)
    change = Edit.of(unit.details, UnitDetails { ..unit.details, points: 1 })
    for other in [hall.attendee("bo", [100]).client, copy hall.admin] {
      expect other.send(Server.units.update(unit.id, change)) fails e and e.kind is :not_found
      expect other.send(Server.units.remove(Seen.of(unit))) fails e and e.kind is :not_found
    }
  })
}

test "a unit needs a game system, which then can't be removed" {
  play(() => {
    hall = open_hall()
    ann = hall.attendee("ann", [100]).client
    [bolt_action, saga] = ann.send(Server.systems.list()) else panic("there are two")
    expect hall.admin.send(Server.systems.remove(Seen.of(saga))) fails e
      and e.message.contains("Saga is in use")

    hall.admin.send(Server.systems.remove(Seen.of(bolt_action)))
    tank = UnitDetails { name: "Tank", system_id: bolt_action.id, points: 9 }
    expect ann.send(Server.units.add(tank)) fails e
      and e.message == "That game system has been removed."
  })
}

// ## Warning of a lapse

const in_one = "It's in 1 challenge, which will lapse even if already accepted."
const in_two = "It's in 2 challenges, which will lapse even if already accepted."

// The pause lets the page hear of the change. A double click's second press mustn't count as
// confirming.
const once_heard = Timing { delay: 1s, pause: 4s, tries_double_click: true, settle: 0s }

fn Player.unit_points(self) -> List<Int> {
  @client.send(Server.units.mine()).map(unit => unit.details.points)
}

test "a challenge that arrives during a removal's question is warned of first" with test_tabs {
  set_time_limit(2m)
  play(() => {
    (hall, ann, bo) = open_warbands()
    tab = bo.client.open_tab("/units")
    tab.click("Remove Hirdmen")
    challenge = hall.challenge(ann, bo, hall.morning)
    id = press_around(tab, "Remove", () => ann.client.send(challenge), once_heard)
    expect bo.unit_points() == [400, 295, 160, 90] and ann.sees(id).stage is :sent
    expect tab.has_text(css("dialog"), in_one)

    wait(1s)
    if each(true, false) {
      tab.click("Remove")
      expect bo.unit_points() == [295, 160, 90] and ann.sees(id).stage is :lapsed
    } else {
      tab.click("Cancel")
      expect bo.unit_points() == [400, 295, 160, 90] and ann.sees(id).stage is :sent
    }

    expect tab.count(css("dialog")) == 0 and warnings(tab) == []
  })
}

test "a removal is asked about again each time that its count has risen" with test_tabs {
  play(() => {
    (hall, ann, bo) = open_warbands()
    tab = bo.client.open_tab("/units")
    tab.click("Remove Hirdmen")
    first_id = ann.client.send(hall.challenge(ann, bo, hall.morning))
    tab.click("Remove")
    expect tab.is_visible("Things have changed, so nothing was removed. {in_one}")

    cy = hall.attendee("cy", [400])
    ids = [first_id, cy.client.send(hall.challenge(cy, bo, hall.morning))]
    wait(1s)
    tab.click("Remove")
    expect tab.is_visible("Things have changed, so nothing was removed. {in_two}")
    expect ids.all(id => bo.sees(id).stage is :to_answer)

    wait(1s)
    tab.click("Remove")
    expect bo.unit_points() == [295, 160, 90] and ids.all(id => bo.sees(id).stage is :lapsed)
    expect tab.count(css("dialog")) == 0 and warnings(tab) == []
  })
}

test "one press removes a unit that the new challenge leaves out" with test_tabs {
  play(() => {
    (hall, ann, bo) = open_warbands()
    tab = bo.client.open_tab("/units")
    tab.click("Remove Jarl")
    challenge = hall.challenge(ann, bo, hall.morning)
    id = press_around(tab, "Remove", () => ann.client.send(challenge), once_heard)
    expect bo.unit_points() == [400, 295, 160] and ann.sees(id).stage is :sent
    expect tab.count(css("dialog")) == 0
  })
}

// Ann's challenge is waiting, and Bo has typed 390 points for his Hirdmen. This also returns its
// id.
fn start_edit() -> (Hall, Player, Player, Text, BrowserTab) {
  (hall, ann, bo) = open_warbands()
  id = ann.client.send(hall.challenge(ann, bo, hall.morning))
  tab = bo.client.open_tab("/units")
  tab.click("Edit Hirdmen")
  expect tab.is_visible(in_one)
  tab.type("Points", "390")
  (hall, ann, bo, id, tab)
}

test "a challenge that arrives during an edit is warned of first" with test_tabs {
  set_time_limit(2m)
  play(() => {
    (hall, ann, bo, id, tab) = start_edit()
    cy = hall.attendee("cy", [400])
    challenge = hall.challenge(cy, bo, hall.morning)
    late_id = press_around(tab, "Save", () => cy.client.send(challenge), once_heard)
    expect bo.unit_points() == [400, 295, 160, 90]
    expect ann.sees(id).stage is :sent and cy.sees(late_id).stage is :sent
    expect tab.has_text(css(".form-error"), in_two) and tab.value("Points") == "390"

    wait(1s)
    tab.click("Save")
    expect bo.unit_points() == [390, 295, 160, 90]
    expect ann.sees(id).stage is :lapsed and cy.sees(late_id).stage is :lapsed
    expect tab.count(css("dialog")) == 0 and warnings(tab) == []
  })
}

test "a press that's refused for its name doesn't count as a warning" with test_tabs {
  play(() => {
    (hall, ann, bo) = open_warbands()
    tab = bo.client.open_tab("/units")
    tab.click("Edit Hirdmen")
    tab.type("Name", "Hird\u{202E}")
    id = ann.client.send(hall.challenge(ann, bo, hall.morning))
    tab.click("Save")
    expect warnings(tab) == [
      "That name has a hidden character that could garble the text around it. Try typing it afresh.",
    ]

    wait(1s)
    tab.type("Name", "Hird")
    tab.click("Save")
    expect warnings(tab)
      == ["Things have changed, so nothing was saved. {in_one} Press Save again to go ahead."]
    expect ann.sees(id).stage is :sent

    wait(1s)
    tab.click("Save")
    expect bo.unit(400).details.name == "Hird"
    expect ann.sees(id).explanation == "bo edited or removed “Hirdmen”."
  })
}

test "one press saves an edit that lapses fewer challenges than it warned of" with test_tabs {
  play(() => {
    (_, ann, bo, id, tab) = start_edit()
    press_around(tab, "Save", () => ann.client.send(Server.answering.withdraw(id)), once_heard)
    expect bo.unit_points() == [390, 295, 160, 90] and tab.count(css("dialog")) == 0
  })
}

test "a warning that has been taken back doesn't cover a later challenge" with test_tabs {
  play(() => {
    (hall, ann, bo, id, tab) = start_edit()
    ann.client.send(Server.answering.withdraw(id))
    wait(2s)
    expect not tab.is_visible(in_one)
    challenge = hall.challenge(ann, bo, hall.evening)
    later_id = press_around(tab, "Save", () => ann.client.send(challenge), once_heard)
    expect ann.sees(later_id).stage is :sent and tab.has_text(css(".form-error"), in_one)
  })
}

test "a removal that races a challenge never lapses it unwarned" {
  play(() => {
    (hall, ann, bo) = open_warbands()
    remove = Server.units.remove(Seen.of(bo.named("Hirdmen")))
    send = hall.challenge(ann, bo, hall.morning)
    race((bo.client, remove), (ann.client, send), replies => {
      expect replies.count(reply => reply.status() == 200) == 1
      expect ann.client.send(Server.inbox.list()).map(it => it.stage is :sent)
        == if bo.unit_points().has(400) { [true] } else { [] }
    })
  })
}

test "the server counts games and waiting challenges, but none that has ended" {
  play(() => {
    (hall, ann, bo) = open_warbands()
    cy = hall.attendee("cy", [400])
    ids = [
      ann.client.send(hall.challenge(ann, bo, hall.morning)),
      bo.client.send(hall.challenge(bo, cy, hall.evening)),
    ]
    cy.client.send(cy.acceptance(ids[1]))
    count: Size = each(2, 1)
    if count == 1 { wait(3h) }

    unit = bo.named("Hirdmen")
    _ = bo.client.send(Server.units.update(unit.id, Edit.of(unit.details, unit.details), warned: 0))
    for warned in 0..count {
      expect bo.client.send(Server.units.remove(Seen.of(unit), warned)) fails e
        and e.code == "unconfirmed"
    }

    expect bo.unit_points().has(400) and ids.all(id => bo.sees(id).stage is not :lapsed)
    bo.client.send(Server.units.remove(Seen.of(unit), count))
    expect ids.count(id => bo.sees(id).stage is :lapsed) == count
  })
}
