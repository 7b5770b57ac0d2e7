import tasks
import test_tabs { css }
import server/scenarios { wait }
import ./fixtures { open_hall }
import ./main { play }
import ./systems

with scenarios

test "an attendee adds, edits and removes units, and each system has its total" with test_tabs {
  play(() => {
    tab = open_hall().attendee("ann", [100, 250]).client.open_tab("/units")
    tab.click("Add a unit")
    tab.type("Name", "Rifles")
    tab.type("Game system", "Bolt Action")
    tab.type("Points", "0")
    tab.click("Save")
    expect tab.is_visible("Enter a whole number from 1 to 100,000.")
    tab.type("Points", "1200")
    tab.type("Figures", "12")
    tab.click("Save")
    expect tab.texts(css(".army h2")) == ["Bolt Action", "Saga"] and tab.is_visible("12 figures")
    expect tab.texts(css(".total")) == ["1,200 pts", "350 pts"]

    tab.click("Edit ann 100")
    tab.type("Points", "130")
    tab.click("Save")
    tab.click("Remove Rifles")
    tab.click("Remove")
    expect tab.texts(css("li .number")) == ["130 pts", "250 pts"]
    expect tab.texts(css(".total")) == ["380 pts"] and tab.has_text(css("main"), "2 of 10 listed")
  })
}

test "of three units that are sent at once for the tenth place, one is listed" with test_tabs {
  play(() => {
    hall = open_hall()
    ann = hall.attendee("ann", [1, 2, 3, 4, 5, 6, 7, 8, 9]).client
    adding = Server.units.add(UnitDetails { name: "Tank", system_id: hall.bolt_action, points: 9 })
    replies = tasks.map_index(3, _ => ann.post_call(adding))
    expect replies.count(reply => reply.contains("You've already listed 10 units.")) == 2
    expect ann.send(Server.units.mine()).size == 10
    expect ann.open_tab("/units").is_disabled("Add a unit")
  })
}

test "a unit is listed once, whatever the network does" with test_tabs {
  play(() => {
    ann = open_hall().attendee("ann", []).client
    tab = ann.open_tab("/units")
    tab.click("Add a unit")
    tab.type("Name", "Rifles")
    tab.type("Points", "120")
    tab.set_network(each(:lost_request(1), :lost_reply(1), :repeat(5s)))
    tab.click("Save")
    wait(45s)
    expect ann.send(Server.units.mine()).size == 1
  })
}

test "nobody can edit or remove someone else's unit, not even an admin" {
  play(() => {
    hall = open_hall()
    unit = hall.attendee("ann", [100]).unit(100)
    change = Edit.of(unit.details, UnitDetails { ..unit.details, points: 1 })
    for other in [hall.attendee("bo", [100]).client, copy hall.admin] {
      expect other.send(Server.units.update(unit.id, change)) fails e and e.kind is :not_found
      expect other.send(Server.units.remove(Seen.of(unit))) fails e and e.kind is :not_found
    }
  })
}

test "a unit needs a game system, which then can't be removed" {
  play(() => {
    hall = open_hall()
    ann = hall.attendee("ann", [100]).client
    [bolt_action, saga] = ann.send(Server.systems.list()) else panic("there are two")
    expect hall.admin.send(Server.systems.remove(Seen.of(saga))) fails e
      and e.message.contains("Saga is in use")

    hall.admin.send(Server.systems.remove(Seen.of(bolt_action)))
    tank = UnitDetails { name: "Tank", system_id: bolt_action.id, points: 9 }
    expect ann.send(Server.units.add(tank)) fails e
      and e.message == "That game system has been removed."
  })
}
