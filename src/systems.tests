import test_tabs { css }
import server/scenarios
import ./account { joined, signed_in }
import ./main { play }

with scenarios

test "an organizer adds, edits and removes game systems" with test_tabs {
  play(() => {
    tab = signed_in("admin").open_tab("/organize/systems")
    expect tab.is_visible("Nobody can list a unit until there's a game system.")
    for (name, gap) in [("Saga", "0"), ("Bolt Action", "1500")] {
      tab.click("Add a game system")
      tab.type("Name", name)
      tab.type("Allowed point gap", gap)
      tab.click("Save")
    }

    expect tab.texts(css("li strong")) == ["Bolt Action", "Saga"]
    expect tab.texts(css("li small"))
      == ["Sides may be 1,500 pts apart", "Sides must be exactly equal"]

    tab.click("Edit Saga")
    tab.type("Allowed point gap", "-5")
    tab.click("Save")
    expect tab.is_visible("Enter a whole number from 0 to 100,000.")
    tab.type("Allowed point gap", "5")
    tab.click("Save")
    tab.click("Remove Bolt Action")
    tab.click("Remove")
    expect tab.texts(css("li small")) == ["Sides may be 5 pts apart"]
  })
}

test "a game system isn't listed twice, however it's spelled" {
  play(() => {
    admin = signed_in("admin")
    _ = admin.send(Server.systems.add(SystemDetails { name: "Saga", gap: 5 }))
    expect admin.send(Server.systems.add(SystemDetails { name: " SAGA", gap: 9 })) fails e
      and e.message == "Saga is already listed."
  })
}

test "an attendee can't enter a game system, with the page or without it" with test_tabs {
  play(() => {
    ann = joined("ann")
    tab = ann.open_tab("/organize/systems")
    expect tab.is_visible("Only the convention's organizers can use this page.")
    expect ann.send(Server.systems.add(SystemDetails { name: "Saga", gap: 5 })) fails e
      and e.kind is :forbidden
  })
}
