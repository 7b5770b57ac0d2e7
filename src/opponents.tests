import calls { Edit, Seen }
import test_tabs { css }
import server/scenarios { becomes_true, wait }
import ../share/army { UnitDetails }
import ./account
import ./fixtures { open_hall, open_warbands }
import ./main { play }
import ./schedule
import ./units

with scenarios

test "opponents are listed by the size of the battle, with its totals and bars" with test_tabs {
  play(() => {
    hall = open_hall()
    ann = hall.attendee("ann", [100, 300, 50])
    _ = hall.attendee("bo", [150, 900])
    hall.attendee("cy", [200, 190]).client.send(Server.schedule.set_free(hall.morning, false))
    _ = hall.attendee("di", [461])  // She's one point too far from Ann's 450.

    tab = ann.client.open_tab("/")
    expect tab.is_visible("Our convention · 2 fair battles, largest first")
    expect tab.texts(css(".match h2")) == ["cy #4", "bo #3"]
    expect tab.texts(css(".balance strong")) == ["400 pts", "390 pts", "150 pts", "150 pts"]
    expect tab.texts(css(".verdict"))
      == ["2 units against 2 · 10 pts apart", "2 units against 1 · Dead even"]
    expect tab.texts(css(".when .badge")) == ["Evening", "Morning", "Evening"]
    widths = ["ours", "theirs"].map(
      side => tab.attribute(css("li:first-child .{side} i:last-child"), "style") else ""
    )
    expect widths[0].contains("75%") and widths[1].contains("47.5%")

    tab.visit("/?limit=1")
    expect tab.texts(css(".match h2")) == ["cy #4"]
    tab.click("Show more")
    expect tab.texts(css(".match h2")) == ["cy #4", "bo #3"] and not tab.is_visible("Show more")
  })
}

test "the address says how many matches to list, apart from their points limit" with test_tabs {
  play(() => {
    (hall, ann, _) = open_warbands()
    for name in ["ed", "di", "cy"] { _ = hall.attendee(name, [300]) }
    tab = ann.client.open_tab("/?limit=2&points_limit=300")
    expect tab.is_visible("Our convention · 4 fair battles, largest first")
    expect tab.texts(css(".match h2")) == ["cy #6", "di #5"]
    expect tab.texts(css(".balance strong")) == ["300 pts", "300 pts", "300 pts", "300 pts"]

    tab.click("Show more")
    expect tab.texts(css(".match h2")) == ["cy #6", "di #5", "ed #4", "bo #3"]
    expect tab.texts(css(".balance strong"))[4..] == ["300 pts", "300 pts", "300 pts", "295 pts"]
    expect tab.address() == "/?limit=26&points_limit=300"
  })
}

test "game systems are never mixed, and each filter narrows the list" with test_tabs {
  play(() => {
    hall = open_hall()
    (ann, bo, cy) =
      (hall.attendee("ann", [100]), hall.attendee("bo", [100]), hall.attendee("cy", [95]))
    for (player, points) in [(copy ann, 500), (bo, 540)] {
      player.client.send(Server.units.add(UnitDetails {
        name: "Tank",
        system_id: hall.bolt_action,
        points,
      }))
    }

    cy.client.send(Server.schedule.set_free(hall.morning, false))
    tab = ann.client.open_tab("/")
    expect tab.texts(css(".balance strong:last-child")) == ["540 pts", "100 pts", "95 pts"]
    tab.type("Game system", "Saga")
    expect tab.texts(css(".match h2")) == ["bo #3", "cy #4"]
    tab.type("Session", "Morning")
    expect tab.texts(css(".match h2")) == ["bo #3"]
    tab.type("Session", "Any session")
    tab.type("Opponent's name", "CY")
    expect becomes_true(2s, () => tab.texts(css(".match h2")) == ["cy #4"])
  })
}

test "a filter on a session that's removed doesn't go on hiding everyone" with test_tabs {
  play(() => {
    hall = open_hall()
    (ann, _) = (hall.attendee("ann", [100]), hall.attendee("bo", [100]))
    tab = ann.client.open_tab("/")
    tab.type("Session", "Evening")
    hall.cancel(hall.evening)
    wait(20s)
    expect tab.texts(css(".match h2")) == ["bo #3"]
  })
}

test "whatever becomes of a filter's choice, the list is the one that the filters show"
    with test_tabs {
  play(() => {
    hall = open_hall()
    (ann, bo) = (hall.attendee("ann", [100]), hall.attendee("bo", [100]))
    jeep = UnitDetails { name: "Jeep", system_id: hall.bolt_action, points: 90 }
    for player in [ann, bo] { player.client.send(Server.units.add(jeep)) }

    // The address may be on the screen already, or be one that Back or a bookmark returns to.
    address = "/?system={hall.saga}&session={hall.morning}"
    tab = ann.client.open_tab(if each(true, false) { address[..] } else { "/units" })
    change = each(0..5)
    match change {
      0 => {}
      1 => hall.cancel(hall.morning)
      2 => ann.client.send(Server.units.remove(Seen.of(ann.unit(100))))
      3 => ann.client.send(Server.schedule.set_free(hall.morning, false))
      else => bo.client.send(bo.acceptance(ann.client.send(hall.challenge(ann, bo, hall.morning))))
    }

    if tab.address() != address { tab.visit(address) }
    wait(20s)
    shown = Search { system_id: tab.value("Game system"), session_id: tab.value("Session") }
    expect shown.system_id.is_empty() == (change == 2)
    expect shown.session_id.is_empty() == (change == 1)
    expect tab.texts(css(".match hgroup p"))
      == ann.client.send(Server.opponents.find(shown, 10)).matches.map(it => it.system.details.name)
  })
}

test "two players who are never free together aren't matched" {
  play(() => {
    hall = open_hall()
    (ann, bo) = (hall.attendee("ann", [100]), hall.attendee("bo", [100]))
    ann.client.send(Server.schedule.set_free(hall.morning, false))
    bo.client.send(Server.schedule.set_free(hall.evening, false))
    expect ann.client.send(Server.opponents.find(Search {}, 10)).total == 0
  })
}

test "a battle shows who fields what, and what's left out" with test_tabs {
  play(() => {
    hall = open_hall()
    _ = hall.attendee("bo", [200, 193])
    tab = hall.attendee("ann", [100, 300, 50]).client.open_tab("/")
    tab.click("Battle player 2, bo, at Saga")
    expect tab.texts(css(".ours strong")) == ["400 pts", "ann 100", "ann 300"]
    expect tab.texts(css(".theirs strong")) == ["393 pts", "bo 200", "bo 193"]
    expect tab.texts(css(".theirs small")) == ["200 pts · 1 figure", "193 pts · 1 figure"]
    expect tab.count(css(".figures i")) == 4
    expect tab.is_visible("7 pts apart") and tab.is_visible("10 pts allowed")
    expect tab.texts(css(".reserves p"))
      == ["You leave out ann 50 (50 pts).", "bo #2 leaves out nothing."]
  })
}

test "a newcomer is shown what's left to do" with test_tabs {
  play(() => {
    tab = open_hall().attendee("ann", []).client.open_tab("/")
    expect tab.count(css("main .badge")) == 1 and tab.has_text(css("ol li:nth-child(2)"), "Done")
  })
}

test "the list catches up with a newcomer, and a battle lists earlier challenges" with test_tabs {
  play(() => {
    hall = open_hall()
    (ann, cy) = (hall.attendee("ann", [100]), hall.attendee("cy", [95]))
    tab = ann.client.open_tab("/")
    bo = hall.attendee("bo", [100])
    for rival in [bo, cy] {
      _ = rival.client.send(hall.challenge(rival, ann, hall.morning))
    }

    expect becomes_true(20s, () => tab.texts(css(".match h2")) == ["bo #4", "cy #3"])
    expect tab.texts(css("nav .count")) == ["2"]
    wait(1s)
    tab.click("Battle player 4, bo, at Saga")
    expect tab.texts(css(".list a")) == ["Saga with bo #4"]
  })
}

test "a session that's over matches nobody" {
  play(() => {
    hall = open_hall()
    (ann, bo) = (hall.attendee("ann", [100]), hall.attendee("bo", [100]))
    wait(3h)
    expect ann.client.send(Server.opponents.offer(hall.saga, bo.id)).sessions.map(it => it.id)
      == [hall.evening]
    wait(9h)
    expect ann.client.send(Server.opponents.find(Search {}, 10)).total == 0
  })
}

test "a battle's size counts both sides" {
  play(() => {
    hall = open_hall()
    ann = hall.attendee("ann", [100, 118])
    _ = hall.attendee("bo", [109])
    _ = hall.attendee("cy", [107])
    for (player, points) in [(copy ann, 90), (hall.attendee("di", []), 110)] {
      player.client.send(Server.units.add(UnitDetails {
        name: "Jeep",
        system_id: hall.bolt_action,
        points,
      }))
    }

    // These come to 227, 207 and 200 points, though Di's own side is the largest.
    expect ann.client.send(Server.opponents.find(Search {}, 10)).matches.map(it => it.opponent.name)
      == ["bo", "cy", "di"]
  })
}

test "a tray has a base for each figure, up to thirty" with test_tabs {
  play(() => {
    hall = open_hall()
    (ann, bo) = (hall.attendee("ann", []), hall.attendee("bo", [100]))
    for figures in [7, 45] {
      ann.client.send(Server.units.add(UnitDetails {
        name: "Levy",
        system_id: hall.saga,
        points: 50,
        figures,
      }))
    }

    tab = ann.client.open_tab("/battle/{hall.saga}/{bo.id}")
    expect tab.count(css(".ours .figures i")) == 37 and tab.is_visible("50 pts · 45 figures")
  })
}

test "stray and repeated spaces don't count, in the search or in the name" with test_tabs {
  play(() => {
    (hall, ann, _) = open_warbands()
    for (account, name) in [("cy", "Cy Lee"), ("ed", "Ed  Ørsted")] {
      _ = hall.attendee(account, [300]).client.send(Server.account.rename(Edit.of(account, name)))
    }

    tab = ann.client.open_tab("/")
    for (searches, expected) in [
      ("Cy Lee | Cy|cy  lee|Cy\u{A0}Lee\u{3000}", "Cy Lee #4"),
      ("Ed Ørsted|Ed  Ørsted", "Ed Ørsted #5"),
      (" ", "bo #3, Cy Lee #4, Ed Ørsted #5"),
      ("CyLee", ""),
    ] {
      for search in searches.split('|') {
        tab.type("Opponent's name", search)
        expect tab.texts(css(".match h2")).join(", ") == expected
      }
    }
  })
}
