// These need a layout, so they run in Chromium.
import calls { Edit }
import test_tabs { css }
import server/scenarios
import ../share/army { UnitDetails }
import ../share/game_system { SystemDetails }
import ./account
import ./convention { ConventionDetails }
import ./fixtures { open_duel, open_hall, session }
import ./main { play }
import ./messages
import ./systems
import ./units

test "every screen fits a phone, with the longest names that are allowed"
    with scenarios, test_tabs {
  set_time_limit(5m)
  play(() => {
    (hall, long) = (open_hall(), "W".repeat(60))
    saga = SystemDetails { name: "Saga", gap: 10 }
    _ = hall.admin.send(Server.systems.update(hall.saga, Edit.of(saga, SystemDetails {
      ..saga,
      name: long,
      points_limit: 1_000_000,
    })))

    hall.edit_session(hall.morning, session(long, 1, 10, 12))
    saved = hall.admin.send(Server.convention.details())
    _ = hall.admin.send(Server.convention.update(Edit.of(saved, ConventionDetails {
      ..saved,
      name: long,
    })))

    (ann, bo) = (hall.attendee("ann", [100]), hall.attendee("bo", [100]))
    _ = bo.client.send(Server.account.rename(Edit.of("bo", "W".repeat(100))))
    id = bo.client.send(hall.challenge(bo, ann, hall.morning))
    ann.client.send(Server.units.add(UnitDetails { name: long, system_id: hall.saga, points: 5 }))
    ann.mark(long)
    bo.client.send(Server.messages.send(id, "W".repeat(500)))

    battle = "/battle/{hall.saga}/{bo.id}"
    for (client, addresses) in [
      (
        copy ann.client,
        List<Text>() + [
          "/",
          battle,
          "{battle}?points_limit=5",
          "/challenges",
          "/challenges/{id}",
          "/schedule",
          "/units",
        ],
      ),
      (copy hall.admin, ["games", "systems", "sessions", "people"].map(page => "/organize/{page}")),
    ] {
      tab = client.open_tab("/account")
      tab.resize(390, 800)
      too_wide = addresses.filter(address => {
        tab.visit(address)
        tab.overflows_horizontally(css("html, .toast"))
      })

      expect too_wide == []
    }
  })
}

test "the longest name doesn't push its number out of sight in the organizers' lists"
    with scenarios, test_tabs {
  set_time_limit(5m)
  play(() => {
    (hall, ann, bo, id) = open_duel()
    bo.client.send(bo.acceptance(id))
    _ = ann.client.send(Server.account.rename(Edit.of("ann", "W".repeat(100))))
    tab = hall.admin.open_tab("/account")
    tab.resize(900, 800)
    for (page, count) in [("games", 2), ("people", 3)] {
      tab.visit("/organize/{page}")
      card = tab.bounding_box(css(".table-card"))
      expect tab.bounding_boxes(css(".player-number"))
          .count(it => { it.x + it.width <= card.x + card.width })
        == count
    }
  })
}
