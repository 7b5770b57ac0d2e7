// Units that must play.
import calls { Edit, Seen }
import test_tabs { css }
import server/scenarios { kill, start, wait }
import ../share/army { UnitDetails }
import ./fixtures { open_warbands, Player }
import ./main { play }
import ./units

with scenarios

// The names of the units that this player has marked.
fn marked(player: Player) -> List<Text> {
  ids = player.client.send(Server.units.marked())
  player.client.send(Server.units.mine()).filter(it => ids.has(it.id)).map(it => it.details.name)
}

test "an attendee marks and unmarks their units, which start unmarked" with test_tabs {
  play(() => {
    (_, ann, _) = open_warbands()
    tab = ann.client.open_tab("/units")
    expect tab.count(css(".must-play")) == 5 and marked(ann) == []
    tab.set_network(each(:ok, :lost_reply(1)))
    tab.click("Must play: Warlord")
    tab.click("Must play: Guard")
    wait(45s)
    expect marked(ann) == ["Guard", "Warlord"]

    tab.reload()
    expect tab.is_checked("Must play: Warlord") and not tab.is_checked("Must play: Levy")
    tab.click("Must play: Guard")
    expect marked(ann) == ["Warlord"] and not tab.is_checked("Must play: Guard")
  })
}

test "a mark outlasts a restart and any edit, and goes with its unit" {
  play(() => {
    (hall, ann, bo) = open_warbands()
    ann.mark("Warlord")
    bo.mark("Jarl")
    kill()
    start([])
    unit = ann.named("Warlord")
    edited = UnitDetails {
      ..unit.details,
      name: "King",
      system_id: each(copy hall.saga, copy hall.bolt_action),
    }

    _ = ann.client.send(Server.units.update(unit.id, Edit.of(unit.details, edited)))
    expect (marked(ann), marked(bo)) == (["King"], ["Jarl"])

    ann.client.send(Server.units.remove(Seen.of(ann.named("King"))))
    ann.client.send(Server.units.add(edited))
    expect ann.client.send(Server.units.marked()) == []
    expect ann.refusal(Server.units.set_must_play(unit.id, true))
      == "That unit is no longer on your list."
  })
}

test "nobody can mark or unmark someone else's unit, not even an admin" {
  play(() => {
    (hall, ann, bo) = open_warbands()
    ann.mark("Warlord")
    for other in [copy bo.client, copy hall.admin] {
      for (name, must_play) in [("Warlord", false), ("Guard", true)] {
        expect other.send(Server.units.set_must_play(ann.named(name).id, must_play)) fails e
          and e.kind is :not_found
      }
    }

    expect marked(ann) == ["Warlord"]
  })
}
