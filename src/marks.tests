// Units that must play.
import calls { Edit, Seen }
import test_tabs { css }
import server/scenarios { kill, start, wait }
import ../share/army { UnitDetails }
import ./fixtures { in_words, open_warbands, Player }
import ./inbox
import ./main { play }
import ./staging { press_around }
import ./units

with scenarios

// The names of the units that this player has marked.
fn marked(player: Player) -> List<Text> {
  ids = player.client.send(Server.units.marked())
  player.client.send(Server.units.mine()).filter(it => ids.has(it.id)).map(it => it.details.name)
}

test "an attendee marks and unmarks their units, which start unmarked" with test_tabs {
  play(() => {
    (_, ann, _) = open_warbands()
    tab = ann.client.open_tab("/units")
    expect tab.count(css(".must-play")) == 5 and marked(ann) == []
    tab.set_network(each(:ok, :lost_reply(1)))
    tab.click("Must play: Warlord")
    tab.click("Must play: Guard")
    wait(45s)
    expect marked(ann) == ["Guard", "Warlord"]

    tab.reload()
    expect tab.is_checked("Must play: Warlord") and not tab.is_checked("Must play: Levy")
    tab.click("Must play: Guard")
    expect marked(ann) == ["Warlord"] and not tab.is_checked("Must play: Guard")
  })
}

test "a mark outlasts a restart and any edit, and goes with its unit" {
  play(() => {
    (hall, ann, bo) = open_warbands()
    ann.mark("Warlord")
    bo.mark("Jarl")
    kill()
    start([])
    unit = ann.named("Warlord")
    edited = UnitDetails {
      ..unit.details,
      name: "King",
      system_id: each(copy hall.saga, copy hall.bolt_action),
    }

    _ = ann.client.send(Server.units.update(unit.id, Edit.of(unit.details, edited)))
    expect (marked(ann), marked(bo)) == (["King"], ["Jarl"])

    ann.client.send(Server.units.remove(Seen.of(ann.named("King"))))
    ann.client.send(Server.units.add(edited))
    expect ann.client.send(Server.units.marked()) == []
    expect ann.refusal(Server.units.set_must_play(unit.id, true))
      == "That unit is no longer on your list."
  })
}

test "nobody can mark or unmark someone else's unit, not even an admin" {
  play(() => {
    (hall, ann, bo) = open_warbands()
    ann.mark("Warlord")
    for other in [copy bo.client, copy hall.admin] {
      for (name, must_play) in [("Warlord", false), ("Guard", true)] {
        expect other.send(Server.units.set_must_play(ann.named(name).id, must_play)) fails e
          and e.kind is :not_found
      }
    }

    expect marked(ann) == ["Warlord"]
  })
}

// ## The battle

test "a battle has the units that either player has marked, and shows which" with test_tabs {
  play(() => {
    (hall, ann, bo) = open_warbands()
    expect hall.offered(ann, bo)
      == "Guard, Riders, Archers, Levy (850) v Hirdmen, Bondi, Thralls (855)"
    ann.mark("Warlord")
    expect hall.offered(ann, bo) == "Guard, Riders, Warlord (700) v Hirdmen, Bondi (695)"
    bo.mark("Jarl")
    expect hall.offered(ann, bo) == "Guard, Archers, Warlord (650) v Hirdmen, Thralls, Jarl (650)"
    expect hall.offered(bo, ann) == "Hirdmen, Thralls, Jarl (650) v Guard, Archers, Warlord (650)"

    tab = ann.client.open_tab("/")
    expect tab.texts(css(".balance strong")) == ["650 pts", "650 pts"]
    tab.click("Battle player 3, bo, at Saga")
    expect tab.texts(css(".tray strong, .tray .badge"))
      == ["Guard", "Archers", "Warlord", "Must play", "Hirdmen", "Thralls", "Jarl", "Must play"]
  })
}

test "a mark only counts in its unit's game system" {
  play(() => {
    (hall, ann, bo) = open_warbands()
    ann.mark("Warlord")
    unit = ann.named("Warlord")
    moved = UnitDetails { ..unit.details, system_id: hall.bolt_action }
    _ = ann.client.send(Server.units.update(unit.id, Edit.of(unit.details, moved)))
    expect hall.offered(ann, bo)
      == "Guard, Riders, Archers, Levy (850) v Hirdmen, Bondi, Thralls (855)"
  })
}

test "where marks leave no battle, its page names them" with test_tabs {
  play(() => {
    (hall, ann, bo) = open_warbands()
    for name in ["Guard", "Riders", "Archers"] { ann.mark(name) }
    for name in ["Hirdmen", "Bondi", "Thralls", "Jarl"] { bo.mark(name) }
    expect ann.client.open_tab("/battle/{hall.saga}/{bo.id}").texts(css(".empty")) == [
      "Your units and theirs can't get within 10 pts of each other. Your Guard, Riders, and Archers must play. Their Hirdmen, Bondi, Thralls, and Jarl must play.",
    ]
  })
}

test "a new mark stops a battle from being sent only if it changes the units" with test_tabs {
  play(() => {
    (hall, ann, bo) = open_warbands()
    tab = ann.client.open_tab("/battle/{hall.saga}/{bo.id}?session={hall.morning}")
    name = each("Jarl", "Hirdmen")
    press_around(tab, "Send challenge", () => bo.mark(name))
    sent = ann.client.send(Server.inbox.list()).map(it => in_words(it.battle))
    if name == "Jarl" {
      expect sent == [] and tab.has_text(css("#notices"), "changed")
      expect tab.texts(css(".tabletop .force strong"))
        == ["650 pts", "Guard", "Riders", "Levy", "650 pts", "Hirdmen", "Thralls", "Jarl"]
    } else {
      expect sent == ["Guard, Riders, Archers, Levy (850) v Hirdmen, Bondi, Thralls (855)"]
    }
  })
}

// ## Challenges that have already been sent

test "marking lapses nothing and makes no news, and you're told what's left out" with test_tabs {
  play(() => {
    (hall, ann, bo) = open_warbands()
    id = ann.client.send(hall.challenge(ann, bo, hall.morning))
    bo.look_at(id)
    before = bo.sees(id)
    for name in ["Warlord", "Guard"] { ann.mark(name) }
    expect bo.sees(id) == before and not before.is_unread
    expect ann.sees(id).stage is :sent
    expect in_words(ann.sees(id).battle)
      == "Guard, Riders, Archers, Levy (850) v Hirdmen, Bondi, Thralls (855)"

    tab = ann.client.open_tab("/challenges/{id}")
    warning = "This battle leaves out Warlord, which you've marked “Must play”."
    expect tab.is_visible(warning)
    bo.client.send(bo.acceptance(id))
    wait(5s)
    expect tab.is_visible("bo accepted. The game is on.") and tab.is_visible(warning)

    for name in ["Warlord", "Guard"] { ann.mark(name, false) }
    wait(5s)
    expect ann.sees(id).stage is :accepted and tab.count(css(".alert")) == 0

    ann.mark("Warlord")
    wait(3h)
    expect ann.sees(id).stage is :played and ann.sees(id).left_out == []
  })
}
