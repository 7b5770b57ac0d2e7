import calls { Edit }
import test_tabs { BrowserTab, css }
import server/scenarios { becomes_true, kill, start, TestClient }
import ./account { joined, signed_in }
import ./fixtures { open_hall, Player }
import ./main { play }
import ./messages
import ./people { id_of, invited }

with scenarios

fn number_of(client: TestClient) -> Int { client.send(Server.account.my_number()) }

test "everyone sees their own number, which outlasts a new name and a restart" with test_tabs {
  play(() => {
    everyone = [signed_in("admin"), joined("ann"), invited("bo").0]
    expect everyone.map(number_of) == [1, 2, 3]
    _ = everyone[2].send(Server.account.rename(Edit.of("bo", "ann")))
    kill()
    start([])
    expect everyone.map(number_of) == [1, 2, 3]
    expect everyone[2].open_tab("/account").texts(css(".player-number")) == ["#3"]
  })
}

test "a withdrawn invitation's number goes to nobody else, and a repeated one keeps its own" {
  play(() => {
    admin = signed_in("admin")
    admin.send(Server.people.invite("di", "di@example.com", :attendee))
    admin.send(Server.people.withdraw(id_of(admin, "di")))
    if each(true, false) {
      kill()
      start([])
    }

    expect number_of(joined("ed")) == 3
    admin.send(Server.people.invite("Fay", "fay@example.com", :attendee))
    expect number_of(joined("gus")) == 5
    expect number_of(invited("fay").0) == 4
  })
}

// ## Players who have the same name

test "a challenge from someone who takes Ann's name doesn't look like hers" with test_tabs {
  play(() => {
    hall = open_hall()
    (ann, bo, cy) =
      (hall.attendee("ann", [100]), hall.attendee("bo", [100]), hall.attendee("cy", [100]))
    _ = ann.client.send(Server.account.rename(Edit.of("ann", "Ann Lee")))
    for sender in [copy ann, copy cy] {
      _ = sender.client.send(hall.challenge(sender, bo, hall.morning))
    }

    _ = cy.client.send(Server.account.rename(Edit.of("cy", "Ann Lee")))
    if each(true, false) {
      kill()
      start([])
    }

    shown = bo.client.open_tab("/challenges").texts(css(".list a"))
    expect shown == ["Saga with Ann Lee #2", "Saga with Ann Lee #4"]
    expect (own_number(ann), own_number(cy)) == ("#2", "#4")
  })
}

// The number on their own account page, as in "#2".
fn own_number(player: Player) -> Text {
  tab = player.client.open_tab("/account")
  shown = tab.texts(css(".player-number"))
  tab.close()
  expect shown.size == 1
  copy shown[0]
}

// This place on the screen shows the name with that number, and sets apart no other number.
fn expect_named(tab: BrowserTab, place: Str, name: Str, number: Str) {
  expect tab.has_text(css(place), "{name} {number}")
  expect tab.texts(css("{place} .player-number")) == [number]
}

test "wherever a player is shown, so is their own number, whatever they call themselves"
    with test_tabs {
  set_time_limit(5m)
  play(() => {
    hall = open_hall()
    (ann, bo, cy) =
      (hall.attendee("ann", [100]), hall.attendee("bo", [100]), hall.attendee("cy", []))
    (hers, his, cys) = (own_number(ann), own_number(bo), own_number(cy))
    expect Set.of([hers, his, cys]).size == 3

    // Ann tries to pass as Cy, as Bo himself, or as the writer of Bo's own messages.
    name = each(Text("cy"), "cy {cys}", "bo", "You")
    _ = ann.client.send(Server.account.rename(Edit.of("ann", name)))
    expect own_number(ann) == hers
    id = ann.client.send(hall.challenge(ann, bo, hall.morning))
    ann.client.send(Server.messages.send(id, "Table 4"))
    bo.client.send(bo.acceptance(id))

    (battle, challenge) = ("/battle/{hall.saga}/{ann.id}", "/challenges/{id}")
    tab = bo.client.open_tab("/units")
    for (address, place) in [
      ("/", ".match h2"),
      (battle[..], "h1"),
      (battle[..], ".theirs h2"),
      (battle[..], ".reserves"),
      (battle[..], ".list a"),
      (challenge[..], "h1"),
      (challenge[..], ".theirs h2"),
      (challenge[..], ".card hgroup"),
      (challenge[..], ".message strong"),
      ("/challenges", ".list a"),
      ("/schedule", ".entry a"),
    ] {
      tab.visit(address)
      expect_named(tab, place, name, hers)
    }

    desk = hall.admin.open_tab("/organize/games")
    expect_named(desk, "tbody tr > :nth-child(3)", name, hers)
    expect_named(desk, "tbody tr > :nth-child(4)", "bo", his)
    desk.visit("/organize/people")
    desk.type(css("input[type=search]"), "ann@example.com")
    expect becomes_true(2s, () => desk.count(css("tbody tr")) == 1)
    expect_named(desk, "tbody tr", name, hers)
  })
}
