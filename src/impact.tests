import test_tabs { BrowserTab }
import server/scenarios
import ./fixtures { Hall, open_hall, Player }
import ./inbox { Stage }
import ./main { play }

with scenarios

// A challenge, with its two players.
data Pairing { id: Text, sender: Player, receiver: Player }

// Two new players with one unit each, and a challenge between them for the morning.
fn pair(hall: Hall, ours: Int, theirs: Int) -> Pairing {
  (sender, receiver) = (hall.attendee("s{ours}", [ours]), hall.attendee("r{theirs}", [theirs]))
  Pairing {
    id: sender.client.send(hall.challenge(sender, receiver, hall.morning)),
    sender,
    receiver,
  }
}

fn Pairing.accept(self) { @receiver.client.send(@receiver.acceptance(@id)) }

fn stages(pairings: [Pairing]) -> List<Stage> { pairings.map(it => it.sender.sees(it.id).stage) }

// ## A new gap

// Saga's gap is 50. There are games of 500 against 470 and of 300 against 295, and then a waiting
// challenge of 400 against 380.
fn open_saga() -> (Hall, List<Pairing>) {
  hall = open_hall()
  hall.set_saga_gap(50)
  pairings: List<Pairing> = [pair(hall, 500, 470), pair(hall, 300, 295), pair(hall, 400, 380)]
  for game in pairings[..2] { game.accept() }
  (hall, pairings)
}

// Types a new name and this gap into Saga's form, and presses Save.
fn type_gap(hall: Hall, gap: Str) -> BrowserTab {
  tab = hall.admin.open_tab("/organize/systems")
  tab.click("Edit Saga")
  tab.type("Name", "Saga II")
  tab.type("Allowed point gap", gap)
  tab.click("Save")
  tab
}

test "a mistyped gap ends nothing before the organizer has been asked" with test_tabs {
  play(() => {
    (hall, pairings) = open_saga()
    _ = type_gap(hall, "5")
    expect stages(pairings) == [:accepted, :accepted, :sent]
  })
}
