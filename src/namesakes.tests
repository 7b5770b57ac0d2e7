import calls { Edit }
import test_tabs { css }
import server/scenarios
import ./account
import ./fixtures { open_hall }
import ./main { play }

with scenarios

test "a challenge from someone who takes Ann's name doesn't look like hers" with test_tabs {
  play(() => {
    hall = open_hall()
    (ann, bo, cy) =
      (hall.attendee("ann", [100]), hall.attendee("bo", [100]), hall.attendee("cy", [100]))
    _ = ann.client.send(Server.account.rename(Edit.of("ann", "Ann Lee")))
    for sender in [copy ann, copy cy] {
      _ = sender.client.send(hall.challenge(sender, bo, hall.morning))
    }

    _ = cy.client.send(Server.account.rename(Edit.of("cy", "Ann Lee")))
    shown = bo.client.open_tab("/challenges").texts(css(".list a"))
    expect shown.size == 2 and shown[0] != shown[1]
  })
}
