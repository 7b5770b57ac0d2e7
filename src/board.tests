import test_tabs { css }
import server/scenarios
import ./fixtures { open_duel }
import ./main { play }

test "organizers see the accepted games, and how many players have none" with scenarios, test_tabs {
  play(() => {
    (hall, ann, bo, id) = open_duel()
    (cy, _) = (hall.attendee("cy", [100]), hall.attendee("di", []))
    bo.client.send(bo.acceptance(id))
    _ = cy.client.send(hall.challenge(cy, ann, hall.evening))

    tab = hall.admin.open_tab("/organize/games")
    expect tab.texts(css(".stats dd"))
      == ["1 game", "1 free with no game", "0 games", "3 free with no game"]
    expect tab.texts(css("tbody tr > *")) == ["Morning", "Saga", "ann", "bo", "595"]
    expect ann.client.send(Server.board.overview()) fails e and e.kind is :forbidden
  })
}
