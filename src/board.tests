import calls { Seen }
import test_tabs { css }
import server/scenarios { wait }
import ./fixtures { open_duel }
import ./main { play }
import ./units
import ./systems

test "organizers see the accepted games, and how many players have none" with scenarios, test_tabs {
  play(() => {
    (hall, ann, bo, id) = open_duel()
    (cy, _) = (hall.attendee("cy", [100]), hall.attendee("di", []))
    bo.client.send(bo.acceptance(id))
    _ = cy.client.send(hall.challenge(cy, ann, hall.evening))

    tab = hall.admin.open_tab("/organize/games")
    expect tab.texts(css(".stats dd"))
      == ["1 game", "1 free with no game", "0 games", "3 free with no game"]
    expect tab.texts(css("tbody tr > *")) == ["Morning", "Saga", "ann #2", "bo #3", "595"]
    expect ann.client.send(Server.board.overview()) fails e and e.kind is :forbidden
  })
}

test "a game that was played stays as it was, whatever changes later" with scenarios {
  play(() => {
    (hall, ann, bo, id) = open_duel()
    bo.client.send(bo.acceptance(id))
    wait(3h)
    hall.set_saga_gap(0)
    ann.client.send(Server.units.remove(Seen.of(ann.unit(100))))
    ann.client.send(Server.units.remove(Seen.of(ann.unit(300))))
    bo.client.send(Server.units.remove(Seen.of(bo.unit(295))))
    saga = Seen.of(hall.admin.send(Server.systems.list())[1])
    expect hall.admin.send(Server.systems.remove(saga)) fails e and e.message.contains("in use")
    expect hall.admin.send(Server.board.overview()).games.map(game => game.points) == [595]
    expect ann.sees(id).stage is :played and ann.sees(id).gap == 10
  })
}
