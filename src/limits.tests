// Points limits, both a player's own and the organizers'.
import server/scenarios
import ../share/points_limit { PointsLimit }
import ./answering
import ./fixtures { in_words, open_warbands, Player }
import ./main { play }
import ./opponents { Search }
import ./challenging

with scenarios

// Each opponent in this player's list, with the two totals.
fn listed(player: Player, limit: PointsLimit?) -> List<(Text, Int, Int)> {
  player.client.send(Server.opponents.find(Search {}, 10, limit)).matches
    .map(it => (it.opponent.name, it.ours.sum(), it.theirs.sum()))
}

// ## A player's limit

test "a player's limit shapes their own battles, and nobody else's" {
  play(() => {
    (hall, ann, bo) = open_warbands()
    expect hall.offered(ann, bo, 560) == "Guard, Riders (550) v Hirdmen, Thralls (560)"
    expect hall.offered(ann, bo, 559) == "Guard, Riders (550) v Bondi, Thralls, Jarl (545)"
    expect hall.offered(ann, bo, 100) == "Levy (100) v Jarl (90)"
    expect hall.offered(ann, bo, 99) == "no battle"
    expect listed(ann, 559) == [("bo", 550, 545)] and listed(ann, 99) == []
    expect listed(ann, 1_000_000) == [("bo", 850, 855)]

    _ = ann.client.send(hall.challenge(ann, bo, hall.morning, 100))
    expect listed(bo, none) == [("ann", 855, 850)] and listed(ann, none) == [("bo", 850, 855)]
  })
}

test "marked units have to fit the limit" {
  play(() => {
    (hall, ann, bo) = open_warbands()
    for name in ["Guard", "Warlord"] { ann.mark(name) }
    expect hall.offered(ann, bo, 500) == "Guard, Warlord (450) v Bondi, Thralls (455)"
    expect hall.offered(ann, bo, each(450, 449)) == "no battle"
  })
}

test "the server refuses a limit that isn't a whole number from 1 to 1,000,000" {
  play(() => {
    (hall, ann, bo) = open_warbands()
    pairing = `"system_id":"` + hall.saga + `","opponent_id":"` + bo.id + `"`
    sending = hall.challenge(ann, bo, hall.morning, 999_999)
    for limit in ["0", "-5", "2.5", "1000001", "1000000"] {
      replies = [
        ann.client.post(
          "/_calls/opponents/find",
          `{"search":{},"limit":9,"points_limit":` + limit + "}",
        ),
        ann.client.post("/_calls/opponents/offer", "\{{pairing},\"points_limit\":{limit}}"),
        ann.client.post("/_calls/challenging/send", sending.body.replace("999999", limit)),
      ]

      expect replies.all(reply => reply.status() == if limit == "1000000" { 200 } else { 400 })
    }
  })
}

test "a battle can't be sent with a limit that changes its units" {
  play(() => {
    (hall, ann, bo) = open_warbands()
    battle =
      ann.client.send(Server.opponents.offer(hall.saga, bo.id)).battle else panic("there is one")
    seen = hall.proposal(battle, hall.morning)
    expect ann.refusal(Server.challenging.send(hall.saga, bo.id, seen, hall.morning, 854))
      .starts_with("This battle has changed")
    id = ann.client.send(Server.challenging.send(hall.saga, bo.id, seen, hall.morning, 855))
    expect ann.sees(id).points_limit == 855 and bo.sees(id).points_limit == 855
  })
}

test "challenges with different limits count together" {
  play(() => {
    (hall, ann, bo) = open_warbands()
    for limit in 500..520 {
      id = ann.client.send(hall.challenge(ann, bo, hall.morning, limit))
      expect ann.refusal(hall.challenge(ann, bo, hall.morning, 700))
        == "You and bo already have a challenge waiting for Morning."
      ann.client.send(Server.answering.withdraw(id))
    }

    expect ann.refusal(hall.challenge(ann, bo, hall.morning, 700))
      .contains("already sent bo 20 challenges")
  })
}
