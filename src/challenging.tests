import server/scenarios { kill, start, wait }
import ./fixtures { open_hall }
import ./inbox
import ./main { play }
import ./schedule

with scenarios

test "both players see a challenge from their own side, and nobody else sees it" {
  play(() => {
    hall = open_hall()
    (ann, bo) = (hall.attendee("ann", [100, 300]), hall.attendee("bo", [295]))
    id = ann.client.send(hall.challenge(ann, bo, hall.morning))
    (sent, received) = (ann.sees(id), bo.sees(id))
    expect sent.stage is :sent and sent.opponent == "bo" and sent.battle.ours == [ann.unit(300)]
    expect received.stage is :to_answer and received.battle.ours == [bo.unit(295)]

    for other in [hall.attendee("cy", []).client, copy hall.admin] {
      expect other.send(Server.inbox.list()).is_empty()
      expect other.send(Server.inbox.one(id)) fails e and e.kind is :not_found
    }
  })
}

test "a battle that's forged or out of date can't be sent" {
  play(() => {
    hall = open_hall()
    (ann, bo) = (hall.attendee("ann", [100, 300]), hall.attendee("bo", [295]))
    lopsided = Battle { ours: [ann.unit(100), ann.unit(300)], theirs: [bo.unit(295)] }
    forged = Server.challenging.send(hall.saga, bo.id, Seen.of(lopsided), hall.morning)
    expect ann.refusal(forged).starts_with("This battle has changed")

    stale = hall.challenge(ann, bo, hall.morning)
    bo.reprice(295, 296)
    expect ann.refusal(stale).starts_with("This battle has changed")
    bo.reprice(296, 900)
    expect ann.refusal(stale) == "Your units and theirs no longer make a fair battle."
  })
}

test "a challenge needs two players who are free in a session that isn't over" {
  play(() => {
    hall = open_hall()
    (ann, bo) = (hall.attendee("ann", [100]), hall.attendee("bo", [100]))
    mirror = Seen.of(Battle { ours: [ann.unit(100)], theirs: [ann.unit(100)] })
    expect ann.refusal(Server.challenging.send(hall.saga, ann.id, mirror, hall.evening))
      == "You can't challenge yourself."

    evening = hall.challenge(ann, bo, hall.evening)
    bo.client.send(Server.schedule.set_free(hall.evening, false))
    expect ann.refusal(evening) == "bo is no longer free in Evening."
    ann.client.send(Server.schedule.set_free(hall.evening, false))
    expect ann.refusal(evening) == "You're no longer free in Evening."
    wait(3h)
    expect ann.refusal(hall.challenge(ann, bo, hall.morning)) == "Morning is over."
  })
}

test "two players have at most one challenge waiting in each session" {
  play(() => {
    hall = open_hall()
    (ann, bo) = (hall.attendee("ann", [100]), hall.attendee("bo", [100]))
    _ = ann.client.send(hall.challenge(ann, bo, hall.morning))
    expect bo.refusal(hall.challenge(bo, ann, hall.morning))
      == "You and ann already have a challenge waiting for Morning."
    _ = bo.client.send(hall.challenge(bo, ann, hall.evening))
  })
}

test "a challenge is saved once, even if it's sent again after the server is killed" {
  play(() => {
    hall = open_hall()
    (ann, bo) = (hall.attendee("ann", [100]), hall.attendee("bo", [100]))
    (retrying, call) =
      (ann.client.with_header("idempotency-key", "k1"), hall.challenge(ann, bo, hall.morning))
    id = retrying.send(call)
    kill()
    start([])
    expect retrying.send(call) == id and bo.client.send(Server.inbox.list()).size == 1
  })
}
