import test_tabs { css }
import server/scenarios { becomes_true }
import ./fixtures { open_duel }
import ./main { play }
import ./answering

with scenarios

test "two players arrange where to meet" with test_tabs {
  play(() => {
    (hall, ann, bo, id) = open_duel()
    other_id = ann.client.send(hall.challenge(ann, bo, hall.evening))
    ann.client.send(Server.messages.send(other_id, "This is about the evening."))
    tab = ann.client.open_tab("/challenges/{id}")
    tab.type("Message", "Table 12?")
    tab.click("Send")
    bo.client.send(Server.messages.send(id, "See you there."))
    expect becomes_true(15s, () => tab.texts(css(".message p")) == ["Table 12?", "See you there."])
    expect tab.texts(css(".message strong")) == ["You", "bo #3"] and tab.value("Message") == ""
  })
}

test "nobody else can read or add to them" {
  play(() => {
    (hall, ann, _, id) = open_duel()
    ann.client.send(Server.messages.send(id, "Table 12?"))
    for other in [hall.attendee("cy", []).client, copy hall.admin] {
      expect other.send(Server.messages.list(id)) fails e and e.kind is :not_found
      expect other.send(Server.messages.send(id, "Hello")) fails e and e.kind is :not_found
    }
  })
}

test "messages stop at the limit, and when the challenge ends" {
  play(() => {
    (_, ann, bo, id) = open_duel()
    pleading = Server.messages.send(id, "Please?")
    for _ in 0..100 { ann.client.send(pleading) }
    expect ann.refusal(pleading) == "A challenge can have at most 100 messages."
    bo.client.send(Server.answering.decline(id))
    expect ann.refusal(pleading) == "This challenge has ended, so it takes no more messages."
  })
}

test "a player who writes all that they can doesn't silence the other" {
  play(() => {
    (_, ann, bo, id) = open_duel()
    for _ in 0..100 { _ = bo.client.post_call(Server.messages.send(id, "Please?")) }
    ann.client.send(Server.messages.send(id, "Table 4"))
  })
}
