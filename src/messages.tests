import tasks
import test_tabs { css }
import server/scenarios { becomes_true }
import ./fixtures { open_duel }
import ./main { play }
import ./answering

with scenarios

test "two players arrange where to meet" with test_tabs {
  play(() => {
    (hall, ann, bo, id) = open_duel()
    other_id = ann.client.send(hall.challenge(ann, bo, hall.evening))
    ann.client.send(Server.messages.send(other_id, "This is about the evening."))
    tab = ann.client.open_tab("/challenges/{id}")
    tab.type("Message", "Table 12?")
    tab.click("Send")
    bo.client.send(Server.messages.send(id, "See you there."))
    expect becomes_true(15s, () => tab.texts(css(".message p")) == ["Table 12?", "See you there."])
    expect tab.texts(css(".message strong")) == ["You", "bo #3"] and tab.value("Message") == ""
  })
}

test "nobody else can read or add to them" {
  play(() => {
    (hall, ann, _, id) = open_duel()
    ann.client.send(Server.messages.send(id, "Table 12?"))
    for other in [hall.attendee("cy", []).client, copy hall.admin] {
      expect other.send(Server.messages.list(id)) fails e and e.kind is :not_found
      expect other.send(Server.messages.send(id, "Hello")) fails e and e.kind is :not_found
    }
  })
}

const used_up = "You've used your 50 messages on this challenge."

test "messages stop at the limit, and when the challenge ends" {
  play(() => {
    (_, ann, bo, id) = open_duel()
    pleading = Server.messages.send(id, "Please?")
    for _ in 0..50 { ann.client.send(pleading) }
    expect ann.refusal(pleading) == used_up
    bo.client.send(Server.answering.decline(id))
    expect ann.refusal(pleading) == "This challenge has ended, so it takes no more messages."
  })
}

test "a player who writes all that they can doesn't silence the other" {
  play(() => {
    (hall, ann, bo, id) = open_duel()
    other_id = ann.client.send(hall.challenge(ann, bo, hall.evening))
    for player in [bo, copy ann] {
      for _ in 0..50 { player.client.send(Server.messages.send(id, "Table 4")) }
      expect player.refusal(Server.messages.send(id, "Table 5")) == used_up
      player.client.send(Server.messages.send(other_id, "Table 6"))
    }

    expect ann.client.send(Server.messages.list(id)).size == 100
  })
}

test "of the messages that are sent at once, each player's last one is saved and no more" {
  set_time_limit(2m)
  play(() => {
    (_, ann, bo, id) = open_duel()
    (writers, call) = ([copy ann, bo], Server.messages.send(id, "Table 4"))
    for i in 0..98 { writers[i % 2].client.send(call) }
    simulate(only: [], () => {
      replies = tasks.map_index(4, i => writers[i % 2].client.post_call(call))
      expect replies.count(reply => reply.contains(used_up)) == 2
      said = ann.client.send(Server.messages.list(id))
      expect (said.count(it => it.is_mine), said.size) == (50, 100)
    })
  })
}
