import calls { Edit }
import test_tabs { css }
import server/scenarios { becomes_true, wait }
import ./fixtures { open_duel, session }
import ./main { play }
import ./messages
import ./sessions
import ./answering

with scenarios

test "a challenge is counted until it's answered, and its answer until it's read" with test_tabs {
  play(() => {
    (_, ann, bo, id) = open_duel()
    (hers, his) = (ann.client.open_tab("/challenges"), bo.client.open_tab("/challenges/{id}"))
    expect hers.count(css("nav .count")) == 0 and his.texts(css("nav .count")) == ["1"]
    his.click("Accept")
    expect his.count(css("nav .count")) == 0
    expect becomes_true(
      15s,
      () => hers.texts(css("nav .count")) == ["1"] and hers.is_visible("New"),
    )
    hers.visit("/challenges/{id}")
    expect becomes_true(15s, () => hers.count(css("nav .count")) == 0)
  })
}

test "a player is told of a message, a moved session, a lapse and a game that's called off" {
  play(() => {
    (hall, ann, bo, id) = open_duel()
    bo.client.send(bo.acceptance(id))
    ann.look_at(id)
    expect not ann.sees(id).is_unread
    moved = Edit.of(ann.sees(id).session, session("Morning", 1, 11, 13))
    match each(0..4) {
      0 => bo.client.send(Server.messages.send(id, "Table 3"))
      1 => _ = hall.admin.send(Server.sessions.update(hall.morning, moved))
      2 => bo.reprice(295, 296)
      else => bo.client.send(Server.answering.call_off(id))
    }

    expect ann.sees(id).is_unread
  })
}

test "moving another session is no news" {
  play(() => {
    (hall, ann, _, id) = open_duel()
    moved = Edit.of(session("Evening", 1, 18, 21), session("Evening", 1, 19, 22))
    _ = hall.admin.send(Server.sessions.update(hall.evening, moved))
    expect not ann.sees(id).is_unread
  })
}

test "a game that's called off stays new, though an earlier read arrives after it" with test_tabs {
  play(() => {
    (_, ann, bo, id) = open_duel()
    bo.client.send(bo.acceptance(id))
    tab = ann.client.open_tab("/challenges")
    tab.set_network(:late_request(5s), only: "mark_read")
    tab.click("Saga with bo #3")
    expect tab.is_visible("bo accepted. The game is on.")
    tab.close()
    bo.client.send(Server.answering.call_off(id))
    wait(20s)
    expect ann.client.open_tab("/").texts(css("nav .count")) == ["1"]
  })
}

test "a read that's held up clears just the news that the player was shown" with test_tabs {
  set_time_limit(5m)
  play(() => {
    (hall, ann, bo, id) = open_duel()
    bo.client.send(Server.messages.send(id, "I'm thinking about it."))
    tab = ann.client.open_tab("/challenges")
    tab.set_network(:late_request(5s), only: "mark_read")
    tab.click("Saga with bo #3")
    is_closed = each(true, false)
    if is_closed { tab.close() } else { tab.hide() }

    moved = Edit.of(ann.sees(id).session, session("Morning", 1, 11, 13))
    change = each(0..7)
    match change {
      0 => {}
      1 => bo.client.send(Server.messages.send(id, "Table 3"))
      2 => _ = hall.admin.send(Server.sessions.update(hall.morning, moved))
      3 => hall.cancel(hall.morning)
      4 => bo.reprice(295, 296)
      5 => bo.client.send(bo.acceptance(id))
      else => bo.client.send(Server.answering.decline(id))
    }

    wait(40s)
    expect ann.sees(id).is_unread == (change != 0)
    if is_closed { _ = ann.client.open_tab("/challenges/{id}") } else { tab.show() }
    expect becomes_true(15s, () => not ann.sees(id).is_unread)
  })
}
