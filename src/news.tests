import random
import test_tabs { BrowserTab, css }
import server/scenarios { becomes_true, wait }
import ./fixtures { Hall, open_duel, open_warbands, Player, session }
import ./main { play }
import ./messages
import ./answering

with scenarios

test "a challenge is counted until it's answered, and its answer until it's read" with test_tabs {
  play(() => {
    (_, ann, bo, id) = open_duel()
    (hers, his) = (ann.client.open_tab("/challenges"), bo.client.open_tab("/challenges/{id}"))
    expect hers.count(css("nav .count")) == 0 and his.texts(css("nav .count")) == ["1"]
    his.click("Accept")
    expect his.count(css("nav .count")) == 0
    expect becomes_true(
      15s,
      () => hers.texts(css("nav .count")) == ["1"] and hers.is_visible("New"),
    )
    hers.visit("/challenges/{id}")
    expect becomes_true(15s, () => hers.count(css("nav .count")) == 0)
  })
}

test "a player is told of a message, a moved session, a lapse and a game that's called off" {
  play(() => {
    (hall, ann, bo, id) = open_duel()
    bo.client.send(bo.acceptance(id))
    ann.look_at(id)
    expect not ann.sees(id).is_unread
    match each(0..4) {
      0 => bo.client.send(Server.messages.send(id, "Table 3"))
      1 => hall.edit_session(hall.morning, session("Morning", 1, 11, 13))
      2 => bo.reprice(295, 296)
      else => bo.client.send(Server.answering.call_off(id))
    }

    expect ann.sees(id).is_unread
  })
}

test "moving another session is no news" {
  play(() => {
    (hall, ann, _, id) = open_duel()
    hall.edit_session(hall.evening, session("Evening", 1, 19, 22))
    expect not ann.sees(id).is_unread
  })
}

test "a game that's called off stays new, though an earlier read arrives after it" with test_tabs {
  play(() => {
    (_, ann, bo, id) = open_duel()
    bo.client.send(bo.acceptance(id))
    tab = ann.client.open_tab("/challenges")
    tab.set_network(:late_request(5s), only: "mark_read")
    tab.click("Saga with bo #3")
    expect tab.is_visible("bo accepted. The game is on.")
    tab.close()
    bo.client.send(Server.answering.call_off(id))
    wait(20s)
    expect ann.client.open_tab("/").texts(css("nav .count")) == ["1"]
  })
}

test "a read that's held up clears just the news that the player was shown" with test_tabs {
  set_time_limit(5m)
  play(() => {
    (hall, ann, bo, id) = open_duel()
    bo.client.send(Server.messages.send(id, "I'm thinking about it."))
    tab = ann.client.open_tab("/challenges")
    tab.set_network(:late_request(5s), only: "mark_read")
    tab.click("Saga with bo #3")
    is_closed = each(true, false)
    if is_closed { tab.close() } else { tab.hide() }

    change = each(0..7)
    match change {
      0 => {}
      1 => bo.client.send(Server.messages.send(id, "Table 3"))
      2 => hall.edit_session(hall.morning, session("Morning", 1, 11, 13))
      3 => hall.cancel(hall.morning)
      4 => bo.reprice(295, 296)
      5 => bo.client.send(bo.acceptance(id))
      else => bo.client.send(Server.answering.decline(id))
    }

    wait(40s)
    expect ann.sees(id).is_unread == (change != 0)
    if is_closed { _ = ann.client.open_tab("/challenges/{id}") } else { tab.show() }
    expect becomes_true(15s, () => not ann.sees(id).is_unread)
  })
}

// ## Messages that are off the screen

// Whether all of it is inside a window of this height, and clear of the menu.
fn is_in_sight(tab: BrowserTab, target: Str, height: Int = 740) -> Bool {
  menu = tab.bounding_box(css(".shell > header nav"))
  tab.count(target) > 0
    and tab.bounding_boxes(target)
      .any(box => box.y >= 0.0 and box.y + box.height <= F64(height) and not box.overlaps(menu))
}

fn message(text: Str) -> Text { css(".message p", text: text) }

// Bo has accepted Ann's challenge. This returns the hall, Ann, Bo and the game's id.
fn open_game() -> (Hall, Player, Player, Text) {
  (hall, ann, bo) = open_warbands()
  id = ann.client.send(hall.challenge(ann, bo, hall.morning))
  bo.client.send(bo.acceptance(id))
  bo.look_at(id)
  (hall, ann, bo, id)
}

fn open_on_phone(player: Player) -> BrowserTab {
  tab = player.client.open_tab("/challenges")
  tab.resize(390, 740)
  tab.click(css("main li a"))
  tab
}

test "on a phone, a notice takes a player to a message that's below the units" with test_tabs {
  set_time_limit(2m)
  play(() => {
    (_, ann, bo, id) = open_game()
    ann.client.send(Server.messages.send(id, "I am running an hour late"))
    tab = open_on_phone(bo)
    for text in ["I am running an hour late", "Table 4"] {
      if text == "Table 4" { ann.client.send(Server.messages.send(id, text)) }
      wait(20s)
      expect is_in_sight(tab, css(".toast", showing: text)) and not is_in_sight(tab, message(text))
      tab.click("Read")
      expect becomes_true(
        2s,
        () => is_in_sight(tab, message(text)) and tab.count(css(".toast")) == 0,
      )
      expect not bo.sees(id).is_unread
      tab.scroll_by(message(text), 0.0, -5000.0)
    }
  })
}

test "a notice counts and quotes the opponent's messages, and stays dismissed" with test_tabs {
  set_time_limit(2m)
  play(() => {
    (hall, ann, bo) = open_warbands()
    id = ann.client.send(hall.challenge(ann, bo, hall.morning))
    for text in [Text("Hello"), "a" + "é".repeat(60)] {
      ann.client.send(Server.messages.send(id, text))
    }

    bo.client.send(Server.messages.send(id, "Yes"))
    tab = open_on_phone(bo)
    quote = "a" + "é".repeat(49) + "…"
    expect becomes_true(2s, () => tab.is_visible("ann has written 2 messages. The newest: {quote}"))
    tab.click("Dismiss")
    wait(20s)
    expect tab.count(css(".toast")) == 0 and not bo.sees(id).is_unread

    ann.client.send(Server.messages.send(id, "Table 4"))
    expect becomes_true(
      15s,
      () => tab.is_visible("ann has written 3 messages. The newest: Table 4"),
    )
  })
}

test "there's no notice without a message from the other player" with test_tabs {
  set_time_limit(2m)
  play(() => {
    (_, ann, bo, id) = open_game()
    if each(true, false) { bo.client.send(Server.messages.send(id, "Table 4")) }
    ann.client.send(Server.answering.call_off(id))
    tab = open_on_phone(bo)
    expect becomes_true(2s, () => not bo.sees(id).is_unread) and tab.count(css(".toast")) == 0
  })
}

// Either player writes at any length, while Bo's page is at any size and position, or is hidden.
test "a message is only read once it's in sight, or a notice of it is" with test_tabs {
  set_time_limit(5m)
  play(() => {
    (_, ann, bo, id) = open_game()
    var dice = random.new(each(0..5))
    tab = bo.client.open_tab("/challenges/{id}")
    for round in 0..8 {
      (width, height) = [(390, 740), (320, 480), (740, 360), (1280, 1600)][dice.below(4)]
      tab.resize(width, height)
      tab.scroll_by(css("h1"), 0.0, F64(dice.below(3) * dice.below(900)))
      absence = dice.below(3)
      if absence == 1 { tab.hide() } else if absence == 2 { tab.visit("/challenges") }

      label = "Message {round}."
      ann.client.send(Server.messages.send(id, label + " Blah".repeat(dice.below(2) * 95)))
      for _ in 0..dice.below(3) { bo.client.send(Server.messages.send(id, "Yes. ".repeat(99))) }
      if absence > 0 {
        wait(5s)
        expect bo.sees(id).is_unread
        if absence == 1 { tab.show() } else { tab.click(css("main li a")) }
      }

      expect becomes_true(15s, () => not bo.sees(id).is_unread)
      expect is_in_sight(tab, css(".message p, .toast", showing: label), height: height)
    }
  })
}
