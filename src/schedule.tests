import test_tabs { css }
import server/scenarios { wait }
import ./fixtures { open_hall, session }
import ./main { play }

with scenarios

test "an attendee ticks the sessions that they're free in, day by day" with test_tabs {
  play(() => {
    hall = open_hall()
    _ = hall.admin.send(Server.sessions.add(session("Finals", 2, 9, 12)))
    tab = hall.attendee("ann", []).client.open_tab("/schedule")
    expect tab.texts(css(".day h2, .day h3"))
      == ["Monday, Mar 1", "Morning", "Evening", "Tuesday, Mar 2", "Finals"]

    tab.click("I'm free to play in Morning")
    tab.click("I'm free to play in Finals")
    tab.reload()
    ticks =
      ["Morning", "Evening", "Finals"].map(name => tab.is_checked("I'm free to play in {name}"))
    expect ticks == [false, true, true]
  })
}

test "nobody becomes free in a session that's over or canceled" with test_tabs {
  play(() => {
    hall = open_hall()
    ann = hall.attendee("ann", []).client
    hall.cancel(hall.evening)
    wait(3h)
    tab = ann.open_tab("/schedule")
    expect tab.is_visible("This session is over.") and tab.count(css(".slot input")) == 0
    expect ann.send(Server.schedule.set_free(hall.morning, true)) fails e
      and e.message == "Morning is over."
    expect ann.send(Server.schedule.set_free(hall.evening, true)) fails e
      and e.message == "Evening has been canceled."
  })
}
