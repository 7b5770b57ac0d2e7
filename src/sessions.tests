import test_tabs { css }
import server/scenarios { wait }
import ./account { signed_in }
import ./convention { ConventionDetails }
import ./fixtures { open_hall, session }
import ./main { play }

with scenarios

test "an organizer adds, moves and removes sessions, which are listed by time" with test_tabs {
  play(() => {
    tab = signed_in("admin").open_tab("/organize/sessions")
    for (name, starts, ends) in [("Late", "21:00", "01:00"), ("Morning", "09:00", "12:00")] {
      tab.click("Add a session")
      tab.type("Name", name)
      tab.type("Day", "2027-03-06")
      tab.type("Starts", starts)
      tab.type("Ends", ends)
      tab.click("Save")
    }

    expect tab.texts(css("li small"))
      == ["Sat, Mar 6 · 9:00 AM – 12:00 PM", "Sat, Mar 6 · 9:00 PM – 1:00 AM the next day"]

    tab.click("Edit Morning")
    tab.type("Ends", "21:30")
    tab.click("Save")
    expect tab.is_visible("That overlaps Late.")
    tab.type("Ends", "21:00")
    tab.click("Save")
    tab.click("Remove Late")
    tab.click("Remove")
    expect tab.texts(css("li small")) == ["Sat, Mar 6 · 9:00 AM – 9:00 PM"]
  })
}

test "a session can't be empty, past, inside an overnight one, or another's namesake" {
  play(() => {
    admin = signed_in("admin")
    _ = admin.send(Server.sessions.add(session("Late", 6, 22, 3)))
    for (details, reason) in [
      (session("Empty", 5, 9, 9), "A session can't end when it starts."),
      (session("Past", 1, 6, 9), "That time has already passed in UTC."),
      (session("Dawn", 7, 1, 2), "That overlaps Late."),
      (session("late", 8, 22, 23), "Another session has that name. Try adding the day."),
    ] {
      expect admin.send(Server.sessions.add(details)) fails e and e.message == reason
    }
  })
}

test "a new session can take the time and the name of one that was removed" {
  play(() => {
    hall = open_hall()
    hall.cancel(hall.morning)
    id = hall.admin.send(Server.sessions.add(session("Morning", 1, 10, 12)))
    expect hall.admin.send(Server.sessions.list()).map(it => it.id) == [id, hall.evening]
  })
}

test "a session ends by the convention's clock, and can't be changed after that" with test_tabs {
  play(() => {
    admin = signed_in("admin")
    tab = admin.open_tab("/organize/convention")
    tab.type("Time zone", "new york")
    tab.click("America/New York")
    tab.click("Save")
    tab.close()

    // It's just after 04:00 in New York.
    _ = admin.send(Server.sessions.add(session("Early", 1, 3, 6)))
    wait(1h)
    expect not admin.send(Server.sessions.list())[0].is_over
    wait(1h)
    ended = copy admin.send(Server.sessions.list())[0]
    expect ended.is_over
    expect admin.send(Server.sessions.cancel(Seen.of(ended))) fails e
      and e.message == "Early is over."
  })
}

test "an unknown time zone is refused" {
  play(() => {
    admin = signed_in("admin")
    saved = admin.send(Server.convention.details())
    change = Edit.of(saved, ConventionDetails { name: "Con", zone: "Middle/Earth" })
    expect admin.send(Server.convention.update(change)) fails e
      and e.message == "Choose a time zone from the list."
  })
}
