import test_tabs { css }
import time
import server/scenarios
import ../share/timetable { SessionDetails }
import ./fixtures { open_hall }
import ./main { play }

// New York's clocks go back from 02:00 to 01:00 on this day, at 06:00 UTC.
fn is_over_at(ends: Str, utc: Str) -> Bool {
  session = SessionDetails {
    name: "Late",
    day: time.Date { year: 2027, month: 11, day: 6 },
    starts: time.TimeOfDay { hour: 22, minute: 0, second: 0, ms: 0 },
    ends: time.TimeOfDay.parse(ends) else panic("that's a time of day"),
  }

  now = time.parse("2027-11-07T{utc}Z") else panic("that's a time")
  session.is_over(clock_in("America/New_York", now))
}

test "a session that has ended doesn't reopen when the clocks go back" {
  expect not is_over_at("01:30", "05:29:59.999")
  expect is_over_at("01:30", each("05:30:00", "05:59:59.999", "06:00:00", "06:29:00", "06:30:00"))
}

test "a session that runs through the repeated hour gets all of it" {
  expect not is_over_at("02:00", each("05:59:59.999", "06:00:00", "06:59:59.999"))
  expect is_over_at("02:00", "07:00:00")
}

test "stray spaces don't hide a time zone from the search" with scenarios, test_tabs {
  play(() => {
    tab = open_hall().admin.open_tab("/organize/convention")
    tab.type("Time zone", each("New York ", " new  york"))
    expect tab.texts(css("[role=option]")) == ["America/New York"]
  })
}
