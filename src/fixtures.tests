// What the scenes start from. Their clock starts on Monday 2027-03-01, just after 09:00 UTC.
import time
import ../share/timetable { SessionDetails }

// A session on that day in March 2027, from one whole hour to another.
pub fn session(name: Str, day: Int, starts: Int, ends: Int) -> SessionDetails {
  SessionDetails {
    name,
    day: time.Date { year: 2027, month: 3, day },
    starts: time.TimeOfDay { hour: starts, minute: 0, second: 0, ms: 0 },
    ends: time.TimeOfDay { hour: ends, minute: 0, second: 0, ms: 0 },
  }
}
