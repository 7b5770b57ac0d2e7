// The convention's name and its time zone.
import calls { Edit }
import tzdata
import server/backend { Staff, User }
import ../share/names { Name }
import ../share/timetable { HallTime }
import ./state { Convention, State }

// `zone` is none while nothing is picked in the form.
pub data ConventionDetails { name: Name, zone: Text? }

pub fn hall_clock(db: State, now: Moment) -> HallTime { clock_in(db.convention.zone, now) }

pub fn clock_in(zone_name: Str, now: Moment) -> HallTime {
  zone = tzdata.load(zone_name) else panic("only a known zone is saved")
  local = zone.to_local(now)
  timetable.hall_time(local.date, local.time)
}

fn details_of(saved: Convention) -> ConventionDetails {
  ConventionDetails { name: saved.name, zone: saved.zone }
}

export query details(_user: User, db: State) -> ConventionDetails { details_of(db.convention) }

export query zones(_: Staff) -> List<Text> { tzdata.names() }

export mutation update(
  _: Staff,
  edit db: State,
  change: Edit<ConventionDetails>,
) -> ConventionDetails {
  typed = change.over(details_of(db.convention))
  zone = typed.zone else ""
  if tzdata.load(zone) is none {
    fail calls.invalid("Choose a time zone from the list.", field: "zone")
  }

  db.convention = Convention { name: typed.name, zone }
  typed
}
