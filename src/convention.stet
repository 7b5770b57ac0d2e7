// The convention's name and its time zone.
import calls { Edit }
import tzdata
import zone { Zone }
import server/backend { Now, Staff, Tx, User }
import ../share/confirming { Impact }
import ../share/names { Name }
import ../share/timetable { HallTime }
import ./impact
import ./lapsing
import ./state { Convention, State }

// `zone` is none while nothing is picked in the form.
pub data ConventionDetails { name: Name, zone: Text? }

pub fn hall_clock(db: State, now: Moment) -> HallTime { clock_in(db.convention.zone, now) }

// When the clocks go back, this waits for them to catch up, so that no session ends twice.
pub fn clock_in(zone_name: Str, now: Moment) -> HallTime {
  hall_zone = tzdata.load(zone_name) else panic("only a known zone is saved")
  changed = hall_zone.previous_change(now + 1ms) else return wall_clock(hall_zone, now)
  max(wall_clock(hall_zone, now), wall_clock(hall_zone, changed - 1ms))
}

fn wall_clock(hall_zone: Zone, at: Moment) -> HallTime {
  local = hall_zone.to_local(at)
  timetable.hall_time(local.date, local.time)
}

fn details_of(saved: Convention) -> ConventionDetails {
  ConventionDetails { name: saved.name, zone: saved.zone }
}

export query details(_user: User, db: State) -> ConventionDetails { details_of(db.convention) }

export query zones(_: Staff) -> List<Text> { tzdata.names() }

export query zone_impact(_: Staff, db: State, now: Now, zone: Text?) -> Impact {
  impact.of_zone(db, known_zone(zone), now)
}

// `confirmed` is what `zone_impact` gave, once the organizer has agreed to it.
export mutation update(
  _: Staff,
  edit db: State,
  edit tx: Tx,
  change: Edit<ConventionDetails>,
  confirmed: Impact = Impact {},
) -> ConventionDetails {
  // It does nothing but what the organizer has confirmed.
  claim if succeeds {
    impact.lapses_just(old db, db, confirmed.games, confirmed.challenges)
  }

  claim if succeeds {
    impact.names_every_session(old db, db, tx.now, confirmed.reopened, confirmed.ended)
  }

  typed = change.over(details_of(db.convention))
  names.check(typed.name, db.convention.name)
  zone = known_zone(typed.zone)
  impact.check_confirmed(impact.of_zone(db, zone, tx.now), confirmed)
  is_new_zone = zone != db.convention.zone
  db.convention = Convention { name: typed.name, zone }
  if is_new_zone {
    lapsing.review_reopened(edit db, tx)
    proof impact.counts_are_true(
      old db,
      db,
      saved => impact.comes_back_changed(old db, saved, hall_clock(db, tx.now)),
    )
  }

  typed
}

fn known_zone(picked: Text?) -> Text {
  zone = picked else ""
  if tzdata.load(zone) is none {
    fail calls.invalid("Choose a time zone from the list.", field: "zone")
  }

  zone
}
