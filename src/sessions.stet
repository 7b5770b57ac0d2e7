// The sessions that games are played in, which organizers enter.
import calls { Edit, Seen }
import unicode
import server/backend { Now, Staff, Tx, User }
import ../share/names
import ../share/timetable { SessionDetails }
import ./access
import ./convention { hall_clock }
import ./lapsing
import ./news
import ./state { Session, State }

pub data ListedSession { key id: Text, details: SessionDetails, is_over: Bool }

// The sessions that haven't been canceled, earliest first.
pub fn in_order(db: State, now: Moment) -> List<ListedSession> {
  clock = hall_clock(db, now)
  var listed = List<ListedSession>()
  for row in db.sessions.all() {
    Session { details, is_canceled } = row.value()
    if is_canceled { continue }
    listed.push(ListedSession { id: row.key(), details, is_over: details.is_over(clock) })
  }

  listed.sorted_by(session => session.details.start())
}

export query list(_user: User, db: State, now: Now) -> List<ListedSession> { in_order(db, now) }

export mutation add(_: Staff, edit db: State, edit tx: Tx, details: SessionDetails) -> Text {
  names.check(details.name)
  id = tx.new_id()
  check_fits(db, id, details, tx.now)
  db.sessions.insert(id, Session { details })
  id
}

export mutation update(
  _: Staff,
  edit db: State,
  edit tx: Tx,
  id: Text,
  change: Edit<SessionDetails>,
) -> SessionDetails {
  previous = access.open_session(db, id, tx.now).details
  details = change.over(previous)
  names.check(details.name, previous.name)
  check_fits(db, id, details, tx.now)
  db.sessions.put(id, Session { details })
  if details != previous { news.tell_session(edit db, tx, id) }
  details
}

export mutation cancel(_: Staff, edit db: State, edit tx: Tx, seen: Seen<ListedSession>) {
  id = seen.value.id
  details = access.open_session(db, id, tx.now).details
  seen.check_unchanged(ListedSession { id, details, is_over: false })
  db.sessions.put(id, Session { details, is_canceled: true })
  lapsing.review_all(edit db, tx)
}

fn check_fits(db: State, id: Str, details: SessionDetails, now: Moment) {
  claim if succeeds {
    not details.is_over(hall_clock(db, now)) and db.has_room_for(id, details)
  }

  if details.starts == details.ends {
    fail calls.invalid("A session can't end when it starts.", field: "ends")
  }

  if details.is_over(hall_clock(db, now)) {
    fail calls.invalid("That time has already passed in {db.convention.zone}.", field: "day")
  }

  for (other_id, other) in db.sessions.all().to_list() {
    if other_id == id or other.is_canceled { continue }
    if other.details.overlaps(details) { fail calls.invalid("That overlaps {other.details.name}.") }

    // Filters and lists show a session by its name alone.
    if unicode.name_key(other.details.name) == unicode.name_key(details.name) {
      fail calls.invalid("Another session has that name. Try adding the day.", field: "name")
    }
  }
}
