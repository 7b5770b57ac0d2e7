// The game systems, which organizers enter and everyone reads.
import calls { Edit, Seen }
import unicode
import server/backend { Now, Staff, Tx, User }
import ../share/confirming { Impact }
import ../share/game_system { SystemDetails }
import ../share/names
import ./access
import ./convention { hall_clock }
import ./impact
import ./lapsing
import ./promises
import ./state { GameSystem, State }

pub data ListedSystem { key id: Text, details: SystemDetails }

pub spec fn ListedSystem.is_current(self, db: State) -> Bool {
  db.systems.row(@id) is some(saved) and saved.details == @details
}

pub fn by_name(db: State) -> List<ListedSystem> {
  claim every system in result { system.is_current(db) }

  db.systems
    .all_by(it => it.name)
    .map(row => ListedSystem { id: row.key(), details: row.value().details })
}

export query list(_user: User, db: State) -> List<ListedSystem> { by_name(db) }

export mutation add(_: Staff, edit db: State, edit tx: Tx, details: SystemDetails) -> Text {
  names.check(details.name)
  id = tx.new_id()
  save(edit db, tx, id, details, Impact {})
  id
}

export query update_impact(
  _: Staff,
  db: State,
  now: Now,
  id: Text,
  details: SystemDetails,
) -> Impact {
  impact.of_system(db, id, details, now)
}

// `confirmed` is what `update_impact` gave, once the organizer has agreed to it.
export mutation update(
  _: Staff,
  edit db: State,
  edit tx: Tx,
  id: Text,
  change: Edit<SystemDetails>,
  confirmed: Impact = Impact {},
) -> SystemDetails {
  previous = access.system(db, id).details
  details = change.over(previous)
  names.check(details.name, previous.name)
  save(edit db, tx, id, details, confirmed)
  details
}

export mutation remove(_: Staff, edit db: State, seen: Seen<ListedSystem>) {
  id = seen.value.id
  seen.check_unchanged(ListedSystem { id, details: access.system(db, id).details })
  if is_in_use(db, id) {
    fail calls.invalid("{seen.value.details.name} is in use by attendees, so it can't be removed.")
  }

  db.systems.remove(id)
}

fn save(edit db: State, tx: Tx, id: Str, details: SystemDetails, confirmed: Impact) {
  // What lapses is just what the organizer has confirmed.
  claim if succeeds and promises.are_kept(old db) {
    impact.lapses_just(old db, db, confirmed.games, confirmed.challenges)
  }

  check_name_is_free(db, id, details.name)
  impact.check_confirmed(impact.of_system(db, id, details, tx.now), confirmed)
  db.systems.put(id, GameSystem { details })
  lapsing.review_all(edit db, tx)
  proof if promises.are_kept(old db) {
    impact.counts_are_true(
      old db,
      db,
      saved => impact.falls_outside(old db, saved, id, details, hall_clock(old db, tx.now)),
    )
  }
}

fn is_in_use(db: State, id: Str) -> Bool {
  db.collections.all()
      .values()
      .any(packed => packed.units.any(unit => unit.details.system_id == id))
    or db.challenges.all().values().any(saved => saved.terms.system_id == id)
}

fn check_name_is_free(db: State, id: Str, name: Str) {
  (other_id, other) = db.systems.find(it => it.name, unicode.name_key(name)) else return
  if other_id != id {
    fail calls.invalid("{other.details.name} is already listed.", field: "name")
  }
}
