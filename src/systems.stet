// The game systems, which organizers enter and everyone reads.
import calls { Edit, Seen }
import unicode
import server/backend { Staff, Tx, User }
import ../share/game_system { SystemDetails }
import ./access
import ./impact
import ./lapsing
import ./promises
import ./state { GameSystem, State }

pub data ListedSystem { key id: Text, details: SystemDetails }

pub spec fn ListedSystem.is_current(self, db: State) -> Bool {
  db.systems.row(@id) is some(saved) and saved.details == @details
}

pub fn by_name(db: State) -> List<ListedSystem> {
  claim every system in result { system.is_current(db) }

  db.systems
    .all_by(it => it.name)
    .map(row => ListedSystem { id: row.key(), details: row.value().details })
}

export query list(_user: User, db: State) -> List<ListedSystem> { by_name(db) }

export mutation add(_: Staff, edit db: State, edit tx: Tx, details: SystemDetails) -> Text {
  id = tx.new_id()
  save(edit db, tx, id, details)
  id
}

export mutation update(
  _: Staff,
  edit db: State,
  edit tx: Tx,
  id: Text,
  change: Edit<SystemDetails>,
) -> SystemDetails {
  details = change.over(access.system(db, id).details)
  save(edit db, tx, id, details)
  details
}

export mutation remove(_: Staff, edit db: State, seen: Seen<ListedSystem>) {
  id = seen.value.id
  seen.check_unchanged(ListedSystem { id, details: access.system(db, id).details })
  if is_in_use(db, id) {
    fail calls.invalid("{seen.value.details.name} is in use by attendees, so it can't be removed.")
  }

  db.systems.remove(id)
}

fn save(edit db: State, tx: Tx, id: Str, details: SystemDetails) {
  // Nothing lapses but what the organizer has confirmed, and so far they can confirm nothing.
  claim if succeeds and promises.are_kept(old db) { impact.lapses_just(old db, db, 0, 0) }

  check_name_is_free(db, id, details.name)
  db.systems.put(id, GameSystem { details })
  lapsing.review_all(edit db, tx)
}

fn is_in_use(db: State, id: Str) -> Bool {
  db.collections.all()
      .values()
      .any(packed => packed.units.any(unit => unit.details.system_id == id))
    or db.challenges.all().values().any(saved => saved.terms.system_id == id)
}

fn check_name_is_free(db: State, id: Str, name: Str) {
  (other_id, other) = db.systems.find(it => it.name, unicode.name_key(name)) else return
  if other_id != id {
    fail calls.invalid("{other.details.name} is already listed.", field: "name")
  }
}
