// The units that an attendee packed.
import calls { Edit, Seen }
import server/backend { Tx, User }
import ../share/army { max_units, Unit, UnitDetails, Units }
import ../share/names
import ./access
import ./challenge { Challenge }
import ./convention { hall_clock }
import ./impact
import ./lapsing
import ./promises
import ./state { Collection, State }

export query mine(user: User, db: State) -> List<Unit> { db.units_of(user.id) }

// The ids of the user's units that must play.
export query marked(user: User, db: State) -> List<Text> {
  db.units_of(user.id).map(unit => unit.id).filter(id => db.is_marked(user.id, id))
}

export mutation set_must_play(edit db: State, edit tx: Tx, id: Text, must_play: Bool) {
  claim if succeeds { (db.marks.row((tx.user_id, id)) is not none) == must_play }

  // It isn't an edit, so it lapses nothing and makes no news.
  claim identical(db, State { ..old db, marks: db.marks })

  _ = access.own_unit(db, tx.user_id, id)
  if must_play { db.marks.put((tx.user_id, id), ()) } else { db.marks.remove((tx.user_id, id)) }
}

export mutation add(edit db: State, edit tx: Tx, details: UnitDetails) {
  _ = access.system(db, details.system_id)
  units = db.units_of(tx.user_id)
  if units.size >= max_units {
    fail calls.invalid("You've already listed {max_units} units. Remove one to make room.")
  }

  names.check(details.name)
  added = Unit { id: tx.new_id(), details }
  save(edit db, tx, units + [added])
}

// `warned` is how many challenges the user has been told that this will lapse.
export mutation update(
  edit db: State,
  edit tx: Tx,
  id: Text,
  change: Edit<UnitDetails>,
  warned: Size = 0,
) -> UnitDetails {
  claim if succeeds and promises.are_kept(old db) { impact.lapses_at_most(old db, db, warned) }
  claim identical(db.marks, old db.marks)

  saved = access.own_unit(db, tx.user_id, id)
  details = change.over(saved.details)
  names.check(details.name, saved.details.name)
  _ = access.system(db, details.system_id)
  units =
    db.units_of(tx.user_id).map(unit => if unit.id == id { Unit { id, details } } else { unit })
  save_if_warned(edit db, tx, units, warned)
  details
}

export mutation remove(edit db: State, edit tx: Tx, seen: Seen<Unit>, warned: Size = 0) {
  claim if succeeds and promises.are_kept(old db) { impact.lapses_at_most(old db, db, warned) }

  saved = access.own_unit(db, tx.user_id, seen.value.id)
  seen.check_unchanged(saved)
  units = db.units_of(tx.user_id).filter(unit => unit.id != saved.id)
  db.marks.remove((tx.user_id, saved.id))
  save_if_warned(edit db, tx, units, warned)
}

fn save_if_warned(edit db: State, tx: Tx, units: Units, warned: Size) {
  claim if succeeds and promises.are_kept(old db) { impact.lapses_at_most(old db, db, warned) }
  claim identical(db.marks, old db.marks)

  impact.check_warned(impact.of_units(db, tx.user_id, units, tx.now), warned)
  save(edit db, tx, units)
  proof if promises.are_kept(old db) {
    impact.none_is_missed(
      old db,
      db,
      saved => impact.loses_a_unit(old db, saved, tx.user_id, units, hall_clock(old db, tx.now)),
    )
  }
}

// `State.rules` is proved afresh for each mutation that gets here, and its proof that a lapse's
// reason is true (`kept_reasons`) takes a long search. Harmless edits to this file have twice put
// that past the prover's limit. So if it's "not proved yet" with no counterexample, try
// `stet prove --thorough` and commit what that saves in proofs/, or else word the edit another way.
// Having `review_player` claim `endings.is_true` of each lapse didn't make the search any shorter.
fn save(edit db: State, tx: Tx, units: Units) {
  // Nobody is left expecting to face a unit that this player has since changed or taken home.
  claim every id: Text {
    if db.challenges.row(id) is some(saved) and saved.status is :waiting | :accepted {
      every side in [saved.terms.challenger, saved.terms.opponent] {
        side.player_id != tx.user_id or side.units.all(unit => units.has(unit))
      }
    }
  }

  // Nothing lapses but the challenges that such a unit was in.
  claim every id: Text {
    if promises.are_kept(old db)
        and (old db).challenges.row(id) is some(previous)
        and previous.status is not :lapsed(_)
        and db.challenges.row(id) is some(Challenge { status: :lapsed(_), .. }) {
      impact.loses_a_unit(old db, previous, tx.user_id, units, hall_clock(old db, tx.now))
    }
  }

  claim identical(db.marks, old db.marks)

  db.collections.put(tx.user_id, Collection { units })
  lapsing.review_player(edit db, tx, tx.user_id)
}
