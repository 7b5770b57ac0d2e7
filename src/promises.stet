// What's true of the saved rows as a whole. invariants.stet only looks at the rows that a
// change edits, through indexes and helpers that the mutations use too. This says the same of every
// row with none of those, and `State.rules` proves that every change keeps it true.
import ./challenge { Challenge, Side, Terms }
import ./state { State }

pub spec fn are_kept(db: State) -> Bool {
  every_live(db, terms => has_units(db, terms.challenger) and has_units(db, terms.opponent))
    and every_live(db, terms => is_even(db, terms))
    and every_live(db, terms => is_small_enough(db, terms))
    and every_live(db, terms => has_time(db, terms))
    and every_live(db, terms => has_session(db, terms))
    and nobody_has_two_games(db)
    and nobody_waits_with_a_game(db)
    and no_pair_waits_twice(db)
}

// No two accounts have the same player number, and none has one that's still to be given out.
pub spec fn numbers_differ(db: State) -> Bool {
  (every id: Text {
    if db.numbers.row(id) is some(number) { 1 <= number <= db.numbers.size() }
  })
    and (every first_id: Text, second_id: Text {
      if first_id != second_id and db.numbers.row(first_id) is some(number) {
        db.numbers.row(second_id) != number
      }
    })
}

pub proof fn new_state_keeps_them() { claim are_kept(State {}) and numbers_differ(State {}) }

// ## Each challenge that's waiting or accepted

spec fn every_live(db: State, holds: fn(Terms) -> Bool) -> Bool {
  every id: Text {
    if db.challenges.row(id) is some(Challenge { terms, status: :waiting | :accepted }) {
      holds(terms)
    }
  }
}

spec fn has_units(db: State, side: Side) -> Bool {
  every unit in side.units {
    db.collections.row(side.player_id) is some(collection) and collection.units.has(unit)
  }
}

spec fn is_even(db: State, terms: Terms) -> Bool {
  system = db.systems.row(terms.system_id) else return false
  -system.details.gap <= points(terms.challenger) - points(terms.opponent) <= system.details.gap
}

spec fn is_small_enough(db: State, terms: Terms) -> Bool {
  system = db.systems.row(terms.system_id) else return false
  limit = system.details.points_limit else return true
  points(terms.challenger) <= limit and points(terms.opponent) <= limit
}

spec fn points(side: Side) -> Int { side.units.sum(unit => unit.details.points) }

spec fn has_time(db: State, terms: Terms) -> Bool {
  db.free.row((terms.challenger.player_id, terms.session_id)) is not none
    and db.free.row((terms.opponent.player_id, terms.session_id)) is not none
}

spec fn has_session(db: State, terms: Terms) -> Bool {
  db.sessions.row(terms.session_id) is some(session) and not session.is_canceled
}

// ## Any two challenges in one session

spec fn nobody_has_two_games(db: State) -> Bool {
  no_two(db, (first, second) => {
    first.status is :accepted | :played
      and second.status is :accepted | :played
      and (is_in(second, first.terms.challenger) or is_in(second, first.terms.opponent))
  })
}

spec fn nobody_waits_with_a_game(db: State) -> Bool {
  no_two(db, (first, second) => {
    first.status is :accepted | :played
      and second.status is :waiting
      and (is_in(second, first.terms.challenger) or is_in(second, first.terms.opponent))
  })
}

spec fn no_pair_waits_twice(db: State) -> Bool {
  no_two(db, (first, second) => {
    first.status is :waiting
      and second.status is :waiting
      and is_in(second, first.terms.challenger)
      and is_in(second, first.terms.opponent)
  })
}

spec fn no_two(db: State, clash: fn(Challenge, Challenge) -> Bool) -> Bool {
  every first_id: Text, second_id: Text {
    if first_id != second_id
        and db.challenges.row(first_id) is some(first)
        and db.challenges.row(second_id) is some(second)
        and first.terms.session_id == second.terms.session_id {
      not clash(first, second)
    }
  }
}

spec fn is_in(saved: Challenge, side: Side) -> Bool {
  saved.terms.challenger.player_id == side.player_id
    or saved.terms.opponent.player_id == side.player_id
}
