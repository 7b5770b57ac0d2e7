// How the rows have to agree with one another. `State.invariants` asks each of these about every
// change. Most can be broken from either of two tables, so they look at the changes to both.
import ./challenge { Challenge, Side, Terms }
import ./matching { is_fair, is_within_limit }
import ./state { State }

pub fn one_game_a_session(before: State, after: State) -> Bool {
  after.challenges.all_new_values(before.challenges, seats_taken, seats => {
    (first_id, second_id, session_id) = seats else return true
    after.challenges.count_by(it => it.game, (first_id, session_id)) <= 1
      and after.challenges.count_by(it => it.game, (second_id, session_id)) <= 1
  })
}

// That rule counts games by an index, so this shows that the index can't miss a double booking.
pub proof fn double_booking_is_counted(
  db: State,
  player_id: Text,
  session_id: Text,
  first_id: Text,
  second_id: Text,
) {
  require first_id != second_id
  require is_booked(db.challenges.row(first_id), player_id, session_id)
  require is_booked(db.challenges.row(second_id), player_id, session_id)
  claim db.challenges.count_by(it => it.game, (player_id, session_id)) > 1
}

spec fn is_booked(row: Challenge?, player_id: Text, session_id: Text) -> Bool {
  Challenge { terms, status } = row else return false
  status is :accepted
    and terms.session_id == session_id
    and (terms.challenger.player_id == player_id or terms.opponent.player_id == player_id)
}

// A game's two players, and its session.
fn seats_taken(saved: Challenge) -> (Text, Text, Text)? {
  Terms { session_id, challenger, opponent, .. } = saved.terms
  if saved.status.is_game() { (challenger.player_id, opponent.player_id, session_id) } else { none }
}

pub fn units_are_current(before: State, after: State) -> Bool {
  all_newly_live(
    before,
    after,
    terms => is_listed(after, terms.challenger) and is_listed(after, terms.opponent),
  )
    and after.collections.all_changes(before.collections, (player_id, _, _) => {
      lists_all_promised(after, player_id)
    })
}

// Whether this player still lists every unit that they're expected to field.
fn lists_all_promised(db: State, player_id: Str) -> Bool {
  claim result == every id: Text {
    if db.challenges.row(id) is some(Challenge { terms, status: :waiting | :accepted }) {
      (terms.challenger.player_id != player_id or is_listed(db, terms.challenger))
        and (terms.opponent.player_id != player_id or is_listed(db, terms.opponent))
    }
  }

  db.challenges.all_with_key(it => it.player, player_id).values().all(saved => {
    not saved.status.is_live() or is_listed(db, saved.terms.sides_for(player_id).0)
  })
}

pub fn is_listed(db: State, side: Side) -> Bool {
  listed = db.units_of(side.player_id)
  side.units.all(unit => listed.has(unit))
}

pub fn totals_are_within_gap(before: State, after: State) -> Bool {
  all_newly_live(before, after, terms => is_within_gap(after, terms))
    and after.systems.all_changes(before.systems, (system_id, _, _) => {
      after.challenges.all().values().all(saved => {
        saved.terms.system_id != system_id
          or not saved.status.is_live()
          or is_within_gap(after, saved.terms)
      })
    })
}

pub fn is_within_gap(db: State, terms: Terms) -> Bool {
  db.systems.get(terms.system_id) is some(system)
    and is_fair(terms.challenger.units, terms.opponent.units, system.details.gap)
}

pub fn sides_fit_the_limit(before: State, after: State) -> Bool {
  all_newly_live(before, after, terms => fits_the_limit(after, terms))
    and after.systems.all_changes(
      before.systems,
      (system_id, _, _) => all_fit_the_limit(after, system_id),
    )
}

fn all_fit_the_limit(db: State, system_id: Str) -> Bool {
  claim result == every id: Text {
    if db.challenges.row(id) is some(Challenge { terms, status: :waiting | :accepted }) {
      terms.system_id != system_id or fits_the_limit(db, terms)
    }
  }

  db.challenges.all().values().all(saved => {
    saved.terms.system_id != system_id
      or not saved.status.is_live()
      or fits_the_limit(db, saved.terms)
  })
}

pub fn fits_the_limit(db: State, terms: Terms) -> Bool {
  db.systems.get(terms.system_id) is some(system)
    and is_within_limit(terms.challenger.units, terms.opponent.units, system.details.points_limit)
}

pub fn players_are_free(before: State, after: State) -> Bool {
  all_newly_live(before, after, terms => are_both_free(after, terms))
    and after.free.all_changes(before.free, ((player_id, session_id), _, tick) => {
      tick is not none or not has_plans(after, player_id, session_id)
    })
}

// Whether this player has a challenge waiting or accepted in this session.
fn has_plans(db: State, player_id: Str, session_id: Str) -> Bool {
  claim result == any id: Text {
    db.challenges.row(id) is some(Challenge { terms, status: :waiting | :accepted })
      and terms.session_id == session_id
      and (terms.challenger.player_id == player_id or terms.opponent.player_id == player_id)
  }

  db.challenges.all_with_key(it => it.player, player_id).values().any(saved => {
    saved.status.is_live() and saved.terms.session_id == session_id
  })
}

fn are_both_free(db: State, terms: Terms) -> Bool {
  db.is_free(terms.challenger.player_id, terms.session_id)
    and db.is_free(terms.opponent.player_id, terms.session_id)
}

pub fn sessions_are_on(before: State, after: State) -> Bool {
  all_newly_live(before, after, terms => is_on(after, terms.session_id))
    and after.sessions.all_changes(before.sessions, (session_id, _, _) => {
      is_on(after, session_id) or not is_expected(after, session_id)
    })
}

// Whether anyone still expects to play in this session.
fn is_expected(db: State, session_id: Str) -> Bool {
  claim result == any id: Text {
    db.challenges.row(id) is some(Challenge { terms, status: :waiting | :accepted })
      and terms.session_id == session_id
  }

  db.challenges.all().values().any(saved => {
    saved.status.is_live() and saved.terms.session_id == session_id
  })
}

fn is_on(db: State, session_id: Str) -> Bool {
  db.sessions.get(session_id) is some(session) and not session.is_canceled
}

pub fn nobody_waits_with_a_game(before: State, after: State) -> Bool {
  after.challenges.all_new_values(before.challenges, waiting_terms, waiting => {
    terms = waiting else return true
    not after.has_game(terms.challenger.player_id, terms.session_id)
      and not after.has_game(terms.opponent.player_id, terms.session_id)
  })
    and after.challenges.all_new_values(before.challenges, seats_taken, seats => {
      (first_id, second_id, session_id) = seats else return true
      not is_waiting_in(after, first_id, session_id)
        and not is_waiting_in(after, second_id, session_id)
    })
}

fn is_waiting_in(db: State, player_id: Str, session_id: Str) -> Bool {
  claim result == any id: Text {
    db.challenges.row(id) is some(Challenge { terms, status: :waiting })
      and terms.session_id == session_id
      and (terms.challenger.player_id == player_id or terms.opponent.player_id == player_id)
  }

  db.challenges.all_with_key(it => it.player, player_id).values().any(saved => {
    saved.status is :waiting and saved.terms.session_id == session_id
  })
}

pub fn one_waiting_a_pair(before: State, after: State) -> Bool {
  after.challenges.all_changes(before.challenges, (id, _, changed) => {
    some(Challenge { terms, status: :waiting }) = changed else return true
    not is_repeat(after, id, terms)
  })
}

// Whether these two players have another challenge waiting in this session.
fn is_repeat(db: State, id: Str, terms: Terms) -> Bool {
  claim result == any other_id: Text {
    other_id != id
      and db.challenges.row(other_id) is some(other)
      and other.status is :waiting
      and other.terms.session_id == terms.session_id
      and other.terms.involves(terms.challenger.player_id)
      and other.terms.involves(terms.opponent.player_id)
  }

  senders = db.challenges.all_with_key(it => it.player, terms.challenger.player_id).to_list()
  senders.any(((other_id, other)) => {
    other_id != id
      and other.status is :waiting
      and other.terms.session_id == terms.session_id
      and other.terms.involves(terms.opponent.player_id)
  })
}

fn waiting_terms(saved: Challenge) -> Terms? {
  if saved.status is :waiting { saved.terms } else { none }
}

fn all_newly_live(before: State, after: State, rule: fn(Terms) -> Bool) -> Bool {
  after.challenges.all_new_values(before.challenges, live_terms, live => {
    terms = live else return true
    rule(terms)
  })
}

fn live_terms(saved: Challenge) -> Terms? {
  if saved.status.is_live() { saved.terms } else { none }
}
