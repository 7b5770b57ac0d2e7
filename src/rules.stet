// Who may change what, and how. `State.rules` asks each of these about every change.
import server/saved_state { Tx }
import ../share/names { is_readable }
import ../share/timetable { SessionDetails }
import ./battles { bounds_in, is_largest_between, is_largest_now }
import ./challenge { Challenge, max_attempts, Status, Terms }
import ./convention { hall_clock }
import ./matching { Battle }
import ./roles { Role }
import ./state { State }

fn is_by_organizer(tx: Tx) -> Bool { tx.role >= Role.organizer.rank() }

// ## The convention

pub fn only_organizers_set_up(before: State, after: State, tx: Tx) -> Bool {
  is_untouched = after.systems.all_changes(before.systems, (_, _, _) => false)
    and after.sessions.all_changes(before.sessions, (_, _, _) => false)
    and after.convention == before.convention

  is_untouched or is_by_organizer(tx)
}

// Otherwise one game in each of two sessions could put someone at two tables at once.
pub fn sessions_are_apart(before: State, after: State) -> Bool {
  after.sessions.all_changes(before.sessions, (id, _, changed) => {
    session = changed else return true
    session.is_canceled or is_apart(after, id, session.details)
  })
}

fn is_apart(db: State, id: Str, details: SessionDetails) -> Bool {
  claim result == db.has_room_for(id, details)

  db.sessions.all().keys().all(other_id => {
    other = db.sessions.get(other_id) else panic("the walk has just found it")
    other_id == id or other.is_canceled or not other.details.overlaps(details)
  })
}

// Otherwise a game that was played could come back, or one that wasn't could count as played.
pub fn past_sessions_are_fixed(before: State, after: State, tx: Tx) -> Bool {
  after.sessions.all_changes(before.sessions, (_, old_row, new_row) => {
    current = new_row else return false
    clock = hall_clock(before, tx.now)
    previous = old_row else return not current.details.is_over(clock)
    not previous.is_canceled
      and not previous.details.is_over(clock)
      and not current.details.is_over(clock)
  })
}

// ## Names of every kind

// A name that's already saved may stay as it is.
pub fn new_names_are_readable(before: State, after: State) -> Bool {
  (after.convention.name == before.convention.name or is_readable(after.convention.name))
    and after.names.all_new_values(before.names, name => name, name => is_readable(name))
    and after.systems.all_new_values(
      before.systems,
      it => it.details.name,
      name => is_readable(name),
    )
    and after.sessions.all_new_values(
      before.sessions,
      it => it.details.name,
      name => is_readable(name),
    )
    and after.collections.all_changes(before.collections, (player_id, _, _) => {
      after.units_of(player_id).all(unit => {
        is_readable(unit.details.name)
          or before.units_of(player_id)
            .any(it => it.id == unit.id and it.details.name == unit.details.name)
      })
    })
}

// ## Attendees

pub fn only_own_name(before: State, after: State, tx: Tx) -> Bool {
  after.names.all_changes(before.names, (id, _, _) => id == tx.user_id) or is_by_organizer(tx)
}

pub fn numbers_are_for_good(before: State, after: State) -> Bool {
  after.numbers.all_old_rows(before.numbers, _ => false)
    and after.names.all_changes(before.names, (id, old_name, _) => {
      old_name is not none or after.numbers.has(id)
    })
}

pub fn only_own_units(before: State, after: State, tx: Tx) -> Bool {
  after.collections.all_changes(before.collections, (id, _, _) => id == tx.user_id)
}

pub fn only_own_marks(before: State, after: State, tx: Tx) -> Bool {
  after.marks.all_changes(before.marks, (key, _, _) => key.0 == tx.user_id)
}

// An organizer may clear the schedule of someone who has left, but can't fill one in.
pub fn only_own_time(before: State, after: State, tx: Tx) -> Bool {
  after.free.all_changes(before.free, (key, _, tick) => {
    key.0 == tx.user_id or (tick is none and is_by_organizer(tx))
  })
}

// ## Challenges

pub fn terms_are_the_senders(before: State, after: State, tx: Tx) -> Bool {
  after.challenges.all_changes(before.challenges, (_, old_row, new_row) => {
    current = new_row else return false
    match old_row {
      some(previous) => current.terms == previous.terms
      none => current.terms.challenger.player_id == tx.user_id and current.status is :waiting
    }
  })
}

// This only looks at new challenges, so those from before there was a limit can still be answered.
pub fn nobody_is_flooded(before: State, after: State) -> Bool {
  after.challenges.all_changes(before.challenges, (_, old_row, new_row) => {
    (none, some(Challenge { terms, .. })) = (old_row, new_row) else return true
    theirs = after.challenges.all_with_key(it => it.player, terms.opponent.player_id).values()
    attempts = theirs.count(other => {
      other.terms.challenger.player_id == terms.challenger.player_id
        and other.terms.session_id == terms.session_id
    })

    attempts <= max_attempts
  })
}

pub fn battles_are_largest(before: State, after: State) -> Bool {
  after.challenges.all_changes(before.challenges, (_, old_row, new_row) => {
    (none, some(sent)) = (old_row, new_row) else return true
    may_be_sent(before, sent.terms)
  })
}

fn may_be_sent(db: State, terms: Terms) -> Bool {
  // This uses the same search as the mutations, so the claim says what passing it means.
  claim if result {
    is_largest_between(
      db,
      terms.challenger.player_id,
      terms.opponent.player_id,
      terms.system_id,
      terms.points_limit,
      Battle { ours: terms.challenger.units, theirs: terms.opponent.units },
    )
  }

  Terms { system_id, gap, points_limit, challenger, opponent, .. } = terms
  system = db.systems.get(system_id) else return false
  bounds = bounds_in(system.details, points_limit)
  (bounds.gap, bounds.points_limit) == (gap, points_limit)
    and is_largest_now(db, system_id, challenger, opponent, bounds)
}

pub fn answers_are_in_turn(before: State, after: State, tx: Tx) -> Bool {
  after.challenges.all_changes(before.challenges, (_, old_row, new_row) => {
    (some(previous), some(current)) = (old_row, new_row) else return true
    is_sender = previous.terms.challenger.player_id == tx.user_id
    is_receiver = previous.terms.opponent.player_id == tx.user_id
    previous.status == current.status
      or may_move(previous.status, current.status, is_sender, is_receiver)
  })
}

// Anyone's change can make a challenge lapse, or be the one that notices its session has ended.
// endings.stet says when.
table may_move(from: Status, to: Status, is_sender: Bool, is_receiver: Bool) -> Bool {
  :waiting            | :accepted or :declined   | _    | true => true
  :waiting            | :withdrawn               | true | _    => true
  :accepted           | :called_off(_)           | true | _    => true
  :accepted           | :called_off(_)           | _    | true => true
  :waiting            | :lapsed(_) or :expired   | _    | _    => true
  :accepted           | :lapsed(_) or :played    | _    | _    => true
  :expired or :played | :lapsed(:zone_corrected) | _    | _    => true
  _                   | _                        | _    | _    => false
}

pub fn only_players_write(before: State, after: State, tx: Tx) -> Bool {
  after.messages.all_changes(before.messages, (key, old_row, _) => {
    old_row is none
      and before.challenges.get(key.0) is some(saved)
      and saved.terms.involves(tx.user_id)
  })
}
