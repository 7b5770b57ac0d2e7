// When a challenge may end, and why. `State.rules` asks these about every change. They don't use
// lapsing.stet, which decides the same things, so that a slip there can't change the rules too.
import server/saved_state { Tx }
import ../share/timetable { HallTime }
import ./challenge { Challenge, LapseReason, Side }
import ./convention { hall_clock }
import ./matching { is_fair, is_within_limit }
import ./state { State }

// Only the end of its session makes a challenge expire or count as played. Everything else that can
// happen to it, from being sent to lapsing, happens before then.
pub fn are_on_time(before: State, after: State, tx: Tx) -> Bool {
  after.challenges.all_changes(before.challenges, (_, _, new_row) => {
    current = new_row else return true
    session = after.sessions.get(current.terms.session_id) else return false
    session.details.is_over(hall_clock(after, tx.now)) == (current.status is :expired | :played)
  })
}

// A new time zone can reopen a session without any challenge's row changing.
pub fn follow_the_zone(before: State, after: State, tx: Tx) -> Bool {
  after.convention.zone == before.convention.zone
    or not has_ended_early(after, hall_clock(after, tx.now))
}

// Whether anything is saved as expired or played in a session that isn't over.
fn has_ended_early(db: State, clock: HallTime) -> Bool {
  claim result == any id: Text {
    db.challenges.row(id) is some(Challenge { terms, status: :expired | :played })
      and db.sessions.row(terms.session_id) is some(session)
      and not session.details.is_over(clock)
  }

  db.challenges.all().values().any(saved => {
    session = db.sessions.get(saved.terms.session_id) else return false
    saved.status is :expired | :played and not session.details.is_over(clock)
  })
}

pub fn reasons_are_true(before: State, after: State, tx: Tx) -> Bool {
  after.challenges.all_changes(before.challenges, (_, old_row, new_row) => {
    (some(previous), some(current)) = (old_row, new_row) else return true
    match current.status {
      :called_off(player_id) => player_id == tx.user_id
      :lapsed(reason) => is_true(reason, previous, before, after)
      else => true
    }
  })
}

fn is_true(reason: LapseReason, previous: Challenge, before: State, after: State) -> Bool {
  terms = previous.terms
  match reason {
    :session_canceled => after.sessions.get(terms.session_id)?.is_canceled == true
    :gap_narrowed => after.systems.get(terms.system_id) is some(system)
      and not is_fair(terms.challenger.units, terms.opponent.units, system.details.gap)
    // Where the gap rules it out too, that's the reason to give.
    :limit_lowered => after.systems.get(terms.system_id) is some(system)
      and is_fair(terms.challenger.units, terms.opponent.units, system.details.gap)
      and not is_within_limit(
        terms.challenger.units, terms.opponent.units, system.details.points_limit,
      )
    :unit_changed(player_id, name) =>
      terms.involves(player_id) and has_lost(after, terms.sides_for(player_id).0, name)
    :not_free(player_id) => {
      // A game is never a reason to end a game, or a new one could push an agreed one out.
      is_taken = previous.status is :waiting
        and (before.has_game(player_id, terms.session_id)
          or after.has_game(player_id, terms.session_id))
      terms.involves(player_id) and (is_taken or not after.is_free(player_id, terms.session_id))
    }
    :zone_corrected =>
      previous.status is :expired | :played and after.convention.zone != before.convention.zone
  }
}

// Whether this side has a unit of that name which its owner no longer lists as it was.
pub fn has_lost(db: State, side: Side, name: Str) -> Bool {
  listed = db.units_of(side.player_id)
  side.units.any(unit => unit.details.name == name and not listed.has(unit))
}
