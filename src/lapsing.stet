// Ends the challenges that can't go ahead any more. A mutation calls this after it changes anything
// that a challenge depends on.
import server/backend { Tx }
import ../share/timetable { HallTime }
import ./challenge { Challenge, LapseReason, Side, Terms }
import ./convention { hall_clock }
import ./endings { has_lost }
import ./invariants { fits_the_limit, is_listed, is_within_gap }
import ./matching { is_fair, is_within_limit }
import ./news
import ./state { State }

pub fn review_player(edit db: State, tx: Tx, player_id: Str) {
  claim only_ends_challenges(old db, db)
  claim all_have_cause(old db, db, hall_clock(old db, tx.now))
  claim every id: Text {
    if db.challenges.row(id) is some(saved) and saved.terms.involves(player_id) {
      is_sound(old db, saved)
    }
  }

  review(edit db, tx, ids_for(db, player_id))
}

// Reviews the other challenges of a new game's two players.
pub fn review_rivals(edit db: State, tx: Tx, game_id: Str, game: Terms) {
  claim only_ends_challenges(old db, db)
  claim all_have_cause(old db, db, hall_clock(old db, tx.now))
  claim identical(db.challenges.row(game_id), (old db).challenges.row(game_id))
  claim every id: Text {
    if id != game_id
        and db.challenges.row(id) is some(saved)
        and (saved.terms.involves(game.challenger.player_id)
          or saved.terms.involves(game.opponent.player_id)) {
      has_no_clash(db, saved)
    }
  }

  ids = ids_for(db, game.challenger.player_id) + ids_for(db, game.opponent.player_id)
  review(edit db, tx, ids.filter(id => id != game_id))
}

pub fn review_all(edit db: State, tx: Tx) {
  claim only_ends_challenges(old db, db)
  claim all_have_cause(old db, db, hall_clock(old db, tx.now))
  claim every id: Text { is_sound(old db, db.challenges.row(id)) }

  review(edit db, tx, db.challenges.all().keys())
}

// A challenge is only saved as expired or played when something would have made it lapse. So if its
// session turns out not to be over, it lapses after all, and stops taking up its players' time.
pub fn review_reopened(edit db: State, tx: Tx) {
  claim only_lapses_reopened(old db, db, hall_clock(old db, tx.now))
  claim every id: Text {
    not is_reopened(old db, db.challenges.row(id), hall_clock(old db, tx.now))
  }

  clock = hall_clock(db, tx.now)
  ids = db.challenges.all().keys()
  for done, id in ids {
    invariant only_lapses_reopened(old db, db, clock)
    invariant every i in 0..done { not is_reopened(old db, db.challenges.row(ids[i]), clock) }

    saved = db.challenges.get(id) else continue
    if saved.status is :expired | :played
        and not db.session_of(saved.terms).details.is_over(clock) {
      news.announce(edit db, tx, id, Challenge { ..saved, status: :lapsed(:zone_corrected) })
    }
  }
}

fn ids_for(db: State, player_id: Str) -> List<Text> {
  db.challenges.all_with_key(it => it.player, player_id).keys()
}

fn review(edit db: State, tx: Tx, ids: [Text]) {
  claim only_ends_challenges(old db, db)
  claim every id: Text {
    ids.has(id) or identical(db.challenges.row(id), (old db).challenges.row(id))
  }

  claim every id in ids { is_sound(old db, db.challenges.row(id)) }
  claim every id in ids { has_no_clash(db, db.challenges.row(id)) }
  claim all_have_cause(old db, db, hall_clock(old db, tx.now))

  clock = hall_clock(db, tx.now)
  for done, id in ids {
    invariant only_ends_challenges(old db, db)
    invariant every other: Text {
      ids.has(other) or identical(db.challenges.row(other), (old db).challenges.row(other))
    }

    invariant every i in 0..done { is_sound(old db, db.challenges.row(ids[i])) }
    invariant all_have_cause(old db, db, clock)
    invariant every i in 0..done { has_no_clash(db, db.challenges.row(ids[i])) }

    review_one(edit db, tx, id, clock)
  }
}

fn review_one(edit db: State, tx: Tx, id: Text, clock: HallTime) {
  claim only_ends_challenges(old db, db)
  claim is_sound(old db, db.challenges.row(id)) and has_no_clash(db, db.challenges.row(id))
  claim has_cause(old db, (old db).challenges.row(id), db.challenges.row(id), clock)
  claim db.challenges.differs_only_at(old db.challenges, id)

  saved = db.challenges.get(id) else return
  if not saved.status.is_live() { return }
  reason = obstacle(db, saved) else return

  // If its session is over then it has already ended, and a later edit doesn't rewrite that.
  current = db.status_at(saved, clock)
  status = if current.is_live() { :lapsed(reason) } else { current }
  db.challenges.put(id, Challenge { ..saved, status })
  if current.is_live() { news.tell_players(edit db, tx, id, saved.terms) }
}

fn obstacle(db: State, saved: Challenge) -> LapseReason? {
  claim if result is none { is_sound(db, saved) and has_no_clash(db, saved) }
  claim if result is some(reason) { is_cause(db, saved, reason) }

  terms = saved.terms
  if db.session_of(terms).is_canceled { return :session_canceled }
  system = db.system_of(terms)
  if not is_fair(terms.challenger.units, terms.opponent.units, system.gap) { return :gap_narrowed }
  if not is_within_limit(terms.challenger.units, terms.opponent.units, system.points_limit) {
    return :limit_lowered
  }

  obstacle_for(db, saved, terms.challenger) else obstacle_for(db, saved, terms.opponent)
}

fn obstacle_for(db: State, saved: Challenge, side: Side) -> LapseReason? {
  listed = db.units_of(side.player_id)
  if side.units.first_where(unit => not listed.has(unit)) is some(changed) {
    return :unit_changed(side.player_id, changed.details.name)
  }

  session_id = saved.terms.session_id
  has_other_game = saved.status is :waiting and db.has_game(side.player_id, session_id)
  can_come = db.is_free(side.player_id, session_id) and not has_other_game
  if can_come { none } else { :not_free(side.player_id) }
}

// ## What a review promises

spec fn only_ends_challenges(before: State, after: State) -> Bool {
  identical(after, State { ..before, challenges: after.challenges, unread: after.unread })
    and (every id: Text {
      is_same_or_ended(before.challenges.row(id), after.challenges.row(id))
    })
    and (every seat: (Text, Text) {
      after.challenges.rows_with(it => it.game, seat).size()
        <= before.challenges.rows_with(it => it.game, seat).size()
    })
}

spec fn is_same_or_ended(old_row: Challenge?, new_row: Challenge?) -> Bool {
  previous = old_row else return new_row is none
  current = new_row else return false
  has_ended = (previous.status is :waiting and current.status is :lapsed(_) | :expired)
    or (previous.status is :accepted and current.status is :lapsed(_) | :played)
  identical(current.terms, previous.terms)
    and (identical(current.status, previous.status) or has_ended)
}

// If it's still live, then its units are as their owners list them, it's within the gap and the
// limit, and both players are free in a session that's still on.
spec fn is_sound(db: State, row: Challenge?) -> Bool {
  saved = row else return true
  terms = saved.terms
  not saved.status.is_live()
    or (is_listed(db, terms.challenger)
      and is_listed(db, terms.opponent)
      and is_within_gap(db, terms)
      and fits_the_limit(db, terms)
      and db.free.row((terms.challenger.player_id, terms.session_id)) is not none
      and db.free.row((terms.opponent.player_id, terms.session_id)) is not none
      and db.sessions.row(terms.session_id) is some(session)
      and not session.is_canceled)
}

// If it's still waiting, then neither player has a game in its session.
spec fn has_no_clash(db: State, row: Challenge?) -> Bool {
  some(Challenge { terms, status: :waiting }) = row else return true
  not db.is_playing(terms.challenger.player_id, terms.session_id)
    and not db.is_playing(terms.opponent.player_id, terms.session_id)
}

spec fn all_have_cause(before: State, after: State, clock: HallTime) -> Bool {
  every id: Text {
    has_cause(before, before.challenges.row(id), after.challenges.row(id), clock)
  }
}

// If it has ended, then either its session is over or something in `db` stood in its way.
spec fn has_cause(db: State, old_row: Challenge?, new_row: Challenge?, clock: HallTime) -> Bool {
  (some(previous), some(current)) = (old_row, new_row) else return true
  if identical(current.status, previous.status) { return true }
  session = db.sessions.row(previous.terms.session_id) else return false
  if current.status is :lapsed(reason) {
    not session.details.is_over(clock) and is_cause(db, previous, reason)
  } else {
    session.details.is_over(clock)
  }
}

spec fn is_cause(db: State, saved: Challenge, reason: LapseReason) -> Bool {
  terms = saved.terms
  match reason {
    :session_canceled => db.sessions.row(terms.session_id) is some(session) and session.is_canceled
    :gap_narrowed => db.systems.row(terms.system_id) is not none and not is_within_gap(db, terms)
    :limit_lowered => is_within_gap(db, terms) and not fits_the_limit(db, terms)
    :unit_changed(player_id, name) => (player_id == terms.challenger.player_id
        and has_lost(db, terms.challenger, name))
      or (player_id == terms.opponent.player_id and has_lost(db, terms.opponent, name))
    :not_free(player_id) => terms.involves(player_id)
      and (db.free.row((player_id, terms.session_id)) is none
        or (saved.status is :waiting and db.is_playing(player_id, terms.session_id)))
    :zone_corrected => false
  }
}

spec fn only_lapses_reopened(before: State, after: State, clock: HallTime) -> Bool {
  identical(after, State { ..before, challenges: after.challenges, unread: after.unread })
    and (every id: Text {
      identical(after.challenges.row(id), before.challenges.row(id))
        or (is_reopened(before, before.challenges.row(id), clock)
          and before.challenges.row(id) is some(previous)
          and after.challenges.row(id)
            is some(Challenge { terms, status: :lapsed(:zone_corrected) })
          and identical(terms, previous.terms))
    })
}

spec fn is_reopened(db: State, row: Challenge?, clock: HallTime) -> Bool {
  row is some(Challenge { terms, status: :expired | :played })
    and db.sessions.row(terms.session_id) is some(session)
    and not session.details.is_over(clock)
}
