// Ends the challenges that can't go ahead any more. A mutation calls this after it changes anything
// that a challenge depends on.
import server/backend { Tx }
import ./challenge { Challenge, LapseReason, Side }
import ./convention { hall_clock }
import ./matching { is_fair }
import ./news
import ./state { State }

pub fn review_player(edit db: State, tx: Tx, player_id: Str) {
  ids = db.challenges.all_with_key(it => it.player, player_id).keys()
  review(edit db, tx, ids)
}

pub fn review_all(edit db: State, tx: Tx) { review(edit db, tx, db.challenges.all().keys()) }

fn review(edit db: State, tx: Tx, ids: [Text]) {
  clock = hall_clock(db, tx.now)
  for id in ids {
    saved = db.challenges.get(id) else continue
    if not saved.status.is_live() { continue }
    reason = obstacle(db, saved) else continue

    // If its session is over then it has already ended, and a later edit doesn't rewrite that.
    current = db.status_at(saved, clock)
    status = if current.is_live() { :lapsed(reason) } else { current }
    news.announce(edit db, tx, id, Challenge { ..saved, status })
  }
}

fn obstacle(db: State, saved: Challenge) -> LapseReason? {
  terms = saved.terms
  if db.session_of(terms).is_canceled { return :session_canceled }
  if not is_fair(terms.challenger.units, terms.opponent.units, db.system_of(terms).gap) {
    return :gap_narrowed
  }

  obstacle_for(db, saved, terms.challenger) else obstacle_for(db, saved, terms.opponent)
}

fn obstacle_for(db: State, saved: Challenge, side: Side) -> LapseReason? {
  listed = db.units_of(side.player_id)
  if side.units.first_where(unit => not listed.has(unit)) is some(changed) {
    return :unit_changed(side.player_id, changed.details.name)
  }

  session_id = saved.terms.session_id
  has_other_game = saved.status is :waiting and db.has_game(side.player_id, session_id)
  can_come = db.is_free(side.player_id, session_id) and not has_other_game
  if can_come { none } else { :not_free(side.player_id) }
}
