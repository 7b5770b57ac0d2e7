// What its players can do to a challenge once it's sent.
import calls { Seen }
import server/backend { Tx }
import ../share/timetable { SessionDetails }
import ./access
import ./challenge { Challenge, Status }
import ./convention { hall_clock }
import ./inbox
import ./lapsing
import ./news
import ./state { State }

// A challenge's terms never change, but an organizer may have moved its session since it was shown.
export mutation accept(edit db: State, edit tx: Tx, id: Text, seen: Seen<SessionDetails>) {
  saved = access.received_challenge(db, tx.user_id, id)
  check_is_still(db, tx, saved, :waiting)
  terms = saved.terms
  seen.check_unchanged(
    db.session_of(terms).details,
    "This session has changed since you saw it. Check its time, and accept again.",
  )

  // Taking a game makes a player's other challenges lapse, so this is only a last line of defense.
  if db.has_game(terms.challenger.player_id, terms.session_id)
      or db.has_game(terms.opponent.player_id, terms.session_id) {
    fail calls.invalid("One of you already has a game in this session.")
  }

  news.announce(edit db, tx, id, Challenge { terms, status: :accepted })
  lapsing.review_rivals(edit db, tx, id, terms)
}

export mutation decline(edit db: State, edit tx: Tx, id: Text) {
  saved = access.received_challenge(db, tx.user_id, id)
  check_is_still(db, tx, saved, :waiting)
  news.announce(edit db, tx, id, Challenge { ..saved, status: :declined })
}

export mutation withdraw(edit db: State, edit tx: Tx, id: Text) {
  saved = access.sent_challenge(db, tx.user_id, id)
  check_is_still(db, tx, saved, :waiting)
  news.announce(edit db, tx, id, Challenge { ..saved, status: :withdrawn })
}

export mutation call_off(edit db: State, edit tx: Tx, id: Text) {
  saved = access.own_challenge(db, tx.user_id, id)
  check_is_still(db, tx, saved, :accepted)
  news.announce(edit db, tx, id, Challenge { ..saved, status: :called_off(tx.user_id) })
}

pub fn check_is_still(db: State, tx: Tx, saved: Challenge, expected: Status) {
  proved require expected.is_live()
  claim if succeeds {
    saved.status == expected
      and db.sessions.row(saved.terms.session_id) is some(session)
      and not session.details.is_over(hall_clock(db, tx.now))
  }

  status = db.status_at(saved, hall_clock(db, tx.now))
  if status != expected {
    (_, explanation) = inbox.describe(db, tx.user_id, saved.terms, status)
    fail calls.invalid("You can't do that now. {explanation}")
  }
}
