// Answering a challenge by sending the same battle back for another session.
import calls { Seen }
import server/backend { Now, Tx, User }
import ../share/points_limit { lower }
import ../share/timetable { SessionDetails }
import ./access
import ./account
import ./answering
import ./battles { bounds_in, is_as_asked, is_largest_now }
import ./challenge { Challenge, Terms }
import ./challenging
import ./inbox
import ./matching { Bounds }
import ./schedule { shared_sessions }
import ./sessions { ListedSession }
import ./state { State }

// The other sessions that a waiting challenge could be played in. Its own is left out because it's
// waiting there.
export query choices(user: User, db: State, now: Now, id: Text) -> List<ListedSession> {
  saved = access.own_challenge(db, user.id, id)
  if saved.status is not :waiting { return [] }
  opponent_id = saved.terms.sides_for(user.id).1.player_id
  waiting = access.own_challenges(db, user.id)
    .filter(((_, other)) => other.status is :waiting and other.terms.involves(opponent_id))
  shared_sessions(db, user.id, opponent_id, now)
    .filter(session => not waiting.any(((_, other)) => other.terms.session_id == session.id))
}

// Declines the challenge `id`, and returns the new one's id. `seen` is the chosen session as it was
// shown, which is none until the player has chosen one.
export mutation send(
  edit db: State,
  edit tx: Tx,
  id: Text,
  session_id: Text,
  seen: Seen<SessionDetails?>,
) -> Text {
  // It declines one challenge and sends one, or it does neither. No other challenge changes, and
  // nor does any message.
  claim if fails { identical(db, old db) }
  claim if succeeds {
    (old db).challenges.row(id) is some(Challenge { terms, status: :waiting })
      and terms.opponent.player_id == tx.user_id
      and db.challenges.row(id) == Challenge { terms, status: :declined }
      and (old db).challenges.row(result) is none
  }

  claim if succeeds {
    identical(db, State { ..old db, challenges: db.challenges, unread: db.unread })
      and (every other: Text {
        other == id
          or other == result
          or identical(db.challenges.row(other), (old db).challenges.row(other))
      })
  }

  // The same units go back, under the lower limit, for the other session as it was shown.
  claim if succeeds {
    (old db).challenges.row(id) is some(answered)
      and db.challenges.row(result) is some(Challenge { terms, status: :waiting })
      and (terms.challenger, terms.opponent) == (answered.terms.opponent, answered.terms.challenger)
      and terms.system_id == answered.terms.system_id
      and db.systems.row(terms.system_id) is some(system)
      and terms.points_limit == lower(answered.terms.points_limit, system.details.points_limit)
      and terms.session_id == session_id
      and session_id != answered.terms.session_id
      and db.sessions.row(session_id) is some(session)
      and seen.value == session.details
  }

  // Nobody gains or loses a game by it, or is asked to play without a marked unit or over a limit.
  claim every player_id: Text, any_session: Text {
    db.is_playing(player_id, any_session) == (old db).is_playing(player_id, any_session)
  }

  claim if succeeds and db.challenges.row(result) is some(Challenge { terms, .. }) {
    every side in [terms.challenger, terms.opponent] {
      is_as_asked(old db, side.player_id, terms.system_id, terms.points_limit, side.units)
    }
  }

  saved = access.received_challenge(db, tx.user_id, id)
  answering.check_is_still(db, tx, saved, :waiting)
  first = saved.terms
  if session_id == first.session_id {
    fail calls.invalid("This challenge is already for that session. Choose another.")
  }

  challenging.check_can_meet(db, tx, first.challenger.player_id, session_id)
  bounds = bounds_in(db.system_of(first), first.points_limit)
  check_can_resend(db, first, bounds)
  seen.check_unchanged(
    db.sessions.get(session_id)?.details,
    "This session has changed since you saw it. Check its time, and send it again.",
  )

  answering.decline(edit db, edit tx, id)
  challenging.post(edit db, edit tx, Terms {
    system_id: first.system_id,
    session_id,
    gap: bounds.gap,
    points_limit: bounds.points_limit,
    challenger: first.opponent,
    opponent: first.challenger,
  })
}

// A waiting challenge outlasts a new mark, a new unit or a wider gap. But a new one has to have the
// marked units and be the largest battle, and a suggestion can't pick other units to get there.
fn check_can_resend(db: State, first: Terms, bounds: Bounds) {
  (ours, theirs) = (first.opponent, first.challenger)
  for (side, who) in [
    (ours, Text("you've")),
    (theirs, "{account.name_of(db, theirs.player_id)} has"),
  ] {
    if inbox.marked_but_absent(db, first.system_id, side).first() is some(unit) {
      fail calls.invalid(
        "This battle can't be sent again, since it leaves out {unit.details.name}, which {who} marked “Must play”."
      )
    }
  }

  if not is_largest_now(db, first.system_id, ours, theirs, bounds) {
    fail calls.invalid(
      "This battle can't be sent again, since your units and theirs now make a larger one."
    )
  }
}
