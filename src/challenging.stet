// Sending a challenge.
import calls { Seen }
import server/backend { Tx }
import ../share/points_limit { PointsLimit }
import ../share/timetable { SessionDetails }
import ./access
import ./battles { battle_between, bounds_in, is_as_asked }
import ./challenge { Challenge, max_attempts, Side, Terms }
import ./convention { hall_clock }
import ./matching { Battle }
import ./news
import ./state { State }

// What a sender is looking at. `session` is none until they've chosen one.
pub data Proposal { battle: Battle, session: SessionDetails? }

// The server picks the units again. `seen` only makes sure that they, and the session's time, are
// the ones that were shown. `points_limit` is the sender's own.
export mutation send(
  edit db: State,
  edit tx: Tx,
  system_id: Text,
  opponent_id: Text,
  seen: Seen<Proposal>,
  session_id: Text,
  points_limit: PointsLimit? = none,
) -> Text {
  // What's saved is what was asked for, and what the sender was shown.
  claim if succeeds {
    db.challenges.row(result) is some(Challenge { terms, status: :waiting })
      and (terms.system_id, terms.session_id) == (system_id, session_id)
      and terms.opponent.player_id == opponent_id
      and (terms.challenger.units, terms.opponent.units)
        == (seen.value.battle.ours, seen.value.battle.theirs)
      and db.sessions.row(session_id) is some(session)
      and seen.value.session == session.details
  }

  // It keeps the limit that applied, and both sides fit that and have their marked units.
  claim if succeeds {
    db.challenges.row(result) is some(sent)
      and db.systems.row(system_id) is some(system)
      and sent.terms.points_limit == bounds_in(system.details, points_limit).points_limit
      and is_as_asked(old db, tx.user_id, system_id, points_limit, sent.terms.challenger.units)
      and is_as_asked(old db, opponent_id, system_id, points_limit, sent.terms.opponent.units)
  }

  // Where several choices of units make the largest battle, it has the one that's on offer.
  claim if succeeds {
    db.systems.row(system_id) is some(system)
      and seen.value.battle == battle_between(
        old db,
        tx.user_id,
        opponent_id,
        system_id,
        bounds_in(system.details, points_limit),
      )
  }

  bounds = bounds_in(access.system(db, system_id).details, points_limit)
  check_can_meet(db, tx, opponent_id, session_id)
  battle = battle_between(db, tx.user_id, opponent_id, system_id, bounds)
    else fail calls.invalid("Your units and theirs no longer make a fair battle.")
  changed = if seen.value.battle == battle { "session" } else { "battle" }
  seen.check_unchanged(
    Proposal { battle, session: db.sessions.get(session_id)?.details },
    "This {changed} has changed since you saw it. Look it over, and send it again.",
  )

  post(edit db, edit tx, Terms {
    system_id,
    session_id,
    gap: bounds.gap,
    points_limit: bounds.points_limit,
    challenger: Side { player_id: tx.user_id, units: battle.ours },
    opponent: Side { player_id: opponent_id, units: battle.theirs },
  })
}

// Saves a new challenge, tells the other player, and returns its id.
pub fn post(edit db: State, edit tx: Tx, terms: Terms) -> Text {
  id = tx.new_id()
  db.challenges.insert(id, Challenge { terms, status: :waiting })
  news.tell_players(edit db, tx, id, terms)
  id
}

pub fn check_can_meet(db: State, tx: Tx, opponent_id: Str, session_id: Str) {
  claim if succeeds {
    db.sessions.row(session_id) is some(session)
      and not session.is_canceled
      and not session.details.is_over(hall_clock(db, tx.now))
      and db.free.row((tx.user_id, session_id)) is not none
      and db.free.row((opponent_id, session_id)) is not none
      and not db.is_playing(tx.user_id, session_id)
      and not db.is_playing(opponent_id, session_id)
  }

  claim if succeeds {
    every id: Text {
      if db.challenges.row(id) is some(Challenge { terms, status: :waiting }) {
        terms.session_id != session_id
          or not terms.involves(tx.user_id)
          or not terms.involves(opponent_id)
      }
    }
  }

  opponent = access.opponent(db, tx.user_id, opponent_id).name
  session = access.open_session(db, session_id, tx.now).details.name
  if not db.is_available(tx.user_id, session_id) {
    fail calls.invalid("You're no longer free in {session}.")
  }

  if not db.is_available(opponent_id, session_id) {
    fail calls.invalid("{opponent} is no longer free in {session}.")
  }

  earlier = access.own_challenges(db, tx.user_id)
  is_repeat = earlier.any(((_, other)) => {
    other.status is :waiting
      and other.terms.session_id == session_id
      and other.terms.involves(opponent_id)
  })

  if is_repeat {
    fail calls.invalid("You and {opponent} already have a challenge waiting for {session}.")
  }

  attempts = earlier.count(((_, other)) => {
    other.terms.session_id == session_id and other.terms.opponent.player_id == opponent_id
  })

  if attempts >= max_attempts {
    fail calls.invalid(
      "You've already sent {opponent} {attempts} challenges for {session}, which is the limit."
    )
  }
}
