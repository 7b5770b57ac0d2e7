// Keeps track of the challenges that someone else has changed since a player last looked, so that
// nobody turns up for a game that's off.
import server/backend { Now, Tx, User }
import ../share/timetable { SessionDetails }
import ./access
import ./challenge { Challenge, Terms }
import ./convention { hall_clock }
import ./inbox { Stage }
import ./state { State }

// Saves a changed challenge, and tells its players.
pub fn announce(edit db: State, tx: Tx, id: Str, changed: Challenge) {
  db.challenges.put(id, changed)
  tell_players(edit db, tx, id, changed.terms)
}

// Whoever made the change already knows about it.
pub fn tell_players(edit db: State, tx: Tx, challenge_id: Str, terms: Terms) {
  claim identical(db, State { ..old db, unread: db.unread })

  for player_id in [terms.challenger.player_id, terms.opponent.player_id] {
    if player_id != tx.user_id { db.unread.put((player_id, challenge_id), ()) }
  }
}

pub fn tell_session(edit db: State, tx: Tx, session_id: Str) {
  claim identical(db, State { ..old db, unread: db.unread })

  for (id, saved) in db.challenges.all().to_list() {
    if saved.terms.session_id == session_id and saved.status.is_live() {
      tell_players(edit db, tx, id, saved.terms)
    }
  }
}

// How many challenges have news for this player, or need their answer.
export query count(user: User, db: State, now: Now) -> Int {
  inbox.all_for(db, user.id, now).count(it => it.is_unread or it.stage is :to_answer)
}

// Everything about a challenge that can be news, as a player's screen showed it.
pub data Glimpse { stage: Stage, session: SessionDetails, message_count: Int }

// This may arrive late. If the challenge has moved on by then, it's still new to them.
export mutation mark_read(edit db: State, edit tx: Tx, challenge_id: Text, shown: Glimpse) {
  saved = access.own_challenge(db, tx.user_id, challenge_id)
  status = db.status_at(saved, hall_clock(db, tx.now))
  current = Glimpse {
    stage: inbox.describe(db, tx.user_id, saved.terms, status).0,
    session: db.session_of(saved.terms).details,
    message_count: db.messages.count_under(challenge_id),
  }

  if shown == current { db.unread.remove((tx.user_id, challenge_id)) }
}
