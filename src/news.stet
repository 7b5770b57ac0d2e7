// Keeps track of the challenges that someone else has changed since a player last looked, so that
// nobody turns up for a game that's off.
import server/backend { Now, Tx, User }
import ./access
import ./challenge { Challenge, Terms }
import ./inbox
import ./state { State }

// Saves a changed challenge, and tells its players.
pub fn announce(edit db: State, tx: Tx, id: Str, changed: Challenge) {
  db.challenges.put(id, changed)
  tell_players(edit db, tx, id, changed.terms)
}

// Whoever made the change already knows about it.
pub fn tell_players(edit db: State, tx: Tx, challenge_id: Str, terms: Terms) {
  claim identical(db, State { ..old db, unread: db.unread })

  for player_id in [terms.challenger.player_id, terms.opponent.player_id] {
    if player_id != tx.user_id { db.unread.put((player_id, challenge_id), ()) }
  }
}

pub fn tell_session(edit db: State, tx: Tx, session_id: Str) {
  claim identical(db, State { ..old db, unread: db.unread })

  for (id, saved) in db.challenges.all().to_list() {
    if saved.terms.session_id == session_id and saved.status.is_live() {
      tell_players(edit db, tx, id, saved.terms)
    }
  }
}

// How many challenges have news for this player, or need their answer.
export query count(user: User, db: State, now: Now) -> Int {
  inbox.all_for(db, user.id, now).count(it => it.is_unread or it.stage is :to_answer)
}

export mutation mark_read(edit db: State, edit tx: Tx, challenge_id: Text) {
  _ = access.own_challenge(db, tx.user_id, challenge_id)
  db.unread.remove((tx.user_id, challenge_id))
}
