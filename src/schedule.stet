// When an attendee is free to play.
import calls
import server/backend { Now, Tx, User }
import ./access
import ./lapsing
import ./sessions { ListedSession }
import ./state { State }

// A slot is open if a game could still be arranged in it.
pub data Slot { session: ListedSession, is_free: Bool, is_open: Bool }

export query mine(user: User, db: State, now: Now) -> List<Slot> {
  sessions.in_order(db, now).map(session => Slot {
    session,
    is_free: db.is_free(user.id, session.id),
    is_open: not session.is_over and db.is_available(user.id, session.id),
  })
}

// The sessions in which this player could take on a game.
pub fn open_sessions(db: State, player_id: Str, now: Moment) -> List<ListedSession> {
  sessions.in_order(db, now)
    .filter(session => not session.is_over and db.is_available(player_id, session.id))
}

// The sessions in which both players could take on a game.
pub fn shared_sessions(db: State, our_id: Str, their_id: Str, now: Moment) -> List<ListedSession> {
  open_sessions(db, our_id, now).filter(session => db.is_available(their_id, session.id))
}

export mutation set_free(edit db: State, edit tx: Tx, session_id: Text, is_free: Bool) {
  session = access.open_session(db, session_id, tx.now).details
  if is_free {
    db.free.put((tx.user_id, session_id), ())
  } else if db.has_game(tx.user_id, session_id) {
    fail calls.invalid("You have a game in {session.name}. Call it off first.")
  } else {
    db.free.remove((tx.user_id, session_id))
    lapsing.review_player(edit db, tx, tx.user_id)
  }
}

// For someone who has left, so that nobody challenges them or waits for them at a table.
pub fn clear(edit db: State, tx: Tx, player_id: Str) {
  _ = db.free.remove_range(:under(player_id))
  lapsing.review_player(edit db, tx, player_id)
}
