// Who may see and do what. Queries and mutations get their rows from these functions, and don't
// test the user themselves. What's only for organizers takes `Staff` instead.
import calls
import server/backend { Staff }
import server/private_rows
import ../share/army { Unit }
import ./account { NameTag }
import ./challenge { Challenge, Terms }
import ./convention { hall_clock }
import ./state { GameSystem, Message, Session, State }

// ## What everyone who is signed in may see

pub fn system(db: State, id: Str) -> GameSystem {
  db.systems.get(id) else fail calls.not_found("That game system has been removed.")
}

// A session that games can still be arranged in.
pub fn open_session(db: State, id: Str, now: Moment) -> Session {
  session = db.sessions.get(id) else fail calls.not_found("There's no such session.")
  name = session.details.name
  if session.is_canceled { fail calls.invalid("{name} has been canceled.") }
  if session.details.is_over(hall_clock(db, now)) { fail calls.invalid("{name} is over.") }
  session
}

pub fn opponent(db: State, user_id: Str, opponent_id: Str) -> NameTag {
  if opponent_id == user_id { fail calls.invalid("You can't challenge yourself.") }
  if not db.names.has(opponent_id) { fail calls.not_found("There's no such player.") }
  account.tag_of(db, opponent_id)
}

// ## What's an attendee's own

pub fn own_unit(db: State, user_id: Str, id: Str) -> Unit {
  db.units_of(user_id).first_where(unit => unit.id == id)
    else fail calls.not_found("That unit is no longer on your list.")
}

// Anyone else is told that it doesn't exist, even an organizer.
pub fn own_challenge(db: State, user_id: Str, id: Str) -> Challenge {
  if db.challenges.get(id) is some(saved) and saved.terms.involves(user_id) { return saved }
  fail calls.not_found("You have no such challenge.")
}

// Those that they've sent or received, with their ids, oldest first.
pub fn own_challenges(db: State, user_id: Str) -> List<(Text, Challenge)> {
  db.challenges.all_with_key(it => it.player, user_id).to_list()
}

pub fn received_challenge(db: State, user_id: Str, id: Str) -> Challenge {
  saved = own_challenge(db, user_id, id)
  if saved.terms.opponent.player_id != user_id {
    fail calls.forbidden("Only the player who was challenged can answer.")
  }

  saved
}

pub fn sent_challenge(db: State, user_id: Str, id: Str) -> Challenge {
  saved = own_challenge(db, user_id, id)
  if saved.terms.challenger.player_id != user_id {
    fail calls.forbidden("Only the player who sent a challenge can withdraw it.")
  }

  saved
}

// This is the only way to look inside a message, as main.stet claims.
pub fn messages(db: State, user_id: Str, challenge_id: Str) -> List<Message> {
  claim if succeeds {
    db.challenges.row(challenge_id) is some(saved)
      and (user_id == saved.terms.challenger.player_id or user_id == saved.terms.opponent.player_id)
  }

  claim if succeeds {
    result.count(message => message.author_id == user_id) == written_by(db, user_id, challenge_id)
  }

  claim before private_rows.read_as(owner) { owner == challenge_id }

  _ = own_challenge(db, user_id, challenge_id)
  reader = private_rows.read_as(challenge_id)
  db.messages.all().under(challenge_id).values().filter_map(stored => copy stored.read(reader))
}

// How many of a challenge's saved messages are this player's.
pub spec fn written_by(db: State, player_id: Str, challenge_id: Str) -> Int {
  reader = private_rows.read_as(challenge_id)
  db.messages.all()
    .under(challenge_id)
    .values()
    .count(stored => { stored.read(reader)?.author_id == player_id })
}

// ## What organizers may see

// Challenges that are waiting or have fallen through stay between their players.
pub fn accepted_games(db: State, _: Staff) -> List<(Text, Terms)> {
  claim every (id, _) in result {
    db.challenges.row(id) is some(Challenge { status: :accepted | :played, .. })
  }

  db.challenges.all()
    .to_list()
    .filter(((_, saved)) => saved.status.is_game())
    .map(((id, saved)) => (id, saved.terms))
}
