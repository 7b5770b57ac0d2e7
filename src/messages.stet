// What a challenge's two players say to each other, such as which table to meet at.
import calls
import server/backend { Tx, User }
import server/private_rows { Private }
import ./access
import ./convention { hall_clock }
import ./news
import ./state { Message, State }

pub type MessageText = state.MessageText

pub data ShownMessage { text: Text, sent_at: Moment, is_mine: Bool }

// For each player, on each challenge.
const max_messages = 50

export query list(user: User, db: State, challenge_id: Text) -> List<ShownMessage> {
  claim before access.messages(_, reader_id, id) { reader_id == user.id and id == challenge_id }

  access.messages(db, user.id, challenge_id).map(message => ShownMessage {
    text: message.text,
    sent_at: message.sent_at,
    is_mine: message.author_id == user.id,
  })
}

export mutation send(edit db: State, edit tx: Tx, challenge_id: Text, text: MessageText) {
  // Whether a player may write depends only on what they've written there themselves.
  claim if is_open_to(old db, tx, challenge_id) {
    succeeds == (access.written_by(old db, tx.user_id, challenge_id) < 50)
  }

  saved = access.own_challenge(db, tx.user_id, challenge_id)
  if not db.status_at(saved, hall_clock(db, tx.now)).is_live() {
    fail calls.invalid("This challenge has ended, so it takes no more messages.")
  }

  said = access.messages(db, tx.user_id, challenge_id)
  if said.count(message => message.author_id == tx.user_id) >= max_messages {
    fail calls.invalid("You've used your {max_messages} messages on this challenge.")
  }

  message = Message { author_id: tx.user_id, text, sent_at: tx.now }
  db.messages.insert((challenge_id, tx.new_id()), Private(challenge_id, message))
  news.tell_players(edit db, tx, challenge_id, saved.terms)
}

spec fn is_open_to(db: State, tx: Tx, challenge_id: Str) -> Bool {
  db.challenges.row(challenge_id) is some(saved)
    and saved.terms.involves(tx.user_id)
    and saved.status is :waiting | :accepted
    and db.sessions.row(saved.terms.session_id) is some(session)
    and not session.details.is_over(hall_clock(db, tx.now))
}
