// Proves that a stranger learns nothing by asking for a challenge, its messages or the sessions
// that could be suggested for it. Nothing calls this code.
import server/backend { Now, User }
import ./challenge { Challenge }
import ./inbox
import ./messages
import ./state { Message, State }
import ./suggesting

type Outcome<T, E> = replied(T) | refused(E)

fn outcome<T, E>(query: fn() -> T fails E) -> Outcome<T, E> {
  :replied(query() catch refusal { return :refused(refusal) })
}

// This doesn't call `involves`, or a mistake there would change the rule along with the code.
fn is_player(user: User, row: Challenge?) -> Bool {
  row is some(saved)
    and (saved.terms.challenger.player_id == user.id or saved.terms.opponent.player_id == user.id)
}

// Whatever someone else's challenge and its messages are, asking about it gets the same refusal
// as it would if there were no such challenge.
pub fn strangers_learn_nothing(db: State, user: User, now: Now, id: Text) -> ProofOnly<Bool>
    fails nothing {
  claim result

  if is_player(user, db.challenges.get(id)) { return proof_only(true) }
  empty = State {}
  (challenge, no_challenge) =
    (outcome(() => inbox.one(user, db, now, id)), outcome(() => inbox.one(user, empty, now, id)))
  (said, nothing_said) =
    (outcome(() => messages.list(user, db, id)), outcome(() => messages.list(user, empty, id)))
  (choices, no_choices) = (
    outcome(() => suggesting.choices(user, db, now, id)),
    outcome(() => suggesting.choices(user, empty, now, id)),
  )
  proof_only(
    identical(challenge, no_challenge)
      and identical(said, nothing_said)
      and identical(choices, no_choices)
  )
}
