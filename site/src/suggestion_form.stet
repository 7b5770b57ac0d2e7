// Lets the player who was challenged send the same battle back for another session.
import calls
import router
import ../../src/inbox { ShownChallenge }
import ../../src/sessions { ListedSession }
import ../../src/suggesting
import ./session_choices { SessionChoices }

pub view SuggestionForm(challenge: ShownChallenge, choices: [ListedSession]) {
  // A choice that has left the list can still be sent, so that the server can say why it has.
  var picked: ListedSession? = if choices is [only] { only } else { none }
  live chosen = choices.first_where(choice => choice.id == @picked?.id) else @picked
  live decision = calls.deciding_on(@chosen?.details)

  action send() {
    skip if running

    session = @chosen else fail calls.invalid("Choose a session first.")
    id = await Server.suggesting.send(challenge.id, session.id, @decision.seen)
    router.push("/challenges/{id}")
  }

  if challenge.stage is not :to_answer { return }
  <form class="card" on.submit={send()}>
    <hgroup>
      <h2>"Suggest another session"</h2>
      if choices.is_empty() {
        <p>"There's no other session that you can suggest."</p>
      } else {
        <p>"This declines the challenge, and sends the same battle back as a new one from you."</p>
      }
    </hgroup>
    if not choices.is_empty() {
      <SessionChoices
        legend="When would you rather play?"
        choices={choices}
        chosen_id={@chosen?.id else ""}
        on.choose={@picked = choices.first_where(choice => choice.id == value)}
      />
      <button>"Send suggestion"</button>
    }
  </form>
}
