// The messages between a challenge's two players.
import widgets/relative_time { RelativeTime }
import ../../src/inbox { ShownChallenge }
import ../../src/messages { ShownMessage }
import ./parts { PlayerName }
import ./stages

pub view Conversation(challenge: ShownChallenge, said: [ShownMessage]) {
  live is_open = stages.is_live(challenge.stage)

  if said.is_empty() and not @is_open { return }
  <div class="card stack">
    <hgroup>
      <h2>"Messages"</h2>
      <p>"Only you and " <PlayerName tag={challenge.opponent}/> " can read these."</p>
    </hgroup>
    for i, message in said key i {
      <div class="message" class.ours={message.is_mine} class.theirs={not message.is_mine}>
        <strong>
          if message.is_mine { "You" } else { <PlayerName tag={challenge.opponent}/> }
        </strong>
        <small class="muted">" · " <RelativeTime at={message.sent_at} is_past={true}/></small>
        <p>{message.text}</p>
      </div>
    }
    if @is_open {
      <form
        on.submit={
          await Server.messages.send(challenge.id, form)
          form.reset()
        }
      >
        <div>
          <input
            name="text"
            aria-label="Message"
            placeholder="Which table shall we meet at?"
            required
            autocomplete="off"
          />
        </div>
        <button>"Send"</button>
      </form>
    }
  </div>
}
