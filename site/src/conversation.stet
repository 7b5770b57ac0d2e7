// The messages between a challenge's two players.
import browser
import widgets/relative_time { RelativeTime }
import ../../src/inbox { ShownChallenge }
import ../../src/messages { ShownMessage }
import ./parts { PlayerName }
import ./stages

// `on.sight` is given the position of each of the opponent's messages that comes fully onto the
// screen, clear of the menu bars.
pub view Conversation(challenge: ShownChallenge, said: [ShownMessage], on.sight: Int) {
  live is_open = stages.is_live(challenge.stage)

  fn watch(message: HTMLElement, position: Int) {
    IntersectionObserver(
      sightings => if sightings.any(it => it.intersection_ratio >= 0.99) { on.sight(position) },
      root_margin: "-72px 0px",
      threshold: 0.99,
    ).observe(message)
  }

  if said.is_empty() and not @is_open { return }
  <div class="card stack">
    <hgroup>
      <h2>"Messages"</h2>
      <p>"Only you and " <PlayerName tag={challenge.opponent}/> " can read these."</p>
    </hgroup>
    for i, message in said key i {
      <div
        id="message-{i}"
        class="message"
        class.ours={message.is_mine}
        class.theirs={not message.is_mine}
        on.mount={if not message.is_mine { watch(element, i) }}
      >
        <strong>
          if message.is_mine { "You" } else { <PlayerName tag={challenge.opponent}/> }
        </strong>
        <small class="muted">" · " <RelativeTime at={message.sent_at} is_past={true}/></small>
        <p>{message.text}</p>
      </div>
    }
    if @is_open {
      <form
        on.submit={
          await Server.messages.send(challenge.id, form)
          form.reset()
        }
      >
        <div>
          <input
            name="text"
            aria-label="Message"
            placeholder="Which table shall we meet at?"
            required
            autocomplete="off"
          />
        </div>
        <button>"Send"</button>
      </form>
    }
  </div>
}
