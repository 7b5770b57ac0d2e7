// The messages between a challenge's two players.
import browser
import widgets/relative_time { RelativeTime }
import ../../src/inbox { ShownChallenge }
import ../../src/messages { ShownMessage }
import ./parts { PlayerName }
import ./stages

// A message that's this near the window's top or bottom, in pixels, may be behind a menu bar.
// Stet's look has one of 52 at the top and, on a phone, one of 56 at the bottom, and this adds 16
// to spare. If they grow, raise this, the scroll margins in conversation.css and the toasts' inset
// in style.css.
const bar_clearance = 72

// How much of a message has to show. Heights aren't whole pixels, so all of one may count as just
// under 1.
const fully_shown = 0.99

// The id of the element that shows the message at this position.
pub fn message_id(position: Int) -> HtmlName { "message-{position}" }

// `on.sight` is given the position of each of the opponent's messages that comes fully onto the
// screen, clear of the menu bars.
pub view Conversation(challenge: ShownChallenge, said: [ShownMessage], on.sight: Int) {
  live is_open = stages.is_live(challenge.stage)

  fn watch(message: HTMLElement, position: Int) {
    IntersectionObserver(
      sightings => if sightings.any(it => it.intersection_ratio >= fully_shown) {
        on.sight(position)
      },
      root_margin: "-{bar_clearance}px 0px",
      threshold: fully_shown,
    ).observe(message)
  }

  if said.is_empty() and not @is_open { return }
  <div class="card stack">
    <hgroup>
      <h2>"Messages"</h2>
      <p>"Only you and " <PlayerName tag={challenge.opponent}/> " can read these."</p>
    </hgroup>
    for i, message in said key i {
      <div
        id={message_id(i)}
        class="message"
        class.ours={message.is_mine}
        class.theirs={not message.is_mine}
        on.mount={if not message.is_mine { watch(element, i) }}
      >
        <strong>
          if message.is_mine { "You" } else { <PlayerName tag={challenge.opponent}/> }
        </strong>
        <small class="muted">" · " <RelativeTime at={message.sent_at} is_past={true}/></small>
        <p>{message.text}</p>
      </div>
    }
    if @is_open {
      <form
        on.submit={
          await Server.messages.send(challenge.id, form)
          form.reset()
        }
      >
        <div>
          <input
            name="text"
            aria-label="Message"
            placeholder="Which table shall we meet at?"
            required
            autocomplete="off"
          />
        </div>
        <button>"Send"</button>
      </form>
    }
  </div>
}
