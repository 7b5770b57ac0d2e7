// A notice of the opponent's newest message, with a button that goes to it. It stays in sight until
// the message has been on the screen, or the player dismisses it.
import widgets/toasts
import ../../src/messages { ShownMessage }
import ./conversation { message_id }

const max_quoted_bytes = 100

pub helper message_notice(writer: Str, said: [ShownMessage]) {
  // These are positions in `said`: of the message that the notice is about, and of the newest that
  // has been on the screen.
  var announced: Int? = none
  var seen: Int? = none

  pub fn show() {
    @announced = said.find_last_where(message => not message.is_mine)
  }

  pub fn saw(position: Int) { @seen = max(position, @seen else position) }

  // Stopping or restarting this takes its toast away.
  task point_out {
    run while is_unseen(@announced, @seen)
    restart on @announced

    position = @announced else panic("it only runs for a message")
    if await toasts.show_with_button(summary(writer, said, position), "Read", duration: 0s) {
      Window.scroll_into_view(message_id(position))
    }
  }
}

fn is_unseen(announced: Int?, seen: Int?) -> Bool {
  position = announced else return false
  position > (seen else return true)
}

// Quotes the message at `position`, and counts its writer's up to there.
fn summary(writer: Str, said: [ShownMessage], position: Int) -> Text {
  text = said[position].text
  quote = text.first_bytes(max_quoted_bytes) + if text.size > max_quoted_bytes { "…" } else { "" }
  count = said[..=position].count(message => not message.is_mine)
  if count == 1 { return "{writer} wrote: {quote}" }
  "{writer} has written {count} messages. The newest: {quote}"
}
