// A notice of the opponent's newest message, with a button that goes to it. It stays in sight until
// the message has been on the screen, or the player dismisses it.
import widgets/toasts
import ../../src/messages { ShownMessage }

const max_quoted_bytes = 100

pub helper message_notice(writer: Str, said: [ShownMessage]) {
  // These are positions in `said`, or -1 for none.
  var announced = -1
  var seen = -1

  pub fn show() {
    @announced = said.find_last_where(message => not message.is_mine) else -1
  }

  pub fn saw(position: Int) { @seen = max(@seen, position) }

  task point_out {
    run while @announced > @seen
    restart on @announced

    if await toasts.show_with_button(summary(writer, said[..=@announced]), "Read", duration: 0s) {
      Window.scroll_into_view("message-{@announced}")
    }
  }
}

fn summary(writer: Str, said: [ShownMessage]) -> Text {
  texts = said.filter(message => not message.is_mine).map(message => message.text)
  newest = texts.last() else panic("a notice is only shown for a message")
  quote = newest.first_bytes(max_quoted_bytes)
    + if newest.size > max_quoted_bytes { "…" } else { "" }
  if texts.size == 1 { return "{writer} wrote: {quote}" }
  "{writer} has written {texts.size} messages. The newest: {quote}"
}
