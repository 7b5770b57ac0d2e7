// Ways to have two people act at about the same time.
import calls { ExportCall }
import tasks
import test_tabs { BrowserTab }
import server/scenarios { Reply, TestClient, wait }

// Has each of two clients send a call at once, in every order that a simulation tries. After each,
// `check` is given the first one's reply and the second one's.
pub fn race<A: Owned, B: Owned>(
  first: (TestClient, ExportCall<A>),
  second: (TestClient, ExportCall<B>),
  check: fn([Reply]),
) {
  simulate(only: [], () => {
    check(tasks.map_index(2, i => if i == 0 {
      first.0.post_call(first.1)
    } else {
      second.0.post_call(second.1)
    }))
  })
}

pub data Timing {
  delay: Duration = 5s,  // How long a press is on its way, if the change is to overtake it.
  delays_only_the_press: Bool = false,  // Otherwise the tab's later requests are as slow.
  pause: Duration = 1s,  // From the change to a press that follows it.
  tries_double_click: Bool = false,
  settle: Duration = 10s,  // How long to wait after both.
}

// Presses a button just after someone else's change, and also so that the change overtakes the
// press. The test runs once for each. This returns what `change` does.
pub fn press_around<T: Owned>(
  tab: BrowserTab,
  button: Str,
  change: fn() -> T,
  timing: Timing = Timing {},
) -> T {
  is_overtaken = each(true, false)
  if is_overtaken {
    tab.set_network(:late_request(timing.delay))
    tab.click(button)
    if timing.delays_only_the_press { tab.set_network(:ok) }
  }

  reply = change()
  wait(timing.pause)
  if not is_overtaken {
    is_double = timing.tries_double_click and each(false, true)
    if is_double { tab.double_click(button) } else { tab.click(button) }
  }

  wait(timing.settle)
  reply
}
