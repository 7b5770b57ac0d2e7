// Ways to have two people act at about the same time.
import calls { ExportCall }
import tasks
import server/scenarios { Reply, TestClient }

// Has each of two clients send a call at once, in every order that a simulation tries. After each,
// `check` is given the first one's reply and the second one's.
pub fn race<A: Owned, B: Owned>(
  first: (TestClient, ExportCall<A>),
  second: (TestClient, ExportCall<B>),
  check: fn([Reply]),
) {
  simulate(only: [], () => {
    check(tasks.map_index(2, i => if i == 0 {
      first.0.post_call(first.1)
    } else {
      second.0.post_call(second.1)
    }))
  })
}
