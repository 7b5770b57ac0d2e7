// What an organizer's change does to the challenges that have been arranged.
import ./state { State }

// Whether a change lapsed just this many games, and this many other challenges. It compares the
// rows themselves, so it doesn't depend on why they lapsed.
pub spec fn lapses_just(before: State, after: State, games: Int, challenges: Int) -> Bool {
  rows = before.challenges.entries()
  games == rows.count(((id, saved)) => saved.status is :accepted | :played and is_lapsed(after, id))
    and challenges
      == rows.count(((id, saved)) => saved.status is :waiting | :expired and is_lapsed(after, id))
}

spec fn is_lapsed(db: State, id: Text) -> Bool {
  db.challenges.row(id) is some(saved) and saved.status is :lapsed(_)
}
