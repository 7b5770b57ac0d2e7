// Who may see and do what. Queries and mutations get their rows from these functions, and don't
// test the user themselves. What's only for organizers takes `Staff` instead.
import calls
import ./state { GameSystem, State }

// ## What everyone who is signed in may see

pub fn system(db: State, id: Str) -> GameSystem {
  db.systems.get(id) else fail calls.not_found("That game system has been removed.")
}
