// The server's routes.
import server/backend
import server/http
import ./account
import ./account_mail
import ./answering
import ./board
import ./challenging
import ./convention
import ./inbox
import ./messages
import ./news
import ./opponents
import ./people
import ./reset
import ./schedule
import ./sessions
import ./state { database }
import ./suggesting
import ./systems
import ./units

// To keep one user from filling the server, add `calls_per_tenant` (`stet doc OVERLOAD`).
pub fn config() -> http.Config {
  http.Config {
    logged_params: ["id"],  // The log shows each mutation's id, so it mustn't be a secret.
  }
}

// A file's add_routes serves its queries and mutations.
pub fn add(edit router: backend.Router) {
  account.add_routes(edit router)
  answering.add_routes(edit router)
  board.add_routes(edit router)
  challenging.add_routes(edit router)
  convention.add_routes(edit router)
  inbox.add_routes(edit router)
  messages.add_routes(edit router)
  news.add_routes(edit router)
  opponents.add_routes(edit router)
  people.add_routes(edit router)
  reset.add_routes(edit router)
  schedule.add_routes(edit router)
  sessions.add_routes(edit router)
  suggesting.add_routes(edit router)
  systems.add_routes(edit router)
  units.add_routes(edit router)
  backend.add_sign_out(edit router, database)
  router.background(() => account_mail.send_codes(database))
  router.background(() => account_mail.send_links(database))
}

// Says who sent each request.
pub fn identify(request: backend.Credentials) -> backend.Identity {
  backend.identify(request, database.members())
}
