// The server's routes.
import server/backend
import server/http
import ../share/sizes { max_call_bytes }
import ./account
import ./account_mail
import ./books
import ./chapters
import ./comparison
import ./feedback
import ./invitations
import ./people
import ./quitting
import ./readers
import ./reading
import ./reset
import ./results
import ./rounds
import ./state { database }
import ./twists

// To keep one user from filling the server, add `calls_per_tenant` (`stet doc OVERLOAD`).
pub fn config() -> http.Config {
  http.Config {
    max_body: max_call_bytes,
    logged_params: ["id"],  // The log shows each mutation's id, so it mustn't be a secret.
  }
}

// A file's add_routes serves its queries and mutations.
pub fn add(edit router: backend.Router) {
  account.add_routes(edit router)
  books.add_routes(edit router)
  chapters.add_routes(edit router)
  comparison.add_routes(edit router)
  feedback.add_routes(edit router)
  invitations.add_routes(edit router)
  people.add_routes(edit router)
  quitting.add_routes(edit router)
  readers.add_routes(edit router)
  reading.add_routes(edit router)
  reset.add_routes(edit router)
  results.add_routes(edit router)
  rounds.add_routes(edit router)
  twists.add_routes(edit router)
  backend.add_sign_out(edit router, database)
  router.background(() => account_mail.send_codes(database))
  router.background(() => account_mail.send_links(database))
}

// Says who sent each request.
pub fn identify(request: backend.Credentials) -> backend.Identity {
  backend.identify(request, database.members())
}
