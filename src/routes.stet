// The server's routes.
import server/backend
import server/http
import server/verbs { Verbs }
import ./account
import ./account_mail
import ./agenda
import ./arranging
import ./board
import ./chat
import ./handover_mail
import ./items
import ./moving
import ./people
import ./photos
import ./reset
import ./spots
import ./state { database }
import ./town
import ./week

pub fn config() -> http.Config {
  http.Config {
    logged_params: ["id"],  // The log shows each mutation's id, so it mustn't be a secret.
  }
}

// A file's add_routes serves its queries and mutations.
pub fn add(edit router: backend.Router) {
  account.add_routes(edit router)
  agenda.add_routes(edit router)
  arranging.add_routes(edit router)
  board.add_routes(edit router)
  chat.add_routes(edit router)
  items.add_routes(edit router)
  moving.add_routes(edit router)
  people.add_routes(edit router)
  photos.add_routes(edit router)
  reset.add_routes(edit router)
  spots.add_routes(edit router)
  town.add_routes(edit router)
  week.add_routes(edit router)
  router.stream("GET /photos/:id", photos.send)
  backend.add_sign_out(edit router, database)
  router.background(() => account_mail.send_codes(database))
  router.background(() => account_mail.send_links(database))
  router.background(() => handover_mail.send_queued())
}

// Says who sent each request.
pub fn identify(request: backend.Credentials) -> backend.Identity {
  backend.identify(request, database.members())
}
