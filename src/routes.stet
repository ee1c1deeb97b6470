// The server's routes.
import server/backend
import server/http
import ./account
import ./account_mail
import ./cards
import ./studies
import ./handover
import ./menus
import ./name_list
import ./people
import ./progress
import ./reset
import ./results
import ./sort_list
import ./sorting
import ./state { database }

// To keep one user from filling the server, add `calls_per_tenant` (`stet doc OVERLOAD`).
pub fn config() -> http.Config {
  http.Config {
    logged_params: ["id"],  // The log shows each mutation's id, so it mustn't be a secret.
  }
}

// A researcher's calls hold all of a study's sorts at once. README.md says how many these allow.
const reading_every_sort = http.Options { memory: 2 << 30, cpu: 60s }

// A file's add_routes serves its queries and mutations.
pub fn add(edit router: backend.Router) {
  account.add_routes(edit router)
  cards.add_routes(edit router)
  handover.add_routes(edit router)
  people.add_routes(edit router)
  reset.add_routes(edit router)
  sorting.add_routes(edit router)
  router.with(reading_every_sort, group => {
    menus.add_routes(edit group)
    name_list.add_routes(edit group)
    progress.add_routes(edit group)
    results.add_routes(edit group)
    sort_list.add_routes(edit group)
    studies.add_routes(edit group)
  })

  backend.add_sign_out(edit router, database)
  router.background(() => account_mail.send_codes(database))
  router.background(() => account_mail.send_links(database))
}

// Says who sent each request.
pub fn identify(request: backend.Credentials) -> backend.Identity {
  backend.identify(request, database.members())
}
