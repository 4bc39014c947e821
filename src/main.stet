// A service that gathers the evidence on which a draft standard advances. NOTES.md lists the rules
// that must always hold, and README.md says what checks each.

import cores
import settings
import system
import server/auth
import server/config
import server/http
import server/members
import server/rules
import server/saved_state
import ./directors
import ./routes/accounts
import ./routes/drafts
import ./routes/seats
import ./routes/features
import ./routes/products
import ./routes/disclosures
import ./routes/removals
import ./routes/results
import ./routes/advancement
import ./routes/objections
import ./routes/waivers
import ./state { database, director_role }

fn add_routes(edit router: http.Router<Text>) {
  accounts.add_routes(edit router)
  drafts.add_routes(edit router)
  seats.add_routes(edit router)
  features.add_routes(edit router)
  products.add_routes(edit router)
  disclosures.add_routes(edit router)
  removals.add_routes(edit router)
  results.add_routes(edit router)
  advancement.add_routes(edit router)
  objections.add_routes(edit router)
  waivers.add_routes(edit router)
  router.health("/healthz", () => true)
}

fn sign_in(request: http.SignInRequest) -> auth.SignIn<Text> {
  members.identify_caller(request, database.members())
}

// Each draft gets a change of its own, so a start that's cut short leaves the rest for the next.
fn commit_old_drafts() {
  for draft in database.state().drafts.all().keys() {
    if not database.state().predates_commitments(draft) { continue }
    database.change(rules.no_caller(), (state, tx) => {
      tx.allow_when_full()  // Otherwise a store that was nearly full would no longer open.
      if state.predates_commitments(draft) { state.commit_to_features(draft) }
    })
  }
}

pub fn main() {
  system.private_file_modes()  // so that this machine's other users can't read what it saves
  host = settings.host("HOST") else "127.0.0.1"
  port = settings.port("PORT") else 8080
  http_config = http.Config {
    max_body: 65_536,
    staff_role: director_role,
    logged_params: ["draft"],
  }

  // Check the settings first, since opening the data may upgrade it, and that can't be undone.
  http_config.validate(host)
  with saved_state.Store = database.open() {
    directors.set_up()
    commit_old_drafts()
    cores.each(config.core_count(port), _ => {
      http.serve(
        host,
        port,
        http_config,
        sign_in,
        http.coded_errors,
        add_routes,
        store: database.upkeep(),
      )
    })
  }
}
