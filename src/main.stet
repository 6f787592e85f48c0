// A service that takes each bored pile of a bridge through inspection, pouring, testing and
// acceptance. NOTES.md lists the rules that must always hold, and README.md says what checks each.

import cores
import settings
import system
import server/auth
import server/config
import server/http
import server/members
import server/saved_state
import ./accounts
import ./pier_routes
import ./pile_routes
import ./state { admin_role, database }

fn add_routes(edit router: http.Router<Text>) {
  accounts.add_routes(edit router)
  pier_routes.add_routes(edit router)
  pile_routes.add_routes(edit router)
  router.health("/healthz", () => true)
}

fn sign_in(request: http.SignInRequest) -> auth.SignIn<Text> {
  members.identify_caller(request, database.members())
}

// Nobody is refused for having used many keys in a day.
const store_options = saved_state.Options { max_idempotency_keys_per_caller: system.no_limit }

// HOSTS lists the names that the server answers to, and DATA is the folder for its data.
fn main() {
  system.private_file_modes()  // so that this machine's other users can't read what it saves
  host = settings.host("HOST") else "127.0.0.1"
  port = settings.port("PORT") else 8080

  http_config = http.Config {
    max_body: 262_144,
    staff_role: admin_role,
    logged_params: ["id", "pier", "pile"],
  }

  // Check the settings first, since opening the data may upgrade it, and that can't be undone.
  http_config.validate(host)
  with saved_state.Store = database.open(store_options) {
    accounts.add_admin()

    // Up to four cores serve requests. They share what's provided above, and each has its own
    // copy of anything that's created inside this call.
    cores.each(config.core_count(port), _ => {
      http.serve(
        host,
        port,
        http_config,
        sign_in,
        http.coded_errors,
        add_routes,
        store: database.upkeep(),
      )
    })
  }
}
