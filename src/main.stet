// A dispatcher for a county's sewer cleaning and camera crews. NOTES.md has the rules that must
// always hold, and README.md says what's proved and what's only tested.

import cores
import error
import settings
import system
import server/auth
import server/config
import server/http
import server/members
import server/saved_state
import ./access
import ./accounts
import ./filming
import ./job_routes
import ./network_routes
import ./reports
import ./season_routes
import ./state { database }
import ./washing_routes

fn add_routes(edit router: http.Router<Text>) {
  accounts.add_routes(edit router)
  network_routes.add_routes(edit router)
  season_routes.add_routes(edit router)
  job_routes.add_routes(edit router)
  washing_routes.add_routes(edit router)
  filming.add_routes(edit router)
  reports.add_routes(edit router)
  router.health("/healthz", () => true)
}

// The usual order of refusals, with one more after the caller's. A handler ignores any query that
// it doesn't read, so a write with `?season=1` would change the season under way.
data NoQueryOnWrites {}

NoQueryOnWrites is http.Order<Text> {
  fn answer(self, edit arrived: http.Arrived<Text>, steps: http.OrderSteps<Text>) -> http.Response {
    arrived.require_path()
    route = arrived.require_route()
    is_for_sign_in = arrived.pattern(route) is "/login" | "/logout" | "/password"
    if route.writes and not is_for_sign_in and has_query_parameter(arrived.request()) {
      arrived.require_caller()
      fail error.bad_request("a write takes no query parameters", code: "has_query")
    }

    arrived.run(steps, route)
  }
}

fn has_query_parameter(request: http.Request) -> Bool {
  query = request.target().cut('?').1 else return false
  query.split('&').any(parameter => not parameter.is_empty())
}

fn sign_in(request: http.SignInRequest) -> auth.SignIn<Text> {
  members.identify_caller(request, database.members())
}

pub fn main() {
  system.private_file_modes()  // so that this machine's other users can't read what it saves
  host = settings.host("HOST") else "127.0.0.1"
  port = settings.port("PORT") else 8080

  http_config = http.Config {
    max_body: 65_536,
    staff_role: access.supervisor_role,
    logged_params: ["id"],  // The log shows each write's :id, so it mustn't be a secret.
  }

  // Check the settings first, since opening the data may upgrade it, and that can't be undone.
  http_config.validate(host)

  // A wash has to spoil all that's below it in one change, and each target is saved whole.
  options = saved_state.Options { max_change_bytes: system.no_limit }
  with saved_state.Store = database.open(options) {
    members.add_admin_from_env(
      "SUPERVISOR_NAME",
      "SUPERVISOR_PASSWORD",
      database,
      role: access.supervisor_role,
    )

    cores.each(config.core_count(port), _ => {
      http.serve(
        host,
        port,
        http_config,
        sign_in,
        http.coded_errors,
        add_routes,
        store: database.upkeep(),
        order: NoQueryOnWrites {},
      )
    })
  }
}
