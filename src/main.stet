// A service that grants volunteer programmers a masked slice of a charity's records. NOTES.md lists
// what must always hold, and README.md has the routes.
import cores
import settings
import system
import server/auth
import server/config
import server/http
import server/saved_state
import ./state { database, steward_role }
import ./table_routes

fn add_routes(edit router: http.Router<Text>) {
  table_routes.add_routes(edit router)
  router.health("/healthz", () => true)
}

fn sign_in(stewards: config.Tokens, request: http.SignInRequest) -> auth.SignIn<Text> {
  auth.by_proof(auth.verify_token(request.bearer(), stewards), steward_role)
}

fn main() {
  system.private_file_modes()  // so that this machine's other users can't read the records
  host = settings.host("HOST") else "127.0.0.1"
  port = settings.port("PORT") else 8080
  stewards = config.tokens_from_env("STEWARD_TOKENS")
  http_config = http.Config { max_body: 65_536, staff_role: steward_role }

  // Check the settings first, since opening the data may upgrade it, and that can't be undone.
  http_config.validate(host)
  with saved_state.Store = database.open() {
    cores.each(config.core_count(port), _ => {
      http.serve(
        host,
        port,
        http_config,
        request => sign_in(stewards, request),
        http.coded_errors,
        add_routes,
        store: database.upkeep(),
      )
    })
  }
}
