// A service that grants volunteer programmers a masked slice of a charity's records. NOTES.md lists
// what must always hold, and README.md has the routes.
import codec
import cores
import settings
import system
import server/auth
import server/config
import server/http
import server/saved_state
import ./grant_routes
import ./old_data
import ./privacy
import ./recall_routes
import ./state { database, steward_role, volunteer_role }
import ./table_routes

// A reply is held in memory until it's read, and a slice may take 40 MB.
const calls_at_once = 8
const stewards_share = 64  // times as many

fn add_routes(edit router: http.Router<Text>) {
  table_routes.add_routes(edit router)
  grant_routes.add_routes(edit router)
  recall_routes.add_routes(edit router)
  router.health("/healthz", () => true)
}

fn sign_in(stewards: config.Tokens, request: http.SignInRequest) -> auth.SignIn<Text> {
  if auth.verify_token(request.bearer(), stewards) is some(proof) {
    return auth.by_proof(proof, steward_role).with_tenant_size(_ => stewards_share)
  }

  auth.by_hash(request.bearer(), hash => {
    state = database.state()
    (id, grant) =
      state.grants.grants.find(it => it.token_hash, codec.hex(hash)) else return :unknown
    if grant.is_live(Clock.now()) { :found(id, volunteer_role) } else { :unknown }
  })
}

fn main() {
  system.private_file_modes()  // so that this machine's other users can't read the records
  host = settings.host("HOST") else "127.0.0.1"
  port = settings.port("PORT") else 8080
  stewards = config.tokens_from_env("STEWARD_TOKENS")
  http_config = http.Config {
    max_body: 65_536,
    staff_role: steward_role,
    calls_per_tenant: calls_at_once,
  }

  // Check the settings first, since opening the data may upgrade it, and that can't be undone.
  http_config.validate(host)
  with saved_state.Store = database.open() {
    old_data.queue_unfinished_rebuilds()
    cores.each(config.core_count(port), _ => {
      http.serve(
        host,
        port,
        http_config,
        request => sign_in(stewards, request),
        http.coded_errors,
        add_routes,
        store: database.upkeep(),
      )
    })
  }
}
