// A service that gates staged releases. README.md describes its API, and NOTES.md lists its rules.
import codec
import cores
import settings
import system
import server/auth
import server/config
import server/http
import server/saved_state
import ./access { admin_role }
import ./approvals
import ./exposure
import ./freezes
import ./history
import ./people
import ./recalls
import ./rings
import ./rollouts
import ./services
import ./state { database }
import ./way_out

fn add_routes(edit router: http.Router<Text>) {
  people.add_routes(edit router)
  services.add_routes(edit router)
  recalls.add_routes(edit router)
  way_out.add_routes(edit router)
  rings.add_routes(edit router)
  rollouts.add_routes(edit router)
  approvals.add_routes(edit router)
  freezes.add_routes(edit router)
  exposure.add_routes(edit router)
  history.add_routes(edit router)
  router.health("/healthz", () => true)
}

// Admins come from a setting, and everyone else from the store. A person's id is their name, which
// can't have a colon, so it's never an admin's.
fn sign_in(admins: config.Tokens, request: http.SignInRequest) -> auth.SignIn<Text> {
  if auth.verify_token(request.bearer(), admins) is some(proof) {
    return auth.by_proof_lookup(proof, admin => :found("admin:{admin.id}", admin_role))
  }

  auth.by_hash(request.bearer(), hash => {
    (name, _) =
      database.state().people.find(it => it.token_hash, codec.hex(hash)) else return :unknown
    :found(name, 0)
  })
}

pub fn main() {
  system.private_file_modes()  // so that this machine's other users can't read what it saves
  host = settings.host("HOST") else "127.0.0.1"
  port = settings.port("PORT") else 8080
  admins = config.tokens_from_env("ADMIN_TOKENS")
  http_config = http.Config { max_body: 262_144, staff_role: admin_role }

  // Check the settings first, since opening the data may upgrade it, and that can't be undone.
  http_config.validate(host)
  with saved_state.Store = database.open() {
    cores.each(config.core_count(port), _ => {
      http.serve(
        host,
        port,
        http_config,
        request => sign_in(admins, request),
        http.coded_errors,
        add_routes,
        store: database.upkeep(),
      )
    })
  }
}
