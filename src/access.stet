// Who may call. The station's people have tokens that are listed in the settings, and each
// platform has a key that a manager issued.
import codec
import settings
import server/auth
import server/config
import server/http
import server/verbs
import ./state { database }

const platform_role = 0
const worker_role = 1
const manager_role = 2

// A stock worker or a manager.
pub type Worker = verbs.HasRole<Text, worker_role>
pub type Manager = verbs.HasRole<Text, manager_role>

// This keeps the platforms' ids apart from people's names.
const platform_prefix = "platform:"

// For a route whose `caller_kinds` accept only platforms.
pub fn platform_id(caller: http.SignedIn<Text>) -> Text {
  caller.id.strip_prefix(platform_prefix) else panic("the route accepts only platforms")
}

pub type People { managers: config.Tokens, workers: config.Tokens }

pub fn People.from_settings() -> People {
  managers = config.tokens_from_env("MANAGER_TOKENS")
  workers = if settings.has("WORKER_TOKENS") {
    config.tokens_from_env("WORKER_TOKENS")
  } else {
    config.empty_tokens()
  }

  if managers.overlaps(workers) {
    fail settings.invalid("WORKER_TOKENS", "overlaps with MANAGER_TOKENS")
  }

  People { managers, workers }
}

pub fn sign_in(people: People, request: http.SignInRequest) -> auth.SignIn<Text> {
  if auth.verify_token(request.bearer(), people.managers) is some(proof) {
    return auth.by_proof(proof, manager_role)
  }

  if auth.verify_token(request.bearer(), people.workers) is some(proof) {
    return auth.by_proof(proof, worker_role)
  }

  platform = auth.by_hash(request.bearer(), hash => {
    (id, _) =
      database.state().platforms.find(it => it.working_key, codec.hex(hash)) else return :unknown
    :found("{platform_prefix}{id}", platform_role)
  })

  auth.restrict_to_routes_of_kind("platform", platform)
}
