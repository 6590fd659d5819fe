// Starts and stops the built server. PROGRAM is its path, and URL is its address.
import exec
import settings
import web

const manager_token: Literal = "the-managers-long-token"

// Runs the server on the data in that folder, and gives the scene the manager's client.
pub fn with_server<T: Owned, E>(folder: Setting, scene: fn(web.Client) -> T fails E) -> T {
  server = start(folder)
  outcome = scene(client(manager_token))
  if exec.stop(server, :term, 10s) is not :exited(0) { panic("the server didn't stop cleanly") }
  outcome
}

pub fn with_server_then_kill<E>(folder: Setting, scene: fn(web.Client) fails E) {
  server = start(folder)
  scene(client(manager_token))
  _ = exec.stop(server, :kill, 0s)
}

fn start(folder: Setting) -> exec.Child {
  program = settings.program("PROGRAM") else panic("PROGRAM isn't set")
  options = exec.Start {
    output: :pipe,
    settings: [
      exec.EnvVar { name: "MANAGER_TOKENS", value: "meg:{manager_token}" },
      exec.EnvVar { name: "DATA", value: folder },
    ],
    overrides: exec.any_environment(),
  }

  :started(server) = exec.start(program, options) else panic("the server didn't start")
  if Exec.stream(server, :output)?.next() is none { panic("the server didn't start") }
  server
}

pub fn client(token: Str) -> web.Client {
  url = settings.url("URL") else panic("URL isn't set")
  web.Client { site: web.site(url), auth: web.bearer_from_secret(token, url), timeout: 120s }
}
