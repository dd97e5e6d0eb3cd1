// What the scripts share. Each runs in an empty folder, with the built program's path in PROGRAM, a
// free port in PORT and its address in URL.
import exec
import json { Json }
import settings
import web

pub const password: Text = "a long password"

data Login is Json { name: Text, password: Text }
data Session is Json { token: Text }

// Starts the server, and waits until it says that it's ready.
pub fn start() -> exec.Child {
  program = settings.program("PROGRAM") else panic("PROGRAM isn't set")
  options = exec.Start { output: :pipe, error: :inherit, overrides: exec.any_environment() }
  :started(server) = exec.start(program, options) else panic("the server didn't start")
  if Exec.stream(server, :output)?.next() is none { panic("the server didn't start") }
  server
}

// Opens an account, and returns a client that's signed in to it.
pub fn join(name: Str) -> web.Client {
  stranger = web.Client { site: web.site(address()) }
  session_from(stranger, "/join", json.encode(Login { name, password }))
}

// Posts to a route that starts a session, and returns a client that uses that session.
pub fn session_from(api: web.Client, path: Url, body: Str) -> web.Client {
  token = api.post_json<Session>(path, body).token
  web.Client { site: web.site(address()), auth: web.bearer_from_secret(copy token, address()) }
}

fn address() -> Url { settings.url("URL") else panic("URL isn't set") }
