// Starts the built server, and signs in to it. A script starts in an empty folder, with the
// program's path in PROGRAM and its address in URL.
import exec
import json { Json }
import settings
import web

data Session is Json { token: Text }
pub data Saved is Json { id: Text }

// Starts the server, and waits until it says that it's ready.
pub fn start(more_settings: List<exec.EnvVar> = []) -> exec.Child {
  program = settings.program("PROGRAM") else panic("PROGRAM isn't set")
  options = exec.Start {
    output: :pipe,
    error: :inherit,
    overrides: exec.any_environment(),
    settings: more_settings + [
      exec.EnvVar { name: "ADMIN_NAME", value: "root" },
      exec.EnvVar { name: "ADMIN_PASSWORD", value: "a long password" },
    ],
  }

  :started(server) = exec.start(program, options) else panic("the server didn't start")
  if Exec.stream(server, :output)?.next() is none { panic("the server didn't start") }
  server
}

pub fn log_in(name: Str) -> web.Client {
  url = settings.url("URL") else panic("URL isn't set")
  var api = web.Client { site: web.site(url) }
  login = json.object().put("name", name).put("password", "a long password").finish()
  api.auth = web.bearer_from_secret(api.post_json<Session>("/login", login).token, url)
  api
}

pub fn hire(name: Str, role: Str) -> web.Client {
  person = json.object().put("name", name).put("password", "a long password").put("role", role)
  _ = log_in("root").post_json<Saved>("/staff", person.finish())
  log_in(name)
}
