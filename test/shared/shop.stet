// Drives the built server, for what a simulation can't show: real sockets, files, memory and speed.
// A script starts in an empty folder, with the program's path in PROGRAM and its address in URL.
import exec
import io
import json { Json }
import settings
import web

data Session is Json { token: Text }
data Saved is Json { id: Text }
data Listed is Json { items: List<Saved>, next: Text? }

const password = "a long password"

// A running server with one coating.
pub type Shop {
  server: exec.Child,
  settings: List<exec.EnvVar>,
  engineer: web.Client,
  manager: web.Client,
  pub readonly coating: Text,
}

// `memory` is for STET_MEMORY. Only one shop can be open at a time.
pub fn Shop.open(memory: Literal? = none) -> Shop {
  var variables: List<exec.EnvVar> = [
    exec.EnvVar { name: "ADMIN_NAME", value: "root" },
    exec.EnvVar { name: "ADMIN_PASSWORD", value: password },
  ]

  if memory is some(limit) {
    variables.push(exec.EnvVar { name: "STET_MEMORY", value: "{limit}" })
  }

  server = start(variables)
  (engineer, manager) = (hire("eve", "engineer"), hire("max", "manager"))
  coating = engineer.post_json<Saved>("/coatings", `{"name":"Broadband"}`).id
  Shop { server, settings: variables, engineer, manager, coating }
}

// Waits until the server says that it's ready.
fn start(variables: List<exec.EnvVar>) -> exec.Child {
  program = settings.program("PROGRAM") else panic("PROGRAM isn't set")
  options = exec.Start {
    output: :pipe,
    error: :inherit,
    overrides: exec.any_environment(),
    settings: variables,
  }

  :started(server) = exec.start(program, options) else panic("the server didn't start")
  if Exec.stream(server, :output)?.next() is none { panic("the server didn't start") }
  server
}

fn log_in(name: Str) -> web.Client {
  url = settings.url("URL") else panic("URL isn't set")
  var api = web.Client { site: web.site(url) }
  login = json.object().put("name", name).put("password", password).finish()
  api.auth = web.bearer_from_secret(api.post_json<Session>("/login", login).token, url)
  api
}

fn hire(name: Str, role: Str) -> web.Client {
  person = json.object().put("name", name).put("password", password).put("role", role)
  _ = log_in("root").post_json<Saved>("/staff", person.finish())
  log_in(name)
}

fn Shop.stop(self, deadline: Duration = 30s) {
  if exec.stop(@server, :term, deadline) is not :exited(0) {
    panic("the server didn't stop cleanly")
  }
}

// Stops the server, and removes its data.
pub fn Shop.close(self, deadline: Duration = 30s) {
  @stop(deadline)
  io.remove_tree("data")
}

// The manager signs in again, to show that there's still room for that.
pub fn Shop.restart(edit self) {
  @stop()
  @server = start(@settings)
  @manager = log_in("max")
}

pub fn Shop.kill_and_restart(edit self) {
  _ = exec.stop(@server, :kill, 0s)
  @server = start(@settings)
}

// Writes a run from each point's nanometers and percent.
pub fn run_json(point_count: Int, point_at: fn(Int) -> (Int, Text)) -> Text {
  points = List.filled_by(point_count, i => {
    (nm, percent) = point_at(i)
    "\{\"nm\":{nm},\"percent\":{percent}}"
  })

  `{"batch":"lot","quantity":"reflectance","points":[` + points.join(",") + "]}"
}

// A run with a point at every whole nanometer from 300 up.
pub fn flat_run(point_count: Int, percent: Str = "0.2") -> Text {
  run_json(point_count, i => (300 + i, copy percent))
}

// Returns the run's id.
pub fn Shop.load(self, run: Text) -> Text {
  @engineer.post_json<Saved>("/coatings/{@coating}/runs", run).id
}

pub fn Shop.load_many(self, run: Text, times: Int) {
  for _ in 0..times { _ = @load(run) }
}

// Loads the run until the server has no room for it, and returns how many times it was taken. A
// large body can run out of room while it's being read, which is a 503. The first refusal isn't
// always the end: at 128 MB, about 7% more may fit a moment later. So this keeps trying for a
// while.
pub fn Shop.fill(self, run: Text) -> Int {
  var taken = 0, last_taken = Clock.monotonic()
  loop {
    call = web.Request { method: "POST", body: :json(run) }
    match @engineer.send("/coatings/{@coating}/runs", call).status() {
      some(201) => (taken, last_taken) = (taken + 1, Clock.monotonic())
      some(503 | 507) => if Clock.monotonic() - last_taken > 1.5s { return taken }
      else => panic("a run was refused, and not for want of room")
    }
  }
}

pub fn Shop.exclude(self, run: Str) {
  _ = @engineer.post_json<Saved>("/runs/{run}/exclude", `{"reason":"dust"}`)
}

pub fn Shop.accept(self, run: Str) {
  _ = @engineer.post_json<Saved>("/runs/{run}/accept", `{"reason":"it was clean"}`)
}

fn path_of(text: Str) -> Url { Url.inside("/", text) else panic("that isn't a path") }

// Asks for the coating's "bands?…" or "figures?…", with the same terms as a draft.
pub fn Shop.propose(self, query: Str) {
  terms = "quantity=reflectance&margin=0.1&max_spacing_nm=10"
  _ = @engineer.get_json<json.RawJson>(path_of("/coatings/{@coating}/{query}&{terms}"))
}

// Drafts at most 0.5% reflectance, with these further fields, and returns the claim's id.
pub fn Shop.draft(self, fields: Str) -> Text {
  terms: Text =
    `{"quantity":"reflectance","limit":{"at_most":0.5},"margin":0.1,"max_spacing_nm":10,`
      + "{fields}}"
  @engineer.post_json<Saved>("/coatings/{@coating}/claims", terms).id
}

pub fn Shop.publish(self, id: Str) { _ = @manager.post_json<Saved>("/claims/{id}/publish", "\{}") }

// Drafts and publishes a claim, and returns its id.
pub fn Shop.advertise(self, fields: Str = `"band":{"from_nm":400,"to_nm":700}`) -> Text {
  id = @draft(fields)
  @publish(id)
  id
}

// A claim as staff see it. For a draft, that draws its curve.
pub fn Shop.show(self, id: Str) -> json.Doc { @manager.get("/claims/{id}").json() }

pub fn Shop.is_on_sale(self, id: Str) -> Bool {
  match @manager.send("/catalog/{id}", web.Request {}).status() {
    some(200) => true
    some(404) => false
    else => panic("the catalog isn't served")
  }
}

// Counts the items on all of a list's pages.
pub fn Shop.count(self, list: Str, filter: Str = "") -> Int {
  var count = 0, cursor = ""
  loop {
    query = "limit=200&from={cursor.percent_encode()}&{filter}"
    page = @manager.get_json<Listed>(path_of("{list}?{query}"))
    count += page.items.size
    cursor = page.next else return count
  }
}
