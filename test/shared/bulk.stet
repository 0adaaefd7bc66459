// Loads the built server with flat runs by the thousand, to see what it holds across a restart.
import exec
import io
import json { Json }
import web
import ./built { hire, log_in, Saved }

// A server with one coating.
pub type Shop {
  server: exec.Child,
  settings: List<exec.EnvVar>,
  pub readonly engineer: web.Client,
  pub readonly manager: web.Client,
  pub readonly coating: Text,
}

// Only one shop can be open at a time.
pub fn open(memory: Literal) -> Shop {
  settings: List<exec.EnvVar> = [exec.EnvVar { name: "STET_MEMORY", value: "{memory}" }]
  server = built.start(settings)
  (engineer, manager) = (hire("eve", "engineer"), hire("max", "manager"))
  coating = engineer.post_json<Saved>("/coatings", `{"name":"Broadband"}`).id
  Shop { server, settings, engineer, manager, coating }
}

fn Shop.stop(self) {
  if exec.stop(@server, :term, 30s) is not :exited(0) { panic("the server didn't stop cleanly") }
}

pub fn Shop.close(self) {
  @stop()
  io.remove_tree("data")
}

pub fn Shop.restart(edit self) {
  @stop()
  @server = built.start(@settings)
  @manager = log_in("max")
}

// A run with a point at every whole nanometer from 300 up.
pub fn flat_run(point_count: Int, percent: Str = "0.2") -> Text {
  points = List.filled_by(point_count, i => "\{\"nm\":{300 + i},\"percent\":{percent}}")
  `{"batch":"lot","quantity":"reflectance","points":[` + points.join(",") + "]}"
}

pub fn Shop.load(self, run: Text, times: Int = 1) {
  for _ in 0..times {
    _ = @engineer.post_json<Saved>("/coatings/{@coating}/runs", run)
  }
}

// Loads the run until the server has no room for it, and returns how many times it was taken. A
// large body can run out of room while it's being read, which is a 503.
pub fn Shop.fill(self, run: Text) -> Int {
  var taken = 0
  loop {
    call = web.Request { method: "POST", body: :json(run) }
    match @engineer.send("/coatings/{@coating}/runs", call).status() {
      some(201) => taken += 1
      some(503 | 507) => return taken
      else => panic("a run was refused, and not for want of room")
    }
  }
}

// Drafts at most 0.5% reflectance, with this further field, and returns the claim's id.
pub fn Shop.draft(self, field: Str) -> Text {
  terms: Text =
    `{"quantity":"reflectance","limit":{"at_most":0.5},"margin":0.1,"max_spacing_nm":10,`
      + "{field}}"
  @engineer.post_json<Saved>("/coatings/{@coating}/claims", terms).id
}

// Publishes 400 to 700 nm, and returns the claim's id.
pub fn Shop.advertise(self) -> Text {
  id = @draft(`"band":{"from_nm":400,"to_nm":700}`)
  @manager.post_json<Saved>("/claims/{id}/publish", "\{}").id
}

fn Shop.is_on_sale(self, id: Str) -> Bool {
  match @manager.send("/catalog/{id}", web.Request {}).status() {
    some(200) => true
    some(404) => false
    else => panic("the catalog isn't served")
  }
}

data Listed is Json { items: List<Saved>, next: Text? }

fn Shop.count_runs(self) -> Int {
  var count = 0, cursor = ""
  loop {
    page = @manager.get_json<Listed>("/coatings/{@coating}/runs?limit=200&from={cursor}")
    count += page.items.size
    cursor = page.next else return count
  }
}

data Standing is Json { status: Text }

pub fn contradict_after_a_restart(memory: Literal, run_count: Int, point_count: Int) {
  var shop = open(memory)
  shop.load(flat_run(point_count), times: run_count)
  id = shop.advertise()
  shop.restart()
  shop.load(flat_run(point_count, percent: "4"))
  if shop.manager.get_json<Standing>("/claims/{id}").status != "suspended" or shop.is_on_sale(id) {
    panic("a contradicted claim is on sale")
  }

  shop.close()
}

// Returns how many runs it held.
pub fn restart_when_full(memory: Literal, point_count: Int) -> Int {
  var shop = open(memory)
  run = flat_run(point_count)
  shop.load(run)
  id = shop.advertise()
  held = 1 + shop.fill(run)
  shop.restart()
  if not shop.is_on_sale(id) { panic("a claim has left the catalog") }
  if shop.count_runs() != held {
    panic("the runs that are listed aren't those that were taken")
  }

  shop.close()
  held
}
