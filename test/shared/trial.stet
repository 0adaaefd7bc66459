// Tries the built server, for what a simulation can't show: real sockets, files and speed.
import exec
import json { Json }
import web
import ./built { hire, Saved, start }

data Listed is Json { items: List<Saved> }

const max_claims = 100  // This is the server's limit.

// A wavy run with a point every 10 nm, which stays under 0.4%, apart from 9% at `spike_nm`.
fn run_json(point_count: Int, spike_nm: Int = 0) -> Text {
  points = List.filled_by(point_count, i => {
    nm = 10 * (point_count - i)
    percent = if nm == spike_nm { "9" } else { "0.{(i * 7_919 % 400_000).zero_pad(6)}" }
    "\{\"nm\":{nm},\"percent\":{percent}}"
  })

  `{"batch":"lot","quantity":"reflectance","points":[` + points.join(",") + "]}"
}

fn timed<T: Owned, E>(what: Literal, work: fn() -> T fails E) -> T fails E {
  began = Clock.monotonic()
  answer = work()
  Console.print("{what}: {Clock.monotonic() - began}")
  answer
}

fn count(api: web.Client, path: Url) -> Int { api.get_json<Listed>(path).items.size }

// Loads this many runs, of which the last suspends a full set of claims. If those have an
// `average`, each replacement needs every run's average over its part.
pub fn run(run_count: Int, point_count: Int, average: Str = "null", round_to_nm: Int? = none) {
  var server = start()
  (engineer, manager) = (hire("eve", "engineer"), hire("max", "manager"))
  coating = engineer.post_json<Saved>("/coatings", `{"name":"Broadband"}`).id
  good = run_json(point_count)
  timed(
    "loading the runs",
    () => for _ in 1..run_count {
      _ = engineer.post_json<Saved>("/coatings/{coating}/runs", good)
    },
  )

  // Readings keep crossing these limits, which is the most work for a search.
  limits = List.filled_by(20, i => "at_most=0.{20 + i}").join("&")
  rounding = round_to_nm.map(step => "&round_to_nm={step}") else ""
  query = "quantity=reflectance&margin=0.1&max_spacing_nm=10&{limits}{rounding}"
  bands = Url.inside("/", "/coatings/{coating}/bands?{query}") else panic("that's a path")
  _ = timed("finding bands", () => engineer.get_json<json.RawJson>(bands))

  named = "quantity=reflectance&side=at_most&margin=0.1&max_spacing_nm=10"
    + "&from_nm=10&to_nm={10 * point_count}"
  figures = Url.inside("/", "/coatings/{coating}/figures?{named}") else panic("that's a path")
  _ = timed("finding figures", () => engineer.get_json<json.RawJson>(figures))

  terms: Text =
    `{"quantity":"reflectance","limit":{"at_most":0.5},"margin":0.1,"max_spacing_nm":10,`
      + "\"average\":{average},\"round_to_nm\":{json.encode(round_to_nm)}}"
  timed(
    "drafting and publishing the claims",
    () => for _ in 0..max_claims {
      id = engineer.post_json<Saved>("/coatings/{coating}/claims", terms).id
      _ = manager.post_json<Saved>("/claims/{id}/publish", "\{}")
    },
  )

  if count(manager, "/catalog?limit=200") != max_claims { panic("a claim isn't in the catalog") }
  spiked = run_json(point_count, spike_nm: 500)
  bad = timed(
    "suspending them",
    () => engineer.post_json<Saved>("/coatings/{coating}/runs", spiked),
  )
  _ = timed(
    "excluding a run",
    () => engineer.post_json<Saved>("/runs/{bad.id}/exclude", `{"reason":"dust"}`),
  )

  // All of that is really on the disk.
  _ = exec.stop(server, :kill, 0s)
  server = start()
  if count(manager, "/catalog") != 0 { panic("a contradicted claim is in the catalog") }
  if count(manager, "/claims?status=draft&limit=200") != max_claims {
    panic("a replacement is lost")
  }

  if exec.stop(server, :term, 10s) is not :exited(0) { panic("the server didn't stop cleanly") }
}
