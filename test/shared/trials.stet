// The trials that test/ runs at a small size, and slow/ at a large one.
import json
import ./shop as shops { flat_run, run_json, Shop }

const max_claims = 100  // This is the server's limit.

// Loads this many runs, of which the last suspends a full set of claims, and prints how long each
// part took. If the claims have an `average`, each replacement needs every run's average over its
// part.
pub fn suspend_every_claim(
  run_count: Int,
  point_count: Int,
  average: Str = "null",
  round_to_nm: Int? = none,
) {
  var shop = Shop.open()
  (good, spiked) = (wavy_run(point_count), wavy_run(point_count, spike_nm: 500))
  timed("loading the runs", () => shop.load_many(good, times: run_count - 1))
  find_bands_and_figures(shop, point_count, round_to_nm)
  publish_every_claim(shop, "\"average\":{average},\"round_to_nm\":{json.encode(round_to_nm)}")
  bad = timed("suspending them", () => shop.load(spiked))
  timed("excluding a run", () => shop.exclude(bad))

  // All of that is really on the disk.
  shop.kill_and_restart()
  if shop.count("/catalog") != 0 { panic("a contradicted claim is in the catalog") }
  if shop.count("/claims", "status=draft") != max_claims { panic("a replacement is lost") }
  shop.close(deadline: 10s)
}

// A run with a point every 10 nm, which stays under 0.4%, apart from 9% at `spike_nm`.
fn wavy_run(point_count: Int, spike_nm: Int = 0) -> Text {
  run_json(point_count, i => {
    nm = 10 * (point_count - i)
    (nm, if nm == spike_nm { "9" } else { "0.{(i * 7_919 % 400_000).zero_pad(6)}" })
  })
}

fn find_bands_and_figures(shop: Shop, point_count: Int, round_to_nm: Int?) {
  // A wavy run keeps crossing these limits, which is the most work for a search.
  limits = List.filled_by(20, i => "at_most=0.{20 + i}").join("&")
  rounding = round_to_nm.map(nm => "&round_to_nm={nm}") else ""
  timed("finding bands", () => shop.propose("bands?{limits}{rounding}"))

  whole_run = "from_nm=10&to_nm={10 * point_count}"
  timed("finding figures", () => shop.propose("figures?side=at_most&{whole_run}"))
}

fn publish_every_claim(shop: Shop, fields: Str) {
  timed("drafting and publishing the claims", () => {
    for _ in 0..max_claims { _ = shop.advertise(fields) }
  })

  if shop.count("/catalog") != max_claims { panic("a claim isn't in the catalog") }
}

fn timed<T: Owned, E>(what: Literal, work: fn() -> T fails E) -> T fails E {
  began = Clock.monotonic()
  answer = work()
  Console.print("{what}: {Clock.monotonic() - began}")
  answer
}

pub fn contradict_after_a_restart(memory: Literal, run_count: Int, point_count: Int) {
  var shop = Shop.open(memory)
  shop.load_many(flat_run(point_count), times: run_count)
  id = shop.advertise()
  shop.restart()
  _ = shop.load(flat_run(point_count, percent: "4"))
  if shop.show(id).at("status").text() != "suspended" or shop.is_on_sale(id) {
    panic("a contradicted claim is on sale")
  }

  shop.close()
}

// Returns how many runs it held.
pub fn restart_when_full(memory: Literal, point_count: Int) -> Int {
  var shop = Shop.open(memory)
  run = flat_run(point_count)
  _ = shop.load(run)
  id = shop.advertise()
  held = 1 + shop.fill(run)
  shop.restart()
  if not shop.is_on_sale(id) { panic("a claim has left the catalog") }
  if shop.count("/coatings/{shop.coating}/runs") != held {
    panic("the runs that are listed aren't those that were taken")
  }

  shop.close()
  held
}
