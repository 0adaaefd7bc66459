// The tests that take the real server through all of its routes, on a simulated network, disk and
// clock. The scenes of each subject are in scenes/.
import json
import server/access_test { Customer }
import server/request_search
import server/scenarios
import ./samples { bad_run, band, good_run }
import ./shop as shops { admin_settings, created_id, log_in, open_shop, person }
import ./story
import ./support { Terms }

pub fn with_server(scenario: fn()) { scenarios.run(main, settings: admin_settings, scenario) }

test "any history of runs and claims matches the model" (seed: u32) with scenarios {
  set_time_limit(120s)
  with_server(() => story.play(open_shop(), seed, turns: 50))
}

// Takes a coating through every status of a run and of a claim. The next two tests find each route
// by themselves, and start from these requests.
fn set_up_shop(name: Str) -> Customer {
  shop = open_shop(name)

  // This run is exactly at the limit, so the request still works when a test turns the limit
  // around.
  _ = shop.load("500:50 510:50", "transmittance")
  half = Terms { limit: :at_most(50), margin: 0, max_spacing_nm: 10 }
  _ = created_id(shop.draft(terms: half, quantity: "transmittance"))

  _ = shop.load(good_run)
  _ = (shop.bands(), shop.figures("from_nm=400&to_nm=450"))
  _ = shop.advertise(terms: Terms { ..half, limit: :at_most(1) }, average: "0.2")
  _ = shop.advertise()
  _ = shop.advertise(band(430, 450))
  _ = shop.draft()
  bad = created_id(shop.load(bad_run))
  _ = (shop.exclude(bad), shop.accept(bad), shop.exclude(bad))
  _ = shop.manager.post("/claims/{created_id(shop.draft())}/withdraw", "")

  _ = shop.load("400:99.5 410:99.6", "transmittance")
  clear = Terms { ..half, limit: :at_least(99) }
  _ = shop.sent_by(shop.manager).advertise(terms: clear, quantity: "transmittance")

  spare_id = created_id(shop.admin.post("/staff", person("{name}-sam", "engineer")))
  change =
    json.object().put("old_password", "{name}-sam password").put("password", "a new password")
  _ = log_in("{name}-sam").post("/password", change.finish())
  _ = shop.admin.delete("/staff/{spare_id}")
  Customer {
    people: [shop.engineer, shop.manager, shop.admin],
    refused: [
      (shop.engineer, "POST /claims/:id/publish"),
      (shop.engineer, "POST DELETE /staff/*"),
      (shop.manager, "POST DELETE /staff/*"),
      (shop.manager, "POST /runs/*"),
      (shop.manager, "POST /coatings/:id/runs"),
      (shop.admin, "POST /* except /staff /login /logout /password"),
    ],
  }
}

// The staff share all of the data, so this tests their roles, and that a buyer sees only the
// catalog.
test "each route refuses those who may not use it" with scenarios {
  set_time_limit(5m)
  access_test.run(with_server, set_up_shop, [
    :shared("/*"),
    :shared_reply("GET /catalog"),
    :shared_reply("GET /catalog/:id"),
  ])
}

test "no sequence of requests breaks a rule or gets a 500" (seed: request_search.Seed)
    with scenarios {
  request_search.run(with_server, seed, set_up_shop)
}
