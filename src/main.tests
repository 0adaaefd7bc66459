// These tests run the real server on a simulated network, disk and clock.
import json
import url
import server/access_test { Customer }
import server/request_search
import server/scenarios { Reply, anonymous, kill, move_clock, start, wait }
import server/two_worlds
import ./samples { bad_run, band, flat, good_run, usual_terms }
import ./shop as shops {
  admin_settings, count_found, created_id, full_query, ids_in, is_refused_for, log_in, open_shop,
  open_with_average, person, Quote, Shop,
}
import ./story
import ./support { Terms }

pub fn with_server(scenario: fn()) { scenarios.run(main, settings: admin_settings, scenario) }

test "staff list claims from the oldest, in pages" with scenarios {
  with_server(() => {
    shop = open_shop()
    _ = shop.load(good_run)
    ids = List.filled_by(8, _ => {
      wait(1ms)
      created_id(shop.draft())
    })

    _ = shop.publish(ids[0])
    var cursor = ""
    for i, id in ids {
      page = shop.manager.get("/claims?limit=1&from={cursor}")
      expect page.text_at("items.0.id") == id
      if i < ids.size - 1 { cursor = page.text_at("next") }
    }
  })
}

test "a buyer finds the published claims that meet their need" with scenarios {
  with_server(() => {
    shop = open_shop()
    _ = shop.load(good_run)
    draft = created_id(shop.draft())
    expect count_found("") == 0 and anonymous().get("/catalog/{draft}").status() == 404

    _ = shop.publish(draft)
    expect count_found("quantity=reflectance&from_nm=400&to_nm=450&at_most=0.5") == 1
    expect count_found("quantity=reflectance&from_nm=441.6&to_nm=441.6&at_most=1") == 1
    expect count_found("quantity=reflectance&at_most=0.499999") == 0
    expect count_found("quantity=transmittance&at_most=0.5") == 0
    expect count_found("from_nm=399.999") == 0 and count_found("to_nm=450.001") == 0
    for query in [
      "at_most=1", "quantity=reflectance&at_most=1&at_least=0", "from_nm=440&to_nm=410",
    ] {
      expect anonymous().get("/catalog?{query}").status() == 400
    }

    _ = shop.load(bad_run)
    expect count_found("") == 0 and anonymous().get("/catalog/{draft}").status() == 404
  })
}

test "a misspelled search is refused, and an empty value or an entry's query is ignored"
    with scenarios {
  with_server(() => {
    shop = open_shop()
    id = shop.advertise_flat()
    expect count_found("quantity=reflectance&at_most=") == 1
    expect anonymous().get("/catalog/{id}?utm_source=mail").text_at("id") == id
    expect is_refused_for("atmost", anonymous().get("/catalog?quantity=reflectance&atmost=0.1"))
    expect is_refused_for("to", anonymous().get("/catalog?from=900&to=1000"))
    expect is_refused_for("staus", shop.manager.get("/claims?staus=suspended"))
  })
}

// These show one thing, so a query can't be meant to narrow them.
const ignores_its_query: List<Text> = ["/catalog/:id", "/claims/:id", "/runs/:id", "/healthz"]

// Besides the drawn name, it tries other routes' names, and misspellings of the route's own.
test "each list and search refuses any parameter that it doesn't know, and names it" (
  drawn: Text,
  value: Text,
) with scenarios {
  set_time_limit(120s)
  with_server(() => {
    shop = open_shop()
    _ = shop.load(good_run)
    for (method, route) in scenarios.served_routes() {
      if method != "GET" or ignores_its_query.has(route) { continue }
      (path, query) = (route.replace(":id", shop.coating), full_query(route))
      expect shop.manager.get("{path}?{query}").status() == 200

      known = url.parse_query(query).map(param => param.name)
      for name in [drawn, "utm_source", "status", "limit", "Limit", "id"] {
        if known.has(name) { continue }
        extra = "{name.percent_encode()}={value.percent_encode()}"
        expect is_refused_for(name, shop.manager.get("{path}?{query}&{extra}"))
        expect is_refused_for(name, shop.manager.get("{path}?{extra}&{query}"))
      }

      for name in known {
        expect is_refused_for(
          "{name}s",
          shop.manager.get("{path}?" + query.replace("{name}=", "{name}s=")),
        )
      }
    }
  })
}

test "a buyer sees the promise and its curve, and nothing else" with scenarios {
  with_server(() => {
    shop = open_shop()
    _ = shop.load("400:0.123456 401:0.07")
    id = shop.advertise()
    expect anonymous().get("/catalog/{id}").body
      == `{"id":"`
        + id
        + `","coating":{"id":"`
        + shop.coating
        + `","name":"acme VIS","description":""},"quantity":"reflectance",`
        + `"limit":{"at_most":0.500000},"band":{"from_nm":400,"to_nm":401},`
        + `"curve":[{"band":{"from_nm":400,"to_nm":401},"percent":0.250000}]}`
  })
}

test "the catalog comes in pages" with scenarios {
  with_server(() => {
    shop = open_shop()
    _ = shop.load(good_run)
    ids = [band(400, 410), band(420, 430), band(400, 450)].map(each => shop.advertise(each))
    first = anonymous().get("/catalog?from_nm=405&limit=1")
    second = anonymous().get("/catalog?from_nm=405&limit=1&from={first.text_at("next")}")
    expect Set.of([first.text_at("items.0.id"), second.text_at("items.0.id")])
      == Set.of([ids[0], ids[2]])
    expect second.json_at("next") == "null"
  })
}

test "any history of runs and claims matches the model" (seed: u32) with scenarios {
  set_time_limit(120s)
  with_server(() => story.play(open_shop(), seed, steps: 50))
}

// Takes a coating through every status of a run and of a claim. The next two tests find each route
// by themselves, and start from these requests.
fn set_up_shop(name: Str) -> Customer {
  shop = open_shop(name)

  // This run is exactly at the limit, so the request still works when a test turns the limit
  // around.
  _ = shop.load("500:50 510:50", "transmittance")
  half = Terms { limit: :at_most(50), margin: 0, max_spacing_nm: 10 }
  _ = created_id(shop.draft(terms: half, quantity: "transmittance"))

  _ = shop.load(good_run)
  _ = (shop.bands(), shop.figures("from_nm=400&to_nm=450"))
  _ = shop.advertise(terms: Terms { ..half, limit: :at_most(1) }, average: "0.2")
  _ = shop.advertise()
  _ = shop.advertise(band(430, 450))
  _ = shop.draft()
  bad = created_id(shop.load(bad_run))
  _ = (shop.exclude(bad), shop.accept(bad), shop.exclude(bad))
  _ = shop.manager.post("/claims/{created_id(shop.draft())}/withdraw", "")

  _ = shop.load("400:99.5 410:99.6", "transmittance")
  clear = Terms { ..half, limit: :at_least(99) }
  _ = shop.sent_by(shop.manager).advertise(terms: clear, quantity: "transmittance")

  spare_id = created_id(shop.admin.post("/staff", person("{name}-sam", "engineer")))
  change =
    json.object().put("old_password", "{name}-sam password").put("password", "a new password")
  _ = log_in("{name}-sam").post("/password", change.finish())
  _ = shop.admin.delete("/staff/{spare_id}")
  Customer {
    people: [shop.engineer, shop.manager, shop.admin],
    refused: [
      (shop.engineer, "POST /claims/:id/publish"),
      (shop.engineer, "POST DELETE /staff/*"),
      (shop.manager, "POST DELETE /staff/*"),
      (shop.manager, "POST /runs/*"),
      (shop.manager, "POST /coatings/:id/runs"),
      (shop.admin, "POST /* except /staff /login /logout /password"),
    ],
  }
}

// The staff share all of the data, so this tests their roles, and that a buyer sees only the
// catalog.
test "each route refuses those who may not use it" with scenarios {
  set_time_limit(5m)
  access_test.run(with_server, set_up_shop, [
    :shared("/*"),
    :shared_reply("GET /catalog"),
    :shared_reply("GET /catalog/:id"),
  ])
}

test "no sequence of requests breaks a rule or gets a 500" (seed: request_search.Seed)
    with scenarios {
  request_search.run(with_server, seed, set_up_shop)
}

// This runs in two worlds, and fails if a buyer is sent anything different by any route.
test "a buyer can't tell apart runs that give the same claim and curve" with scenarios {
  two_worlds.run(with_server, worlds => {
    shop = open_shop()
    _ = worlds.secretly_either(
      owner: shop.engineer,
      outsiders: [anonymous()],
      () => shop.load("400:0.11 410:0.12 420:0.13 430:0.9"),
      () => shop.load("395:0.15 402.5:0.149 411:0.101 420:0.14"),
    )
    _ = shop.advertise(band(400, 420))
  })
}

// Each secret is a choice of two things that the staff might do to a shop with `good_run`.
type Secret =
  | batch_name
  | reason
  | number_of_runs
  | excluded_run
  | unclaimed_quantity
  | unlisted_coating
  | draft
  | withdrawn_claim
  | outdated_draft
  | suspended_claim

fn Shop.do_secretly(self, secret: Secret, is_first: Bool) -> Reply {
  // The second world only does this, unless the secret has two forms.
  reply = @load(good_run, batch: if secret is :batch_name and is_first { "scrap" } else { "lot" })
  match secret {
    :reason => _ = @exclude(created_id(reply), if is_first { "dust" } else { "the lamp drifted" })
    :batch_name => {}
    _ if not is_first => {}
    :number_of_runs => for _ in 0..20 { _ = created_id(@load("400:0.02 410:0.05 420:0.1")) }
    :excluded_run => _ = @exclude(created_id(@load("400:9 420:9")))
    :unclaimed_quantity => _ = created_id(@load("400:99.5 410:99.6", "transmittance"))
    :unlisted_coating => _ = created_id(@engineer.post("/coatings", `{"name":"prototype"}`))
    :draft => _ = created_id(@draft())
    :withdrawn_claim => _ = @withdraw(@advertise(band(400, 440)))
    :outdated_draft | :suspended_claim => {
      id = if secret is :outdated_draft { created_id(@draft()) } else { @advertise() }
      _ = @exclude(created_id(@load(bad_run)))
      expect @status_of(id) == if secret is :outdated_draft { "outdated" } else { "suspended" }
    }
  }

  reply
}

// These have ids, cursors and counts that could give a secret away.
const searches: List<Text> = [
  "/catalog?limit=1", "/catalog?limit=2", "/catalog?from_nm=405&limit=1",
]

test "a buyer can't tell what else the staff have loaded, excluded or drafted" with scenarios {
  set_time_limit(5m)
  secret = each(Secret.all)
  two_worlds.run(with_server, worlds => {
    shop = open_shop()
    _ = shop.load(good_run + " 460:0.1")
    _ = shop.advertise(band(450, 460))
    _ = worlds.secretly_either(
      owner: shop.engineer,
      outsiders: [anonymous()],
      () => shop.do_secretly(secret, is_first: true),
      () => shop.do_secretly(secret, is_first: false),
    )
    _ = shop.advertise(band(400, 420))
    worlds.also_get(searches)
  })
}

test "a buyer can't tell apart margins and spacings that give the same claim and curve"
    with scenarios {
  two_worlds.run(with_server, worlds => {
    shop = open_shop()
    _ = shop.load(good_run)
    _ = shop.advertise(band(400, 410))
    draft = worlds.secretly_either(
      owner: shop.engineer,
      outsiders: [anonymous()],
      () => shop.draft(),
      () => shop.draft(terms: Terms { ..usual_terms, margin: 0.06, max_spacing_nm: 25 }),
    )
    expect shop.publish(created_id(draft)).status() == 200
    worlds.also_get(searches)
  })
}

test "a buyer can't tell why a claim has left the catalog" with scenarios {
  set_time_limit(5m)
  contradiction = each(some(bad_run), some("410:0.45"), none)  // the limit, the margin and a gap
  two_worlds.run(with_server, worlds => {
    shop = open_shop()
    whole = created_id(shop.load(good_run))
    _ = shop.load("430:0.1 440:0.1 450:0.1")
    (id, _) = (shop.advertise(), shop.advertise(band(430, 450)))
    _ = worlds.secretly_either(
      owner: shop.engineer,
      outsiders: [anonymous()],
      () => if contradiction is some(points) { shop.load(points) } else { shop.exclude(whole) },
      () => shop.withdraw(id),
    )
    expect count_found("") == 1
    worlds.also_get(searches + ["/catalog/{id}"])
  })
}

// A run's id starts with the time that it was loaded.
test "a replacement's id doesn't tell a buyer when the run behind it was loaded" with scenarios {
  with_server(() => {
    shop = open_shop()
    _ = shop.load(good_run)
    suspended = shop.advertise()
    run = created_id(shop.load(bad_run))
    _ = shop.publish(shop.replacement_of(suspended).id)
    expect not anonymous().get("/catalog").text_at("items.0.id").starts_with(run.first_bytes(10))
  })
}

// Each of these leaves one draft, in a shop with `good_run` and a published claim.
type Origin = drafted | loaded | accepted_again | excluded

test "a buyer can't tell when a claim was drafted, or when the run behind it changed"
    with scenarios {
  set_time_limit(5m)
  origin = each(Origin.all)
  two_worlds.run(with_server, worlds => {
    shop = open_shop()
    _ = shop.load("400:0.1 410:0.1 420:0.1")
    (good, bad) = (created_id(shop.load(good_run)), created_id(shop.load(bad_run)))
    _ = shop.exclude(bad)
    _ = shop.advertise()
    _ = worlds.secretly_either(
      owner: shop.engineer,
      outsiders: [anonymous()],
      () => shop.cause_draft(origin, good, bad, hour: 1),
      () => shop.cause_draft(origin, good, bad, hour: 2),
    )
    draft = shop.manager.get("/claims?status=draft").text_at("items.0.id")
    expect shop.publish(draft).status() == 200
    worlds.also_get(searches)
  })
}

// Takes three hours, whichever of them it acts at.
fn Shop.cause_draft(self, origin: Origin, good: Str, bad: Str, hour: Int) -> Reply {
  wait(1h * hour)
  reply = match origin {
    :drafted => @draft()
    :loaded => @load(bad_run)
    :accepted_again => @accept(bad)
    :excluded => @exclude(good)
  }

  wait(1h * (3 - hour))
  reply
}

test "a buyer finds an average for its whole band, and only the limit for a part" with scenarios {
  with_server(() => {
    id = open_with_average().id
    query = "quantity=reflectance&average_at_most=0.45"
    for more in ["", "&from_nm=400&to_nm=700", "&at_most=1"] {
      expect anonymous().get("/catalog?{query}{more}").json_at("items.0.average") == "0.450000"
    }

    for more in ["&from_nm=400&to_nm=500", "&from_nm=550", "&at_most=0.9"] {
      expect count_found(query + more) == 0
    }

    expect count_found("quantity=reflectance&average_at_most=1&from_nm=400&to_nm=500") == 1
    expect count_found("quantity=reflectance&average_at_most=0.44") == 0
    expect count_found("quantity=reflectance&average_at_least=0.1") == 0
    expect anonymous().get("/catalog/{id}").json_at("average") == "0.450000"
    for bad in ["{query}&average_at_least=0", "average_at_most=1", "average_at_least=1"] {
      expect anonymous().get("/catalog?{bad}").status() == 400
    }
  })
}

test "a buyer can't tell apart runs that give the same replacement average" with scenarios {
  two_worlds.run(with_server, worlds => {
    Quote { shop, id, .. } = open_with_average()
    _ = worlds.secretly_either(
      owner: shop.engineer,
      outsiders: [anonymous()],
      () => shop.load("400:0.8 500:0.3 600:0.3 700:0.4"),
      () => shop.load("400:0.79 500:0.26 600:0.27 700:0.37"),
    )
    expect shop.publish(shop.replacement_of(id).id).status() == 200
    worlds.also_get(searches + ["/catalog?quantity=reflectance&average_at_most=0.49"])
  })
}

test "a buyer can't tell a rounded band from one that was typed" with scenarios {
  set_time_limit(120s)
  two_worlds.run(with_server, worlds => {
    shop = open_shop()
    _ = created_id(shop.load(flat(438, 662)))
    draft = worlds.secretly_either(
      owner: shop.engineer,
      outsiders: [anonymous()],
      () => shop.draft(round_to_nm: "10"),
      () => shop.draft(band(440, 660)),
    )
    expect shop.publish(created_id(draft)).status() == 200
    worlds.also_get(searches)
  })
}

// These only sign someone in or take their access away, which a stray field mustn't hold up.
const ignores_stray_fields: List<Text> = ["POST /login", "POST /logout", "DELETE /staff/:id"]

// The fields that each of the other routes that write needs, each followed by a comma.
table needed_fields(path: Str) -> Str {
  "/coatings"                               => `"name":"NIR",`
  "/coatings/:id/runs"                      => `"batch":"b","quantity":"reflectance","points":[{"nm":1,"percent":0}],`
  "/coatings/:id/claims"                    => `"quantity":"reflectance","limit":{"at_most":1},"margin":0,"max_spacing_nm":10,`
  "/runs/:id/exclude" or "/runs/:id/accept" => `"reason":"dust",`
  "/staff"                                  => `"name":"sam","password":"sam password","role":"admin",`
  "/password"                               => `"old_password":"acme-max password","password":"a new password",`
  else                                      => ""
}

test "each write refuses a field that it doesn't know, and names it" (number: u16) with scenarios {
  with_server(() => {
    shop = open_shop()
    run = created_id(shop.load(good_run))
    id = created_id(shop.draft())
    for (method, route) in scenarios.served_routes() {
      if method == "GET" or ignores_stray_fields.has("{method} {route}") { continue }
      target = if route.starts_with("/claims") {
        id
      } else if route.starts_with("/runs") {
        run
      } else {
        shop.coating
      }

      name = "term_{number}"
      body = "\{{needed_fields(route)}\"{name}\":{number}}"
      reply = shop.manager.call(method, route.replace(":id", target), body)
      expect reply.status() == 400 and reply.text_at("message").contains(name)
    }
  })
}

// Cursors.

test "a wavelength that's sent as `from` is refused" with scenarios {
  with_server(() => {
    shop = open_shop()
    _ = created_id(shop.load(flat(400, 700)))
    _ = shop.advertise(band(400, 700))
    for from in ["1064", "632.8", "zzz"] {
      reply = anonymous().get("/catalog?quantity=reflectance&from={from}")
      expect is_refused_for("from:", reply) and is_refused_for("from_nm", reply)
    }

    expect count_found("quantity=reflectance&from_nm=1064") == 0
    expect count_found("quantity=reflectance&from=") == 1
    for path in ["/claims", "/coatings", "/coatings/{shop.coating}/runs"] {
      expect is_refused_for("from:", shop.manager.get("{path}?from=1064"))
    }
  })
}

test "a cursor outlasts its claim and a restart, but not being cut short" with scenarios {
  with_server(() => {
    shop = open_shop()
    _ = created_id(shop.load(flat(400, 700)))
    ids = List.filled_by(3, _ => shop.advertise())
    first = anonymous().get("/catalog?limit=1")
    (gone, next) = (first.text_at("items.0.id"), first.text_at("next"))
    expect shop.withdraw(gone).status() == 200

    kill()
    start([])
    expect ids_in(anonymous().get("/catalog?from={next}")).sorted()
      == ids.filter(id => id != gone).sorted()
    expect is_refused_for("from:", anonymous().get("/catalog?from={next[..next.size - 5]}"))
  })
}

// This finds each list by its parameters. Besides the drawn text, it tries a real cursor with a
// character changed, added or dropped, the other lists' cursors, and an item's id.
test "each list takes only a `next` of its own as `from`" (drawn: Text, place: u8) with scenarios {
  set_time_limit(120s)
  with_server(() => {
    shop = open_shop()
    other = shop.with_new_coating()
    for one in [shop, other] {
      _ = (one.load(good_run), one.load(good_run), one.advertise())
    }

    var paths = List<Text>()
    for (method, route) in scenarios.served_routes() {
      if method != "GET" or not full_query(route).contains("from=") { continue }
      for one in [shop, other] { paths.push_unique(route.replace(":id", one.coating)) }
    }

    firsts = paths.map(path => shop.manager.get("{path}?limit=1"))
    for i, path in paths {
      next = firsts[i].text_at("next")
      expect ids_in(firsts[i]) + ids_in(shop.manager.get("{path}?from={next}"))
        == ids_in(shop.manager.get(path))

      at = Int(place) % next.size
      (head, tail) = (next[..at], next[at + 1..])
      var wrong: List<Text> = [drawn, head, tail, "{head}{tail}", "{head}0{tail}", "{next}0"]
      wrong.push(firsts[i].text_at("items.0.id"))
      for from in wrong + firsts.map(first => first.text_at("next")) {
        if from.is_empty() or from == next { continue }
        expect is_refused_for("from:", shop.manager.get("{path}?from={from.percent_encode()}"))
      }
    }
  })
}

// The order of claims.

// A request takes a few milliseconds, but the store's time stands still through a small step back.
fn stop_time() { move_clock(-30s) }

fn drafted_ms(listed: Reply, item: Int) -> Int {
  json.decode<Moment>(listed.json_at("items.{item}.history.0.made.at")).ms()
}

test "claims that are drafted in one millisecond are listed in that order" with scenarios {
  with_server(() => {
    shop = open_shop()
    _ = created_id(shop.load(flat(400, 700)))
    stop_time()
    ids = List.filled_by(20, i => created_id(shop.draft(band(400 + i, 700))))
    listed = shop.manager.get("/claims")
    expect drafted_ms(listed, 0) == drafted_ms(listed, 19)

    queries: List<Text> = ["limit=50", "limit=3", "limit=3&coating={shop.coating}"]
    for query in queries { expect shop.claim_ids(query) == ids }

    kill()
    start([])
    latest = created_id(shop.draft())
    for query in queries { expect shop.claim_ids(query) == ids + [latest] }
  })
}

test "a replacement is listed after the draft that it replaces" with scenarios {
  with_server(() => {
    shop = open_shop()
    _ = created_id(shop.load(flat(400, 700)))
    stop_time()
    id = created_id(shop.draft(band(400, 700)))
    _ = created_id(shop.load("550:0.7"))
    listed = shop.manager.get("/claims")
    expect drafted_ms(listed, 0) == drafted_ms(listed, 1)
    expect (listed.text_at("items.0.id"), listed.text_at("items.0.status")) == (id, "outdated")
    expect listed.text_at("items.1.replaces") == id
    expect listed.json_at("items.1.band") == json.encode(band(400, 549))
  })
}
