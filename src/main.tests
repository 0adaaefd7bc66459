// These tests run the real server on a simulated network, disk and clock.
import json
import server/scenarios { anonymous, kill, start }
import ./samples { band }
import ./shop as shops { admin_settings, created_id, hire, log_in, open_shop, person, run_json }
import ./story

fn with_server(scenario: fn()) { scenarios.run(main, settings: admin_settings, scenario) }

test "only an admin adds and disables staff" with scenarios {
  with_server(() => {
    root = log_in("root")
    eve = hire(root, "eve", "engineer")
    expect eve.post("/staff", person("mal", "admin")).status() == 403
    expect root.post("/staff", person("eve", "manager")).status() == 409

    staff = eve.get("/staff")
    expect staff.text_at("staff.1.role") == "engineer"
    (root_id, eve_id) = (staff.text_at("staff.0.id"), staff.text_at("staff.1.id"))
    expect eve.delete("/staff/{root_id}").status() == 403
    expect root.delete("/staff/{root_id}").status() == 409
    expect root.delete("/staff/nobody").status() == 404
    expect root.delete("/staff/{eve_id}").status() == 204
    expect eve.get("/staff").status() == 401
  })
}

test "staff can replace the password that the admin chose" with scenarios {
  with_server(() => {
    eve = hire(log_in("root"), "eve", "engineer")
    change = `{"old_password":"eve password","password":"only eve knows"}`
    expect eve.post("/password", change).status() == 200
    expect anonymous().post("/login", "name=eve&password=eve+password", :form).status() == 401
    expect anonymous().post("/login", "name=eve&password=only+eve+knows", :form).status() == 200
  })
}

test "a coating's name is taken once, even across a crash" with scenarios {
  with_server(() => {
    root = log_in("root")
    eve = hire(root, "eve", "engineer")
    expect anonymous().post("/coatings", `{"name":"VIS"}`).status() == 401
    expect root.post("/coatings", `{"name":"VIS"}`).status() == 403
    expect eve.post("/coatings", `{"name":" "}`).status() == 400
    expect eve.post("/coatings", `{"name":"VIS"}`).status() == 201

    kill()
    start([])
    expect eve.post("/coatings", `{"name":"vis"}`).status() == 409
  })
}

test "an engineer loads a run, which staff can read and buyers can't" with scenarios {
  with_server(() => {
    shop = open_shop()
    id = created_id(shop.load("700:0.3 632.8:-0.002 400:0.25"))
    run = shop.manager.get("/runs/{id}")
    expect run.json_at("points.1") == `{"nm":632.800,"percent":-0.002000}`
    expect shop.manager.get("/coatings").text_at("items.0.id") == shop.coating

    runs = "/coatings/{shop.coating}/runs"
    expect shop.manager.get(runs).int_at("items.0.point_count") == 3
    expect shop.manager.post(runs, run_json("400:1")).status() == 403
    expect anonymous().get(runs).status() == 401 and anonymous().get("/runs/{id}").status() == 401
    expect shop.engineer.post("/coatings/none/runs", run_json("400:1")).status() == 404
  })
}

test "a run with a bad point is refused whole, and nothing is rounded" with scenarios {
  with_server(() => {
    shop = open_shop()
    for points in ["", "400:1 400:2", "0:1", "100001:1", "400:111", "400:0.5000001", "400.0001:1"] {
      expect shop.load(points).status() == 400
    }

    expect shop.engineer.get("/coatings/{shop.coating}/runs").int_at("items.size") == 0
  })
}

test "excluding a run needs a reason, which stays on the record" with scenarios {
  with_server(() => {
    shop = open_shop()
    id = created_id(shop.load("400:0.2"))
    for body in ["\{}", `{"reason":""}`, `{"reason":" \t\u00a0"}`] {
      expect shop.engineer.post("/runs/{id}/exclude", body).status() == 400
    }

    expect shop.manager.post("/runs/{id}/exclude", `{"reason":"ugly"}`).status() == 403
    expect shop.accept(id).status() == 409
    expect shop.exclude(id).text_at("status") == "excluded"
    expect shop.exclude(id).status() == 409
    expect shop.accept(id).text_at("status") == "accepted"

    kill()
    start([])
    run = shop.manager.get("/runs/{id}")
    expect run.text_at("decisions.0.reason") == "dust on the witness"
    expect run.text_at("decisions.0.made.by") == run.text_at("loaded.by")
    expect run.int_at("decisions.size") == 2
  })
}

test "each proposed limit gets its widest bands, from its own series' accepted runs"
    with scenarios {
  with_server(() => {
    shop = open_shop()
    _ = open_shop("other").load("410:50")
    _ = shop.load("400:99.5 410:99.2 420:98", "transmittance")
    _ = shop.load("400:0.8 410:0.3 420:0.1 430:0.2 440:0.6")
    dusty = created_id(shop.load("400:0.1 410:0.1 420:0.1 430:5 440:0.1"))
    expect shop.bands().json_at("limits.0.bands") == json.encode([band(410, 420)])

    _ = shop.exclude(dusty)
    found = shop.bands("at_most=0.5&at_most=1&at_most=0.1")
    expect found.int_at("accepted_runs") == 1
    expect found.json_at("limits.0.limit") == `{"at_most":0.500000}`
    expect found.json_at("limits.0.bands") == json.encode([band(410, 430)])
    expect found.json_at("limits.1.bands") == json.encode([band(400, 440)])
    expect found.json_at("limits.2.bands") == "[]"
    expect shop.bands("at_least=99", "transmittance").json_at("limits.0.bands")
      == json.encode([band(400, 410)])

    for limits in ["", "at_most=101", "at_most=1&".repeat(21)] {
      expect shop.bands(limits).status() == 400
    }
  })
}

test "a draft gets the widest band, or any supported one that's asked for" with scenarios {
  with_server(() => {
    shop = open_shop()
    expect shop.draft().text_at("error") == "unsupported"
    _ = shop.load("400:0.1 410:0.1 420:0.9 430:0.1 440:0.1 450:0.1")
    expect shop.draft().json_at("band") == json.encode(band(430, 450))
    expect shop.draft(band(400, 411)).text_at("error") == "unsupported"
    expect shop.draft(band(430, 451)).text_at("error") == "unsupported"
    id = created_id(shop.draft(band(402, 410)))

    expect shop.engineer.post("/claims/{id}/withdraw", "").text_at("status") == "withdrawn"
    expect shop.engineer.post("/claims/{id}/withdraw", "").status() == 409
    expect shop.manager.get("/claims?coating={shop.coating}").int_at("items.size") == 2
    expect shop.manager.get("/claims?status=draft").int_at("items.size") == 1
    expect shop.manager.get("/claims?coating=other").int_at("items.size") == 0
  })
}

const good_run = "400:0.1 410:0.1 420:0.1 430:0.1 440:0.1 450:0.1"
const bad_run = "400:0.1 410:0.7 420:0.1 430:0.1 440:0.1 450:0.1"  // It leaves 420 to 450 nm.

test "a contradicting run outdates a draft, and a narrower one replaces it" with scenarios {
  with_server(() => {
    shop = open_shop()
    _ = shop.load(good_run)
    (whole, red, blue) = (
      created_id(shop.draft()),
      created_id(shop.draft(band(420, 440))),
      created_id(shop.draft(band(400, 415))),
    )
    bad = created_id(shop.load(bad_run))
    expect shop.status_of(red) == "draft" and shop.status_of(blue) == "outdated"
    expect not shop.manager.get("/claims/{blue}").contains("replacement")

    outdated = shop.manager.get("/claims/{whole}")
    expect outdated.text_at("status") == "outdated"
    expect outdated.text_at("history.1.cause.contradicted_by.run") == bad
    expect outdated.json_at("history.1.cause.contradicted_by.objection")
      == `{"breaks_limit":{"nm":410.000,"percent":0.700000}}`

    replacement = shop.manager.get("/claims/{outdated.text_at("history.1.replacement")}")
    expect replacement.text_at("status") == "draft" and replacement.text_at("replaces") == whole
    expect replacement.json_at("band") == json.encode(band(420, 450))
  })
}

test "excluding the only run that measured part of a band narrows it too" with scenarios {
  with_server(() => {
    shop = open_shop()
    _ = shop.load("400:0.1 410:0.1 420:0.1")
    long = created_id(shop.load(good_run))
    id = created_id(shop.draft())
    _ = shop.exclude(long)
    expect shop.manager.get("/claims/{id}").text_at("history.1.cause.unmeasured_without") == long
    expect shop.manager.get("/claims?status=draft").json_at("items.0.band")
      == json.encode(band(400, 420))
  })
}

test "only a manager publishes, with the curve that the draft showed" with scenarios {
  with_server(() => {
    shop = open_shop()
    _ = shop.load(good_run)
    id = created_id(shop.draft())
    preview = shop.manager.get("/claims/{id}").json_at("curve")
    for other in [shop.engineer, shop.admin] {
      expect other.post("/claims/{id}/publish", "").status() == 403
    }

    published = shop.publish(id)
    expect published.json_at("curve") == preview
    expect published.json_at("curve.0") == `{"band":{"from_nm":400,"to_nm":405},"percent":0.200000}`
    expect shop.publish(id).text_at("error") == "wrong_status"

    expect shop.engineer.post("/claims/{id}/withdraw", "").status() == 403
    expect shop.manager.post("/claims/{id}/withdraw", "").text_at("status") == "withdrawn"
    expect shop.publish(id).text_at("error") == "wrong_status"
  })
}

test "a run that's worse but within the terms moves the curve, and the claim stands"
    with scenarios {
  with_server(() => {
    shop = open_shop()
    _ = shop.load(good_run)
    id = shop.advertise()
    _ = shop.load("400:0.4 405:0.1 410:0.1")
    _ = shop.load("800:50 900:50")
    _ = shop.load("410:99", "transmittance")
    standing = shop.manager.get("/claims/{id}")
    expect standing.text_at("status") == "published"
    expect standing.json_at("curve.0.percent") == "0.500000"
    expect standing.json_at("curve.1.percent") == "0.200000"
  })
}

test "a suspended claim returns only when the runs support it and a manager says so"
    with scenarios {
  with_server(() => {
    shop = open_shop()
    _ = shop.load(good_run)
    id = shop.advertise()
    bad = created_id(shop.load(bad_run))
    expect shop.status_of(id) == "suspended"
    expect shop.publish(id).text_at("error") == "unsupported"
    drafts = shop.manager.get("/claims?status=draft")
    expect drafts.int_at("items.size") == 1 and drafts.text_at("items.0.replaces") == id

    _ = shop.exclude(bad)
    expect shop.status_of(id) == "suspended"
    expect shop.publish(id).text_at("status") == "published"
    _ = shop.accept(bad)
    expect shop.status_of(id) == "suspended"
    expect shop.publish(drafts.text_at("items.0.id")).json_at("band") == json.encode(band(420, 450))
  })
}

fn count_found(query: Str) -> Int { anonymous().get("/catalog?{query}").int_at("items.size") }

test "a buyer finds the published claims that meet their need" with scenarios {
  with_server(() => {
    shop = open_shop()
    _ = shop.load(good_run)
    draft = created_id(shop.draft())
    expect count_found("") == 0 and anonymous().get("/catalog/{draft}").status() == 404

    _ = shop.publish(draft)
    expect count_found("quantity=reflectance&from_nm=400&to_nm=450&at_most=0.5") == 1
    expect count_found("quantity=reflectance&from_nm=441.6&to_nm=441.6&at_most=1") == 1
    expect count_found("quantity=reflectance&at_most=0.499999") == 0
    expect count_found("quantity=transmittance&at_most=0.5") == 0
    expect count_found("from_nm=399.999") == 0 and count_found("to_nm=450.001") == 0
    for query in [
      "at_most=1", "quantity=reflectance&at_most=1&at_least=0", "from_nm=440&to_nm=410",
    ] {
      expect anonymous().get("/catalog?{query}").status() == 400
    }

    _ = shop.load(bad_run)
    expect count_found("") == 0 and anonymous().get("/catalog/{draft}").status() == 404
  })
}

test "a buyer sees the promise and its curve, and nothing else" with scenarios {
  with_server(() => {
    shop = open_shop()
    _ = shop.load("400:0.123456 401:0.07")
    id = shop.advertise()
    expect anonymous().get("/catalog/{id}").body
      == `{"id":"`
        + id
        + `","coating":{"id":"`
        + shop.coating
        + `","name":"acme VIS","description":""},"quantity":"reflectance",`
        + `"limit":{"at_most":0.500000},"band":{"from_nm":400,"to_nm":401},`
        + `"curve":[{"band":{"from_nm":400,"to_nm":401},"percent":0.250000}]}`
  })
}

test "the catalog comes in pages" with scenarios {
  with_server(() => {
    shop = open_shop()
    _ = shop.load(good_run)
    ids = [band(400, 410), band(420, 430), band(400, 450)].map(each => shop.advertise(each))
    first = anonymous().get("/catalog?from_nm=405&limit=1")
    second = anonymous().get("/catalog?from_nm=405&limit=1&from={first.text_at("next")}")
    expect Set.of([first.text_at("items.0.id"), second.text_at("items.0.id")])
      == Set.of([ids[0], ids[2]])
    expect second.json_at("next") == "null"
  })
}

test "any history of runs and claims matches the model" (seed: u32) with scenarios {
  set_time_limit(120s)
  with_server(() => story.play(open_shop(), seed, steps: 25))
}
