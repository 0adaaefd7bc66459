// The order of lists, their pages and their cursors.
import json
import server/scenarios { Reply, anonymous, kill, move_clock, start, wait }
import /src/main { with_server }
import /src/samples { band, flat, good_run, visible_band }
import /src/shop as shops { count_found, created_id, full_query, ids_in, is_refused_for, open_shop }

with scenarios

test "the catalog comes in pages" {
  with_server(() => {
    shop = open_shop()
    _ = shop.load(good_run)
    ids = [band(400, 410), band(420, 430), band(400, 450)].map(each => shop.advertise(each))
    first = anonymous().get("/catalog?from_nm=405&limit=1")
    second = anonymous().get("/catalog?from_nm=405&limit=1&from={first.text_at("next")}")
    expect Set.of([first.text_at("items.0.id"), second.text_at("items.0.id")])
      == Set.of([ids[0], ids[2]])
    expect second.json_at("next") == "null"
  })
}

test "staff list claims from the oldest, in pages" {
  with_server(() => {
    shop = open_shop()
    _ = shop.load(good_run)
    ids = List.filled_by(8, _ => {
      wait(1ms)
      created_id(shop.draft())
    })

    _ = shop.publish(ids[0])
    var cursor = ""
    for i, id in ids {
      page = shop.manager.get("/claims?limit=1&from={cursor}")
      expect page.text_at("items.0.id") == id
      if i < ids.size - 1 { cursor = page.text_at("next") }
    }
  })
}

// A request takes a few milliseconds, but the store's time stands still through a small move back.
fn stop_time() { move_clock(-30s) }

fn drafted_ms(listed: Reply, item: Int) -> Int {
  json.decode<Moment>(listed.json_at("items.{item}.history.0.made.at")).ms()
}

test "claims that are drafted in one millisecond are listed in that order" {
  with_server(() => {
    shop = open_shop()
    _ = created_id(shop.load(flat(400, 700)))
    stop_time()
    ids = List.filled_by(20, i => created_id(shop.draft(band(400 + i, 700))))
    listed = shop.manager.get("/claims")
    expect drafted_ms(listed, 0) == drafted_ms(listed, 19)

    queries: List<Text> = ["limit=50", "limit=3", "limit=3&coating={shop.coating}"]
    for query in queries { expect shop.claim_ids(query) == ids }

    kill()
    start([])
    latest = created_id(shop.draft())
    for query in queries { expect shop.claim_ids(query) == ids + [latest] }
  })
}

test "a replacement is listed after the draft that it replaces" {
  with_server(() => {
    shop = open_shop()
    _ = created_id(shop.load(flat(400, 700)))
    stop_time()
    id = created_id(shop.draft(band(400, 700)))
    _ = created_id(shop.load("550:0.7"))
    listed = shop.manager.get("/claims")
    expect drafted_ms(listed, 0) == drafted_ms(listed, 1)
    expect (listed.text_at("items.0.id"), listed.text_at("items.0.status")) == (id, "outdated")
    expect listed.text_at("items.1.replaces") == id
    expect listed.json_at("items.1.band") == json.encode(band(400, 549))
  })
}

test "a wavelength that's sent as `from` is refused" {
  with_server(() => {
    shop = open_shop()
    _ = created_id(shop.load(flat(400, 700)))
    _ = shop.advertise(band(400, 700))
    for from in ["1064", "632.8", "zzz"] {
      reply = anonymous().get("/catalog?quantity=reflectance&from={from}")
      expect is_refused_for("from:", reply) and is_refused_for("from_nm", reply)
    }

    expect count_found("quantity=reflectance&from_nm=1064") == 0
    expect count_found("quantity=reflectance&from=") == 1
    for path in ["/claims", "/coatings", "/coatings/{shop.coating}/runs"] {
      expect is_refused_for("from:", shop.manager.get("{path}?from=1064"))
    }
  })
}

test "a cursor keeps its place under another filter" {
  with_server(() => {
    shop = open_shop()
    _ = created_id(shop.load(flat(400, 700)))
    ids = List.filled_by(4, _ => created_id(shop.draft(visible_band)))
    for id in [ids[0], ids[2]] { expect shop.publish(id).status() == 200 }
    next = shop.manager.get("/claims?limit=1").text_at("next")
    expect ids_in(shop.manager.get("/claims?status=published&from={next}")) == [ids[2]]
    expect ids_in(shop.manager.get("/claims?status=draft&from={next}")) == [ids[1], ids[3]]
  })
}

test "a cursor outlasts its claim and a restart, but not being cut short" {
  with_server(() => {
    shop = open_shop()
    _ = created_id(shop.load(flat(400, 700)))
    ids = List.filled_by(3, _ => shop.advertise())
    first = anonymous().get("/catalog?limit=1")
    (gone, next) = (first.text_at("items.0.id"), first.text_at("next"))
    expect shop.withdraw(gone).status() == 200

    kill()
    start([])
    expect ids_in(anonymous().get("/catalog?from={next}")).sorted()
      == ids.filter(id => id != gone).sorted()
    expect is_refused_for("from:", anonymous().get("/catalog?from={next[..next.size - 5]}"))
  })
}

// This finds each list by its parameters. Besides the drawn text, it tries a real cursor with a
// character changed, added or dropped, the other lists' cursors, and an item's id.
test "each list takes only a `next` of its own as `from`" (drawn: Text, place: u8) {
  set_time_limit(120s)
  with_server(() => {
    shop = open_shop()
    other = shop.with_new_coating()
    for one in [shop, other] {
      _ = (one.load(good_run), one.load(good_run), one.advertise())
    }

    var paths = List<Text>()
    for (method, route) in scenarios.served_routes() {
      if method != "GET" or not full_query(route).contains("from=") { continue }
      for one in [shop, other] { paths.push_unique(route.replace(":id", one.coating)) }
    }

    firsts = paths.map(path => shop.manager.get("{path}?limit=1"))
    for i, path in paths {
      next = firsts[i].text_at("next")
      expect ids_in(firsts[i]) + ids_in(shop.manager.get("{path}?from={next}"))
        == ids_in(shop.manager.get(path))

      at = Int(place) % next.size
      (head, tail) = (next[..at], next[at + 1..])
      var wrong: List<Text> = [drawn, head, tail, "{head}{tail}", "{head}0{tail}", "{next}0"]
      wrong.push(firsts[i].text_at("items.0.id"))
      for from in wrong + firsts.map(first => first.text_at("next")) {
        if from.is_empty() or from == next { continue }
        expect is_refused_for("from:", shop.manager.get("{path}?from={from.percent_encode()}"))
      }
    }
  })
}
