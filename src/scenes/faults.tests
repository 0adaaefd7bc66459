// Requests that race with each other, and writes that meet a crash or a bad disk.
import json
import tasks
import server/scenarios { anonymous, set_disk_fault }
import /src/main { with_server }
import /src/samples { bad_run, band, coarse_terms, good_run, valley_run, visible_band }
import /src/shop as shops { count_found, created_id, open_shop }

with scenarios

// `simulate` runs this many times, with the server's tasks in other orders.
test "a claim that's published as a contradicting run arrives doesn't reach buyers" {
  with_server(() => {
    shop = open_shop()
    _ = shop.load(good_run)
    id = created_id(shop.draft())
    statuses = simulate(only: [], () => tasks.map_index(4, i => match i {
      0 => shop.publish(id).status()
      1 => shop.draft().status()
      else => shop.load(bad_run).status()
    }))

    expect statuses[1..] == [201, 201, 201]
    expect (statuses[0], shop.status_of(id)) is (200, "suspended") | (409, "outdated")
    expect count_found("") == 0
    drafts = shop.manager.get("/claims?status=draft")
    expect drafts.int_at("items.size") == 2
    for i in 0..2 {
      expect drafts.json_at("items.{i}.band") == json.encode(band(420, 450))
    }
  })
}

test "an average that's published as a run fails it doesn't reach buyers" {
  with_server(() => {
    shop = open_shop()
    _ = shop.load(valley_run)
    id = created_id(shop.draft(visible_band, coarse_terms, average: "0.45"))
    statuses = simulate(only: [], () => tasks.map_index(3, i => match i {
      0 => shop.publish(id).status()
      1 => shop.load("400:0.8 500:0.3 600:0.3 700:0.4").status()
      else => shop.load("400:0.8 500:0.4 600:0.4 700:0.4").status()
    }))

    expect statuses[1..] == [201, 201] and count_found("") == 0
    drafts = shop.manager.get("/claims?status=draft")
    expect drafts.int_at("items.size") == 1 and drafts.json_at("items.0.average") == "0.600000"
  })
}

// This runs with a crash, a power loss, a full disk or a failed sync at each write in turn.
test "whatever fails, a run, its suspension and its replacement are saved together, once" {
  with_server(() => {
    shop = open_shop()
    _ = shop.load(good_run)
    id = shop.advertise()
    keyed = shop.sent_by(shop.engineer.with_header("idempotency-key", "k"))
    reply = simulate(() => keyed.load(bad_run))

    runs = "/coatings/{shop.coating}/runs"
    saved = shop.manager.get(runs).int_at("items.size") - 1
    if reply.end is :status(201) { expect saved == 1 }
    expect shop.status_of(id) == if saved == 1 { "suspended" } else { "published" }
    expect shop.manager.get("/claims?status=draft").int_at("items.size") == saved

    expect keyed.load(bad_run).status() == 201
    expect shop.manager.get(runs).int_at("items.size") == 2
    expect shop.manager.get("/claims").int_at("items.size") == 2 and count_found("") == 0
  })
}

test "a run that's refused for a full disk suspends nothing, and the service still looks healthy" {
  with_server(() => {
    shop = open_shop()
    _ = shop.load(good_run)
    id = shop.advertise()
    set_disk_fault(:full)
    expect shop.load(bad_run).status() == 507
    expect shop.status_of(id) == "published" and count_found("") == 1
    expect anonymous().get("/healthz").status() == 200
  })
}
