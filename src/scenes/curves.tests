// How a published claim's simplified curve follows the runs.
import server/scenarios { anonymous }
import /src/main { with_server }
import /src/samples { bad_run, good_run }
import /src/shop as shops { created_id, open_shop }

with scenarios

test "a run that's worse but within the terms moves the curve, and the claim stands" {
  with_server(() => {
    shop = open_shop()
    _ = shop.load(good_run)
    id = shop.advertise()
    _ = shop.load("400:0.4 405:0.1 410:0.1")
    _ = shop.load("800:50 900:50")
    _ = shop.load("410:99", "transmittance")
    standing = shop.manager.get("/claims/{id}")
    expect standing.text_at("status") == "published"
    expect standing.json_at("curve.0.percent") == "0.500000"
    expect standing.json_at("curve.1.percent") == "0.200000"
  })
}

test "a spot check that passes leaves a claim standing, and moves only the steps that it's in" {
  with_server(() => {
    shop = open_shop()
    id = shop.advertise_flat()
    _ = created_id(shop.load("450:0.1 550:0.31 650:0.1"))
    expect shop.status_of(id) == "published"
    expect shop.manager.get("/claims").int_at("items.size") == 1
    expect shop.heights(id) == [0.3, 0.3, 0.3, 0.3, 0.3, 0.45, 0.45, 0.3, 0.3, 0.3, 0.3, 0.3]
  })
}

test "a published step moves to the limit once no accepted run has a point for it" {
  with_server(() => {
    shop = open_shop()
    _ = (shop.load("700:0.2"), shop.load("705:0.2"))
    bridge = created_id(shop.load("700:0.3 705:0.1"))
    id = shop.advertise()
    expect shop.heights(id) == [0.4, 0.4, 0.4, 0.4, 0.4]
    _ = shop.exclude(bridge)
    expect shop.status_of(id) == "published" and shop.heights(id) == [0.4, 0.5, 0.5, 0.5, 0.4]
    _ = shop.accept(bridge)
    expect shop.heights(id) == [0.4, 0.5, 0.5, 0.5, 0.4]
  })
}

test "a curve tightens only when its claim is published again" {
  with_server(() => {
    shop = open_shop()
    _ = shop.load(good_run)
    id = shop.advertise()
    _ = shop.exclude(created_id(shop.load("400:0.4 405:0.1")))
    expect anonymous().get("/catalog/{id}").json_at("curve.0.percent") == "0.500000"

    _ = shop.exclude(created_id(shop.load(bad_run)))
    _ = shop.load("450:0.3")  // A suspended claim's curve doesn't follow this.
    _ = shop.publish(id)
    entry = anonymous().get("/catalog/{id}")
    expect entry.json_at("curve.0.percent") == "0.200000"
    expect entry.json_at("curve.9.percent") == "0.400000"
  })
}
