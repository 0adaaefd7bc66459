// Takes a coating with 18,000 runs of the largest size through each request that reads all of its
// runs. None may be refused. It takes 3 GB.
import /test/shared/shop as shops { flat_run, Shop }

fn main() {
  shop = Shop.open(memory: "8G")
  shop.load_many(flat_run(10_000), times: 18_000)
  shop.propose("bands?at_most=0.5")
  shop.propose("figures?side=at_most&from_nm=300&to_nm=10299")

  id = shop.draft(`"average":0.3`)
  if preview_and_publish(shop, id) != `{"from_nm":300,"to_nm":10299}` { panic("the band is wrong") }
  for field in [`"round_to_nm":100`, `"band":{"from_nm":400,"to_nm":10000}`] {
    _ = preview_and_publish(shop, shop.draft(`"average":0.3,` + field))
  }

  // This narrows all three, and the first can be published again once it's excluded.
  bad = shop.load(flat_run(200, percent: "4"))
  _ = preview_and_publish(shop, shop.show(id).at("history").item(2).at("replacement").text())
  shop.exclude(bad)
  _ = preview_and_publish(shop, id)
  shop.accept(bad)
  shop.close()
}

// Returns the claim's band, as JSON.
fn preview_and_publish(shop: Shop, id: Str) -> Text {
  preview = shop.show(id)
  shop.publish(id)
  preview.at("band").json()
}
