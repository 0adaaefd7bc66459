// Takes a coating with 18,000 runs of the largest size through each request that reads all of its
// runs. None may be refused. It takes 3 GB. Run it as you would largest.stet.
import /test/shared/built { Saved }
import /test/shared/bulk { Shop }

fn main() {
  shop = bulk.open(memory: "8G")
  shop.load(bulk.flat_run(10_000), times: 18_000)

  (at, terms) = (shop.coating, "quantity=reflectance&margin=0.1&max_spacing_nm=10")
  for query in ["bands?at_most=0.5", "figures?side=at_most&from_nm=300&to_nm=10299"] {
    path = Url.inside("/", "/coatings/{at}/{query}&{terms}") else panic("that's a path")
    _ = shop.engineer.get(path)
  }

  id = shop.draft(`"average":0.3`)
  if publish(shop, id) != `{"from_nm":300,"to_nm":10299}` { panic("the band is wrong") }
  _ = publish(shop, shop.draft(`"average":0.3,"round_to_nm":100`))
  _ = publish(shop, shop.draft(`"average":0.3,"band":{"from_nm":400,"to_nm":10000}`))

  // This narrows all three, and the first can be published again once it's excluded.
  bad = shop.engineer.post_json<Saved>("/coatings/{at}/runs", bulk.flat_run(200, percent: "4")).id
  replacement = shop.manager.get("/claims/{id}").json().at("history").item(2).at("replacement")
  _ = publish(shop, replacement.text())
  _ = shop.engineer.post_json<Saved>("/runs/{bad}/exclude", `{"reason":"dust"}`)
  _ = publish(shop, id)
  _ = shop.engineer.post_json<Saved>("/runs/{bad}/accept", `{"reason":"it was clean"}`)
  shop.close()
}

// Previews a claim and publishes it, and returns its band as JSON.
fn publish(shop: Shop, id: Str) -> Text {
  preview = shop.manager.get("/claims/{id}").json()
  _ = shop.manager.post_json<Saved>("/claims/{id}/publish", "\{}")
  preview.at("band").json()
}
