// Tries a coating with 18,000 runs of the largest size, which takes 3 GB. Run it as you would
// largest.stet.
import /test/shared/built { Saved }
import /test/shared/bulk

fn main() {
  shop = bulk.open(memory: "8G")
  shop.load(bulk.flat_run(10_000), times: 18_000)

  id = shop.draft(`"average":0.3`)
  preview = shop.manager.get("/claims/{id}").json()
  if preview.at("band").json() != `{"from_nm":300,"to_nm":10299}` { panic("the band is wrong") }
  _ = shop.manager.post_json<Saved>("/claims/{id}/publish", "\{}")
  shop.close()
}
