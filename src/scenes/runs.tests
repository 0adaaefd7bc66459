// Adding coatings, and loading, excluding and accepting their runs.
import server/scenarios { anonymous, kill, start }
import /src/main { with_server }
import /src/shop as shops { created_id, hire, log_in, open_shop, run_json }

with scenarios

test "a coating's name is taken once, even across a crash" {
  with_server(() => {
    root = log_in("root")
    eve = hire(root, "eve", "engineer")
    expect anonymous().post("/coatings", `{"name":"VIS"}`).status() == 401
    expect root.post("/coatings", `{"name":"VIS"}`).status() == 403
    expect eve.post("/coatings", `{"name":" "}`).status() == 400
    expect eve.post("/coatings", `{"name":"VIS"}`).status() == 201

    kill()
    start([])
    expect eve.post("/coatings", `{"name":"vis"}`).status() == 409
  })
}

test "an engineer loads a run, which staff can read and buyers can't" {
  with_server(() => {
    shop = open_shop()
    id = created_id(shop.load("700:0.3 632.8:-0.002 400:0.25"))
    run = shop.manager.get("/runs/{id}")
    expect run.json_at("points.1") == `{"nm":632.800,"percent":-0.002000}`
    expect shop.manager.get("/coatings").text_at("items.0.id") == shop.coating

    runs = "/coatings/{shop.coating}/runs"
    expect shop.manager.get(runs).int_at("items.0.point_count") == 3
    expect shop.manager.post(runs, run_json("400:1")).status() == 403
    expect anonymous().get(runs).status() == 401 and anonymous().get("/runs/{id}").status() == 401
    expect shop.engineer.post("/coatings/none/runs", run_json("400:1")).status() == 404
  })
}

test "a run with a bad point is refused whole, and nothing is rounded" {
  with_server(() => {
    shop = open_shop()
    for points in ["", "400:1 400:2", "0:1", "100001:1", "400:111", "400:0.5000001", "400.0001:1"] {
      expect shop.load(points).status() == 400
    }

    expect shop.engineer.get("/coatings/{shop.coating}/runs").int_at("items.size") == 0
  })
}

test "excluding a run needs a reason, which stays on the record" {
  with_server(() => {
    shop = open_shop()
    id = created_id(shop.load("400:0.2"))
    for body in ["\{}", `{"reason":""}`, `{"reason":" \t\u00a0"}`] {
      expect shop.engineer.post("/runs/{id}/exclude", body).status() == 400
    }

    expect shop.manager.post("/runs/{id}/exclude", `{"reason":"ugly"}`).status() == 403
    expect shop.accept(id).status() == 409
    expect shop.exclude(id).text_at("status") == "excluded"
    expect shop.exclude(id).status() == 409
    expect shop.accept(id).text_at("status") == "accepted"

    kill()
    start([])
    run = shop.manager.get("/runs/{id}")
    expect run.text_at("decisions.0.reason") == "dust on the witness"
    expect run.text_at("decisions.0.made.by") == run.text_at("loaded.by")
    expect run.int_at("decisions.size") == 2
  })
}

test "a reason or a name has to have something that can be seen" {
  with_server(() => {
    shop = open_shop()
    (kept, dropped) = (created_id(shop.load("400:0.2")), created_id(shop.load("400:9")))
    expect shop.exclude(dropped, "\u{200b}灰尘").status() == 200

    // These are JSON's escapes, for a zero-width space, a byte order mark, a soft hyphen and so on.
    for unseen in [`\u200b`, `\ufeff`, `\u00ad`, `\u0000`, `\u3164`, `\u2800`, ` \u200e\n`] {
      why = `{"reason":"` + unseen + `"}`
      expect shop.engineer.post("/runs/{kept}/exclude", why).status() == 400
      expect shop.engineer.post("/runs/{dropped}/accept", why).status() == 400
      expect shop.engineer.post("/coatings", `{"name":"` + unseen + `"}`).status() == 400
      expect shop.load("400:0.2", batch: unseen).status() == 400
    }
  })
}
