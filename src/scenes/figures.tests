// The tightest limit and average that staff are given for a band.
import server/scenarios { anonymous }
import /src/main { with_server }
import /src/samples { flat, usual_terms, valley_run, visible_band }
import /src/shop as shops { created_id, full_query, is_refused_for, open_shop, Shop }
import /src/support { Terms }

with scenarios

test "staff get the tightest figures for a band, and what sets them" {
  with_server(() => {
    shop = open_shop()
    _ = shop.exclude(created_id(shop.load("400:9 500:9", batch: "dusty")))
    run = created_id(shop.load(valley_run, batch: "A"))
    source = `{"run":"` + run + `","batch":"A"`
    for (from_nm, average) in [(400, "0.433334"), (450, "0.400000")] {
      expect shop.figures("from_nm={from_nm}&to_nm=700").body
        == `{"limit":{"at_most":0.900000},"limit_set_by":`
          + source
          + `,"nm":400.000,"percent":0.800000},"average":`
          + average
          + `,"average_set_by":`
          + source
          + `},"accepted_runs":1,"spanning_runs":1}`
    }

    _ = shop.load(valley_run, batch: "the same again")
    expect shop.figures().text_at("limit_set_by.run") == run
    expect shop.figures().text_at("average_set_by.run") == run
    expect shop.manager.get("/claims").int_at("items.size") == 0
  })
}

test "a limit that's copied from the figures is published to all six places" {
  with_server(() => {
    shop = open_shop()
    _ = (created_id(shop.load(flat(400, 700))), created_id(shop.load("550:0.213457")))
    limit = `{"at_most":0.213457}`
    expect shop.figures(margin: 0, spacing_nm: 10).json_at("limit") == limit

    id = shop.advertise(visible_band, Terms { ..usual_terms, limit: :at_most(0.213457), margin: 0 })
    expect anonymous().get("/catalog/{id}").json_at("limit") == limit
    expect shop.heights(id)
      == [0.2, 0.2, 0.2, 0.2, 0.2, 0.213457, 0.213457, 0.2, 0.2, 0.2, 0.2, 0.2]
  })
}

test "figures need a signed-in caller, every parameter, and a band that's supported" {
  with_server(() => {
    shop = open_shop()
    _ = shop.load(valley_run)
    unmeasured = shop.figures("from_nm=350&to_nm=700")
    expect (unmeasured.status(), unmeasured.text_at("error")) == (409, "unsupported")
    expect shop.sent_by(anonymous()).figures().status() == 401
    expect Shop { ..shop, coating: "none" }.figures().status() == 404
    expect is_refused_for("sied", shop.figures("from_nm=400&to_nm=700&sied=at_most"))
    for ends in ["from_nm=400&to_nm=400", "from_nm=400.5&to_nm=700", "from_nm=400&to_nm=100001"] {
      expect shop.figures(ends).status() == 400
    }

    params = full_query("/coatings/:id/figures").split('&').list()
    for missing in params {
      query = params.filter(param => param != missing).join("&")
      reply = shop.admin.get("/coatings/{shop.coating}/figures?{query}")
      expect is_refused_for(missing.cut('=').0, reply)
    }
  })
}
