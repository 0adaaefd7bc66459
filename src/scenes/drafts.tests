// Drafting a claim, with its band, its average and its round ends.
import json
import server/scenarios { anonymous }
import /src/main { with_server }
import /src/samples { band, coarse_terms, flat, good_run, usual_terms, valley_run, visible_band }
import /src/shop as shops { count_found, created_id, is_refused_for, open_shop }
import /src/support { Terms }

with scenarios

test "a draft gets the widest band, or any supported one that's asked for" {
  with_server(() => {
    shop = open_shop()
    expect shop.draft().text_at("error") == "unsupported"
    _ = shop.load("400:0.1 410:0.1 420:0.9 430:0.1 440:0.1 450:0.1")
    expect shop.draft().json_at("band") == json.encode(band(430, 450))
    expect shop.draft(band(400, 411)).text_at("error") == "unsupported"
    expect shop.draft(band(430, 451)).text_at("error") == "unsupported"
    id = created_id(shop.draft(band(402, 410)))

    expect shop.engineer.post("/claims/{id}/withdraw", "").text_at("status") == "withdrawn"
    expect shop.engineer.post("/claims/{id}/withdraw", "").status() == 409
    expect shop.manager.get("/claims?coating={shop.coating}").int_at("items.size") == 2
    expect shop.manager.get("/claims?status=draft").int_at("items.size") == 1
    expect shop.manager.get("/claims?coating=other").int_at("items.size") == 0
  })
}

test "a draft takes a null for a field that may be left out" {
  with_server(() => {
    shop = open_shop()
    _ = shop.load(good_run)
    body = `{"quantity":"reflectance","limit":{"at_most":0.5},"margin":0.1,"max_spacing_nm":10,`
      + `"band":null,"average":null,"round_to_nm":null}`
    draft = shop.engineer.post("/coatings/{shop.coating}/claims", body)
    expect draft.status() == 201 and draft.json_at("band") == json.encode(band(400, 450))
    expect not draft.contains("average") and not draft.contains("round_to_nm")
  })
}

test "a draft may have any average from the tightest that's supported to its limit" {
  with_server(() => {
    shop = open_shop()
    _ = created_id(shop.load(valley_run))
    id = created_id(shop.draft(visible_band, coarse_terms, average: "0.433334"))
    expect shop.publish(id).json_at("average") == "0.433334"
    expect shop.draft(visible_band, coarse_terms, average: "1").status() == 201
    too_tight = shop.draft(visible_band, coarse_terms, average: "0.433333")
    expect (too_tight.status(), too_tight.text_at("error")) == (409, "unsupported")
    for average in ["1.1", "1.000001", "-0.1", "0.4500001"] {
      expect is_refused_for("average", shop.draft(visible_band, coarse_terms, average: average))
    }

    clear = Terms { ..coarse_terms, limit: :at_least(98) }
    expect is_refused_for(
      "average",
      shop.draft(visible_band, clear, "transmittance", average: "97.999999"),
    )
    plain = shop.draft(terms: Terms { ..usual_terms, max_spacing_nm: 100 })
    expect plain.status() == 201 and not plain.body.contains("average")
  })
}

test "the limit alone chooses the band, and one run has to span it for an average" {
  with_server(() => {
    shop = open_shop()
    _ = (shop.load("400:0.2 500:0.2"), shop.load("500:0.2 600:0.2 700:0.2"))
    expect shop.draft(terms: coarse_terms, average: "1").text_at("error") == "unsupported"
    _ = shop.load(valley_run)
    expect shop.draft(terms: coarse_terms, average: "1").json_at("band")
      == json.encode(band(400, 700))
  })
}

test "a draft gets round ends, and only staff see its rounding" {
  with_server(() => {
    shop = open_shop()
    _ = created_id(shop.load(flat(438, 662)))
    draft = shop.draft(round_to_nm: "50")
    expect draft.json_at("band") == json.encode(band(450, 650))
      and draft.int_at("round_to_nm") == 50
    id = created_id(draft)
    expect shop.publish(id).int_at("round_to_nm") == 50

    entry = anonymous().get("/catalog/{id}")
    expect entry.json_at("band") == json.encode(band(450, 650))
    expect not entry.contains("round_to_nm")
      and not anonymous().get("/catalog").contains("round_to_nm")
    expect count_found("from_nm=450") == 1 and count_found("from_nm=445") == 0

    (plain, by_ones) = (shop.draft(), shop.draft(round_to_nm: "1"))
    for reply in [plain, by_ones] { expect reply.json_at("band") == json.encode(band(438, 662)) }
    expect not plain.contains("round_to_nm") and by_ones.int_at("round_to_nm") == 1
  })
}

test "a draft that names its band has to give multiples" {
  with_server(() => {
    shop = open_shop()
    _ = created_id(shop.load(flat(438, 662)))
    expect shop.draft(band(450, 600), round_to_nm: "10").status() == 201
    expect shop.draft(band(430, 600), round_to_nm: "10").status() == 409
    for named in [band(445, 600), band(450, 605), band(441, 449), band(435, 600)] {
      expect is_refused_for("band", shop.draft(named, round_to_nm: "10"))
    }

    for bad in ["0", "2.5", "1001", "-10"] {
      expect is_refused_for("round_to_nm", shop.draft(round_to_nm: bad))
    }
  })
}

test "a draft's average is checked over its rounded band" {
  with_server(() => {
    shop = open_shop()
    _ = shop.load("438:0.4 440:0.2 450:0.2 452:0.4")
    expect shop.draft(average: "0.3", round_to_nm: "10").status() == 201
    expect shop.draft(average: "0.3", round_to_nm: "1").status() == 409
  })
}
