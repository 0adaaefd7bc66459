// The bands that staff are offered for a limit.
import json
import server/scenarios
import /src/main { with_server }
import /src/samples { band, flat, usual_terms }
import /src/shop as shops { created_id, is_refused_for, open_shop }
import /src/support { Terms }

with scenarios

test "each proposed limit gets its widest bands, from its own series' accepted runs" {
  with_server(() => {
    shop = open_shop()
    _ = open_shop("other").load("410:50")
    _ = shop.load("400:99.5 410:99.2 420:98", "transmittance")
    _ = shop.load("400:0.8 410:0.3 420:0.1 430:0.2 440:0.6")
    dusty = created_id(shop.load("400:0.1 410:0.1 420:0.1 430:5 440:0.1"))
    expect shop.offered() == [band(410, 420)]

    _ = shop.exclude(dusty)
    found = shop.bands("at_most=0.5&at_most=1&at_most=0.1")
    expect found.int_at("accepted_runs") == 1
    expect found.json_at("limits.0.limit") == `{"at_most":0.500000}`
    expect found.json_at("limits.0.bands") == json.encode([band(410, 430)])
    expect found.json_at("limits.1.bands") == json.encode([band(400, 440)])
    expect found.json_at("limits.2.bands") == "[]"
    clear = Terms { ..usual_terms, limit: :at_least(99) }
    expect shop.offered(clear, "transmittance") == [band(400, 410)]

    for limits in ["", "at_most=101", "at_most=1&".repeat(21)] {
      expect shop.bands(limits).status() == 400
    }
  })
}

test "runs whose ends are close join, and the steps between them are at the limit" {
  with_server(() => {
    shop = open_shop()
    _ = (shop.load(flat(400, 700, every_nm: 2)), shop.load(flat(705, 1_105, every_nm: 2)))
    terms = Terms { ..usual_terms, max_spacing_nm: 5 }
    expect shop.offered(terms) == [band(400, 1_105)]
    expect shop.offered(Terms { ..terms, max_spacing_nm: 4.999 })
      == [band(705, 1_105), band(400, 700)]
    id = created_id(shop.draft(band(700, 705), terms))
    expect shop.heights(id) == [0.3, 0.5, 0.5, 0.5, 0.3]
  })
}

test "sparse runs fill each other's holes" {
  with_server(() => {
    shop = open_shop()
    _ = (shop.load("400:0.2 420:0.2 440:0.2"), shop.load("410:0.2 430:0.2"))
    expect shop.offered() == [band(400, 440)]
  })
}

test "an offered band's ends move inward to the nearest multiples" {
  with_server(() => {
    shop = open_shop()
    _ = created_id(shop.load(flat(438, 662)))
    expect shop.offered() == [band(438, 662)]
    for same in ["1", ""] { expect shop.offered(round_to_nm: same) == [band(438, 662)] }
    for nm in ["5", "10", "20"] { expect shop.offered(round_to_nm: nm) == [band(440, 660)] }
    expect shop.offered(round_to_nm: "50") == [band(450, 650)]
    expect shop.offered(round_to_nm: "1000").is_empty()
    for bad in ["0", "2.5", "1001", "-10"] {
      expect is_refused_for("round_to_nm", shop.bands("at_most=0.5&round_to_nm={bad}"))
    }
  })
}

test "bands go by their width after rounding, and need room for two round ends" {
  with_server(() => {
    shop = open_shop()
    _ = created_id(shop.load(flat(498, 503)))
    expect shop.offered(round_to_nm: "10").is_empty()
    refused = shop.draft(round_to_nm: "10")
    expect (refused.status(), refused.text_at("error")) == (409, "unsupported")

    _ = (created_id(shop.load(flat(360, 391))), created_id(shop.load(flat(406, 444))))
    expect shop.offered() == [band(406, 444), band(360, 391), band(498, 503)]
    expect shop.offered(round_to_nm: "10") == [band(360, 390), band(410, 440)]
    expect shop.draft(round_to_nm: "10").json_at("band") == json.encode(band(360, 390))
  })
}
