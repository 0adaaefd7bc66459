// Which runs and exclusions end a claim, and the cause that's recorded.
import server/scenarios { kill, start }
import /src/main { with_server }
import /src/samples { band, coarse_terms, flat, visible_band }
import /src/shop as shops {
  contradiction, count_found, created_id, open_shop, open_with_average, Quote, unmeasured_without,
}
import /src/support { Terms }

with scenarios

test "a failing point that's far from its neighbor counts only at its own wavelength" {
  with_server(() => {
    shop = open_shop()
    id = shop.advertise_flat()
    before = shop.manager.get("/claims/{id}").body
    _ = created_id(shop.load("550:0.2 1064:4"))
    expect shop.manager.get("/claims/{id}").body == before

    _ = created_id(shop.load("450:0.2 650:0.7"))
    expect shop.cause_of_suspension(id)
      .contains(`{"breaks_limit":{"nm":650.000,"percent":0.700000}}`)
    expect shop.replacement_of(id).band == band(400, 649)
  })
}

test "a failing point that's close to its neighbor counts all the way to it" {
  with_server(() => {
    shop = open_shop()
    id = shop.advertise_flat()
    _ = created_id(shop.load("696:0.2 704:0.9"))
    expect shop.cause_of_suspension(id)
      .contains(`{"breaks_limit":{"nm":704.000,"percent":0.900000}}`)
    expect shop.replacement_of(id).band == band(400, 696)
  })
}

test "a coarse run that fails all around a band leaves its claim published" {
  with_server(() => {
    shop = open_shop()
    _ = created_id(shop.load(flat(400, 700)))
    id = shop.advertise(band(510, 540))
    _ = created_id(shop.load(flat(400, 700, "4", every_nm: 50)))
    expect shop.status_of(id) == "published"

    _ = created_id(shop.load("525:4"))
    expect shop.status_of(id) == "suspended" and shop.replacement_of(id).band == band(510, 524)
  })
}

test "a coating with over 1,000 accepted runs takes more, and a bad one suspends its claim" {
  set_time_limit(120s)
  with_server(() => {
    shop = open_shop()
    (id, points) = (shop.advertise_flat(), flat(400, 700, every_nm: 2))
    runs = List.filled_by(1_000, _ => created_id(shop.load(points)))
    expect shop.exclude(runs[0]).status() == 200 and shop.accept(runs[0]).status() == 200
    _ = created_id(shop.load("550:0.7"))
    expect shop.cause_of_suspension(id).contains("breaks_limit")
    expect shop.replacement_of(id).band == band(400, 549)
    expect count_found("") == 0
  })
}

test "excluding a run suspends a claim only if the others together leave a gap" {
  with_server(() => {
    shop = open_shop()
    _ = shop.load("630:0.2 632.8:0.2")
    (red, whole) =
      (created_id(shop.load("632.8:0.2 636:0.2")), created_id(shop.load("630:0.2 636:0.2")))
    id = shop.advertise(band(630, 636))
    expect shop.exclude(whole).status() == 200 and shop.status_of(id) == "published"
    expect shop.exclude(red).status() == 200
    expect shop.cause_of_suspension(id) == unmeasured_without(red)
    expect shop.replacement_of(id).band == band(630, 632)
  })
}

const uneven_run = "400:0.8 410:0.8 420:0.8 500:0.2 600:0.2 700:0.2"  // It averages 0.32.
const spot_check = "400:0.9 550:0.9 700:0.9"

test "an average stands up to a run that's dense where it's high, and to a spot check" {
  with_server(() => {
    Quote { shop, run, id } = open_with_average()
    (_, spot) = (created_id(shop.load(uneven_run)), created_id(shop.load(spot_check)))
    expect shop.status_of(id) == "published"

    found = shop.figures()
    expect found.json_at("limit") == `{"at_most":1.000000}`
      and found.json_at("average") == "0.433334"
    expect (found.text_at("limit_set_by.run"), found.json_at("limit_set_by.nm"))
      == (spot, "400.000")
    expect found.text_at("average_set_by.run") == run
    expect (found.int_at("accepted_runs"), found.int_at("spanning_runs")) == (3, 2)
  })
}

test "a run whose points pass but whose average fails suspends a claim, each time it's accepted" {
  with_server(() => {
    Quote { shop, id, .. } = open_with_average()
    draft = created_id(shop.draft(visible_band, coarse_terms, average: "0.46"))
    loose = created_id(shop.draft(visible_band, coarse_terms, average: "0.5"))
    run_b = created_id(shop.load("400:0.8 500:0.3 600:0.3 700:0.4"))
    expect shop.cause_of_suspension(id) == contradiction(run_b, `{"fails_average":0.400000}`)
    expect shop.replacement_of(id).band == band(400, 700)
    expect shop.replacement_of(id).average == "0.500000" and count_found("") == 0
    expect shop.status_of(draft) == "outdated" and shop.status_of(loose) == "draft"
    expect shop.publish(id).status() == 409

    _ = shop.exclude(run_b)
    expect shop.publish(id).status() == 200
    _ = shop.accept(run_b)
    expect shop.status_of(id) == "suspended"
  })
}

test "excluding the last run that spans the band ends an average" {
  with_server(() => {
    Quote { shop, run, id } = open_with_average()
    _ = (shop.load("400:0.2 500:0.2"), shop.load("500:0.2 600:0.2 700:0.2"))
    _ = shop.exclude(run)
    expect shop.cause_of_suspension(id) == unmeasured_without(run)
    expect shop.replacement_of(id).band == band(400, 700)
    expect shop.replacement_of(id).average is none
    expect shop.publish(id).text_at("error") == "unsupported"

    found = shop.figures()
    expect found.json_at("limit") == `{"at_most":0.300000}` and not found.body.contains("average")
    expect (found.int_at("accepted_runs"), found.int_at("spanning_runs")) == (2, 0)
  })
}

const clear_run = "400:98.2 500:99.6 600:99.6 700:99.2"

test "an average that's a lower bound outlasts a restart, and is rounded down" {
  with_server(() => {
    shop = open_shop()
    _ = shop.load(clear_run, "transmittance")
    found = shop.figures(series: "quantity=transmittance&side=at_least")
    expect found.json_at("limit") == `{"at_least":98.100000}`
    expect found.json_at("average") == "99.200000"

    terms = Terms { ..coarse_terms, limit: :at_least(98) }
    id = shop.advertise(visible_band, terms, "transmittance", average: "99.2")

    kill()
    start([])
    run = created_id(shop.load("400:98.2 500:99.5 600:99.6 700:99.2", "transmittance"))
    expect shop.cause_of_suspension(id) == contradiction(run, `{"fails_average":99.266666}`)
    expect shop.replacement_of(id).band == band(400, 700)
    expect shop.replacement_of(id).average == "99.150000"
  })
}
