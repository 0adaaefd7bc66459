// The draft that replaces a claim: its band, its average and its round ends.
import json
import server/scenarios { anonymous, kill, start }
import /src/main { with_server }
import /src/samples { bad_run, band, coarse_terms, flat, good_run, valley_run, visible_band }
import /src/shop as shops {
  contradiction, created_id, ids_in, open_shop, open_with_average, Quote, Shop, unmeasured_without,
}
import /src/support { Terms }

with scenarios

test "a contradicting run outdates a draft, and a narrower one replaces it" {
  with_server(() => {
    shop = open_shop()
    _ = shop.load(good_run)
    (whole, red, blue) = (
      created_id(shop.draft()),
      created_id(shop.draft(band(420, 440))),
      created_id(shop.draft(band(400, 415))),
    )
    bad = created_id(shop.load(bad_run))
    expect shop.status_of(red) == "draft" and shop.status_of(blue) == "outdated"
    expect not shop.manager.get("/claims/{blue}").contains("replacement")

    outdated = shop.manager.get("/claims/{whole}")
    expect outdated.text_at("status") == "outdated"
    expect outdated.text_at("history.1.cause.contradicted_by.run") == bad
    expect outdated.json_at("history.1.cause.contradicted_by.objection")
      == `{"breaks_limit":{"nm":410.000,"percent":0.700000}}`
    expect shop.replacement_of(whole).band == band(420, 450)
  })
}

test "excluding the only run that measured part of a band narrows it too" {
  with_server(() => {
    shop = open_shop()
    _ = shop.load("400:0.1 410:0.1 420:0.1")
    long = created_id(shop.load(good_run))
    id = created_id(shop.draft())
    _ = shop.exclude(long)
    expect shop.manager.get("/claims/{id}").text_at("history.1.cause.unmeasured_without") == long
    expect shop.manager.get("/claims?status=draft").json_at("items.0.band")
      == json.encode(band(400, 420))
  })
}

test "publishing a replacement leaves the old claim suspended until a manager withdraws it" {
  with_server(() => {
    shop = open_shop()
    _ = created_id(shop.load(flat(400, 700)))
    id = shop.advertise(visible_band)
    run = created_id(shop.load("550:0.45"))
    expect shop.cause_of_suspension(id)
      == contradiction(run, `{"inside_margin":{"nm":550.000,"percent":0.450000}}`)
    replacement = shop.replacement_of(id)
    expect replacement.band == band(400, 549)

    expect shop.publish(replacement.id).status() == 200 and shop.status_of(id) == "suspended"
    expect shop.engineer.post("/claims/{id}/withdraw", "").status() == 403
    expect shop.withdraw(id).status() == 200
    expect ids_in(anonymous().get("/catalog")) == [replacement.id]
  })
}

test "replacements count toward the quota, until they're withdrawn" {
  set_time_limit(120s)
  with_server(() => {
    shop = open_shop()
    _ = created_id(shop.load(flat(400, 700)))
    ids = List.filled_by(60, _ => shop.advertise(visible_band))
    expect shop.exclude(created_id(shop.load("550:0.7"))).status() == 200
    for id in ids[..40] { expect shop.publish(id).status() == 200 }
    expect shop.publish(ids[40]).status() == 409

    expect shop.withdraw(shop.replacement_of(ids[40]).id).status() == 200
    expect shop.publish(ids[40]).status() == 200 and shop.publish(ids[41]).status() == 409
  })
}

test "a failing point is the cause, and the narrower part keeps the average if it can" {
  (at_500, average) = each(("0.2", "0.450000"), ("0.24", "0.500000"))
  with_server(() => {
    Quote { shop, id, .. } = open_with_average()
    run = created_id(shop.load("400:0.8 500:{at_500} 600:0.2 700:1.2"))
    expect shop.cause_of_suspension(id)
      == contradiction(run, `{"breaks_limit":{"nm":700.000,"percent":1.200000}}`)
    expect shop.replacement_of(id).band == band(400, 600)
    expect shop.replacement_of(id).average == average
  })
}

test "a replacement's average answers to a run that spans only its part" {
  with_server(() => {
    Quote { shop, id, .. } = open_with_average()
    _ = (shop.load("400:0.61 500:0.61 600:0.61"), shop.load("600:0.2 700:1.2"))
    expect shop.cause_of_suspension(id).contains("breaks_limit")
    expect shop.replacement_of(id).band == band(400, 600)
    expect shop.replacement_of(id).average == "0.750000"
  })
}

test "a run that's 1 nm short of a band escapes its average, but not its replacement's" {
  with_server(() => {
    shop = open_shop()
    _ = created_id(shop.load(flat(400, 700)))
    id = shop.advertise(visible_band, average: "0.3")
    _ = created_id(shop.load(flat(401, 700, "0.39")))
    expect shop.status_of(id) == "published"

    _ = created_id(shop.load("400:0.7"))
    replacement = shop.replacement_of(id)
    expect replacement.band == band(401, 700) and replacement.average == "0.500000"
  })
}

test "a replacement's average isn't rounded past the limit" {
  with_server(() => {
    shop = open_shop()
    _ = shop.load(valley_run)
    terms = Terms { ..coarse_terms, limit: :at_most(0.92) }
    id = created_id(shop.draft(visible_band, terms, average: "0.45"))
    _ = shop.load("400:0.81 500:0.81 600:0.81 700:0.81")
    expect shop.replacement_of(id).average == "0.920000"
  })
}

// Publishes the widest claim with a `round_to_nm` of 10, which is 440 to 660 nm.
fn Shop.advertise_round(self, average: Text? = none) -> Text {
  id = @advertise(average: average, round_to_nm: "10")
  expect @manager.get("/claims/{id}").json_at("band") == json.encode(band(440, 660))
  id
}

test "a claim's rounding outlasts a restart, and each replacement inherits it" {
  with_server(() => {
    shop = open_shop()
    _ = created_id(shop.load(flat(438, 662)))
    id = shop.advertise_round()

    kill()
    start([])
    _ = created_id(shop.load("661:0.7"))
    expect shop.status_of(id) == "published"
    _ = created_id(shop.load("633:0.7"))
    expect shop.status_of(id) == "suspended"
    first = shop.replacement_of(id)
    expect (first.band, first.round_to_nm) == (band(440, 630), 10)
    _ = created_id(shop.load("457:0.7"))
    expect shop.status_of(first.id) == "outdated"
    second = shop.replacement_of(first.id)
    expect (second.band, second.round_to_nm) == (band(460, 630), 10)
    expect shop.publish(second.id).status() == 200
  })
}

test "what an exclusion leaves is rounded too" {
  with_server(() => {
    shop = open_shop()
    (_, red) = (created_id(shop.load(flat(438, 552))), created_id(shop.load(flat(552, 662))))
    id = shop.advertise_round()
    _ = shop.exclude(red)
    expect shop.cause_of_suspension(id) == unmeasured_without(red)
    replacement = shop.replacement_of(id)
    expect (replacement.band, replacement.round_to_nm) == (band(440, 550), 10)
  })
}

test "a replacement for a failed average keeps its round band" {
  with_server(() => {
    shop = open_shop()
    _ = created_id(shop.load(flat(438, 662)))
    id = shop.advertise_round(average: "0.3")
    run = created_id(shop.load(flat(438, 662, "0.24")))
    expect shop.cause_of_suspension(id) == contradiction(run, `{"fails_average":0.240000}`)
    replacement = shop.replacement_of(id)
    expect (replacement.band, replacement.round_to_nm) == (band(440, 660), 10)
    expect replacement.average == "0.350000"
  })
}

test "a replacement's average answers to a run that spans only its rounded band" {
  with_server(() => {
    shop = open_shop()
    _ = created_id(shop.load(flat(438, 662)))
    id = shop.advertise_round(average: "0.3")
    _ = (created_id(shop.load(flat(440, 630, "0.24"))), shop.load("633:0.7"))
    replacement = shop.replacement_of(id)
    expect (replacement.band, replacement.round_to_nm) == (band(440, 630), 10)
    expect replacement.average == "0.350000"
    expect shop.publish(replacement.id).status() == 200
  })
}

test "a claim is still replaced if what's left has no room for two round ends" {
  with_server(() => {
    shop = open_shop()
    _ = created_id(shop.load(flat(438, 662)))
    id = shop.advertise_round()
    red = flat(458, 668, "0.7", every_nm: 10)
    _ = created_id(shop.load("440:0.7 442:0.7 {red}"))
    narrow = shop.replacement_of(id)
    expect (narrow.band, narrow.round_to_nm) == (band(443, 457), 10)
    expect shop.publish(narrow.id).status() == 200

    kill()
    start([])
    _ = created_id(shop.load(flat(438, 457)))
    expect shop.status_of(narrow.id) == "published"
    _ = shop.load("452:0.7")
    narrower = shop.replacement_of(narrow.id)
    expect (narrower.band, narrower.round_to_nm) == (band(443, 451), 10)
  })
}
