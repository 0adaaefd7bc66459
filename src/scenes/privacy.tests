// What buyers can't learn. A test with `two_worlds` plays its scene twice, with one secret changed,
// and fails if any route sends a buyer anything different.
import server/scenarios { Reply, anonymous, wait }
import server/two_worlds
import /src/main { with_server }
import /src/samples { bad_run, band, flat, good_run, usual_terms }
import /src/shop as shops { count_found, created_id, open_shop, open_with_average, Quote, Shop }
import /src/support { Terms }

with scenarios

// These have ids, cursors and counts that could give a secret away.
const searches: List<Text> = [
  "/catalog?limit=1", "/catalog?limit=2", "/catalog?from_nm=405&limit=1",
]

test "a buyer sees the promise and its curve, and nothing else" {
  with_server(() => {
    shop = open_shop()
    _ = shop.load("400:0.123456 401:0.07")
    id = shop.advertise()
    expect anonymous().get("/catalog/{id}").body
      == `{"id":"`
        + id
        + `","coating":{"id":"`
        + shop.coating
        + `","name":"acme VIS","description":""},"quantity":"reflectance",`
        + `"limit":{"at_most":0.500000},"band":{"from_nm":400,"to_nm":401},`
        + `"curve":[{"band":{"from_nm":400,"to_nm":401},"percent":0.250000}]}`
  })
}

test "a buyer can't tell apart runs that give the same claim and curve" {
  two_worlds.run(with_server, worlds => {
    shop = open_shop()
    _ = worlds.secretly_either(
      owner: shop.engineer,
      outsiders: [anonymous()],
      () => shop.load("400:0.11 410:0.12 420:0.13 430:0.9"),
      () => shop.load("395:0.15 402.5:0.149 411:0.101 420:0.14"),
    )
    _ = shop.advertise(band(400, 420))
  })
}

test "a buyer can't tell apart runs that give the same replacement average" {
  two_worlds.run(with_server, worlds => {
    Quote { shop, id, .. } = open_with_average()
    _ = worlds.secretly_either(
      owner: shop.engineer,
      outsiders: [anonymous()],
      () => shop.load("400:0.8 500:0.3 600:0.3 700:0.4"),
      () => shop.load("400:0.79 500:0.26 600:0.27 700:0.37"),
    )
    expect shop.publish(shop.replacement_of(id).id).status() == 200
    worlds.also_get(searches + ["/catalog?quantity=reflectance&average_at_most=0.49"])
  })
}

test "a buyer can't tell apart margins and spacings that give the same claim and curve" {
  two_worlds.run(with_server, worlds => {
    shop = open_shop()
    _ = shop.load(good_run)
    _ = shop.advertise(band(400, 410))
    draft = worlds.secretly_either(
      owner: shop.engineer,
      outsiders: [anonymous()],
      () => shop.draft(),
      () => shop.draft(terms: Terms { ..usual_terms, margin: 0.06, max_spacing_nm: 25 }),
    )
    expect shop.publish(created_id(draft)).status() == 200
    worlds.also_get(searches)
  })
}

test "a buyer can't tell a rounded band from one that was typed" {
  set_time_limit(120s)
  two_worlds.run(with_server, worlds => {
    shop = open_shop()
    _ = created_id(shop.load(flat(438, 662)))
    draft = worlds.secretly_either(
      owner: shop.engineer,
      outsiders: [anonymous()],
      () => shop.draft(round_to_nm: "10"),
      () => shop.draft(band(440, 660)),
    )
    expect shop.publish(created_id(draft)).status() == 200
    worlds.also_get(searches)
  })
}

test "a buyer can't tell why a claim has left the catalog" {
  set_time_limit(5m)
  contradiction = each(some(bad_run), some("410:0.45"), none)  // the limit, the margin and a gap
  two_worlds.run(with_server, worlds => {
    shop = open_shop()
    whole = created_id(shop.load(good_run))
    _ = shop.load("430:0.1 440:0.1 450:0.1")
    (id, _) = (shop.advertise(), shop.advertise(band(430, 450)))
    _ = worlds.secretly_either(
      owner: shop.engineer,
      outsiders: [anonymous()],
      () => if contradiction is some(points) { shop.load(points) } else { shop.exclude(whole) },
      () => shop.withdraw(id),
    )
    expect count_found("") == 1
    worlds.also_get(searches + ["/catalog/{id}"])
  })
}

// Each secret is a choice of two things that the staff might do to a shop with `good_run`.
type Secret =
  | batch_name
  | reason
  | number_of_runs
  | excluded_run
  | unclaimed_quantity
  | unlisted_coating
  | draft
  | withdrawn_claim
  | outdated_draft
  | suspended_claim

fn Shop.do_secretly(self, secret: Secret, is_first: Bool) -> Reply {
  // The second world only does this, unless the secret has two forms.
  reply = @load(good_run, batch: if secret is :batch_name and is_first { "scrap" } else { "lot" })
  match secret {
    :reason => _ = @exclude(created_id(reply), if is_first { "dust" } else { "the lamp drifted" })
    :batch_name => {}
    _ if not is_first => {}
    :number_of_runs => for _ in 0..20 { _ = created_id(@load("400:0.02 410:0.05 420:0.1")) }
    :excluded_run => _ = @exclude(created_id(@load("400:9 420:9")))
    :unclaimed_quantity => _ = created_id(@load("400:99.5 410:99.6", "transmittance"))
    :unlisted_coating => _ = created_id(@engineer.post("/coatings", `{"name":"prototype"}`))
    :draft => _ = created_id(@draft())
    :withdrawn_claim => _ = @withdraw(@advertise(band(400, 440)))
    :outdated_draft | :suspended_claim => {
      id = if secret is :outdated_draft { created_id(@draft()) } else { @advertise() }
      _ = @exclude(created_id(@load(bad_run)))
      expect @status_of(id) == if secret is :outdated_draft { "outdated" } else { "suspended" }
    }
  }

  reply
}

test "a buyer can't tell what else the staff have loaded, excluded or drafted" {
  set_time_limit(5m)
  secret = each(Secret.all)
  two_worlds.run(with_server, worlds => {
    shop = open_shop()
    _ = shop.load(good_run + " 460:0.1")
    _ = shop.advertise(band(450, 460))
    _ = worlds.secretly_either(
      owner: shop.engineer,
      outsiders: [anonymous()],
      () => shop.do_secretly(secret, is_first: true),
      () => shop.do_secretly(secret, is_first: false),
    )
    _ = shop.advertise(band(400, 420))
    worlds.also_get(searches)
  })
}

// A run's id starts with the time that it was loaded.
test "a replacement's id doesn't tell a buyer when the run behind it was loaded" {
  with_server(() => {
    shop = open_shop()
    _ = shop.load(good_run)
    suspended = shop.advertise()
    run = created_id(shop.load(bad_run))
    _ = shop.publish(shop.replacement_of(suspended).id)
    expect not anonymous().get("/catalog").text_at("items.0.id").starts_with(run.first_bytes(10))
  })
}

// Each of these leaves one draft, in a shop with `good_run` and a published claim.
type Origin = drafted | loaded | accepted_again | excluded

// Takes three hours, whichever of them it acts at.
fn Shop.cause_draft(self, origin: Origin, good: Str, bad: Str, hour: Int) -> Reply {
  wait(1h * hour)
  reply = match origin {
    :drafted => @draft()
    :loaded => @load(bad_run)
    :accepted_again => @accept(bad)
    :excluded => @exclude(good)
  }

  wait(1h * (3 - hour))
  reply
}

test "a buyer can't tell when a claim was drafted, or when the run behind it changed" {
  set_time_limit(5m)
  origin = each(Origin.all)
  two_worlds.run(with_server, worlds => {
    shop = open_shop()
    _ = shop.load("400:0.1 410:0.1 420:0.1")
    (good, bad) = (created_id(shop.load(good_run)), created_id(shop.load(bad_run)))
    _ = shop.exclude(bad)
    _ = shop.advertise()
    _ = worlds.secretly_either(
      owner: shop.engineer,
      outsiders: [anonymous()],
      () => shop.cause_draft(origin, good, bad, hour: 1),
      () => shop.cause_draft(origin, good, bad, hour: 2),
    )
    draft = shop.manager.get("/claims?status=draft").text_at("items.0.id")
    expect shop.publish(draft).status() == 200
    worlds.also_get(searches)
  })
}
