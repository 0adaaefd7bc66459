import random
import ./batches as drawn { curves_of, draw_samples, points_of, terms_of }
import ./model { Batch, Rule, Sample }
import ./samples { band, curve, usual_terms }

fn offered(runs: [Str], round_to_nm: Rounding = 1) -> List<Band> {
  Evidence { curves: runs.map(run => curve(run)) }.widest_bands(usual_terms, round_to_nm)
}

test "a failing point splits a band, and the widest part comes first" {
  expect offered(["400:0.1 410:0.1 420:0.9 430:0.1 440:0.4 450:0.1"])
    == [band(430, 450), band(400, 410)]
}

test "every run has its say, whatever its grid" {
  runs = ["400:0.1 410:0.1 420:0.1 430:0.1", "399.5:0.9 404.5:0.1 414.5:0.1 424.5:0.1 434.5:0.45"]
  expect offered(runs) == [band(405, 424)]
}

test "one run's gap is filled by another run" {
  expect offered(["400:0 410:0 420:0 430:0 440:0", "400:0 410:0 430:0 440:0"]) == [band(400, 440)]
  expect offered(["400:0 410:0 430:0 440:0"]) == [band(400, 410), band(430, 440)]
}

test "runs of different ranges add up only where they come close" {
  expect offered(["400:0 410:0", "410:0 420:0", "500:0 510:0"]) == [band(400, 420), band(500, 510)]
  expect offered(["400:0 410:0 420:0", "410:9"]) == [band(400, 409), band(411, 420)]
}

test "no runs, one point or less than a nanometer gives no band" {
  expect offered([]).is_empty() and offered(["400:0"]).is_empty()
  expect offered(["400.1:0 401.9:0"]).is_empty()
}

test "a band can reach the ends of the spectrum" {
  expect offered(["0.001:0 2:0", "99990:0 100000:0"]) == [band(99_990, 100_000), band(1, 2)]
  expect offered(["0.001:9", "100000:9"]).is_empty()
}

test "a round end stays inside the spectrum" {
  runs = ["0.001:0 9:0", "99990:0 100000:0"]
  expect offered(runs, 4) == [band(99_992, 100_000), band(4, 8)]
  expect offered(runs, each(999, 1_000)).is_empty()
}

// Anything from one dense run to many spot checks, between 400 and 430 nm.
test "any runs give the model's bands" (seed: u32) {
  var rng = random.new(seed)
  (run_count, longest_stride) = (1 + rng.below(12), 2 + rng.below(40))
  batches = List.filled_by(run_count, _ => {
    first = 2 * 400 + rng.below(longest_stride)
    samples = draw_samples(edit rng, first, last: 2 * 430, longest_stride, it => {
      if it.below(10) == 0 { 41 } else { 40 }  // The first fails, and the second only just passes.
    })

    Batch { id: "", samples }
  })

  rule = Rule { is_upper: true, limit: 50, margin: 10, spacing_nm: 1 + rng.below(6) }
  (curves, terms) = (curves_of(batches), terms_of(rule))
  expect Evidence { curves }.widest_bands(terms)
    == model.widest(batches, rule, 400, 430).map(((from, to)) => band(from, to))

  round_to_nm = 1 + rng.below(10)
  expect Evidence { curves }.widest_bands(terms, round_to_nm)
    == model.widest(batches, rule, 400, 430, round_to_nm).map(((from, to)) => band(from, to))
}

fn left_of(claimed: Band, added: Str, round_to_nm: Rounding = 1) -> Band? {
  widest_agreed(curve(added).value, usual_terms, claimed, round_to_nm)
}

test "what's left of a band is its widest part, and of equal parts the bluer" {
  expect left_of(band(400, 440), "420:0") == band(400, 440)
  expect left_of(band(400, 440), "410:9") == band(411, 440)
  expect left_of(band(400, 440), "420:9") == band(400, 419)
  expect left_of(band(400, 440), "400:9 440:9") == band(401, 439)
  expect left_of(band(400, 410), "400:9 410:9") is none
}

test "parts are compared after rounding, and as they stand only if none can be rounded" {
  expect left_of(band(400, 480), "431:9 471:9", 10) == band(400, 430)  // and not 432 to 470
  expect left_of(band(400, 430), "411:9 430:9", 10) == band(400, 410)  // and not 412 to 429
  expect left_of(band(400, 430), "409:9 430:9", 10) == band(410, 420)
  expect left_of(band(400, 430), "405:9 420:9", 10) == band(406, 419)
  expect left_of(band(406, 419), "420:9", 10) == band(406, 419)
  expect left_of(band(400, 410), "400:9 410:9", 10) is none
}

test "any failing points leave the model's part" (seed: u32) {
  var rng = random.new(seed)
  round_to_nm = 1 + rng.below(12)
  from = 400.round_up(round_to_nm)
  to = from + round_to_nm * (1 + rng.below(4))
  halves = Set.of(List.filled_by(1 + rng.below(4), _ => 2 * from + rng.below(2 * (to - from) + 1)))
  added = halves.keys().sorted().map(half_nm => Sample { half_nm, value: 70 })
  dense = List.filled_by(to - from + 1, i => Sample { half_nm: 2 * (from + i), value: 20 })
  batches = [Batch { id: "", samples: dense }, Batch { id: "", samples: added }]

  rule = Rule { is_upper: true, limit: 50, margin: 10, spacing_nm: 10 }
  parts = model.widest(batches, rule, from, to, round_to_nm) + model.widest(batches, rule, from, to)
  expect left_of(band(from, to), points_of(added), round_to_nm)
    == parts.first().map(((low, high)) => band(low, high))
}
