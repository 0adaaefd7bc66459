import random
import ./batches as drawn { curves_of, draw_samples, nanometers, percent }
import ./model { Batch, Rule }
import ./samples { band, curve }
import ./spectrum { Nanometers }

const usual = Question { side: :at_most, margin: 0.1, max_spacing_nm: 10, band: band(400, 410) }

// The limit's level, and the run and wavelength that set it.
fn limit_of(runs: [Str], question: Question = usual) -> (Level, Int, Wavelength)? {
  found = try find(Evidence { curves: runs.map(run => curve(run)) }, question)
  (found.limit.level(), found.limit_set_by.run, found.limit_set_by.point.nm)
}

test "a limit rests on the best outside point that bridges an end, if one is needed" {
  expect limit_of(["393:0.1", "396:0.7", "398:0.9", "405:0.2 410:0.2"]) == (0.8, 1, 396)
  expect limit_of(["396:0.7", "400:0.2 410:0.2"]) == (0.3, 1, 400)
  expect limit_of(["394.999:0.1", "405:0.2 410:0.2"]) is none
}

test "a band with no point in it rests on the best close pair around it" {
  runs = ["396:0.1", "399:0.6", "403:0.5", "408:0.1"]
  expect limit_of(runs, Question { ..usual, band: band(400, 402) }) == (0.6, 2, 403)
}

test "a tie goes to the first run and its shortest wavelength, of the points that count" {
  expect limit_of(["380:0.2 405:0.2 410:0.2", "400:0.2"]) == (0.3, 0, 405)
  expect limit_of(["396:0.2", "405:0.2 410:0.2"]) == (0.3, 0, 396)
  expect limit_of(["396:0.2", "397:0.2 405:0.2 410:0.2"]) == (0.3, 1, 397)
}

test "figures stay on the scale of a draft" {
  at_least = Question { ..usual, side: :at_least }
  expect limit_of(["400:-10 410:-0.5"]) == (0, 0, 410)
  expect limit_of(["400:110 410:100.5"], at_least) == (100, 0, 410)
  expect find(Evidence { curves: [curve("400:-1 410:-1")] }, usual)?.average?.level == 0
  expect limit_of(["400:99.9 410:0"]) == (100, 0, 400)
  expect limit_of(["400:99.900001 410:0"]) is none and limit_of([]) is none
  expect limit_of(["400:0.099999 410:9"], at_least) is none
}

// There are few readings, so that ties are common, and many spot checks, so that bridges are.
test "any runs give the model's figures" (seed: u32, is_upper: Bool) {
  var rng = random.new(seed)
  for _ in 0..20 {
    batches = List.filled_by(1 + rng.below(8), i => {
      longest_stride = 2 + rng.below(30)
      first = 2 * 400 + rng.below(longest_stride)
      samples = draw_samples(edit rng, first, last: 2 * 416, longest_stride, it => 40 + it.below(4))
      Batch { id: "{i}", samples }
    })

    (from, spacing_nm) = (402 + rng.below(8), 2 + rng.below(5))
    to = from + 1 + rng.below(4)
    question = Question {
      side: if is_upper { :at_most } else { :at_least },
      margin: 0.1,
      max_spacing_nm: Nanometers(spacing_nm),
      band: band(from, to),
    }

    found = find(Evidence { curves: curves_of(batches) }, question)
    rule = model.tightest(batches, Rule { is_upper, limit: 0, margin: 10, spacing_nm }, from, to)
    expect found?.limit.level() == rule.map(it => percent(it.limit))
    (some(figures), some(tight)) = (found, rule) else continue
    Measured { run, point } = figures.limit_set_by
    expect ("{run}", point.nm)
      == model.setter(batches, tight, from, to).map(((id, half_nm)) => (id, nanometers(half_nm)))
    expect figures.average.map(it => ("{it.run}", it.level.units))
      == model.tightest_average(batches, tight, from, to)
  }
}
