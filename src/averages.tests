import random
import ./batches as drawn { curves_of, draw_samples, percent, terms_of }
import ./model { Batch, Rule }
import ./samples { band, coarse_terms, curve, valley_run, visible_band }

const at_least = Terms { ..coarse_terms, limit: :at_least(0) }

fn average_of(points: Str, over: Band = visible_band, terms: Terms = coarse_terms) -> Reading? {
  worst([curve(points)], terms, over)?.percent
}

test "each stretch counts by its length in the band, and not by how many points it has" {
  expect average_of(valley_run, band(450, 700)) == 0.3
  expect average_of(valley_run, band(410, 411)) == 0.5
  expect average_of("400:0.8 410:0.8 420:0.8 500:0.2 600:0.2 700:0.2") == 0.32
}

test "an average is rounded outward, below zero too" {
  expect average_of(valley_run) == 0.333334 and average_of(valley_run, terms: at_least) == 0.333333
  noise = "400:-0.8 500:-0.2 600:-0.2 700:-0.4"
  expect average_of(noise) == -0.333333 and average_of(noise, terms: at_least) == -0.333334
}

test "a run spans a band only if its own close neighbors cover all of it" {
  expect average_of(each("550:0.2", "400.001:0 500:0 600:0 700:0", "400:0 500:0 600:0 699.999:0"))
    is none
  expect average_of("400:0 500.001:0 600:0 700:0") is none
  expect average_of("299.999:0 400.001:0 500:0 600:0 700:0") is none
  expect average_of("1:9 400:0 500:0 600:0 700:0 9000:9") == 0
}

test "the largest total doesn't overflow" {
  terms = Terms { ..coarse_terms, max_spacing_nm: 100_000 }
  expect average_of("0.001:110 100000:110", band(1, 100_000), terms) == 110
}

test "the worst run is chosen before rounding, and of equals the first" {
  nearly = "400:0.800001 500:0.2 600:0.2 700:0.4"
  curves = ["550:9", valley_run, nearly, nearly].map(points => curve(points))
  expect worst(curves, coarse_terms, visible_band)
    == Worst { run: 2, percent: 0.333334, spanning_runs: 3 }
}

test "any runs support the model's averages" (seed: u32, is_upper: Bool) {
  var rng = random.new(seed)
  batches = List.filled_by(rng.below(4), _ => {
    first = 2 * 398 + rng.below(8)
    samples =
      draw_samples(edit rng, first, last: 2 * 420, longest_stride: 7, it => 30 + it.below(20))
    Batch { id: "", samples }
  })

  // Every reading passes these limits, which aren't a multiple of a replacement's rounding.
  limit = if is_upper { 59 } else { 19 }
  rule = Rule { is_upper, limit, margin: 10, spacing_nm: 3 + rng.below(2) }
  (curves, terms) = (curves_of(batches), terms_of(rule))
  from = 400 + rng.below(10)
  to = from + 1 + rng.below(10)
  for average in 15..65 {
    expect supports(curves, terms, band(from, to), percent(average))
      == model.average_holds(batches, rule, average, from, to)
    expect for_replacement(curves, terms, band(from, to), percent(average))
      == model.next_average(batches, rule, average, from, to).map(next => percent(next))
  }
}
