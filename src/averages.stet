// A run's average over a band, and when the runs support a claim's.
import ./outline { is_no_worse, quoted }
import ./spectrum { a_curve_is_in_order, Band, Curve, Level, Percent, Point, Reading }
import ./support { agrees, Terms }

// The definitions that the proofs use. Wavelengths are in thousandths of a nanometer, and percents
// in millionths.

spec fn is_between_close_neighbors(points: [Point], terms: Terms, units: Int) -> Bool {
  any at in 1..points.size {
    points[at - 1].nm.units <= units < points[at].nm.units
      and points[at].nm.units - points[at - 1].nm.units <= terms.max_spacing_nm.units
  }
}

// Every part of the band lies between two close neighbors of this curve.
pub spec fn spans(curve: Curve, terms: Terms, band: Band) -> Bool {
  opaque
  every units in (band.from_nm * 1000)..(band.to_nm * 1000) {
    is_between_close_neighbors(curve.points, terms, units)
  }
}

spec fn length_in(band: Band, shorter: Point, longer: Point) -> Int {
  max(0, min(longer.nm.units, band.to_nm * 1000) - max(shorter.nm.units, band.from_nm * 1000))
}

// Each stretch's two readings, times its length in the band, up to the point at this place.
spec fn total_up_to(points: [Point], band: Band, at: Int) -> Int {
  if not (0 < at < points.size) { return 0 }
  (shorter, longer) = (points[at - 1], points[at])
  total_up_to(points, band, at - 1)
    + length_in(band, shorter, longer) * (shorter.percent.units + longer.percent.units)
}

// The exact average is `total` divided by `weight`, which counts each length for two readings.
pub spec fn total(curve: Curve, band: Band) -> Int {
  total_up_to(curve.points, band, curve.points.size - 1)
}

pub spec fn weight(band: Band) -> Int { 2 * 1000 * (band.to_nm - band.from_nm) }

pub spec fn rounded_average(curve: Curve, terms: Terms, band: Band) -> Int {
  opaque
  match terms.limit {
    :at_most(_) => total(curve, band).ceil_div(weight(band))
    :at_least(_) => total(curve, band).floor_div(weight(band))
  }
}

// The tightest average that the curve clears by the margin.
pub spec fn average_for(curve: Curve, terms: Terms, band: Band) -> Int {
  match terms.limit {
    :at_most(_) => rounded_average(curve, terms, band) + terms.margin.units
    :at_least(_) => rounded_average(curve, terms, band) - terms.margin.units
  }
}

// The curve clears the average by the margin, or else has no average over this band.
pub spec fn keeps_average(curve: Curve, terms: Terms, band: Band, average: Level) -> Bool {
  not spans(curve, terms, band)
    or is_no_worse(terms.limit, average_for(curve, terms, band), than: average.units)
}

// The curve calls for just this average, once that's rounded as a step of a simplified curve is.
pub spec fn sets_average(curve: Curve, terms: Terms, band: Band, average: Level) -> Bool {
  spans(curve, terms, band) and average.units == quoted(terms, rounded_average(curve, terms, band))
}

pub spec fn is_spanned(curves: [Frozen<Curve>], terms: Terms, band: Band) -> Bool {
  any curve in curves { spans(curve.value, terms, band) }
}

pub spec fn is_supported(
  curves: [Frozen<Curve>],
  terms: Terms,
  band: Band,
  average: Level,
) -> Bool {
  is_spanned(curves, terms, band)
    and every curve in curves { keeps_average(curve.value, terms, band, average) }
}

// The buyer's side of it: the exact average, with no rounding, clears the claim's by the margin.
pub proof fn rounding_changes_no_comparison(
  curve: Curve,
  terms: Terms,
  band: Band,
  average: Level,
) {
  require spans(curve, terms, band)
  claim keeps_average(curve, terms, band, average) == match terms.limit {
    :at_most(_) => total(curve, band) <= (average.units - terms.margin.units) * weight(band)
    :at_least(_) => total(curve, band) >= (average.units + terms.margin.units) * weight(band)
  }
}

proof fn rounding_keeps_order(one: Curve, other: Curve, terms: Terms, band: Band) {
  require is_no_worse(terms.limit, total(one, band), than: total(other, band))
  claim is_no_worse(
    terms.limit,
    rounded_average(one, terms, band),
    than: rounded_average(other, terms, band),
  )
}

// An average is never worse than the points that it's made of, so it keeps any limit that they do.
pub proof fn the_limit_is_an_average(curve: Curve, terms: Terms, band: Band) {
  require agrees(curve, terms, band.from_nm, band.to_nm)
  claim keeps_average(curve, terms, band, terms.limit.level())

  if spans(curve, terms, band) {
    points = curve.points
    a_curve_is_in_order(curve)
    prove is_between_close_neighbors(points, terms, band.from_nm * 1000)
    prove is_between_close_neighbors(points, terms, band.to_nm * 1000 - 1)
    the_limit_bounds_a_total(curve, terms, band, points.size - 1)
    rounding_changes_no_comparison(curve, terms, band, terms.limit.level())
  }
}

proof fn the_limit_bounds_a_total(curve: Curve, terms: Terms, band: Band, at: Int) {
  require agrees(curve, terms, band.from_nm, band.to_nm) and spans(curve, terms, band)
  require 0 <= at < curve.points.size

  spec points = curve.points
  spec length = length_in(band, points[0], points[at])
  claim match terms.limit {
    :at_most(level) =>
      total_up_to(points, band, at) <= (level.units - terms.margin.units) * 2 * length
    :at_least(level) =>
      total_up_to(points, band, at) >= (level.units + terms.margin.units) * 2 * length
  }

  if at > 0 {
    a_curve_is_in_order(curve)
    the_limit_bounds_a_total(curve, terms, band, at - 1)
    stretch = length_in(band, points[at - 1], points[at])
    prove length == length_in(band, points[0], points[at - 1]) + stretch
    if stretch > 0 {
      prove is_between_close_neighbors(
        points,
        terms,
        max(points[at - 1].nm.units, band.from_nm * 1000),
      )
    }
  }
}

// Stretches that lie outside the band add nothing.
proof fn a_total_is_flat(curve: Curve, band: Band, first: Int, last: Int) {
  require 0 <= first <= last < curve.points.size
  require curve.points[last].nm.units <= band.from_nm * 1000
    or band.to_nm * 1000 <= curve.points[first].nm.units
  claim total_up_to(curve.points, band, last) == total_up_to(curve.points, band, first)

  if first < last { a_total_is_flat(curve, band, first, last - 1) }
}

// Returns none unless the curve spans the band.
fn total_over(curve: Curve, terms: Terms, band: Band) -> Int? {
  claim (result is not none) == spans(curve, terms, band)
  claim if result is some(found) { found == total(curve, band) }

  points = curve.points
  (from, to) = (band.from_nm * 1000, band.to_nm * 1000)
  proof a_curve_is_in_order(curve)
  prove if spans(curve, terms, band) {
    is_between_close_neighbors(points, terms, from)
      and is_between_close_neighbors(points, terms, to - 1)
  }

  if from < curve.shortest().units or curve.longest().units < to { return none }
  var at = points.partition_point(point => point.nm.units <= from), reached = from, sum = 0
  proof a_total_is_flat(curve, band, 0, at - 1)
  while reached < to {
    invariant 1 <= at <= points.size and sum == total_up_to(points, band, at - 1)
    invariant reached == min(max(from, points[at - 1].nm.units), to)
    invariant if reached < to { at < points.size and reached < points[at].nm.units }

    (shorter, longer) = (points[at - 1], points[at])
    if not terms.are_close(shorter, longer) { return none }
    end = min(longer.nm.units, to)
    sum += (end - reached) * (shorter.percent.units + longer.percent.units)
    reached = end
    at += 1
  }

  proof a_total_is_flat(curve, band, at - 1, points.size - 1)
  sum
}

// A margin and a claim's average have 6 places too, so rounding outward changes no comparison.
fn rounded_outward(sum: Int, terms: Terms, band: Band) -> Reading {
  divisor = 2 * 1000 * band.width()
  Percent.units(
    if terms.limit is :at_most(_) { sum.ceil_div(divisor) } else { sum.floor_div(divisor) }
  )
}

fn clears_average(terms: Terms, measured: Reading, average: Level) -> Bool {
  terms.limit.with_level(average).headroom(measured) >= terms.margin
}

// `run` is the place of the first curve with the worst average, and `percent` is that average.
pub data Worst { run: Size, percent: Reading, spanning_runs: Size }

// Returns none if no curve spans the band.
pub fn worst(curves: [Frozen<Curve>], terms: Terms, band: Band) -> Worst? {
  claim (result is not none) == is_spanned(curves, terms, band)
  claim if result is some(found) {
    found.run < curves.size
      and spans(curves[found.run].value, terms, band)
      and found.percent.units == rounded_average(curves[found.run].value, terms, band)
      and every curve in curves {
        if spans(curve.value, terms, band) {
          is_no_worse(
            terms.limit,
            rounded_average(curve.value, terms, band),
            than: found.percent.units,
          )
        }
      }
  }

  var run = 0, worst_sum = 0, spanning_runs = 0
  for at, curve in curves {
    invariant if spanning_runs > 0 {
      0 <= run < at
        and spans(curves[run].value, terms, band)
        and worst_sum == total(curves[run].value, band)
    }

    invariant every i in 0..at {
      if spans(curves[i].value, terms, band) {
        spanning_runs > 0
          and is_no_worse(terms.limit, total(curves[i].value, band), than: worst_sum)
      }
    }

    sum = total_over(curve.value, terms, band) else continue
    is_worse = if terms.limit is :at_most(_) { sum > worst_sum } else { sum < worst_sum }
    if spanning_runs == 0 or is_worse { (run, worst_sum) = (at, sum) }
    spanning_runs += 1
  }

  if spanning_runs == 0 { return none }
  prove every curve in curves {
    if spans(curve.value, terms, band) {
      is_no_worse(
        terms.limit,
        rounded_average(curve.value, terms, band),
        than: rounded_average(curves[run].value, terms, band),
      )
    }
  } by {
    rounding_keeps_order(curve.value, curves[run].value, terms, band)
  }

  Worst { run, percent: rounded_outward(worst_sum, terms, band), spanning_runs }
}

// A claim with no average needs nothing here.
pub fn supports(curves: [Frozen<Curve>], terms: Terms, band: Band, average: Level?) -> Bool {
  claim result == if average is some(level) { is_supported(curves, terms, band, level) }

  level = average else return true
  worst(curves, terms, band) is some(found) and clears_average(terms, found.percent, level)
}

pub fn any_spans(curves: [Frozen<Curve>], terms: Terms, band: Band) -> Bool {
  claim result == is_spanned(curves, terms, band)

  curves.any(curve => total_over(curve.value, terms, band) is not none)
}

// Returns the curve's own average if it fails the claim's.
pub fn failure(curve: Curve, terms: Terms, band: Band, average: Level?) -> Reading? {
  claim (result is none) == if average is some(level) { keeps_average(curve, terms, band, level) }
  claim if result is some(found) { found.units == rounded_average(curve, terms, band) }

  level = try average
  measured = rounded_outward(try total_over(curve, terms, band), terms, band)
  if clears_average(terms, measured, level) { none } else { some(measured) }
}

// The average for a replacement over this part, whose original had `was`.
pub fn for_replacement(curves: [Frozen<Curve>], terms: Terms, part: Band, was: Level) -> Level? {
  claim (result is not none) == is_spanned(curves, terms, part)
  claim if result is some(level) { level == was or terms.limit.headroom(level) >= 0 }
  claim if is_supported(curves, terms, part, was) { result == was }
  claim if result is some(level) and not is_supported(curves, terms, part, was) {
    any curve in curves { sets_average(curve.value, terms, part, level) }
  }

  claim if result is some(level)
      and every curve in curves { agrees(curve.value, terms, part.from_nm, part.to_nm) } {
    is_supported(curves, terms, part, level)
  }

  prove every curve in curves {
    if agrees(curve.value, terms, part.from_nm, part.to_nm) {
      keeps_average(curve.value, terms, part, terms.limit.level())
    }
  } by {
    the_limit_is_an_average(curve.value, terms, part)
  }

  found = try worst(curves, terms, part)
  if clears_average(terms, found.percent, was) { return was }
  outline.quote(terms, found.percent)
}
