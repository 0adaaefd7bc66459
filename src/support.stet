// What it means for measured curves to support a limit over a band.
import json { Json }
import ./averages { rounded_average, spans }
import ./spectrum { Curve, Edge, Band, Level, Percent, Point, Reading, Wavelength }

// In JSON, this is {"at_most": 0.5} or {"at_least": 99}.
pub type Limit = at_most(Level) | at_least(Level)
pub Limit is Json

// A reading has to clear the limit by `margin` percentage points, and two points are close if
// they're at most `max_spacing_nm` apart.
pub data Terms { limit: Limit, margin: Level, max_spacing_nm: Wavelength }

// The definitions that the proofs use. Wavelengths are compared in thousandths of a nanometer.

pub spec fn Limit.allows(self, reading: Reading) -> Bool {
  match self {
    :at_most(level) => reading <= level
    :at_least(level) => reading >= level
  }
}

// The point clears the limit by the margin.
pub spec fn passes(terms: Terms, point: Point) -> Bool {
  match terms.limit {
    :at_most(level) => point.percent.units + terms.margin.units <= level.units
    :at_least(level) => point.percent.units - terms.margin.units >= level.units
  }
}

// The point at this place is close to the one before it, and the stretch between them reaches into
// the band. Neighbors that aren't close say nothing of their stretch.
pub spec fn reaches_in(points: [Point], at: Int, terms: Terms, from_nm: Int, to_nm: Int) -> Bool {
  0 < at < points.size
    and points[at].nm.units - points[at - 1].nm.units <= terms.max_spacing_nm.units
    and points[at - 1].nm.units < to_nm * 1000
    and from_nm * 1000 < points[at].nm.units
}

// A band answers to the points in it, and to any two close neighbors whose stretch reaches into it.
pub spec fn bears_on(points: [Point], at: Int, terms: Terms, band: Band) -> Bool {
  if not (0 <= at < points.size) { return false }
  band.from_nm * 1000 <= points[at].nm.units <= band.to_nm * 1000
    or reaches_in(points, at, terms, band.from_nm, band.to_nm)
    or reaches_in(points, at + 1, terms, band.from_nm, band.to_nm)
}

// A point spoils a band if it fails inside it. So does a stretch between close neighbors that
// reaches into the band, if either end fails, since nobody knows where in that stretch the curve
// crosses the limit.
pub spec fn spoils(points: [Point], at: Int, terms: Terms, from_nm: Int, to_nm: Int) -> Bool {
  if not (0 <= at < points.size) { return false }
  point = points[at]
  if from_nm * 1000 <= point.nm.units <= to_nm * 1000 and not passes(terms, point) { return true }
  reaches_in(points, at, terms, from_nm, to_nm)
    and not (passes(terms, points[at - 1]) and passes(terms, point))
}

pub spec fn agrees(curve: Curve, terms: Terms, from_nm: Int, to_nm: Int) -> Bool {
  every at in 0..curve.points.size { not spoils(curve.points, at, terms, from_nm, to_nm) }
}

pub spec fn passes_at(points: [Point], terms: Terms, units: Int) -> Bool {
  any point in points { point.nm.units == units and passes(terms, point) }
}

pub spec fn any_passes_at(curves: [Frozen<Curve>], terms: Terms, units: Int) -> Bool {
  any curve in curves { passes_at(curve.points, terms, units) }
}

// The thousandth of a nanometer that starts at `units` lies between two close passing points, from
// one curve or from two.
pub spec fn is_measured(curves: [Frozen<Curve>], terms: Terms, units: Int) -> Bool {
  any below: Int {
    any above: Int {
      below <= units < above
        and above - below <= terms.max_spacing_nm.units
        and any_passes_at(curves, terms, below)
        and any_passes_at(curves, terms, above)
    }
  }
}

// No curve spoils the band, and every part of it was measured.
pub spec fn is_supported(curves: [Frozen<Curve>], terms: Terms, from_nm: Int, to_nm: Int) -> Bool {
  (every curve in curves { agrees(curve.value, terms, from_nm, to_nm) })
    and every units in (from_nm * 1000)..(to_nm * 1000) { is_measured(curves, terms, units) }
}

// The buyer's side of it: in a supported band, no measured point is on the wrong side of the limit.
pub proof fn every_point_keeps_the_limit(
  curves: [Frozen<Curve>],
  terms: Terms,
  band: Band,
  run: Size,
  at: Size,
) {
  require is_supported(curves, terms, band.from_nm, band.to_nm)
  require run < curves.size and at < curves[run].points.size
  require band.from_nm * 1000 <= curves[run].points[at].nm.units <= band.to_nm * 1000
  claim if terms.limit is :at_most(level) { curves[run].points[at].percent <= level }
  claim if terms.limit is :at_least(level) { curves[run].points[at].percent >= level }
}

// Nor does the band overlap a stretch that's wider than the allowed spacing and that nobody
// measured.
pub proof fn no_wide_gap_is_crossed(
  curves: [Frozen<Curve>],
  terms: Terms,
  band: Band,
  gap_from: Wavelength,
  gap_to: Wavelength,
) {
  require is_supported(curves, terms, band.from_nm, band.to_nm)
  require gap_from < gap_to
  require gap_from.units < band.to_nm * 1000 and band.from_nm * 1000 < gap_to.units
  require every curve in curves {
    every point in curve.points { point.nm <= gap_from or gap_to <= point.nm }
  }

  claim gap_to - gap_from <= terms.max_spacing_nm

  // The place where the gap meets the band has a close point on each side of it.
  prove is_measured(curves, terms, max(gap_from.units, band.from_nm * 1000))
}

// The shop's side of it: a run whose points all pass takes no band away.
pub proof fn a_passing_run_keeps_a_band(
  curves: [Frozen<Curve>],
  more: [Frozen<Curve>],
  terms: Terms,
  band: Band,
) {
  require is_supported(curves, terms, band.from_nm, band.to_nm)
  require are_added_passing(curves, more, terms)
  claim is_supported(more, terms, band.from_nm, band.to_nm)
}

// `more` has these curves, and any others in it have only passing points.
pub spec fn are_added_passing(
  curves: [Frozen<Curve>],
  more: [Frozen<Curve>],
  terms: Terms,
) -> Bool {
  (every curve in curves { more.has(curve) }) and every curve in more {
    curves.has(curve) or every point in curve.points { passes(terms, point) }
  }
}

// Nor do terms that pass at least the same points, at the same spacing.
pub proof fn looser_terms_keep_a_band(
  curves: [Frozen<Curve>],
  strict: Terms,
  loose: Terms,
  band: Band,
) {
  require strict.max_spacing_nm == loose.max_spacing_nm
  require every point: Point {
    if passes(strict, point) { passes(loose, point) }
  }

  claim if is_supported(curves, strict, band.from_nm, band.to_nm) {
    is_supported(curves, loose, band.from_nm, band.to_nm)
  }
}

pub fn Limit.level(self) -> Level {
  match self {
    :at_most(level) | :at_least(level) => level
  }
}

// A limit that faces the same way, as a claim's average does.
pub fn Limit.with_level(self, level: Level) -> Limit {
  if self is :at_most(_) { :at_most(level) } else { :at_least(level) }
}

// How far a reading is inside the limit, which is negative if it's outside.
pub fn Limit.headroom(self, reading: Reading) -> Percent {
  match self {
    :at_most(level) => level - reading
    :at_least(level) => reading - level
  }
}

pub fn Terms.accepts(self, point: Point) -> Bool {
  claim result == passes(self, point)

  @limit.headroom(point.percent) >= @margin
}

pub fn Terms.are_close(self, previous: Point, point: Point) -> Bool {
  point.nm - previous.nm <= @max_spacing_nm
}

// Only causes that an earlier version saved have one of these. Nothing makes a new one.
pub data OldGap is Json { from_nm: Wavelength, to_nm: Wavelength }

// What a curve has against a band.
pub type Objection =
  | breaks_limit(Point)
  | inside_margin(Point)
  | gap(OldGap)
  | fails_average(Reading)

pub Objection is Json

spec fn is_worst(point: Point, curve: Curve, terms: Terms, band: Band) -> Bool {
  points = curve.points
  (any at in 0..points.size { bears_on(points, at, terms, band) and points[at] == point })
    and every at in 0..points.size {
      if bears_on(points, at, terms, band) {
        match terms.limit {
          :at_most(_) => points[at].percent <= point.percent
          :at_least(_) => points[at].percent >= point.percent
        }
      }
    }
}

// Staff decide from an objection whether to exclude a run, so it has to be true of that run.
pub spec fn Objection.is_true_of(self, curve: Curve, terms: Terms, band: Band) -> Bool {
  match self {
    :breaks_limit(point) =>
      is_worst(point, curve, terms, band) and not terms.limit.allows(point.percent)
    :inside_margin(point) => is_worst(point, curve, terms, band)
      and terms.limit.allows(point.percent)
      and not passes(terms, point)
    :gap(_) => false
    :fails_average(percent) => agrees(curve, terms, band.from_nm, band.to_nm)
      and spans(curve, terms, band)
      and percent.units == rounded_average(curve, terms, band)
  }
}

// Returns the curve's worst failing point, or none if it agrees.
pub fn objection(curve: Curve, terms: Terms, band: Band) -> Objection? {
  claim (result is none) == agrees(curve, terms, band.from_nm, band.to_nm)
  claim if result is some(found) { found.is_true_of(curve, terms, band) }

  points = curve.points
  var worst: Point? = none
  for at, point in points {
    invariant if worst is some(found) {
      not passes(terms, found)
        and any i in 0..at { bears_on(points, i, terms, band) and points[i] == found }
    }

    // A point below the band isn't known to bear on it until the next one is read.
    invariant every i in 0..at {
      if bears_on(points, i, terms, band)
          and (i + 1 < at or band.from_nm * 1000 <= points[i].nm.units)
          and not passes(terms, points[i]) {
        worst is some(found)
          and terms.limit.headroom(found.percent) <= terms.limit.headroom(points[i].percent)
      }
    }

    if band.has(point.nm) { worst = worse_failure(terms, worst, point) }
    if at == 0 { continue }
    previous = points[at - 1]
    if terms.are_close(previous, point) and band.overlaps(previous.nm, point.nm) {
      worst = worse_failure(terms, worse_failure(terms, worst, previous), point)
    }
  }

  point = try worst
  if terms.limit.headroom(point.percent) < 0 { :breaks_limit(point) } else { :inside_margin(point) }
}

fn worse_failure(terms: Terms, worst: Point?, point: Point) -> Point? {
  if terms.accepts(point) { return worst }
  other = worst else return point
  if terms.limit.headroom(point.percent) < terms.limit.headroom(other.percent) {
    point
  } else {
    other
  }
}
