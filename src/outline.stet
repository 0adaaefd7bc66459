// The simplified curve that buyers see: a few flat steps that no accepted run is worse than.
// The steps' edges depend only on the band, and their heights are rounded outward, so the curve
// gives the shape of the worst case without giving any run's points.
import json { Json }
import ./spectrum { a_curve_is_in_order, Band, Curve, Level, Percent, Point, Reading }
import ./support { bears_on, Limit, passes, Terms }

const max_steps = 12
const resolution: Percent = 0.05

// Across `band`, the coating is at most or at least `percent`, as its limit is.
pub data Step is Json { band: Band, percent: Level }

// The definitions that the proofs use. Heights are in millionths of a percent. They don't use the
// constants above, so that a change to those is noticed.

pub spec fn is_no_worse(limit: Limit, height: Int, than: Int) -> Bool {
  match limit {
    :at_most(_) => height <= than
    :at_least(_) => height >= than
  }
}

pub spec fn height_for(terms: Terms, point: Point) -> Int { quoted(terms, point.percent.units) }

// The reading plus the margin, rounded outward to 0.05 points but not past the limit.
pub spec fn quoted(terms: Terms, reading: Int) -> Int {
  margin = terms.margin.units
  match terms.limit {
    :at_most(level) => min((reading + margin).ceil_div(50_000) * 50_000, level.units)
    :at_least(level) => max((reading - margin).floor_div(50_000) * 50_000, level.units)
  }
}

// The step is at least as far out as each of the curve's points calls for.
pub spec fn bounds(step: Step, curve: Curve, terms: Terms) -> Bool {
  every at in 0..curve.points.size {
    if bears_on(curve.points, at, terms, step.band) {
      is_no_worse(terms.limit, height_for(terms, curve.points[at]), than: step.percent.units)
    }
  }
}

// One of the curve's points calls for just this height.
pub spec fn is_set_by(step: Step, curve: Curve, terms: Terms) -> Bool {
  any at in 0..curve.points.size {
    bears_on(curve.points, at, terms, step.band)
      and step.percent.units == height_for(terms, curve.points[at])
  }
}

pub spec fn answers_to(step: Step, curve: Curve, terms: Terms) -> Bool {
  any at in 0..curve.points.size { bears_on(curve.points, at, terms, step.band) }
}

pub spec fn is_at_limit(step: Step, terms: Terms) -> Bool {
  step.percent.units == terms.limit.level().units
}

// A step that answers to no point is at the limit, and any other is as tight as its points allow.
pub spec fn is_tight(step: Step, curves: [Frozen<Curve>], terms: Terms) -> Bool {
  if any curve in curves { answers_to(step, curve.value, terms) } {
    is_ideal(step, terms) or any curve in curves { is_set_by(step, curve.value, terms) }
  } else {
    is_at_limit(step, terms)
  }
}

// The step is at the good end of the scale, so it can't be any tighter.
pub spec fn is_ideal(step: Step, terms: Terms) -> Bool {
  step.percent.units == if terms.limit is :at_most(_) { 0 } else { 100_000_000 }
}

// The step is the limit itself, or a multiple of 0.05 points that's inside it.
pub spec fn is_rounded(step: Step, terms: Terms) -> Bool {
  (height, level) = (step.percent.units, terms.limit.level().units)
  height == level or (height % 50_000 == 0 and is_no_worse(terms.limit, height, than: level))
}

// The steps cover the band. Each is a twelfth of it, rounded up, and the last has what's left.
pub spec fn divides(steps: [Step], band: Band) -> Bool {
  1 <= steps.size <= 12
    and steps[0].band.from_nm == band.from_nm
    and steps[steps.size - 1].band.to_nm == band.to_nm
    and (every i in 1..steps.size { steps[i - 1].band.to_nm == steps[i].band.from_nm })
    and every step in steps {
      step.band.to_nm
        == min(step.band.from_nm + (band.to_nm - band.from_nm).ceil_div(12), band.to_nm)
    }
}

// The buyer's side of it: a step never looks better than a point, which clears it by the margin.
pub proof fn a_step_keeps_the_margin(step: Step, curve: Curve, terms: Terms, at: Size) {
  require bounds(step, curve, terms) and at < curve.points.size
  require step.band.from_nm * 1000 <= curve.points[at].nm.units <= step.band.to_nm * 1000
  require passes(terms, curve.points[at])
  claim if terms.limit is :at_most(_) { curve.points[at].percent + terms.margin <= step.percent }
  claim if terms.limit is :at_least(_) { curve.points[at].percent - terms.margin >= step.percent }
}

// The shop's side of it: rounding gives away less than 0.05 points.
pub proof fn a_step_is_close_to_a_point(step: Step, curve: Curve, terms: Terms) {
  require is_set_by(step, curve, terms)
  claim any point in curve.points {
    match terms.limit {
      :at_most(_) => step.percent < point.percent + terms.margin + 0.05
      :at_least(_) => step.percent > point.percent - terms.margin - 0.05
    }
  }
}

// The step has moved outward as far as the curve calls for, and no further.
pub spec fn is_loosened(was: Step, now: Step, curve: Curve, terms: Terms) -> Bool {
  now.band == was.band
    and is_no_worse(terms.limit, was.percent.units, than: now.percent.units)
    and bounds(now, curve, terms)
    and (now == was or (is_rounded(now, terms) and is_set_by(now, curve, terms)))
}

// These claims leave just one answer, which depends on the runs only by their worst rounded points.
pub fn draw(curves: [Frozen<Curve>], terms: Terms, band: Band) -> List<Step> {
  claim divides(result, band)
  claim every step in result { is_rounded(step, terms) }
  claim every step in result {
    every curve in curves { bounds(step, curve.value, terms) }
  }

  claim every step in result { is_tight(step, curves, terms) }

  divide(band).map(part => step_over(curves, terms, part))
}

// Moves steps outward as far as another curve needs.
pub fn loosen(steps: [Step], curve: Curve, terms: Terms) -> List<Step> {
  claim result.size == steps.size
  claim every i, step in result { is_loosened(steps[i], step, curve, terms) }

  steps.map(step => step.loosened(curve, terms))
}

// Moves a step out to the limit if it answers to none of the curves that are left.
pub fn loosen_unmeasured(steps: [Step], curves: [Frozen<Curve>], terms: Terms) -> List<Step> {
  claim result.size == steps.size
  claim every i, step in result {
    if is_no_worse(terms.limit, terms.limit.level().units, than: steps[i].percent.units)
        or any curve in curves { answers_to(steps[i], curve.value, terms) } {
      step == steps[i]
    } else {
      step.band == steps[i].band and is_at_limit(step, terms)
    }
  }

  steps.map(
    step => if terms.limit.headroom(step.percent) <= 0 or has_points(curves, terms, step.band) {
      step
    } else {
      Step { ..step, percent: terms.limit.level() }
    }
  )
}

fn divide(band: Band) -> List<Band> {
  claim 1 <= result.size <= max_steps
  claim result[0].from_nm == band.from_nm and result[result.size - 1].to_nm == band.to_nm
  claim every i in 1..result.size { result[i - 1].to_nm == result[i].from_nm }
  claim every part in result {
    part.to_nm == min(part.from_nm + band.width().ceil_div(max_steps), band.to_nm)
  }

  width = band.width().ceil_div(max_steps)
  List.filled_by(band.width().ceil_div(width), i => Band {
    from_nm: band.from_nm + i * width,
    to_nm: min(band.from_nm + (i + 1) * width, band.to_nm),
  })
}

fn step_over(curves: [Frozen<Curve>], terms: Terms, band: Band) -> Step {
  claim result.band == band and is_rounded(result, terms)
  claim every curve in curves { bounds(result, curve.value, terms) }
  claim is_tight(result, curves, terms)

  if not has_points(curves, terms, band) { return Step { band, percent: terms.limit.level() } }
  var step = Step { band, percent: if terms.limit is :at_most(_) { 0 } else { 100 } }
  for curve in curves { step = step.loosened(curve.value, terms) }

  step
}

fn Step.loosened(self, curve: Curve, terms: Terms) -> Step {
  claim is_loosened(self, result, curve, terms)

  worst = points_around(curve, terms, @band)
      .min_by(point => terms.limit.headroom(point.percent).units)
    else return self
  needed = quote(terms, worst.percent)
  percent = if terms.limit is :at_most(_) { max(@percent, needed) } else { min(@percent, needed) }
  Step { band: @band, percent }
}

// What buyers may be told in place of a measurement.
pub fn quote(terms: Terms, measured: Reading) -> Percent {
  claim result.units == quoted(terms, measured.units)

  grain = resolution.units
  Percent.units(match terms.limit {
    :at_most(level) => min((measured + terms.margin).units.ceil_div(grain) * grain, level.units)
    :at_least(level) => max((measured - terms.margin).units.floor_div(grain) * grain, level.units)
  })
}

fn has_points(curves: [Frozen<Curve>], terms: Terms, band: Band) -> Bool {
  curves.any(curve => not points_around(curve.value, terms, band).is_empty())
}

// The points in the band. If an edge falls between two close points, this has the outer one too, so
// that a step that's narrower than the run's spacing still answers to the run.
pub fn points_around(curve: Curve, terms: Terms, band: Band) -> [Point] {
  claim every at, point in curve.points {
    if bears_on(curve.points, at, terms, band) { result.has(point) }
  }

  claim every point in result {
    any at in 0..curve.points.size {
      curve.points[at] == point and bears_on(curve.points, at, terms, band)
    }
  }

  points = curve.points
  (from, to) = (band.from_nm * 1000, band.to_nm * 1000)
  if curve.longest().units < from or to < curve.shortest().units { return points[..0] }
  var start = points.partition_point(point => point.nm.units < from)
  var end = points.partition_point(point => point.nm.units <= to)
  proof a_curve_is_in_order(curve)
  if start > 0
      and from < points[start].nm.units
      and terms.are_close(points[start - 1], points[start]) {
    start -= 1
  }

  if end < points.size
      and points[end - 1].nm.units < to
      and terms.are_close(points[end - 1], points[end]) {
    end += 1
  }

  points[start..end]
}
