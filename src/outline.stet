// The simplified curve that buyers see: a few flat steps that no accepted run is worse than.
// The steps' edges depend only on the band, and their heights are rounded outward, so the curve
// gives the shape of the worst case without giving any run's points.
import json { Json }
import ./spectrum { Band, Curve, Level, Percent, Point, Reading }
import ./support { clears, Limit, Terms }

const max_steps = 12
const resolution: Percent = 0.05

// Across `band`, the coating is at most or at least `percent`, as its limit is.
pub data Step is Json { band: Band, percent: Level }

spec fn is_no_worse(limit: Limit, percent: Percent, than: Percent) -> Bool {
  match limit {
    :at_most(_) => percent <= than
    :at_least(_) => percent >= than
  }
}

// The step is no better than any point that clears the limit, which in a supported band is all of
// them.
spec fn bounds(step: Step, curve: Curve, terms: Terms) -> Bool {
  every point in curve.points {
    if step.band.has(point.nm) and clears(terms, point) {
      is_no_worse(terms.limit, point.percent, than: step.percent)
    }
  }
}

pub fn draw(curves: [Frozen<Curve>], terms: Terms, band: Band) -> List<Step> {
  claim 1 <= result.size <= 12
  claim result[0].band.from_nm == band.from_nm and result[result.size - 1].band.to_nm == band.to_nm
  claim every i in 1..result.size { result[i - 1].band.to_nm == result[i].band.from_nm }
  claim every step in result {
    is_no_worse(terms.limit, step.percent, than: terms.limit.level())
  }

  claim every step in result {
    every curve in curves { bounds(step, curve.value, terms) }
  }

  divide(band).map(part => step_over(curves, terms, part))
}

// Moves steps outward as far as another curve needs.
pub fn loosen(steps: [Step], curve: Curve, terms: Terms) -> List<Step> {
  claim result.size == steps.size
  claim every i, step in result {
    step.band == steps[i].band
      and bounds(step, curve, terms)
      and is_no_worse(terms.limit, steps[i].percent, than: step.percent)
  }

  claim every i, step in result {
    step == steps[i] or is_no_worse(terms.limit, step.percent, than: terms.limit.level())
  }

  steps.map(step => step.loosened(curve, terms))
}

fn divide(band: Band) -> List<Band> {
  claim 1 <= result.size <= max_steps
  claim result[0].from_nm == band.from_nm and result[result.size - 1].to_nm == band.to_nm
  claim every i in 1..result.size { result[i - 1].to_nm == result[i].from_nm }

  width = band.width().ceil_div(max_steps)
  List.filled_by(band.width().ceil_div(width), i => Band {
    from_nm: band.from_nm + i * width,
    to_nm: min(band.from_nm + (i + 1) * width, band.to_nm),
  })
}

fn step_over(curves: [Frozen<Curve>], terms: Terms, band: Band) -> Step {
  claim result.band == band and is_no_worse(terms.limit, result.percent, than: terms.limit.level())
  claim every curve in curves { bounds(result, curve.value, terms) }

  var step = Step { band, percent: if terms.limit is :at_most(_) { 0 } else { 100 } }
  for curve in curves { step = step.loosened(curve.value, terms) }

  step
}

fn Step.loosened(self, curve: Curve, terms: Terms) -> Step {
  claim result.band == @band and is_no_worse(terms.limit, @percent, than: result.percent)
  claim result == self or is_no_worse(terms.limit, result.percent, than: terms.limit.level())
  claim bounds(result, curve, terms)

  worst = points_around(curve, @band).min_by(point => terms.limit.headroom(point.percent).units)
    else return self
  grain = resolution.units
  units = match terms.limit {
    :at_most(level) => {
      rounded = (worst.percent + terms.margin).units.ceil_div(grain) * grain
      max(@percent.units, min(rounded, level.units))
    }
    :at_least(level) => {
      rounded = (worst.percent - terms.margin).units.floor_div(grain) * grain
      min(@percent.units, max(rounded, level.units))
    }
  }

  Step { band: @band, percent: Percent.units(units) }
}

// The points in the band. If an edge falls between two points, this has the outer one too, so that
// a step that's narrower than the run's spacing still answers to the run.
fn points_around(curve: Curve, band: Band) -> [Point] {
  claim every point in curve.points {
    if band.has(point.nm) { result.has(point) }
  }

  points = curve.points
  (from, to) = (band.from_nm * 1000, band.to_nm * 1000)
  if curve.longest().units < from or to < curve.shortest().units { return points[..0] }
  start = points.partition_point(point => point.nm.units <= from) - 1
  end = points.partition_point(point => point.nm.units < to) + 1
  points[max(start, 0)..min(end, points.size)]
}
