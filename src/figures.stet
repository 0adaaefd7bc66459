// Finds the tightest limit and average that the runs support over a named band.
import ./averages
import ./bands { Evidence }
import ./outline { is_no_worse }
import ./spectrum { Band, Curve, Level, Percent, Point, Reading, Wavelength }
import ./support { is_supported, Limit, looser_terms_keep_a_band, Terms }

pub type Side = at_most | at_least

// A claim's terms and band, without its level.
pub data Question { side: Side, margin: Level, max_spacing_nm: Wavelength, band: Band }

// Each `run` is a place in the evidence.
pub data Measured { run: Size, point: Point }
pub data Average { level: Level, run: Size, spanning_runs: Size }
pub data Figures { limit: Limit, limit_set_by: Measured, average: Average? }

// A shortfall is how far a percent is from the good end of the scale, in millionths, so that less
// is better on either side. Noise can take a reading's below 0.
const full_scale = 100_000_000
const least_shortfall = -10_000_000

fn Question.shortfall(self, percent: Reading) -> Int {
  if @side is :at_most { percent.units } else { full_scale - percent.units }
}

// The tightest level that a reading with this shortfall clears by this margin.
fn Question.level_for(self, shortfall: Int, margin: Level) -> Level {
  units = max(shortfall + margin.units, 0)
  Percent.units(if @side is :at_most { units } else { full_scale - units })
}

fn Question.terms(self, level: Level) -> Terms {
  limit: Limit = if @side is :at_most { :at_most(level) } else { :at_least(level) }
  Terms { limit, margin: @margin, max_spacing_nm: @max_spacing_nm }
}

// Terms that just the readings with at most this shortfall pass.
fn Question.passing(self, shortfall: Int) -> Terms {
  Terms { ..@terms(@level_for(shortfall, margin: 0)), margin: Percent.units(max(-shortfall, 0)) }
}

// The points that the band answers to. Of all the terms, only the spacing decides which those are,
// so any level will do.
fn Question.points_around(self, curve: Curve) -> [Point] {
  outline.points_around(curve, @terms(0), @band)
}

spec fn Question.holds_at(self, curves: [Frozen<Curve>], level: Level) -> Bool {
  opaque
  is_supported(curves, @terms(level), @band.from_nm, @band.to_nm)
}

// The largest shortfall that clears this level by the margin.
spec fn Question.allowance_at(self, level: Level) -> Int { @shortfall(level) - @margin.units }

// The reading plus the margin, but not past the good end of the scale.
spec fn is_tightest_for(limit: Limit, margin: Level, reading: Int) -> Bool {
  match limit {
    :at_most(level) => level.units == max(reading + margin.units, 0)
    :at_least(level) => level.units == min(reading - margin.units, 100_000_000)
  }
}

// Returns none if no limit is supported.
pub fn find(evidence: Evidence, question: Question) -> Figures? {
  spec curves = evidence.curves
  spec band = question.band
  claim every level: Level {
    question.holds_at(curves, level)
      == (result is some(found)
        and is_no_worse(found.limit, found.limit.level().units, than: level.units))
  }

  // The point that's named is one of that run's, and calls for just that limit.
  claim if result is some(found) {
    found.limit_set_by.run < curves.size
      and curves[found.limit_set_by.run].points.has(found.limit_set_by.point)
      and is_tightest_for(found.limit, question.margin, found.limit_set_by.point.percent.units)
  }

  claim if result is some(found) { found.limit == question.terms(found.limit.level()).limit }
  claim if result is some(found) {
    every level: Level {
      averages.is_supported(curves, question.terms(found.limit.level()), band, level)
        == (found.average is some(average)
          and is_no_worse(found.limit, average.level.units, than: level.units))
    }
  }

  shortfall = try question.least_allowance(evidence)
  terms = question.terms(question.level_for(shortfall, question.margin))
  average = averages.worst(evidence.curves, terms, question.band).map(worst => Average {
    level: question.level_for(question.shortfall(worst.percent), question.margin),
    run: worst.run,
    spanning_runs: worst.spanning_runs,
  })

  Figures { limit: terms.limit, limit_set_by: question.setter(evidence.curves, shortfall), average }
}

// The least shortfall that has to pass for the band to be supported. That's usually the worst point
// that it answers to. It's more if an end is only measured with a worse point from outside.
fn Question.least_allowance(self, evidence: Evidence) -> Int? {
  claim every level: Level {
    @holds_at(evidence.curves, level) == (result is some(least) and least <= @allowance_at(level))
  }

  var low = @worst_around(evidence.curves), high = full_scale - @margin.units
  if low > high { return none }
  if @is_enough(evidence, low) { return low }
  if not @is_enough(evidence, high) { return none }
  while high - low > 1 {
    // `low` is too little, and `high` is enough.
    invariant every level: Level {
      if @holds_at(evidence.curves, level) {
        low < @allowance_at(level)
      } else {
        @allowance_at(level) < high
      }
    }

    middle = low + (high - low) / 2
    if @is_enough(evidence, middle) { high = middle } else { low = middle }
  }

  high
}

fn Question.is_enough(self, evidence: Evidence, allowance: Int) -> Bool {
  require least_shortfall <= allowance <= full_scale
  claim every level: Level {
    if @holds_at(evidence.curves, level) {
      result or allowance < @allowance_at(level)
    } else {
      not result or @allowance_at(level) < allowance
    }
  } by {
    // Whichever terms are the stricter, their support carries over to the others.
    if @allowance_at(level) <= allowance {
      looser_terms_keep_a_band(evidence.curves, @terms(level), @passing(allowance), @band)
    }

    if allowance <= @allowance_at(level) {
      looser_terms_keep_a_band(evidence.curves, @passing(allowance), @terms(level), @band)
    }
  }

  evidence.supports(@passing(allowance), @band)
}

fn Question.worst_around(self, curves: [Frozen<Curve>]) -> Int {
  claim every level: Level {
    if @holds_at(curves, level) { result <= @allowance_at(level) }
  }

  // A supported band has some passing point, so even the best reading needs this much.
  prove every level: Level {
    if @holds_at(curves, level) { least_shortfall <= @allowance_at(level) }
  }

  var worst = least_shortfall
  for curve in curves {
    point = @points_around(curve.value).max_by(it => @shortfall(it.percent)) else continue
    worst = max(worst, @shortfall(point.percent))
  }

  worst
}

// The first point with this shortfall that the limit rests on.
fn Question.setter(self, curves: [Frozen<Curve>], shortfall: Int) -> Measured {
  ends = [@band.from_nm * 1000, @band.to_nm * 1000 - 1]
  bridges = ends.filter_map(end => @bridge(curves, shortfall, end))
  for run, curve in curves {
    around = @points_around(curve.value)
    for point in curve.points {
      if @shortfall(point.percent) != shortfall { continue }
      if is_among(around, point) or bridges.any(it => it.from <= point.nm.units <= it.to) {
        return Measured { run, point }
      }
    }
  }

  panic("a limit that can't be tighter rests on a point")
}

// `around` is an unbroken part of the point's curve.
fn is_among(around: [Point], point: Point) -> Bool {
  not around.is_empty() and around[0].nm <= point.nm <= around[around.size - 1].nm
}

// Thousandths of a nanometer.
data Stretch { from: Int, to: Int }

// Returns where a point with this shortfall helps to measure the thousandth of a nanometer that
// starts at `end`. It's none if better points, and those that the band answers to, are enough.
fn Question.bridge(self, curves: [Frozen<Curve>], shortfall: Int, end: Int) -> Stretch? {
  spacing = @max_spacing_nm.units
  var passing = Stretch { from: end - spacing, to: end + 1 + spacing }
  var without = copy passing
  for curve in curves {
    around = @points_around(curve.value)
    for point in curve.points {
      if @shortfall(point.percent) > shortfall { continue }
      passing.close_in(end, point)
      if @shortfall(point.percent) < shortfall or is_among(around, point) {
        without.close_in(end, point)
      }
    }
  }

  if without.to - without.from <= spacing { return none }
  Stretch {
    from: max(without.from + 1, passing.to - spacing),
    to: min(without.to - 1, passing.from + spacing),
  }
}

// Keeps the nearest wavelength on each side of `end`.
fn Stretch.close_in(edit self, end: Int, point: Point) {
  units = point.nm.units
  if units <= end { @from = max(@from, units) } else { @to = min(@to, units) }
}
