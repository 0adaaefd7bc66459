// Finds the stretches of a band that the curves, taken together, leave unmeasured.
import ./spectrum { a_curve_is_in_order, Band, Curve, is_in_order, Point }
import ./support { any_passes_at, is_measured, passes, Terms }

// Thousandths of a nanometer, from one spacing below the spectrum to one above it.
type Units = Int where -100_000_000 <= it <= 200_000_000

// A stretch that's wider than the spacing, with no passing point between its ends.
pub data Gap { from: Units, to: Units }

pub spec fn is_in_any(gaps: [Gap], units: Int) -> Bool {
  any gap in gaps { gap.from <= units < gap.to }
}

// It starts with one gap around the whole band, and each curve splits the gaps that are left. So it
// seldom reads more than the first few curves, and of the others only what lies in a gap.
pub fn find(curves: [Frozen<Curve>], terms: Terms, band: Band) -> List<Gap> {
  claim every gap in result { gap.from < gap.to and reaches_into(gap, band) }
  claim every units in (band.from_nm * 1000)..(band.to_nm * 1000) {
    is_in_any(result, units) == not is_measured(curves, terms, units)
  }

  search = Search { curves, terms, band }
  spacing = terms.max_spacing_nm.units
  whole = Gap { from: band.from_nm * 1000 - spacing, to: band.to_nm * 1000 + spacing }
  var gaps: List<Gap> = [whole], done = 0
  while done < curves.size and not gaps.is_empty() {
    // No curve that's done has a passing point in a gap.
    invariant every gap in gaps {
      every i in 0..done { is_clear(gap, curves[i].points, terms) }
    }

    // And a part of the band only leaves the gaps by being measured.
    invariant every units in (band.from_nm * 1000)..(band.to_nm * 1000) {
      is_in_any(gaps, units) or is_measured(curves, terms, units)
    }

    end = batch_end(curves, done, gaps.size)
    gaps = if end == done + 1 {
      search.split(gaps, curves[done].points)
    } else {
      search.split(gaps, pooled(curves[done..end]))
    }

    done = end
  }

  gaps
}

// A split visits every gap, so curves that have far fewer points than that are taken together.
fn batch_end(curves: [Frozen<Curve>], start: Size, gap_count: Size) -> Int {
  require start < curves.size
  claim start < result <= curves.size

  var end = start + 1, wanted = gap_count / 4 - curves[start].points.size
  while end < curves.size and wanted > 0 {
    wanted -= curves[end].points.size
    end += 1
  }

  end
}

fn pooled(curves: [Frozen<Curve>]) -> List<Point> {
  claim is_in_order(result)
  claim every point in result {
    any curve in curves { curve.points.has(point) }
  }

  claim every curve in curves {
    every point in curve.points { result.has(point) }
  }

  var points = List<Point>()
  for curve in curves { points.extend(curve.points) }
  points.sort_by_int(point => point.nm.units)
  points
}

data Search { curves: [Frozen<Curve>], terms: Terms, band: Band }

// Each end of the gap is a passing point, or is too far from the band for one there to matter.
spec fn Search.is_anchored(self, gap: Gap) -> Bool {
  spacing = @terms.max_spacing_nm.units
  (gap.from <= @band.from_nm * 1000 - spacing or any_passes_at(@curves, @terms, gap.from))
    and (gap.to >= @band.to_nm * 1000 + spacing or any_passes_at(@curves, @terms, gap.to))
}

spec fn Search.is_open(self, gap: Gap) -> Bool {
  @is_anchored(gap) and gap.to - gap.from > @terms.max_spacing_nm.units and reaches_into(gap, @band)
}

spec fn is_clear(gap: Gap, points: [Point], terms: Terms) -> Bool {
  every point in points {
    not (gap.from < point.nm.units < gap.to and passes(terms, point))
  }
}

// If this place is in the band, it's either measured or in one of the gaps.
spec fn Search.accounts_for(self, gaps: [Gap], units: Int) -> Bool {
  not (@band.from_nm * 1000 <= units < @band.to_nm * 1000)
    or is_in_any(gaps, units)
    or is_measured(@curves, @terms, units)
}

// Cuts each gap at the passing points in it.
fn Search.split(self, gaps: [Gap], points: [Point]) -> List<Gap> {
  proved require is_in_order(points)
  proved require every point in points {
    if passes(@terms, point) { any_passes_at(@curves, @terms, point.nm.units) }
  }

  proved require every gap in gaps { @is_open(gap) }
  claim every part in result { @is_open(part) and is_clear(part, points, @terms) }
  claim every part in result {
    any gap in gaps { gap.from <= part.from and part.to <= gap.to }
  }

  claim every gap in gaps {
    every units in gap.from..gap.to { @accounts_for(result, units) }
  }

  var parts = List<Gap>(), at = 0
  for done, gap in gaps {
    invariant every i in 0..done {
      every units in gaps[i].from..gaps[i].to { @accounts_for(parts, units) }
    }

    var from = gap.from
    at = first_after(points, gap.from, guess: at)
    while at < points.size and points[at].nm.units < gap.to {
      invariant 0 <= at <= points.size
        and gap.from <= from < gap.to
        and @is_anchored(Gap { from, to: gap.to })
      invariant every i in 0..at { points[i].nm.units <= from or not passes(@terms, points[i]) }
      invariant every units in gap.from..from { @accounts_for(parts, units) }

      if @terms.accepts(points[at]) {
        @keep_if_wide(edit parts, Gap { from, to: points[at].nm.units })
        from = points[at].nm.units
      }

      at += 1
    }

    @keep_if_wide(edit parts, Gap { from, to: gap.to })
  }

  parts
}

// Where gaps are many, each starts just after the last, so this looks there before it searches.
fn first_after(points: [Point], units: Int, guess: Size) -> Size {
  proved require is_in_order(points)
  claim result <= points.size
  claim every i, point in points { (i < result) == (point.nm.units <= units) }

  for at in guess..min(guess + 8, points.size) {
    if points[at].nm.units <= units { continue }
    if at == 0 or points[at - 1].nm.units <= units { return at }
  }

  points.partition_point(point => point.nm.units <= units)
}

fn Search.keep_if_wide(self, edit parts: List<Gap>, gap: Gap) {
  proved require @is_anchored(gap)
  claim every part in parts { (old parts).has(part) or (part == gap and @is_open(gap)) }
  claim every units: Int {
    if gap.from <= units < gap.to or @accounts_for(old parts, units) { @accounts_for(parts, units) }
  }

  if gap.to - gap.from > @terms.max_spacing_nm.units and reaches_into(gap, @band) {
    parts.push(gap)
  }
}

fn reaches_into(gap: Gap, band: Band) -> Bool {
  gap.from < band.to_nm * 1000 and band.from_nm * 1000 < gap.to
}
