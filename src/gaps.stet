// Finds the stretches of a band that the curves, taken together, leave unmeasured.
import ./spectrum { Band, Curve, Point }
import ./support { any_passes_at, clears, is_measured, passes_at, Terms }

// Thousandths of a nanometer, from one spacing below the spectrum to one above it.
type Units = Int where -100_000_000 <= it <= 200_000_000

// A stretch that's wider than the spacing, with no passing point between its ends.
pub data Gap { from: Units, to: Units }

pub spec fn is_in_any(gaps: [Gap], units: Int) -> Bool {
  any gap in gaps { gap.from <= units < gap.to }
}

// It starts with one gap around the whole band, and each curve splits the gaps that are left. So it
// seldom reads more than the first few curves, and of the others only what lies in a gap.
pub fn find(curves: [Frozen<Curve>], terms: Terms, band: Band) -> List<Gap> {
  claim every gap in result { reaches_into(gap, band) }
  claim every units in (band.from_nm * 1000)..(band.to_nm * 1000) {
    is_in_any(result, units) == not is_measured(curves, terms, units)
  }

  search = Search { curves, terms, band }
  spacing = terms.max_spacing_nm.units
  whole = Gap { from: band.from_nm * 1000 - spacing, to: band.to_nm * 1000 + spacing }
  var gaps: List<Gap> = [whole], done = 0
  while done < curves.size and not gaps.is_empty() {
    end = batch_end(curves, done, gaps.size)
    gaps = if end == done + 1 {
      search.split(gaps, curves[done].points)
    } else {
      search.split(gaps, pooled(curves[done..end]))
    }

    done = end
  }

  gaps
}

// A split visits every gap, so curves that have far fewer points than that are taken together.
fn batch_end(curves: [Frozen<Curve>], start: Size, gap_count: Size) -> Int {
  require start < curves.size
  claim start < result <= curves.size

  var end = start + 1, wanted = gap_count / 4 - curves[start].points.size
  while end < curves.size and wanted > 0 {
    wanted -= curves[end].points.size
    end += 1
  }

  end
}

fn pooled(curves: [Frozen<Curve>]) -> List<Point> {
  var points = List<Point>()
  for curve in curves { points.extend(curve.points) }
  points.sort_by_int(point => point.nm.units)
  points
}

data Search { curves: [Frozen<Curve>], terms: Terms, band: Band }

// Cuts each gap at the passing points in it, which have to be in order.
fn Search.split(self, gaps: [Gap], points: [Point]) -> List<Gap> {
  var parts = List<Gap>(), at = 0
  for gap in gaps {
    var from = gap.from
    at = first_after(points, gap.from, guess: at)
    while at < points.size and points[at].nm.units < gap.to {
      if @terms.accepts(points[at]) {
        @keep_if_wide(edit parts, Gap { from, to: points[at].nm.units })
        from = points[at].nm.units
      }

      at += 1
    }

    @keep_if_wide(edit parts, Gap { from, to: gap.to })
  }

  parts
}

// Where gaps are many, each starts just after the last, so this looks there before it searches.
fn first_after(points: [Point], units: Int, guess: Size) -> Size {
  for at in guess..min(guess + 8, points.size) {
    if points[at].nm.units <= units { continue }
    if at == 0 or points[at - 1].nm.units <= units { return at }
  }

  points.partition_point(point => point.nm.units <= units)
}

fn Search.keep_if_wide(self, edit parts: List<Gap>, gap: Gap) {
  if gap.to - gap.from > @terms.max_spacing_nm.units and reaches_into(gap, @band) {
    parts.push(gap)
  }
}

fn reaches_into(gap: Gap, band: Band) -> Bool {
  gap.from < band.to_nm * 1000 and band.from_nm * 1000 < gap.to
}
