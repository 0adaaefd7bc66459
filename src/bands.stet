// Finds the widest bands that a series' curves support.
import ./cells { Cells }
import ./gaps
import ./spectrum { Band, Curve, longest_nm, Rounding }
import ./support {
  a_passing_run_keeps_a_band, agrees, are_added_passing, is_measured, is_supported, objection,
  spoils, Terms,
}

// The accepted curves of one series.
pub data Evidence { curves: List<Frozen<Curve>> }

fn round_down(units: Int) -> Int { units / 1000 }
fn round_up(units: Int) -> Int { (units + 999) / 1000 }

pub fn Evidence.measures(self, terms: Terms, band: Band) -> Bool {
  claim result == every units in (band.from_nm * 1000)..(band.to_nm * 1000) {
    is_measured(@curves, terms, units)
  }

  gaps.find(@curves, terms, band).is_empty()
}

pub fn Evidence.supports(self, terms: Terms, band: Band) -> Bool {
  claim result == is_supported(@curves, terms, band.from_nm, band.to_nm)

  @measures(terms, band) and @curves.all(curve => objection(curve.value, terms, band) is none)
}

// Returns every supported band with round ends that can't be widened, with the widest first.
pub fn Evidence.widest_bands(self, terms: Terms, round_to_nm: Rounding = 1) -> List<Band> {
  claim every band in result { band.is_round(round_to_nm) }
  claim every band in result { is_supported(@curves, terms, band.from_nm, band.to_nm) }
  claim every other: Band {
    if other.is_round(round_to_nm) and is_supported(@curves, terms, other.from_nm, other.to_nm) {
      any band in result { band.from_nm <= other.from_nm and other.to_nm <= band.to_nm }
    }
  }

  claim every band in result {
    not is_supported(@curves, terms, band.from_nm - round_to_nm, band.to_nm)
      and not is_supported(@curves, terms, band.from_nm, band.to_nm + round_to_nm)
  }

  claim every j in 0..result.size {
    every i in 0..j { is_preferred(result[i], result[j], round_to_nm) }
  }

  proof bands_are_their_cells(@curves, terms)
  cells = @supported_cells(terms)
  found = cells.bands()
  prove every other: Band {
    if every nm in other.from_nm..other.to_nm { cells.has(nm) } {
      any band in found { band.from_nm <= other.from_nm and other.to_nm <= band.to_nm }
    }
  } by {
    prove if every nm in other.from_nm..other.to_nm { cells.has(nm) } { cells.has(other.from_nm) }
  }

  found.filter_map(band => band.rounded(round_to_nm)).sorted_by(band => rank(band))
}

fn rank(band: Band) -> (Int, Int) { (-band.width(), band.from_nm) }

fn Evidence.supported_cells(self, terms: Terms) -> Cells {
  claim every nm: Int { result.has(nm) == is_supported(@curves, terms, nm, nm + 1) }

  var cells = @measured_cells(terms, Band { from_nm: 0, to_nm: longest_nm })
  remove_spoiled(edit cells, @curves, terms)
  cells
}

// So runs whose points all pass narrow no offered band.
pub proof fn a_passing_run_narrows_no_offer(
  before: Evidence,
  after: Evidence,
  terms: Terms,
  round_to_nm: Rounding,
) {
  require are_added_passing(before.curves, after.curves, terms)
  claim every band in before.widest_bands(terms, round_to_nm) {
    any wider in after.widest_bands(terms, round_to_nm) { wider.contains(band) }
  } by {
    a_passing_run_keeps_a_band(before.curves, after.curves, terms, band)
  }
}

// Round ends come first, then the greater width, and then the shorter wavelengths.
pub spec fn is_preferred(part: Band, other: Band, round_to_nm: Rounding) -> Bool {
  if part.is_round(round_to_nm) != other.is_round(round_to_nm) { return part.is_round(round_to_nm) }
  extra_width = (part.to_nm - part.from_nm) - (other.to_nm - other.from_nm)
  extra_width > 0 or (extra_width == 0 and part.from_nm <= other.from_nm)
}

// `left` is the preferred supported part of the band, or none if no part is supported.
pub spec fn is_widest_part(
  left: Band?,
  curves: [Frozen<Curve>],
  terms: Terms,
  band: Band,
  round_to_nm: Rounding,
) -> Bool {
  (if left is some(part) {
    band.contains(part) and is_supported(curves, terms, part.from_nm, part.to_nm)
  })
    and every other: Band {
      if band.contains(other) and is_supported(curves, terms, other.from_nm, other.to_nm) {
        left is some(part) and is_preferred(part, other, round_to_nm)
      }
    }
}

// Returns the widest part of the band that's measured, which may be all of it.
pub fn Evidence.widest_measured(self, terms: Terms, band: Band, round_to_nm: Rounding) -> Band? {
  claim if every curve in @curves { agrees(curve.value, terms, band.from_nm, band.to_nm) } {
    is_widest_part(result, @curves, terms, band, round_to_nm)
  }

  proof bands_are_their_cells(@curves, terms)
  widest(@measured_cells(terms, band), round_to_nm)
}

// Returns the widest part of the band that the curve agrees with, which may be all of it.
pub fn widest_agreed(curve: Curve, terms: Terms, band: Band, round_to_nm: Rounding) -> Band? {
  claim if result is some(part) {
    band.contains(part) and agrees(curve, terms, part.from_nm, part.to_nm)
  }

  claim every other: Band {
    if band.contains(other) and agrees(curve, terms, other.from_nm, other.to_nm) {
      result is some(part) and is_preferred(part, other, round_to_nm)
    }
  }

  var cells = Cells.of(band)
  remove_spoiled_by(edit cells, curve, terms)
  proof agreement_is_by_cells(curve, terms)
  widest(cells, round_to_nm)
}

// A claim is replaced if any of its band is left. So if no part has room for two round ends, this
// returns the widest as it stands.
fn widest(cells: Cells, round_to_nm: Rounding) -> Band? {
  claim if result is some(part) {
    every nm in part.from_nm..part.to_nm { cells.has(nm) }
  }

  // A claim's type accepts no other ends, so any other part would get the run behind it refused.
  claim if result is some(part) and part.rounded(round_to_nm) is some(round) { round == part }

  claim every other: Band {
    if every nm in other.from_nm..other.to_nm { cells.has(nm) } {
      result is some(part) and is_preferred(part, other, round_to_nm)
    }
  }

  parts = cells.bands()
  round = parts.filter_map(part => part.rounded(round_to_nm))
  round.min_by(part => rank(part)) else parts.min_by(part => rank(part))
}

spec fn is_cell_measured(curves: [Frozen<Curve>], terms: Terms, nm: Int) -> Bool {
  every units in (nm * 1000)..((nm + 1) * 1000) { is_measured(curves, terms, units) }
}

fn Evidence.measured_cells(self, terms: Terms, band: Band) -> Cells {
  claim every nm: Int {
    result.has(nm) == (band.from_nm <= nm < band.to_nm and is_cell_measured(@curves, terms, nm))
  }

  var cells = Cells.of(band)
  found = gaps.find(@curves, terms, band)
  for done, gap in found {
    invariant every nm: Int {
      cells.has(nm)
        == (band.from_nm <= nm < band.to_nm
          and every i in 0..done { found[i].to <= nm * 1000 or (nm + 1) * 1000 <= found[i].from })
    }

    cells.remove(round_down(max(gap.from, 0)), round_up(gap.to))
  }

  prove every nm in band.from_nm..band.to_nm {
    every gap in found {
      if nm * 1000 < gap.to and gap.from < (nm + 1) * 1000 {
        not is_cell_measured(@curves, terms, nm)
      }
    }
  } by {
    prove if nm * 1000 < gap.to and gap.from < (nm + 1) * 1000 {
      gaps.is_in_any(found, max(gap.from, nm * 1000))
    }
  }

  cells
}

fn remove_spoiled(edit cells: Cells, curves: [Frozen<Curve>], terms: Terms) {
  claim every nm: Int {
    cells.has(nm)
      == ((old cells).has(nm) and every curve in curves { agrees(curve.value, terms, nm, nm + 1) })
  }

  for curve in curves { remove_spoiled_by(edit cells, curve.value, terms) }
}

fn remove_spoiled_by(edit cells: Cells, curve: Curve, terms: Terms) {
  claim every nm: Int {
    cells.has(nm) == ((old cells).has(nm) and agrees(curve, terms, nm, nm + 1))
  }

  points = curve.points
  for at, point in points {
    // A point at a whole nanometer lies in the cells on both sides of it.
    is_good = terms.accepts(point)
    if not is_good {
      cells.remove(round_up(point.nm.units) - 1, round_down(point.nm.units) + 1)
    }

    if at == 0 { continue }
    previous = points[at - 1]
    if not (is_good and terms.accepts(previous)) and terms.are_close(previous, point) {
      cells.remove(round_down(previous.nm.units), round_up(point.nm.units))
    }
  }
}

// A curve agrees with a band exactly if it agrees with each of its cells.
proof fn agrees_by_cells(curve: Curve, terms: Terms, from: Int, to: Int) {
  require from < to
  claim agrees(curve, terms, from, to) == every nm in from..to { agrees(curve, terms, nm, nm + 1) }

  points = curve.points
  prove every at in 0..points.size {
    if spoils(points, at, terms, from, to) {
      any nm in from..to { not agrees(curve, terms, nm, nm + 1) }
    }
  } by {
    nm = max(from, min(to - 1, (points[at].nm.units - 1) / 1000))
    prove if spoils(points, at, terms, from, to) { spoils(points, at, terms, nm, nm + 1) }
  }
}

proof fn agreement_is_by_cells(curve: Curve, terms: Terms) {
  claim every band: Band {
    agrees(curve, terms, band.from_nm, band.to_nm)
      == every nm in band.from_nm..band.to_nm { agrees(curve, terms, nm, nm + 1) }
  } by {
    agrees_by_cells(curve, terms, band.from_nm, band.to_nm)
  }
}

proof fn bands_are_their_cells(curves: [Frozen<Curve>], terms: Terms) {
  claim every from: Int {
    every to: Int {
      if from < to {
        is_supported(curves, terms, from, to)
          == every nm in from..to { is_supported(curves, terms, nm, nm + 1) }
      }
    }
  } by {
    if from < to {
      prove every curve in curves {
        agrees(curve.value, terms, from, to)
          == every nm in from..to { agrees(curve.value, terms, nm, nm + 1) }
      } by {
        agrees_by_cells(curve.value, terms, from, to)
      }

      prove every units in (from * 1000)..(to * 1000) {
        if is_supported(curves, terms, units.floor_div(1000), units.floor_div(1000) + 1) {
          is_measured(curves, terms, units)
        }
      }
    }
  }
}
