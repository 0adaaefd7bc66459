// Finds the widest bands that a series' curves support.
import ./cells { Cells }
import ./spectrum { Band, Curve, longest_nm, Wavelength }
import ./support {
  a_passing_run_keeps_a_band, agrees, are_added_passing, is_supported, objection, spans, spoils,
  Terms,
}

// The accepted curves of one series.
pub type Evidence { pub readonly curves: List<Frozen<Curve>>, measured: Cells }
  claim every nm: Int {
    @measured.has(nm) == any curve in @curves { spans(curve.value, nm) }
  }

pub fn Evidence.of(take curves: List<Frozen<Curve>>) -> Evidence {
  claim result.curves == old curves

  var measured = Cells()
  for curve in curves {
    measured.add(round_up(curve.shortest()), round_down(curve.longest()))
  }

  Evidence { curves, measured }
}

fn round_down(nm: Wavelength) -> Int { nm.units / 1000 }
fn round_up(nm: Wavelength) -> Int { (nm.units + 999) / 1000 }

pub fn Evidence.is_measured(self, band: Band) -> Bool {
  claim result == every nm in band.from_nm..band.to_nm {
    any curve in @curves { spans(curve.value, nm) }
  }

  every nm in band.from_nm..band.to_nm { @measured.has(nm) }
}

pub fn Evidence.supports(self, terms: Terms, band: Band) -> Bool {
  claim result == is_supported(@curves, terms, band.from_nm, band.to_nm)

  @is_measured(band) and @curves.all(curve => objection(curve.value, terms, band) is none)
}

// Returns every supported band that can't be widened, with the widest first.
pub fn Evidence.widest_bands(self, terms: Terms) -> List<Band> {
  claim every band in result { is_supported(@curves, terms, band.from_nm, band.to_nm) }
  claim every other: Band {
    if is_supported(@curves, terms, other.from_nm, other.to_nm) {
      any band in result { band.from_nm <= other.from_nm and other.to_nm <= band.to_nm }
    }
  }

  claim every band in result {
    not is_supported(@curves, terms, band.from_nm - 1, band.to_nm)
      and not is_supported(@curves, terms, band.from_nm, band.to_nm + 1)
  }

  claim every band in result {
    band.to_nm - band.from_nm <= result[0].to_nm - result[0].from_nm
  }

  var cells = copy @measured
  remove_spoiled(edit cells, @curves, terms)
  proof bands_are_their_cells(@curves, terms)
  cells.bands().sorted_by(band => -band.width())
}

// So runs whose points all pass narrow no offered band.
pub proof fn a_passing_run_narrows_no_offer(before: Evidence, after: Evidence, terms: Terms) {
  require are_added_passing(before.curves, after.curves, terms)
  claim every band in before.widest_bands(terms) {
    any wider in after.widest_bands(terms) { wider.contains(band) }
  } by {
    a_passing_run_keeps_a_band(before.curves, after.curves, terms, band)
  }
}

// Returns the widest supported part of `band`, which is all of it if it's still supported. Of the
// curves, it reads only `added`, so the others have to be known to agree with the band.
pub fn Evidence.widest_within(self, terms: Terms, band: Band, added: [Frozen<Curve>]) -> Band? {
  spec is_rest_known = (every curve in added { @curves.has(curve) }) and every curve in @curves {
    added.has(curve) or agrees(curve.value, terms, band.from_nm, band.to_nm)
  }

  claim if result is some(part) { band.from_nm <= part.from_nm and part.to_nm <= band.to_nm }
  claim if is_rest_known and result is some(part) {
    is_supported(@curves, terms, part.from_nm, part.to_nm)
  }

  claim if is_rest_known {
    every other: Band {
      if band.contains(other) and is_supported(@curves, terms, other.from_nm, other.to_nm) {
        result is some(part) and other.to_nm - other.from_nm <= part.to_nm - part.from_nm
      }
    }
  }

  claim if is_rest_known {
    (result == band) == is_supported(@curves, terms, band.from_nm, band.to_nm)
  }

  var cells = copy @measured
  cells.remove(0, band.from_nm)
  cells.remove(band.to_nm, longest_nm)
  remove_spoiled(edit cells, added, terms)
  proof bands_are_their_cells(@curves, terms)
  cells.bands().min_by(part => -part.width())
}

fn remove_spoiled(edit cells: Cells, curves: [Frozen<Curve>], terms: Terms) {
  claim every nm: Int {
    cells.has(nm)
      == ((old cells).has(nm) and every curve in curves { agrees(curve.value, terms, nm, nm + 1) })
  }

  for done, curve in curves {
    invariant every nm: Int {
      cells.has(nm)
        == ((old cells).has(nm)
          and every i in 0..done { agrees(curves[i].value, terms, nm, nm + 1) })
    }

    remove_spoiled_by(edit cells, curve.value, terms)
  }
}

fn remove_spoiled_by(edit cells: Cells, curve: Curve, terms: Terms) {
  claim every nm: Int {
    cells.has(nm) == ((old cells).has(nm) and agrees(curve, terms, nm, nm + 1))
  }

  points = curve.points
  for at, point in points {
    // A point at a whole nanometer lies in the cells on both sides of it.
    is_good = terms.accepts(point)
    if not is_good {
      cells.remove(round_up(point.nm) - 1, round_down(point.nm) + 1)
    }

    if at == 0 { continue }
    previous = points[at - 1]
    if not is_good or not terms.accepts(previous) or terms.is_gap(previous, point) {
      cells.remove(round_down(previous.nm), round_up(point.nm))
    }
  }
}

// A curve agrees with a band exactly if it agrees with each of its cells.
proof fn agrees_by_cells(curve: Curve, terms: Terms, from: Int, to: Int) {
  require from < to
  claim agrees(curve, terms, from, to) == every nm in from..to { agrees(curve, terms, nm, nm + 1) }

  points = curve.points
  prove every at in 0..points.size {
    if spoils(points, at, terms, from, to) {
      any nm in from..to { not agrees(curve, terms, nm, nm + 1) }
    }
  } by {
    nm = max(from, min(to - 1, (points[at].nm.units - 1) / 1000))
    prove if spoils(points, at, terms, from, to) { spoils(points, at, terms, nm, nm + 1) }
  }
}

proof fn bands_are_their_cells(curves: [Frozen<Curve>], terms: Terms) {
  claim every from: Int {
    every to: Int {
      if from < to {
        is_supported(curves, terms, from, to)
          == every nm in from..to { is_supported(curves, terms, nm, nm + 1) }
      }
    }
  } by {
    if from < to {
      prove every curve in curves {
        agrees(curve.value, terms, from, to)
          == every nm in from..to { agrees(curve.value, terms, nm, nm + 1) }
      } by {
        agrees_by_cells(curve.value, terms, from, to)
      }
    }
  }
}
