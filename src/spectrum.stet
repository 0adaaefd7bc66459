// What an instrument measures. All numbers are exact decimals, so a tie with a limit is a tie.
import json { Json }

pub type Quantity = reflectance | transmittance

pub const longest_nm = 100_000

pub type Nanometers = Decimal(3)
pub type Wavelength = Nanometers where 0 < it <= 100_000

pub type Percent = Decimal(6)

// Noise takes real readings a little past 0% and 100%, and nobody should have to edit those.
pub type Reading = Percent where -10 <= it <= 110

pub type Level = Percent where 0 <= it <= 100

pub type Edge = Int where 0 <= it <= longest_nm

// A range of wavelengths, including both ends. Those are whole nanometers, as in a catalog.
pub data Band is Json { from_nm: Edge, to_nm: Edge } where from_nm < to_nm

pub fn Band.width(self) -> Int { @to_nm - @from_nm }

pub fn Band.has(self, nm: Wavelength) -> Bool { @from_nm * 1000 <= nm.units <= @to_nm * 1000 }

pub fn Band.contains(self, other: Band) -> Bool {
  @from_nm <= other.from_nm and other.to_nm <= @to_nm
}

// Whether any of the band lies strictly between these wavelengths.
pub fn Band.overlaps(self, shorter: Wavelength, longer: Wavelength) -> Bool {
  shorter.units < @to_nm * 1000 and @from_nm * 1000 < longer.units
}

// A band's ends can be kept to multiples of this many nanometers. Every band is round at 1.
pub type Rounding = Int where 1 <= it <= 1_000

pub spec fn Band.is_round(self, round_to_nm: Rounding) -> Bool {
  @from_nm % round_to_nm == 0 and @to_nm % round_to_nm == 0
}

// Moves each end inward to the nearest multiple. Returns none if there's no room for two.
pub fn Band.rounded(self, round_to_nm: Rounding) -> Band? {
  claim if result is some(band) { band.is_round(round_to_nm) and @contains(band) }
  claim every other: Band {
    if other.is_round(round_to_nm) and @contains(other) {
      result is some(band) and band.contains(other)
    }
  }

  from_nm = @from_nm.round_up(round_to_nm)
  to_nm = @to_nm - @to_nm % round_to_nm
  if from_nm < to_nm { Band { from_nm, to_nm } } else { none }
}

pub data Point is Json { nm: Wavelength, percent: Reading }

// One run's points, from the shortest wavelength to the longest.
pub data Curve { points: List<Point> }
  where points.size >= 1 and every i in 1..points.size { points[i - 1].nm < points[i].nm }

// A curve is saved as its points, and read back through `from_sorted`.
pub data SavedCurve { points: List<Point> }

pub Curve is StandIn {
  fn stand_in(self) -> SavedCurve { SavedCurve { points: @points } }
  fn from_stand_in(take saved: SavedCurve) -> Curve? { Curve.from_sorted(take saved.points) }
}

// So no run that was accepted can keep the service from starting, or come back changed.
pub proof fn a_saved_curve_reads_back(curve: Curve) {
  claim Curve.from_stand_in(curve.stand_in()) == curve
}

pub spec fn is_in_order(points: [Point]) -> Bool {
  every j in 0..points.size {
    every i in 0..j { points[i].nm <= points[j].nm }
  }
}

pub proof fn a_curve_is_in_order(curve: Curve) { claim is_in_order(curve.points) }

// Instruments scan in either direction, so the points may come in any order. Returns none if there
// are no points, or two have the same wavelength.
pub fn Curve.from_scan(scan: [Point]) -> Curve? {
  claim if result is some(curve) { is_permutation(curve.points, scan) }

  Curve.from_sorted(scan.sorted_by(point => point.nm.units))
}

// Curves take most of the memory, and a list that was read can have room for twice its points. So
// that room is given back, and a curve is the same size whether it was just loaded or read at
// startup.
fn Curve.from_sorted(take points: List<Point>) -> Curve? {
  claim if result is some(curve) { curve.points == old points }

  if points.is_empty() { return none }
  for i in 1..points.size {
    if points[i - 1].nm >= points[i].nm { return none }
  }

  points.shrink_to_fit()
  Curve { points }
}

pub fn Curve.shortest(self) -> Wavelength { @points[0].nm }
pub fn Curve.longest(self) -> Wavelength { @points[@points.size - 1].nm }

test "a scan is put in order, and needs distinct wavelengths" {
  (blue, red) = (Point { nm: 450, percent: 0.2 }, Point { nm: 632.8, percent: -0.01 })
  expect Curve.from_scan([red, blue]) == Curve { points: [blue, red] }
  expect Curve.from_scan([red, blue, Point { ..red, percent: 1 }]) is none
  expect Curve.from_scan([]) is none
}
