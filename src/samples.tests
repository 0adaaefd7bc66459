// Short ways to write the values that tests need.
import ./spectrum { Band, Curve, Edge, Nanometers, Percent, Point, Reading, Wavelength }
import ./support { Terms }

// At most 0.5%, with a margin of 0.1 and points up to 10 nm apart.
pub const usual_terms = Terms { limit: :at_most(0.5), margin: 0.1, max_spacing_nm: 10 }

// At most 1%, with the same margin and points up to 100 nm apart. Most averages are tried with
// these.
pub const coarse_terms = Terms { limit: :at_most(1), margin: 0.1, max_spacing_nm: 100 }

pub const visible_band = Band { from_nm: 400, to_nm: 700 }

pub const good_run = "400:0.1 410:0.1 420:0.1 430:0.1 440:0.1 450:0.1"
pub const bad_run = "400:0.1 410:0.7 420:0.1 430:0.1 440:0.1 450:0.1"  // It leaves 420 to 450 nm.
pub const valley_run = "400:0.8 500:0.2 600:0.2 700:0.4"               // Its average is a third.

pub fn band(from_nm: Edge, to_nm: Edge) -> Band { Band { from_nm, to_nm } }

// Writes the points of a run that has the same reading throughout.
pub fn flat(from_nm: Int, to_nm: Int, percent: Str = "0.2", every_nm: Int = 1) -> Text {
  count = (to_nm - from_nm) / every_nm + 1
  List.filled_by(count, i => "{from_nm + i * every_nm}:{percent}").join(" ")
}

// Reads points that are written as in "400:0.2 410:0.3".
pub fn curve(points: Str) -> Frozen<Curve> {
  scan = points.words().map(word => {
    (nm, percent) = word.cut(':')
    Point {
      nm: Nanometers.read(nm) else panic("that isn't a wavelength"),
      percent: Percent.read(percent else "") else panic("that isn't a reading"),
    }
  })

  Frozen.of(Curve.from_scan(scan) else panic("that isn't a curve"))
}
