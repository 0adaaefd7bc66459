// A set of cells of the spectrum. Cell n is the stretch from n to n + 1 nanometers.
import ./spectrum { Band, longest_nm }

pub type Cells { flags: List<Bool> } where flags.size <= longest_nm

pub fn Cells.of(band: Band) -> Cells {
  claim every nm: Int { result.has(nm) == (band.from_nm <= nm < band.to_nm) }

  var flags = List.filled(band.to_nm, false)
  flags[band.from_nm..].fill(true)
  Cells { flags }
}

pub fn Cells.has(self, nm: Int) -> Bool { 0 <= nm < @flags.size and @flags[nm] }

pub fn Cells.remove(edit self, from: Size, to: Size) {
  claim every nm: Int { @has(nm) == ((old self).has(nm) and not (from <= nm < to)) }

  end = min(to, @flags.size)
  if from < end { @flags[from..end].fill(false) }
}

// Returns each unbroken stretch of cells as a band, from the shortest wavelengths to the longest.
pub fn Cells.bands(self) -> List<Band> {
  claim every band in result { @is_whole_stretch(band) }
  claim every nm: Int {
    if @has(nm) {
      any band in result { band.from_nm <= nm < band.to_nm }
    }
  }

  var bands = List<Band>(), at = 0
  while at < @flags.size {
    // `at` is never inside a stretch, and `bands` has all of those before it.
    invariant 0 <= at and not (@has(at - 1) and @has(at))
    invariant every band in bands { @is_whole_stretch(band) }
    invariant every nm in 0..at {
      if @has(nm) {
        any band in bands { band.from_nm <= nm < band.to_nm }
      }
    }

    start = at
    while @has(at) { at += 1 }

    if at > start { bands.push(Band { from_nm: start, to_nm: at }) } else { at += 1 }
  }

  bands
}

pub spec fn Cells.is_whole_stretch(self, band: Band) -> Bool {
  (every nm in band.from_nm..band.to_nm { @has(nm) })
    and not @has(band.from_nm - 1)
    and not @has(band.to_nm)
}
