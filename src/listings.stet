// What buyers see of a published claim, and how their needs are matched against it.
import ./outline { Step }
import ./spectrum { Band, Level, Quantity, Reading, Wavelength }
import ./support { Limit }

// This has nothing about runs, margins or people.
pub data Listing {
  coating: Text,
  quantity: Quantity,
  limit: Limit,
  band: Band,
  curve: List<Step>,
  average: Level? = none,
}

// Whatever is left out matches anything.
pub data Need {
  quantity: Quantity? = none,
  from_nm: Wavelength? = none,
  to_nm: Wavelength? = none,
  limit: Limit? = none,
  average: Limit? = none,
}

// A need is for every wavelength between its two, or for just one if that's all it gives.
spec fn Need.asks_for(self, nm: Wavelength) -> Bool {
  nm == @from_nm
    or nm == @to_nm
    or (@from_nm is some(from) and @to_nm is some(to) and from <= nm <= to)
}

// Part of a band can average worse than the whole, so an average only speaks for all of it.
spec fn Need.is_for_whole(self, band: Band) -> Bool {
  (@from_nm is none and @to_nm is none)
    or (@from_nm?.units == band.from_nm * 1000 and @to_nm?.units == band.to_nm * 1000)
}

spec fn allows_no_more(promised: Limit, needed: Limit) -> Bool {
  every reading: Reading {
    if promised.allows(reading) { needed.allows(reading) }
  }
}

// The listing promises everything that's asked for, and allows nothing that the buyer can't accept.
pub spec fn Listing.satisfies(self, need: Need) -> Bool {
  (if need.quantity is some(quantity) { quantity == @quantity })
    and (every nm: Wavelength {
      if need.asks_for(nm) { @band.from_nm * 1000 <= nm.units <= @band.to_nm * 1000 }
    })
    and (if need.limit is some(needed) { allows_no_more(@limit, needed) })
    and if need.average is some(needed) {
      allows_no_more(@limit, needed)
        or (need.is_for_whole(@band) and @average is some(average) and match @limit {
          :at_most(_) => allows_no_more(:at_most(average), needed)
          :at_least(_) => allows_no_more(:at_least(average), needed)
        })
    }
}

// The buyer's side of it: if they name wavelengths and leave out any of the band, what's found
// keeps their average at every point.
pub proof fn a_part_gets_no_average(
  listing: Listing,
  need: Need,
  needed: Limit,
  left_out: Wavelength,
) {
  require listing.meets(need) and need.average == needed
  require need.from_nm is not none or need.to_nm is not none
  require listing.band.has(left_out) and not need.asks_for(left_out)
  claim allows_no_more(listing.limit, needed)
}

pub fn Listing.meets(self, need: Need) -> Bool {
  claim result == @satisfies(need)

  (need.quantity is none or need.quantity == @quantity)
    and (need.from_nm.map(nm => @band.has(nm)) else true)
    and (need.to_nm.map(nm => @band.has(nm)) else true)
    and (need.limit.map(needed => is_as_strict(@limit, needed)) else true)
    and (need.average.map(needed => is_as_strict(@limit, needed) or @averages_within(needed, need))
      else true)
}

fn Listing.averages_within(self, needed: Limit, need: Need) -> Bool {
  average = @average else return false
  is_whole_band = match (need.from_nm, need.to_nm) {
    (none, none) => true
    (some(from), some(to)) => (from.units, to.units) == (@band.from_nm * 1000, @band.to_nm * 1000)
    else => false
  }

  is_whole_band and is_as_strict(@limit.with_level(average), needed)
}

fn is_as_strict(promised: Limit, needed: Limit) -> Bool {
  claim result == allows_no_more(promised, needed)

  // Limits that face opposite ways are told apart by an end of the scale.
  prove promised.allows(-10) == (promised is :at_most(_)) and promised.allows(promised.level())
  prove promised.allows(110) == (promised is :at_least(_))
  match (promised, needed) {
    (:at_most(level), :at_most(highest)) => level <= highest
    (:at_least(level), :at_least(lowest)) => level >= lowest
    else => false
  }
}

test "a lower limit meets only a need for as much or less" {
  band = Band { from_nm: 600, to_nm: 700 }
  mirror = Listing { coating: "m", quantity: :reflectance, limit: :at_least(99), band, curve: [] }
  expect mirror.meets(Need { limit: Limit.at_least(each(98, 99)) })
  expect not mirror.meets(Need { limit: Limit.at_least(99.000001) })
  expect not mirror.meets(Need { limit: Limit.at_most(99) })
}

test "a need with one wavelength is met by any band that has it" {
  band = Band { from_nm: 600, to_nm: 700 }
  mirror = Listing { coating: "m", quantity: :reflectance, limit: :at_least(99), band, curve: [] }
  inside: Wavelength = each(600, 632.8, 700)
  expect mirror.meets(Need { from_nm: inside }) and mirror.meets(Need { to_nm: inside })
  outside: Wavelength = each(599.999, 700.001)
  expect not mirror.meets(Need { from_nm: outside }) and not mirror.meets(Need { to_nm: outside })
}

test "an average meets a need for its whole band, and for nothing less" {
  band = Band { from_nm: 600, to_nm: 700 }
  mirror = Listing {
    coating: "m",
    quantity: :reflectance,
    limit: :at_least(98),
    band,
    curve: [],
    average: 99,
  }

  need = Need { average: Limit.at_least(99) }
  expect mirror.meets(need) and mirror.meets(Need { ..need, from_nm: 600, to_nm: 700 })
  expect not mirror.meets(Need { average: each(Limit.at_least(99.000001), Limit.at_most(100)) })
  for part in [
    Need { ..need, from_nm: 600 },
    Need { ..need, to_nm: 700 },
    Need { ..need, from_nm: 600.001, to_nm: 700 },
    Need { ..need, from_nm: 600, to_nm: 699.999 },
  ] {
    expect not mirror.meets(part) and mirror.meets(Need { ..part, average: Limit.at_least(98) })
  }
}
