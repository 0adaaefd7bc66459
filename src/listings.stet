// What buyers see of a published claim, and how their needs are matched against it.
import ./outline { Step }
import ./spectrum { Band, Quantity, Reading, Wavelength }
import ./support { Limit }

// This has nothing about runs, margins or people.
pub data Listing { coating: Text, quantity: Quantity, limit: Limit, band: Band, curve: List<Step> }

// Whatever is left out matches anything.
pub data Need {
  quantity: Quantity? = none,
  from_nm: Wavelength? = none,
  to_nm: Wavelength? = none,
  limit: Limit? = none,
}

// A need is for every wavelength between its two, or for just one if that's all it gives.
spec fn Need.asks_for(self, nm: Wavelength) -> Bool {
  nm == @from_nm
    or nm == @to_nm
    or (@from_nm is some(from) and @to_nm is some(to) and from <= nm <= to)
}

// The listing promises everything that's asked for, and allows nothing that the buyer can't accept.
pub spec fn Listing.satisfies(self, need: Need) -> Bool {
  (if need.quantity is some(quantity) { quantity == @quantity })
    and (every nm: Wavelength {
      if need.asks_for(nm) { @band.from_nm * 1000 <= nm.units <= @band.to_nm * 1000 }
    })
    and if need.limit is some(needed) {
      every reading: Reading {
        if @limit.allows(reading) { needed.allows(reading) }
      }
    }
}

pub fn Listing.meets(self, need: Need) -> Bool {
  claim result == @satisfies(need)

  (need.quantity is none or need.quantity == @quantity)
    and (need.from_nm.map(nm => @band.has(nm)) else true)
    and (need.to_nm.map(nm => @band.has(nm)) else true)
    and (need.limit.map(needed => is_as_strict(@limit, needed)) else true)
}

fn is_as_strict(promised: Limit, needed: Limit) -> Bool {
  claim result == every reading: Reading {
    if promised.allows(reading) { needed.allows(reading) }
  }

  // Limits that face opposite ways are told apart by an end of the scale.
  prove promised.allows(-10) == (promised is :at_most(_)) and promised.allows(promised.level())
  prove promised.allows(110) == (promised is :at_least(_))
  match (promised, needed) {
    (:at_most(level), :at_most(highest)) => level <= highest
    (:at_least(level), :at_least(lowest)) => level >= lowest
    else => false
  }
}

test "a lower limit meets only a need for as much or less" {
  band = Band { from_nm: 600, to_nm: 700 }
  mirror = Listing { coating: "m", quantity: :reflectance, limit: :at_least(99), band, curve: [] }
  expect mirror.meets(Need { limit: Limit.at_least(each(98, 99)) })
  expect not mirror.meets(Need { limit: Limit.at_least(99.000001) })
  expect not mirror.meets(Need { limit: Limit.at_most(99) })
}

test "a need with one wavelength is met by any band that has it" {
  band = Band { from_nm: 600, to_nm: 700 }
  mirror = Listing { coating: "m", quantity: :reflectance, limit: :at_least(99), band, curve: [] }
  inside: Wavelength = each(600, 632.8, 700)
  expect mirror.meets(Need { from_nm: inside }) and mirror.meets(Need { to_nm: inside })
  outside: Wavelength = each(599.999, 700.001)
  expect not mirror.meets(Need { from_nm: outside }) and not mirror.meets(Need { to_nm: outside })
}
