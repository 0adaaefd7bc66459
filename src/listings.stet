// What buyers see of a published claim, and how their needs are matched against it.
import ./outline { Step }
import ./spectrum { Band, Quantity, Reading, Wavelength }
import ./support { Limit }

// This has nothing about runs, margins or people.
pub data Listing { coating: Text, quantity: Quantity, limit: Limit, band: Band, curve: List<Step> }

// Whatever is left out matches anything.
pub data Need {
  quantity: Quantity? = none,
  from_nm: Wavelength? = none,
  to_nm: Wavelength? = none,
  limit: Limit? = none,
}

pub fn Listing.meets(self, need: Need) -> Bool {
  // A buyer is never offered a claim that allows what they can't accept.
  claim if result and need.quantity is some(quantity) { quantity == @quantity }
  claim if result and need.from_nm is some(from) and need.to_nm is some(to) {
    every nm: Wavelength {
      if from <= nm <= to { @band.has(nm) }
    }
  }

  claim if result and need.limit is some(needed) {
    every reading: Reading {
      if @limit.headroom(reading) >= 0 { needed.headroom(reading) >= 0 }
    }
  }

  (need.quantity is none or need.quantity == @quantity)
    and (need.from_nm.map(nm => @band.has(nm)) else true)
    and (need.to_nm.map(nm => @band.has(nm)) else true)
    and (need.limit.map(needed => is_as_strict(@limit, needed)) else true)
}

fn is_as_strict(promised: Limit, needed: Limit) -> Bool {
  match (promised, needed) {
    (:at_most(level), :at_most(highest)) => level <= highest
    (:at_least(level), :at_least(lowest)) => level >= lowest
    else => false
  }
}

test "a lower limit meets only a need for as much or less" {
  band = Band { from_nm: 600, to_nm: 700 }
  mirror = Listing { coating: "m", quantity: :reflectance, limit: :at_least(99), band, curve: [] }
  expect mirror.meets(Need { limit: Limit.at_least(each(98, 99)) })
  expect not mirror.meets(Need { limit: Limit.at_least(99.000001) })
  expect not mirror.meets(Need { limit: Limit.at_most(99) })
}
