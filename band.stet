// One band, and what it means for a list of them to cover a range.

import json { Json }

pub type Width = Int where it >= 1

// A band holds the values from low to high, including both.
pub data Band is Json {
  name: Text,
  low: Int,
  high: Int,
  min_width: Width = 1,
  is_low_locked: Bool = false,  // Whether the boundary below this band is locked.
}

// A band may hold more values than an Int can count.
pub fn Band.width(self) -> i128 { i128(@high) - @low + 1 }

// The claims are written in terms of the definitions below, which are never compiled.

pub spec fn Band.holds(self, value: Int) -> Bool { @low <= value <= @high }

// Only their limits differ.
pub spec fn Band.is_same_band(self, other: Band) -> Bool {
  self == Band { ..other, low: @low, high: @high }
}

// Each band has its minimum width, and begins just after the one before it.
pub spec fn is_chain(bands: [Band]) -> Bool {
  (every band in bands { band.high - band.low + 1 >= band.min_width })
    and every i in 1..bands.size { bands[i].low == bands[i - 1].high + 1 }
}

pub spec fn covers(bands: [Band], low: Int, high: Int) -> Bool {
  bands.size > 0 and is_chain(bands) and bands[0].low == low and bands[bands.size - 1].high == high
}

pub spec fn has_unique_names(bands: [Band]) -> Bool {
  every i in 0..bands.size {
    every j in 0..i { bands[j].name != bands[i].name }
  }
}

// Each locked boundary is where it was and is still locked, and no band has crossed it.
pub spec fn keeps_locks(before: [Band], after: [Band]) -> Bool {
  every locked in before {
    if locked.is_low_locked {
      is_locked_at(after, locked.low) and none_cross(before, after, locked.low)
    }
  }
}

pub spec fn is_locked_at(bands: [Band], boundary: Int) -> Bool {
  any band in bands { band.is_low_locked and band.low == boundary }
}

pub spec fn none_cross(before: [Band], after: [Band], boundary: Int) -> Bool {
  every was in before {
    every now in after {
      if was.name == now.name { (was.low < boundary) == (now.low < boundary) }
    }
  }
}

pub spec fn is_without_locks(free: [Band], bands: [Band]) -> Bool {
  free.size == bands.size
    and every i, band in bands { free[i] == Band { ..band, is_low_locked: false } }
}

// A band that's inserted where a locked one begins takes over its lock.
pub spec fn with_lock_passed(band: Band, upper: [Band]) -> (Band, [Band]) {
  if upper.size == 0 or not is_locked_at(upper[..1], band.low) { return (band, upper) }
  (Band { ..band, is_low_locked: true }, [Band { ..upper[0], is_low_locked: false }] + upper[1..])
}

pub proof fn chain_is_ordered(bands: [Band]) {
  require is_chain(bands)
  claim every i in 0..bands.size {
    every j in 0..i { bands[j].high < bands[i].low }
  }

  if bands.size > 1 { chain_is_ordered(bands[..bands.size - 1]) }
}
