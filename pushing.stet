// Fits a run of neighboring bands against a boundary that has moved. The nearest band stretches or
// shrinks, and once it's down to its minimum width it pushes the next. The run's far end is an end
// of the range, so it stays where it is.
//
// Fitting ignores locks. An edit checks those last, once both of its sides are known to fit, so
// that it blames a lock only if nothing else is in the way.
//
// A boundary is given as the first value above it. A sum that could pass an end of the range is
// done in i128s, since the range may reach either end of Int.

import ./band { Band, chain_is_ordered, covers, is_chain }
import ./bands { Refusal }

// Returns the run, made to begin at the boundary.
pub fn fit_above(run: [Band], boundary: i128) -> List<Band> fails Refusal {
  proved require is_chain(run) and boundary >= Int.min_value()
  claim succeeds == has_room_above(run, boundary)
  claim if fails refusal { refusal is :no_room }
  claim if succeeds {
    is_pushed_up(run, result) and is_packed_above(run, result, boundary)
  }

  claim if succeeds and run.size > 0 { covers(result, boundary, run[run.size - 1].high) }

  var fitted = copy run, low = boundary
  for i, band in run {
    // The bands below i are done. Each was pushed no further than it had to be.
    invariant is_pushed_up(run[..i], fitted[..i])
    invariant is_packed_above(run[..i], fitted[..i], boundary)  // This says where each begins.

    // The next band begins where it did, unless those below it need more room.
    invariant low
      == if i == 0 { boundary } else { max(run[i - 1].high + 1, boundary + room_for(run[..i])) }
    invariant if i > 0 {
      covers(fitted[..i], boundary, low - 1) and low - 1 <= run[run.size - 1].high
    }

    if low > i128(run[run.size - 1].high) - band.min_width + 1 { fail :no_room }
    high = max(band.high, Int(low) + (band.min_width - 1))
    fitted[i] = Band { ..band, low: Int(low), high }
    low = i128(high) + 1
  }

  fitted
}

// Returns the run, made to end just below the boundary. This mirrors fit_above, except that a
// boundary is a band's low in both, so here it's one more than `high`.
pub fn fit_below(run: [Band], boundary: i128) -> List<Band> fails Refusal {
  proved require is_chain(run) and Int.min_value() <= boundary <= Int.max_value() + 1
  claim succeeds == has_room_below(run, boundary)
  claim if fails refusal { refusal is :no_room }
  claim if succeeds {
    is_pushed_down(run, result) and is_packed_below(run, result, boundary)
  }

  claim if succeeds and run.size > 0 { covers(result, run[0].low, boundary - 1) }

  var fitted = copy run, high = boundary - 1
  for i, band in reverse run {
    // The bands from i up are done. Each was pushed no further than it had to be.
    invariant is_pushed_down(run[i..], fitted[i..])
    invariant is_packed_below(run[i..], fitted[i..], boundary)  // This says where each begins.

    // The next band ends where it did, unless those above it need more room.
    invariant high + 1
      == if i == run.size { boundary } else { min(run[i].low, boundary - room_for(run[i..])) }
    invariant if i < run.size {
      covers(fitted[i..], high + 1, boundary - 1) and high + 1 >= run[0].low
    }

    if high < i128(run[0].low) + band.min_width - 1 { fail :no_room }
    low = min(band.low, Int(high) - (band.min_width - 1))
    fitted[i] = Band { ..band, low, high: Int(high) }
    high = i128(low) - 1
  }

  fitted
}

// Refuses a fit that has shifted a locked boundary.
pub fn check_locks(run: [Band], fitted: [Band]) fails Refusal {
  proved require fitted.size == run.size
  claim succeeds == locks_stay(run, fitted)
  claim if fails refusal {
    refusal is :locked(name) and any i, band in run {
      band.name == name and band.is_low_locked and fitted[i].low != band.low
    }
  }

  for i, band in run {
    if band.is_low_locked and fitted[i].low != band.low { fail :locked(band.name) }
  }
}

// The fewest values that these bands can hold between them.
pub spec fn room_for(run: [Band]) -> Int { run.sum(band => band.min_width) }

pub spec fn has_room_above(run: [Band], boundary: Int) -> Bool {
  run.size == 0 or boundary + room_for(run) <= run[run.size - 1].high + 1
}

pub spec fn has_room_below(run: [Band], boundary: Int) -> Bool {
  run.size == 0 or boundary - room_for(run) >= run[0].low
}

// The boundary itself is free to move, and there's room between it and each lock above it, and
// between it and the top.
pub spec fn fits_above(run: [Band], boundary: Int) -> Bool {
  if run.size == 0 { return true }
  (not run[0].is_low_locked or boundary == run[0].low)
    and has_room_above(run, boundary)
    and every i, band in run {
      if band.is_low_locked { boundary + room_for(run[..i]) <= band.low }
    }
}

// There's room between the boundary and each lock below it, and between it and the bottom.
pub spec fn fits_below(run: [Band], boundary: Int) -> Bool {
  if run.size == 0 { return true }
  has_room_below(run, boundary) and every i, band in run {
    if band.is_low_locked { boundary - room_for(run[i..]) >= band.low }
  }
}

// Each band keeps its high, unless that would leave it too narrow. Then it has its minimum width.
pub spec fn is_pushed_up(before: [Band], after: [Band]) -> Bool {
  after.size == before.size and every i, was in before {
    after[i].is_same_band(was) and after[i].high == max(was.high, after[i].low + was.min_width - 1)
  }
}

// Each band keeps its low, unless that would leave it too narrow. Then it has its minimum width.
pub spec fn is_pushed_down(before: [Band], after: [Band]) -> Bool {
  after.size == before.size and every i, was in before {
    after[i].is_same_band(was) and after[i].low == min(was.low, after[i].high - was.min_width + 1)
  }
}

// The first band begins at the boundary. Each other one keeps its low, unless the bands between it
// and the boundary need more room than that leaves.
spec fn is_packed_above(before: [Band], after: [Band], boundary: Int) -> Bool {
  after.size == before.size and every i, was in before {
    after[i].low == if i == 0 { boundary } else { max(was.low, boundary + room_for(before[..i])) }
  }
}

// Each band keeps its low, unless the bands from it up need more room than that leaves.
spec fn is_packed_below(before: [Band], after: [Band], boundary: Int) -> Bool {
  after.size == before.size and every i, was in before {
    after[i].low == min(was.low, boundary - room_for(before[i..]))
  }
}

pub spec fn locks_stay(before: [Band], after: [Band]) -> Bool {
  after.size == before.size and every i, was in before {
    if was.is_low_locked { after[i].low == was.low }
  }
}
