// Fits a run of neighboring bands against a boundary that has moved. The nearest band stretches or
// shrinks, and once it's down to its minimum width it pushes the next. The run's far end is an end
// of the range, so it stays where it is.
//
// A boundary is given as the first value above it. The sums are done in i128s, since the range may
// reach either end of Int.

import ./band { Band, chain_is_ordered, covers, is_chain }
import ./bands { Refusal }
import ./reasons { stops_above, stops_below }

// Returns the run, made to begin at the boundary.
pub fn fit_above(run: [Band], boundary: i128) -> List<Band> fails Refusal {
  proved require is_chain(run) and boundary >= Int.min_value()
  claim succeeds == fits_above(run, boundary)
  claim if fails refusal { stops_above(refusal, run, boundary) }
  claim if succeeds { is_pushed_up(run, result) and locks_stay(run, result) }
  claim if succeeds and run.size > 0 { covers(result, boundary, run[run.size - 1].high) }

  proof chain_is_ordered(run)
  var fitted = copy run, low = boundary
  for i, band in run {
    // The bands below i are done. Each was pushed no further than it had to be.
    invariant is_pushed_up(run[..i], fitted[..i]) and locks_stay(run[..i], fitted[..i])
    invariant low
      == if i == 0 { boundary } else { max(run[i - 1].high + 1, boundary + room_for(run[..i])) }
    invariant if i > 0 {
      covers(fitted[..i], boundary, low - 1) and low - 1 <= run[run.size - 1].high
    }

    invariant every j in 0..i {
      if run[j].is_low_locked { boundary + room_for(run[..j]) <= run[j].low }
    }

    if band.is_low_locked and low != band.low { fail :locked(band.name) }
    if low > i128(run[run.size - 1].high) - band.min_width + 1 { fail :no_room }
    high = max(band.high, Int(low + band.min_width - 1))
    fitted[i] = Band { ..band, low: Int(low), high }
    low = i128(high) + 1
  }

  fitted
}

// Returns the run, made to end just below the boundary.
pub fn fit_below(run: [Band], boundary: Int) -> List<Band> fails Refusal {
  proved require is_chain(run)
  claim succeeds == fits_below(run, boundary)
  claim if fails refusal { stops_below(refusal, run, boundary) }
  claim if succeeds { is_pushed_down(run, result) and locks_stay(run, result) }
  claim if succeeds and run.size > 0 { covers(result, run[0].low, boundary - 1) }

  proof chain_is_ordered(run)
  var fitted = copy run, high = i128(boundary) - 1
  for i, band in reverse run {
    // The bands from i up are done. Each was pushed no further than it had to be.
    invariant is_pushed_down(run[i..], fitted[i..]) and locks_stay(run[i..], fitted[i..])
    invariant high + 1
      == if i == run.size { boundary } else { min(run[i].low, boundary - room_for(run[i..])) }
    invariant if i < run.size {
      covers(fitted[i..], high + 1, boundary - 1) and high + 1 >= run[0].low
    }

    invariant every j in i..run.size {
      if run[j].is_low_locked { boundary - room_for(run[j..]) >= run[j].low }
    }

    is_pushed = high < i128(band.low) + band.min_width - 1
    if is_pushed and band.is_low_locked { fail :locked(band.name) }
    if high < i128(run[0].low) + band.min_width - 1 { fail :no_room }
    low = if is_pushed { Int(high - band.min_width + 1) } else { band.low }
    fitted[i] = Band { ..band, low, high: Int(high) }
    high = i128(low) - 1
  }

  fitted
}

// The fewest values that these bands can hold between them.
pub spec fn room_for(run: [Band]) -> Int { run.sum(band => band.min_width) }

// The boundary itself is free to move, and there's room between it and each lock above it, and
// between it and the top.
pub spec fn fits_above(run: [Band], boundary: Int) -> Bool {
  if run.size == 0 { return true }
  (not run[0].is_low_locked or boundary == run[0].low)
    and boundary + room_for(run) <= run[run.size - 1].high + 1
    and every i, band in run {
      if band.is_low_locked { boundary + room_for(run[..i]) <= band.low }
    }
}

// There's room between the boundary and each lock below it, and between it and the bottom.
pub spec fn fits_below(run: [Band], boundary: Int) -> Bool {
  if run.size == 0 { return true }
  boundary - room_for(run) >= run[0].low and every i, band in run {
    if band.is_low_locked { boundary - room_for(run[i..]) >= band.low }
  }
}

// Each band keeps its high, unless that would leave it too narrow. Then it has its minimum width.
pub spec fn is_pushed_up(before: [Band], after: [Band]) -> Bool {
  after.size == before.size and every i, was in before {
    after[i].is_same_band(was) and after[i].high == max(was.high, after[i].low + was.min_width - 1)
  }
}

// Each band keeps its low, unless that would leave it too narrow. Then it has its minimum width.
pub spec fn is_pushed_down(before: [Band], after: [Band]) -> Bool {
  after.size == before.size and every i, was in before {
    after[i].is_same_band(was) and after[i].low == min(was.low, after[i].high - was.min_width + 1)
  }
}

pub spec fn locks_stay(before: [Band], after: [Band]) -> Bool {
  after.size == before.size and every i, was in before {
    if was.is_low_locked { after[i].low == was.low }
  }
}
