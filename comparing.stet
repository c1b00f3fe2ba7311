// Finds the values whose band differs between two scales. An edit keeps the range, so it returns
// just a list of changes. A revision or a comparison returns a Report, which also has the values
// that are in only one of the ranges.

import json { Json }
import ./band { Band, chain_is_ordered, is_chain }

// The values from low to high, including both, were in the band named `from` and are now in `to`.
pub data Change is Json { low: Int, high: Int, from: Text, to: Text }

Change is Shown {
  fn text(self) -> Text { "{@low} to {@high}: {@from} -> {@to}" }
}

// The values from low to high, including both, are in only one of the two ranges, and in this band.
pub data Stretch is Json { low: Int, high: Int, band: Text }

Stretch is Shown {
  fn text(self) -> Text { "{@low} to {@high}: {@band}" }
}

// Each list is lowest first. No value is in more than one stretch.
pub data Report is Json {
  changed: List<Change>,   // In both ranges, in bands with different names.
  entered: List<Stretch>,  // Only in the new range, with their new bands.
  left: List<Stretch>,     // Only in the old range, with their old bands.
}

// The two ranges may differ, or not even meet.
pub fn report_between(before: [Band], after: [Band]) -> Report {
  proved require before.size > 0 and is_chain(before) and after.size > 0 and is_chain(after)
  claim is_exact_report(result, before, after)

  Report {
    changed: changes_between(before, after),
    entered: stretches_outside(after, before[0].low, before[before.size - 1].high),
    left: stretches_outside(before, after[0].low, after[after.size - 1].high),
  }
}

// Compares the bands where their ranges overlap. Every edit's changes are found here, from the
// bands before and after it, so no edit has to work out its own.
pub fn changes_between(before: [Band], after: [Band]) -> List<Change> {
  proved require is_chain(before) and is_chain(after)
  claim are_exact_changes(result, before, after)

  proof chain_is_ordered(before)
  var changes = List<Change>(), i = 0, j = 0
  while i < before.size and j < after.size {
    invariant if i < before.size and j < after.size {
      every change in changes { change.high < max(before[i].low, after[j].low) }
    }

    // The changes are exact for every pair of bands that the walk has passed.
    invariant every change in changes { is_real_change(change, before, after) }
    invariant is_ascending(changes)  // So no value is reported twice.
    invariant every a in 0..before.size {
      every b in 0..after.size {
        if a < i or b < j { has_change_for(changes, before[a], after[b]) }
      }
    }

    decreases before.size - i + after.size - j

    was = before[i]
    now = after[j]
    low = max(was.low, now.low)
    high = min(was.high, now.high)
    if low <= high and was.name != now.name {
      changes.push(Change { low, high, from: was.name, to: now.name })
    }

    if was.high <= now.high { i += 1 }
    if now.high <= was.high { j += 1 }
  }

  changes
}

// Returns the parts of these bands that are below `low` or above `high`. A band may have both.
fn stretches_outside(bands: [Band], low: Int, high: Int) -> List<Stretch> {
  proved require is_chain(bands) and low <= high
  claim are_all_outside(result, bands, low, high)

  proof chain_is_ordered(bands)
  var stretches = List<Stretch>()
  for band in bands {
    if band.low < low {
      stretches.push(Stretch { low: band.low, high: min(band.high, low - 1), band: band.name })
    }

    if band.high > high {
      stretches.push(Stretch { low: max(band.low, high + 1), high: band.high, band: band.name })
    }
  }

  stretches
}

pub spec fn is_exact_report(report: Report, before: [Band], after: [Band]) -> Bool {
  before.size > 0
    and after.size > 0
    and are_exact_changes(report.changed, before, after)
    and are_all_outside(report.entered, after, before[0].low, before[before.size - 1].high)
    and are_all_outside(report.left, before, after[0].low, after[after.size - 1].high)
}

// Nothing is reported that didn't change, nothing that changed is left out, and no value is
// reported twice.
pub spec fn are_exact_changes(changes: [Change], before: [Band], after: [Band]) -> Bool {
  (every change in changes { is_real_change(change, before, after) })
    and (every was in before {
      every now in after { has_change_for(changes, was, now) }
    })
    and is_ascending(changes)
}

// The whole stretch was in one band and is now in another, and it names both.
spec fn is_real_change(change: Change, before: [Band], after: [Band]) -> Bool {
  change.low <= change.high
    and change.from != change.to
    and (any was in before {
      was.name == change.from and was.holds(change.low) and was.holds(change.high)
    })
    and any now in after {
      now.name == change.to and now.holds(change.low) and now.holds(change.high)
    }
}

// If any values went from `was` to `now`, then one stretch has them all.
spec fn has_change_for(changes: [Change], was: Band, now: Band) -> Bool {
  low = max(was.low, now.low)
  high = min(was.high, now.high)
  was.name == now.name
    or low > high
    or any change in changes { change.low == low and change.high == high }
}

spec fn is_ascending(changes: [Change]) -> Bool {
  every i in 0..changes.size {
    every j in 0..i { changes[j].high < changes[i].low }
  }
}

// The stretches are just the parts of the bands that are outside the range, in order, each once.
spec fn are_all_outside(stretches: [Stretch], bands: [Band], low: Int, high: Int) -> Bool {
  (every stretch in stretches {
    any band in bands {
      is_part_below(stretch, band, low) or is_part_above(stretch, band, high)
    }
  })
    and (every band in bands {
      (band.low >= low or any stretch in stretches { is_part_below(stretch, band, low) })
        and (band.high <= high or any stretch in stretches { is_part_above(stretch, band, high) })
    })
    and every i in 0..stretches.size {
      every j in 0..i { stretches[j].high < stretches[i].low }
    }
}

spec fn is_part_below(stretch: Stretch, band: Band, low: Int) -> Bool {
  band.low < low
    and stretch.band == band.name
    and stretch.low == band.low
    and stretch.high == min(band.high, low - 1)
}

spec fn is_part_above(stretch: Stretch, band: Band, high: Int) -> Bool {
  band.high > high
    and stretch.band == band.name
    and stretch.low == max(band.low, high + 1)
    and stretch.high == band.high
}
