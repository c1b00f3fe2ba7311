// Compares two lists of bands, where their ranges overlap. Every edit's report is made here, from
// the bands before and after it, so no edit has to work out its own.

import json { Json }
import ./band { Band, chain_is_ordered, is_chain }

// The values from low to high, including both, were in the band named `from` and are now in `to`.
pub data Change is Json { low: Int, high: Int, from: Text, to: Text }

Change is Shown {
  fn text(self) -> Text { "{@low} to {@high}: {@from} -> {@to}" }
}

pub fn changes_between(before: [Band], after: [Band]) -> List<Change> {
  proved require is_chain(before) and is_chain(after)
  claim is_exact_report(result, before, after)

  proof chain_is_ordered(before)
  proof chain_is_ordered(after)
  var changes = List<Change>(), i = 0, j = 0
  while i < before.size and j < after.size {
    invariant if i < before.size and j < after.size {
      every change in changes { change.high < max(before[i].low, after[j].low) }
    }

    // The report is exact for every pair of bands that the walk has passed.
    invariant every change in changes { is_real(change, before, after) }
    invariant is_ascending(changes)  // So no value is reported twice.
    invariant every a in 0..before.size {
      every b in 0..after.size {
        if a < i or b < j { is_reported(changes, before[a], after[b]) }
      }
    }

    decreases before.size - i + after.size - j

    was = before[i]
    now = after[j]
    low = max(was.low, now.low)
    high = min(was.high, now.high)
    if low <= high and was.name != now.name {
      changes.push(Change { low, high, from: was.name, to: now.name })
    }

    if was.high <= now.high { i += 1 }
    if now.high <= was.high { j += 1 }
  }

  changes
}

// Nothing is reported that didn't change, nothing that changed is left out, and no value is
// reported twice.
pub spec fn is_exact_report(changes: [Change], before: [Band], after: [Band]) -> Bool {
  (every change in changes { is_real(change, before, after) })
    and (every was in before {
      every now in after { is_reported(changes, was, now) }
    })
    and is_ascending(changes)
}

// The whole stretch was in one band and is now in another, and it names both.
spec fn is_real(change: Change, before: [Band], after: [Band]) -> Bool {
  change.low <= change.high
    and change.from != change.to
    and (any was in before {
      was.name == change.from and was.holds(change.low) and was.holds(change.high)
    })
    and any now in after {
      now.name == change.to and now.holds(change.low) and now.holds(change.high)
    }
}

// If any values went from `was` to `now`, then one stretch has them all.
spec fn is_reported(changes: [Change], was: Band, now: Band) -> Bool {
  low = max(was.low, now.low)
  high = min(was.high, now.high)
  was.name == now.name
    or low > high
    or any change in changes { change.low == low and change.high == high }
}

spec fn is_ascending(changes: [Change]) -> Bool {
  every i in 0..changes.size {
    every j in 0..i { changes[j].high < changes[i].low }
  }
}
