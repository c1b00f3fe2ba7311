// Compares two scales whose ranges may differ, or not even meet.

import json { Json }
import ./band { Band, is_chain }
import ./changes { Change, changes_between }

// The values from low to high, including both, are in only one of the two ranges, and in this band.
pub data Stretch is Json { low: Int, high: Int, band: Text }

Stretch is Shown {
  fn text(self) -> Text { "{@low} to {@high}: {@band}" }
}

// Each list is lowest first. No value is in more than one stretch.
pub data Report is Json {
  changed: List<Change>,   // In both ranges, in bands with different names.
  entered: List<Stretch>,  // Only in the new range, with their new bands.
  left: List<Stretch>,     // Only in the old range, with their old bands.
}

pub fn report_between(before: [Band], after: [Band]) -> Report {
  proved require before.size > 0 and is_chain(before) and after.size > 0 and is_chain(after)

  Report {
    changed: changes_between(before, after),
    entered: stretches_outside(after, before[0].low, before[before.size - 1].high),
    left: stretches_outside(before, after[0].low, after[after.size - 1].high),
  }
}

// Returns the parts of these bands that are below `low` or above `high`. A band may have both.
fn stretches_outside(bands: [Band], low: Int, high: Int) -> List<Stretch> {
  var stretches = List<Stretch>()
  for band in bands {
    if band.low < low {
      stretches.push(Stretch { low: band.low, high: min(band.high, low - 1), band: band.name })
    }

    if band.high > high {
      stretches.push(Stretch { low: max(band.low, high + 1), high: band.high, band: band.name })
    }
  }

  stretches
}
