// Compares two scales whose ranges may differ, or not even meet.

import json { Json }
import ./band { Band, chain_is_ordered, is_chain }
import ./changes { Change, changes_between, is_exact_report }

// The values from low to high, including both, are in only one of the two ranges, and in this band.
pub data Stretch is Json { low: Int, high: Int, band: Text }

Stretch is Shown {
  fn text(self) -> Text { "{@low} to {@high}: {@band}" }
}

// Each list is lowest first. No value is in more than one stretch.
pub data Report is Json {
  changed: List<Change>,   // In both ranges, in bands with different names.
  entered: List<Stretch>,  // Only in the new range, with their new bands.
  left: List<Stretch>,     // Only in the old range, with their old bands.
}

pub fn report_between(before: [Band], after: [Band]) -> Report {
  proved require before.size > 0 and is_chain(before) and after.size > 0 and is_chain(after)
  claim is_exact_comparison(result, before, after)

  Report {
    changed: changes_between(before, after),
    entered: stretches_outside(after, before[0].low, before[before.size - 1].high),
    left: stretches_outside(before, after[0].low, after[after.size - 1].high),
  }
}

// Returns the parts of these bands that are below `low` or above `high`. A band may have both.
fn stretches_outside(bands: [Band], low: Int, high: Int) -> List<Stretch> {
  proved require is_chain(bands) and low <= high
  claim are_all_outside(result, bands, low, high)

  proof chain_is_ordered(bands)
  var stretches = List<Stretch>()
  for band in bands {
    if band.low < low {
      stretches.push(Stretch { low: band.low, high: min(band.high, low - 1), band: band.name })
    }

    if band.high > high {
      stretches.push(Stretch { low: max(band.low, high + 1), high: band.high, band: band.name })
    }
  }

  stretches
}

pub spec fn is_exact_comparison(report: Report, before: [Band], after: [Band]) -> Bool {
  before.size > 0
    and after.size > 0
    and is_exact_report(report.changed, before, after)
    and are_all_outside(report.entered, after, before[0].low, before[before.size - 1].high)
    and are_all_outside(report.left, before, after[0].low, after[after.size - 1].high)
}

// The stretches are just the parts of the bands that are outside the range, in order, each once.
spec fn are_all_outside(stretches: [Stretch], bands: [Band], low: Int, high: Int) -> Bool {
  (every stretch in stretches {
    any band in bands {
      is_part_below(stretch, band, low) or is_part_above(stretch, band, high)
    }
  })
    and (every band in bands {
      (band.low >= low or any stretch in stretches { is_part_below(stretch, band, low) })
        and (band.high <= high or any stretch in stretches { is_part_above(stretch, band, high) })
    })
    and every i in 0..stretches.size {
      every j in 0..i { stretches[j].high < stretches[i].low }
    }
}

spec fn is_part_below(stretch: Stretch, band: Band, low: Int) -> Bool {
  band.low < low
    and stretch.band == band.name
    and stretch.low == band.low
    and stretch.high == min(band.high, low - 1)
}

spec fn is_part_above(stretch: Stretch, band: Band, high: Int) -> Bool {
  band.high > high
    and stretch.band == band.name
    and stretch.low == max(band.low, high + 1)
    and stretch.high == band.high
}
