// What an edit's changes, or the report of a revision or a comparison, mean for one stored value,
// in terms of lookups.

part of proved

// Someone who reclassifies only the reported stretches, after any edit, misses no value, touches
// none in vain, and puts each in the band that a lookup would find.
pub proof fn reclassifying_is_enough(before: Bands, after: Bands, changes: [Change], value: Int) {
  require before.low == after.low and before.high == after.high
  require is_safe_edit(before.all, after.all, changes)
  claim (before.band_for(value)?.name != after.band_for(value)?.name)
    == any change in changes { change.low <= value <= change.high }
  claim every change in changes {
    if change.low <= value <= change.high {
      before.band_for(value)?.name == change.from and after.band_for(value)?.name == change.to
    }
  }
}

// Someone who acts on the report misses no value, touches none in vain, and has the right names.
pub proof fn report_tells_of_each_value(before: Bands, after: Bands, report: Report, value: Int) {
  require is_exact_report(report, before.all, after.all)

  spec was = before.band_for(value)?.name
  spec now = after.band_for(value)?.name
  claim (was is not none and now is not none and was != now)
    == any change in report.changed { change.low <= value <= change.high }
  claim every change in report.changed {
    if change.low <= value <= change.high { was == change.from and now == change.to }
  }

  claim tells_of(report.entered, value, if was is none { now } else { none })
  claim tells_of(report.left, value, if now is none { was } else { none })

  chain_is_ordered(before.all)
  chain_is_ordered(after.all)
}

// No stretch could take in the value next to it.
pub proof fn stretches_are_longest(before: Bands, after: Bands, report: Report, value: Int) {
  require is_exact_report(report, before.all, after.all)

  spec was = before.band_for(value)?.name
  spec now = after.band_for(value)?.name
  claim every change in report.changed {
    if is_next_to(value, change.low, change.high) { was != change.from or now != change.to }
  }

  claim every stretch in report.entered {
    if is_next_to(value, stretch.low, stretch.high) { was is not none or now != stretch.band }
  }

  claim every stretch in report.left {
    if is_next_to(value, stretch.low, stretch.high) { now is not none or was != stretch.band }
  }

  chain_is_ordered(before.all)
  chain_is_ordered(after.all)
}

// The stretches list the value under this band, and no other. With none, they don't list it.
spec fn tells_of(stretches: [Stretch], value: Int, band: Text?) -> Bool {
  (band is not none) == (any stretch in stretches { stretch.low <= value <= stretch.high })
    and every stretch in stretches {
      if stretch.low <= value <= stretch.high { band == stretch.band }
    }
}

spec fn is_next_to(value: Int, low: Int, high: Int) -> Bool {
  value == low - 1 or value == high + 1
}
