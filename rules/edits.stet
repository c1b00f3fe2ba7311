// When each edit in editing.stet has to succeed, and what it has to leave. Only claims use these
// definitions.

part of bands

// What every edit promises, besides the claims on Bands itself. Callers may use this in their own
// claims, so its parameters' names are public too. `report` is the changes that the edit returned.
pub spec fn is_safe_edit(before: [Band], after: [Band], report: [Change]) -> Bool {
  keeps_locks(before, after) and are_exact_changes(report, before, after)
}

spec fn Bands.fits_between(self, lower: [Band], band: Band, upper: [Band]) -> Bool {
  band.high - band.low + 1 >= band.min_width
    and (if lower.size == 0 { band.low == @low } else { fits_below(lower, band.low) })
    and if upper.size == 0 { band.high == @high } else { fits_above(upper, band.high + 1) }
}

// The band is just as it was asked for, and the others have given way no more than they had to.
spec fn is_placed(after: [Band], lower: [Band], band: Band, upper: [Band]) -> Bool {
  after.size == lower.size + 1 + upper.size
    and after[lower.size] == band
    and is_pushed_down(lower, after[..lower.size])
    and is_pushed_up(upper, after[lower.size + 1..])
}

internal spec fn Bands.can_insert(self, i: Int, band: Band) -> Bool {
  if not (0 <= i <= @all.size) { return false }
  (added, upper) = with_lock_passed(band, @all[i..])
  @band_named(band.name) is none and @fits_between(@all[..i], added, upper)
}

spec fn is_inserted(before: [Band], after: [Band], i: Int, band: Band) -> Bool {
  if not (0 <= i <= before.size) { return false }
  (added, upper) = with_lock_passed(band, before[i..])
  is_placed(after, before[..i], added, upper)
}

// The bands at i and i + 1 have become one, with the heir's name and minimum width.
spec fn is_joined(before: [Band], after: [Band], i: Int, heir: Band) -> Bool {
  if not (0 <= i < before.size - 1) { return false }
  joined = Band {
    ..before[i],
    name: heir.name,
    high: before[i + 1].high,
    min_width: heir.min_width,
  }

  after == before[..i] + [joined] + before[i + 2..]
}

spec fn sets_lock(before: [Band], after: [Band], name: Str, is_low_locked: Bool) -> Bool {
  after.size == before.size and every i, was in before {
    after[i] == if was.name == name { Band { ..was, is_low_locked } } else { was }
  }
}
