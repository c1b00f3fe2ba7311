// An ordered set of named bands that always covers a range of whole numbers, with no gaps and no
// overlaps.

pub module

part editing, failures, revising, step_rules

// A call that panics or hangs would satisfy every claim in this module. `stet prove` fails if
// either can happen.
must not panic
must terminate

import ./band {
  chain_is_ordered, covers, has_unique_names, is_chain, is_without_locks, keeps_locks,
  with_lock_passed,
}
import ./changes { changes_between, is_exact_report }
import ./constraints { are_exact_constraints, constraints_between }
import ./pushing {
  check_locks, fit_above, fit_below, fits_above, fits_below, is_pushed_down, is_pushed_up,
  locks_stay,
}
import ./reasons {
  has_name, has_room_to_shift, is_between, is_flaw_of, is_unknown, stops_bottom, stops_insert,
  stops_move, stops_placing, stops_removal, stops_rename, stops_resize, stops_shift, stops_split,
  stops_top,
}
import ./report as reports { is_exact_comparison, report_between }
import ./steps

pub type Band = band.Band
pub type Change = changes.Change
pub type ConstraintReport = constraints.ConstraintReport
pub type Report = reports.Report
pub type Step = steps.Step
pub type Stretch = reports.Stretch
pub type Width = band.Width
pub type WidthChange = constraints.WidthChange

// The bands, lowest first, and the range that they cover. The range includes both of its ends, and
// only a revision can move them.
pub type Bands { pub readonly all: List<Band>, pub readonly low: Int, pub readonly high: Int }
  claim covers(@all, @low, @high)
  claim has_unique_names(@all)
  claim every method except [revise, revise_if_unchanged] {
    @low == old @low and @high == old @high
  }

// Takes the bands, lowest first. The range runs from the first one's low to the last one's high.
pub fn Bands.new(take all: List<Band>) -> Bands fails Flaw {
  claim succeeds == (old all.size > 0 and is_chain(old all) and has_unique_names(old all))
  claim if succeeds { result.all == old all }
  claim if fails flaw { is_flaw_of(flaw, old all) }

  if all.is_empty() { fail :no_bands }
  var names = Set<Text>()
  for i, band in all {
    invariant every name: Text {
      names.has(name) == any j in 0..i { all[j].name == name }
    }

    if band.width() < band.min_width { fail :too_narrow(band.name) }
    if names.has(band.name) { fail :repeated_name(band.name) }
    names.add(band.name)
    if i > 0 {
      if band.low <= all[i - 1].high { fail :overlap_below(band.name) }
      if band.low - 1 > all[i - 1].high { fail :gap_below(band.name) }
    }
  }

  Bands { low: all[0].low, high: all[all.size - 1].high, all }
}

// Returns the band that holds a value, or none if the value is outside the range.
pub fn Bands.band_for(self, value: Int) -> read Band? {
  claim (result is not none) == (@low <= value <= @high)
  claim if result is some(found) { @all.has(found) }
  claim every band in @all { band.holds(value) == (result == band) }

  proof chain_is_ordered(@all)
  if value < @low { return none }
  try @all.get(@all.partition_point(band => band.high < value))
}

// Returns the band with this name, and so its limits, or none if there's no such band.
pub fn Bands.band_named(self, name: Str) -> read Band? {
  claim if result is some(found) { @all.has(found) }
  claim every band in @all { (band.name == name) == (result == band) }

  try @all.first_where(band => band.name == name)
}

// Returns the values that are in a different band in `after`, or are in only one of the ranges.
pub fn compare(before: Bands, after: Bands) -> Report {
  claim is_exact_comparison(result, before.all, after.all)

  report_between(before.all, after.all)
}

// What every edit promises, besides the claims on Bands itself.
pub spec fn is_safe_edit(before: [Band], after: [Band], report: [Change]) -> Bool {
  keeps_locks(before, after) and is_exact_report(report, before, after)
}

spec fn Bands.fits_between(self, lower: [Band], band: Band, upper: [Band]) -> Bool {
  band.high - band.low + 1 >= band.min_width
    and (if lower.size == 0 { band.low == @low } else { fits_below(lower, band.low) })
    and if upper.size == 0 { band.high == @high } else { fits_above(upper, band.high + 1) }
}

// The band is just as it was asked for, and the others have given way no more than they had to.
spec fn is_placed(after: [Band], lower: [Band], band: Band, upper: [Band]) -> Bool {
  after.size == lower.size + 1 + upper.size
    and after[lower.size] == band
    and is_pushed_down(lower, after[..lower.size])
    and is_pushed_up(upper, after[lower.size + 1..])
}

internal spec fn Bands.can_insert(self, i: Int, band: Band) -> Bool {
  if not (0 <= i <= @all.size) { return false }
  (added, upper) = with_lock_passed(band, @all[i..])
  @band_named(band.name) is none and @fits_between(@all[..i], added, upper)
}

spec fn is_inserted(before: [Band], after: [Band], i: Int, band: Band) -> Bool {
  if not (0 <= i <= before.size) { return false }
  (added, upper) = with_lock_passed(band, before[i..])
  is_placed(after, before[..i], added, upper)
}

// The bands at i and i + 1 have become one, with the heir's name and minimum width.
spec fn is_joined(before: [Band], after: [Band], i: Int, heir: Band) -> Bool {
  if not (0 <= i < before.size - 1) { return false }
  joined = Band {
    ..before[i],
    name: heir.name,
    high: before[i + 1].high,
    min_width: heir.min_width,
  }

  after == before[..i] + [joined] + before[i + 2..]
}

spec fn sets_lock(before: [Band], after: [Band], name: Str, is_low_locked: Bool) -> Bool {
  after.size == before.size and every i, was in before {
    after[i] == if was.name == name { Band { ..was, is_low_locked } } else { was }
  }
}
