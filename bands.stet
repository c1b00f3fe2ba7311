// An ordered set of named bands that always covers a range of whole numbers, with no gaps and no
// overlaps.

// This file has the scale and the calls that read it. The edits are in editing.stet, revisions in
// revising.stet, and what they fail with in failures.stet. The definitions that this module's
// claims use are in rules/. Each module that it imports keeps its own, after its code.

pub module

part editing, failures, revising, rules/edits, rules/reasons, rules/steps

// A call that panics or hangs would satisfy every claim in this module. `stet prove` fails if
// either can happen.
must not panic
must terminate

import ./band {
  chain_is_ordered, covers, has_unique_names, is_chain, is_without_locks, keeps_locks,
  with_lock_passed,
}
import ./comparing { are_exact_changes, changes_between, is_exact_report, report_between }
import ./constraints { are_exact_constraints, constraints_between }
import ./pushing {
  check_locks, fit_above, fit_below, fits_above, fits_below, has_room_above, has_room_below,
  is_pushed_down, is_pushed_up, locks_stay, room_for,
}
import ./steps

pub type Band = band.Band
pub type Change = comparing.Change
pub type ConstraintReport = constraints.ConstraintReport
pub type Report = comparing.Report
pub type Step = steps.Step
pub type Stretch = comparing.Stretch
pub type Width = band.Width
pub type WidthChange = constraints.WidthChange

// The bands, lowest first, and the range that they cover. The range includes both of its ends, and
// only a revision can move them.
pub type Bands { pub readonly all: List<Band>, pub readonly low: Int, pub readonly high: Int }
  claim covers(@all, @low, @high)
  claim has_unique_names(@all)
  claim every method except [revise, revise_if_unchanged] {
    @low == old @low and @high == old @high
  }

// Takes the bands, lowest first. The range runs from the first one's low to the last one's high.
pub fn Bands.new(take all: List<Band>) -> Bands fails Flaw {
  claim succeeds == (old all.size > 0 and is_chain(old all) and has_unique_names(old all))
  claim if succeeds { result.all == old all }
  claim if fails flaw { is_flaw_of(flaw, old all) }

  if all.is_empty() { fail :no_bands }
  var names = Set<Text>()
  for i, band in all {
    invariant every name: Text {
      names.has(name) == any j in 0..i { all[j].name == name }
    }

    if band.width() < band.min_width { fail :too_narrow(band.name) }
    if names.has(band.name) { fail :repeated_name(band.name) }
    names.add(band.name)
    if i > 0 {
      if band.low <= all[i - 1].high { fail :overlap_below(band.name) }
      if band.low - 1 > all[i - 1].high { fail :gap_below(band.name) }
    }
  }

  Bands { low: all[0].low, high: all[all.size - 1].high, all }
}

// Returns the band that holds a value, or none if the value is outside the range.
pub fn Bands.band_for(self, value: Int) -> read Band? {
  claim (result is not none) == (@low <= value <= @high)
  claim if result is some(found) { @all.has(found) }
  claim every band in @all { band.holds(value) == (result == band) }

  proof chain_is_ordered(@all)
  if value < @low { return none }
  try @all.get(@all.partition_point(band => band.high < value))
}

// Returns the band with this name, and so its limits, or none if there's no such band.
pub fn Bands.band_named(self, name: Str) -> read Band? {
  claim if result is some(found) { @all.has(found) }
  claim every band in @all { (band.name == name) == (result == band) }

  try @all.first_where(band => band.name == name)
}

// Returns the values that are in a different band in `after`, or are in only one of the ranges.
pub fn compare(before: Bands, after: Bands) -> Report {
  claim is_exact_report(result, before.all, after.all)

  report_between(before.all, after.all)
}
