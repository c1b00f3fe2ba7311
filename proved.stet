// This file is only here for its proofs. The claims on each edit restate its rule. These are about
// the harm that a user would meet if a rule were wrong, and don't mention how bands are pushed.

part proofs/approvals, proofs/blame, proofs/reports, proofs/revisions, proofs/rivals, proofs/shifts

must not panic

import json
import ./band {
  Band, chain_is_ordered, covers, is_chain, is_without_locks, keeps_locks, none_cross,
  with_lock_passed,
}
import ./bands {
  Bands, Change, ConstraintReport, Outcome, Preview, Refusal, Report, Step, Stretch, Width, is_made,
  is_safe_edit, one_at_a_time, outcome_of, stops_above, stops_below, stops_insert, stops_step,
}
import ./constraints { are_exact_constraints }
import ./report { is_exact_comparison }
import ./pushing { is_pushed_down, is_pushed_up, room_for }

// Someone who reclassifies only the reported stretches, after any edit, misses no value, touches
// none in vain, and puts each in the band that a lookup would find.
pub proof fn reclassifying_is_enough(before: Bands, after: Bands, report: [Change], value: Int) {
  require before.low == after.low and before.high == after.high
  require is_safe_edit(before.all, after.all, report)
  claim (before.band_for(value)?.name != after.band_for(value)?.name)
    == any change in report { change.low <= value <= change.high }
  claim every change in report {
    if change.low <= value <= change.high {
      before.band_for(value)?.name == change.from and after.band_for(value)?.name == change.to
    }
  }
}

// Whoever reads a report, the bands or a revision from JSON gets just what was written.
pub proof fn changes_read_back(change: Change, report: List<Change>) {
  claim json.try_decode<Change>(json.encode(change)) == change
  claim json.try_decode<List<Change>>(json.encode(report)) == report
}

pub proof fn bands_read_back(band: Band, all: List<Band>) {
  claim json.try_decode<Band>(json.encode(band)) == band
  claim json.try_decode<List<Band>>(json.encode(all)) == all
}

pub proof fn revisions_read_back(revision: List<Step>, report: Report) {
  claim json.try_decode<List<Step>>(json.encode(revision)) == revision
  claim json.try_decode<Report>(json.encode(report)) == report
}

pub proof fn constraints_read_back(constraints: ConstraintReport) {
  claim json.try_decode<ConstraintReport>(json.encode(constraints)) == constraints
}

// The strict reader, which README.md shows, refuses nothing that was saved.
pub proof fn strict_reader_reads_back(all: List<Band>, revision: List<Step>) {
  claim json.decode_strict<List<Band>>(json.encode(all)) == all
  claim json.decode_strict<List<Step>>(json.encode(revision)) == revision
}

// Nobody could do better by hand. A *rival* is any layout of the bands, at their minimum widths or
// more, that gives the limits that were asked for. It may break a lock or miss the range.
// - If the rival is legal, the edit succeeds, gives those limits too, and shifts no boundary
//   further than the rival does.
// - If the edit is refused, the rival has the very fault that the refusal names. So the edit can't
//   be made while a named lock stands. proofs/blame.stet shows that it can be made with no locks.

pub fn no_move_is_better(edit scale: Bands, i: Size, rival: [Band]) {
  proved require i < scale.all.size and is_rival(rival, scale.all)
  claim if is_legal(rival, old scale) { succeeds }
  claim if succeeds { is_as_gentle(old scale.all, scale.all, rival) }
  claim if succeeds { scale.all[i].low == rival[i].low }
  claim if fails refusal { has_fault(rival, old scale, refusal) }

  spec before = scale.all
  _ = scale.move_boundary(copy scale.all[i].name, rival[i].low) catch refusal {
    proof fault_below(scale, rival, i, refusal)
    proof fault_above(scale, rival, i, refusal)
    proof fault_is_illegal(scale, rival, refusal)
    fail refusal
  }

  proof pushes_down_least(before[..i], scale.all[..i], rival[..i])
  proof pushes_up_least(before[i..], scale.all[i..], rival[i..])
}

pub fn no_resize_is_better(edit scale: Bands, i: Size, rival: [Band]) {
  proved require i < scale.all.size and is_rival(rival, scale.all)
  claim if is_legal(rival, old scale) { succeeds }
  claim if succeeds { is_as_gentle(old scale.all, scale.all, rival) }
  claim if succeeds { scale.all[i] == rival[i] }
  claim if fails refusal { has_fault(rival, old scale, refusal) }

  spec before = scale.all
  _ = scale.resize(copy scale.all[i].name, rival[i].low, rival[i].high) catch refusal {
    proof fault_below(scale, rival, i, refusal)
    proof fault_above(scale, rival, i + 1, refusal)
    proof shift_loses_boundary(before, rival, i)
    proof fault_is_illegal(scale, rival, refusal)
    fail refusal
  }

  proof pushes_down_least(before[..i], scale.all[..i], rival[..i])
  proof pushes_up_least(before[i + 1..], scale.all[i + 1..], rival[i + 1..])
}

// The rival's band at i is the new one. It's inserted above the band before it, or below the next.
pub fn no_insert_is_better(edit scale: Bands, i: Size, rival: [Band], is_above: Bool) {
  spec before = old scale.all
  proved require is_rival_with_band(rival, scale.all, i) and scale.band_named(rival[i].name) is none
  proved require if is_above { i > 0 } else { i < scale.all.size }
  claim if is_legal(rival, old scale) { succeeds }
  claim if succeeds {
    is_as_gentle(before[..i], scale.all[..i], rival[..i])
      and is_as_gentle(before[i..], scale.all[i + 1..], rival[i + 1..])
  }

  claim if succeeds {
    scale.all[i].low == rival[i].low and scale.all[i].high == rival[i].high
  }

  claim if fails refusal { has_fault(rival, old scale, refusal) }

  _ = {
    if is_above {
      scale.insert_above(copy scale.all[i - 1].name, rival[i])
    } else {
      scale.insert_below(copy scale.all[i].name, rival[i])
    }
  } catch refusal {
    proof fault_below(scale, rival, i, refusal)
    proof fault_above_new_band(scale, rival, i, refusal)
    proof fault_is_illegal(scale, rival, refusal)
    fail refusal
  }

  proof pushes_down_least(before[..i], scale.all[..i], rival[..i])
  proof pushes_up_least(
    with_lock_passed(rival[i], before[i..]).1,
    scale.all[i + 1..],
    rival[i + 1..],
  )
}

// The same for an end of the range. Here a rival covers the range that was asked for.

pub proof fn no_move_of_the_top_is_better(scale: Bands, to: Int, rival: [Band]) {
  require is_rival(rival, scale.all) and covers(rival, scale.low, to)
  claim if scale.after(:move_top(to)) returns moved {
    moved.low == scale.low and moved.high == to and is_as_gentle(scale.all, moved.all, rival)
  }

  claim if scale.after(:move_top(to)) fails refusal {
    refusal is :locked(_) and has_fault(rival, scale, refusal)
  }

  needs_room(scale.all, rival)
}

pub proof fn no_move_of_the_bottom_is_better(scale: Bands, to: Int, rival: [Band]) {
  require is_rival(rival, scale.all) and covers(rival, to, scale.high)
  claim if scale.after(:move_bottom(to)) returns moved {
    moved.low == to and moved.high == scale.high and is_as_gentle(scale.all, moved.all, rival)
  }

  claim if scale.after(:move_bottom(to)) fails refusal {
    refusal is :locked(_) and has_fault(rival, scale, refusal)
  }

  needs_room(scale.all, rival)
  prove every j, was in scale.all {
    if rival[j].low != was.low { not keeps_boundary(scale.all, rival, was.low) }
  } by {
    shift_loses_boundary(scale.all, rival, j)
  }
}

// The same bands in the same order, each wide enough, with no gaps between them.
pub spec fn is_rival(rival: [Band], bands: [Band]) -> Bool {
  rival.size == bands.size
    and is_chain(rival)
    and every i, band in bands { rival[i].is_same_band(band) }
}

// The same, with one more band at i.
pub spec fn is_rival_with_band(rival: [Band], bands: [Band], i: Int) -> Bool {
  0 <= i <= bands.size
    and rival.size == bands.size + 1
    and is_chain(rival)
    and is_rival(rival[..i], bands[..i])
    and is_rival(rival[i + 1..], bands[i..])
}

// It covers the range, and keeps every locked boundary.
pub spec fn is_legal(rival: [Band], scale: Bands) -> Bool {
  covers(rival, scale.low, scale.high) and every band in scale.all {
    if band.is_low_locked { keeps_boundary(scale.all, rival, band.low) }
  }
}

// Each boundary ends up between where it was and where the rival has it.
pub spec fn is_as_gentle(before: [Band], after: [Band], rival: [Band]) -> Bool {
  after.size == before.size and rival.size == before.size and every i, was in before {
    min(was.low, rival[i].low) <= after[i].low <= max(was.low, rival[i].low)
  }
}

pub spec fn has_fault(rival: [Band], scale: Bands, refusal: Refusal) -> Bool {
  match refusal {
    :locked(name) => any band in scale.all {
      band.name == name and band.is_low_locked and not keeps_boundary(scale.all, rival, band.low)
    }
    :no_room => any band in rival { band.low < scale.low or band.high > scale.high }
    :range_end => not covers(rival, scale.low, scale.high)
    else => false
  }
}

// Some band still begins there, and no band has crossed it.
pub spec fn keeps_boundary(before: [Band], after: [Band], boundary: Int) -> Bool {
  (any band in after { band.low == boundary }) and none_cross(before, after, boundary)
}
