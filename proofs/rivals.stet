// The lemmas for comparing an edit with a rival. Each is about the run of bands on one side.

part of proved

spec fn is_layout_of(layout: [Band], run: [Band]) -> Bool {
  layout.size == run.size
    and is_chain(layout)
    and every i, band in run { layout[i].min_width == band.min_width }
}

// However the bands are laid out, they take up at least the sum of their minimum widths.
proof fn needs_room(run: [Band], rival: [Band]) {
  require is_layout_of(rival, run)
  claim every i, band in rival {
    rival[0].low + room_for(run[..i]) <= band.low
      and band.low + room_for(run[i..]) <= rival[rival.size - 1].high + 1
  }

  prove every i, band in rival {
    band.low + room_for(run[i..]) <= rival[rival.size - 1].high + 1
  } by {
    leaves_room(run, rival, i, run.size)
  }
}

proof fn leaves_room(run: [Band], rival: [Band], from: Int, to: Int) {
  require is_layout_of(rival, run) and 0 <= from <= to <= run.size
  claim if from < to {
    rival[from].low + room_for(run[from..to]) <= rival[to - 1].high + 1
  }

  if from < to { leaves_room(run, rival, from, to - 1) }
}

proof fn pushes_up_least(run: [Band], after: [Band], rival: [Band]) {
  require is_chain(run) and is_chain(after) and is_layout_of(rival, run)
  require is_pushed_up(run, after) and (run.size == 0 or after[0].low == rival[0].low)
  claim is_as_gentle(run, after, rival)

  last = run.size - 1
  if last > 0 { pushes_up_least(run[..last], after[..last], rival[..last]) }
}

proof fn pushes_down_least(run: [Band], after: [Band], rival: [Band]) {
  require is_chain(run) and is_chain(after) and is_layout_of(rival, run)
  require is_pushed_down(run, after)
  require run.size == 0 or after[run.size - 1].high == rival[run.size - 1].high
  claim is_as_gentle(run, after, rival)

  if run.size > 1 { pushes_down_least(run[1..], after[1..], rival[1..]) }
}

// What stops the bands below the one at i is a fault of the rival's too.
proof fn fault_below(scale: Bands, rival: [Band], i: Int, refusal: Refusal) {
  require 0 <= i <= scale.all.size and i < rival.size and is_chain(rival)
  require is_rival(rival[..i], scale.all[..i])
  claim if stops_below(refusal, scale.all[..i], rival[i].low) { has_fault(rival, scale, refusal) }

  // The rival needs that much room as well, so it reaches past the same lock or end.
  needs_room(scale.all[..i], rival[..i])
}

// The same for the bands from the one at i up.
proof fn fault_above(scale: Bands, rival: [Band], i: Int, refusal: Refusal) {
  require 0 <= i <= scale.all.size and is_rival(rival, scale.all)
  claim if i < rival.size and stops_above(refusal, scale.all[i..], rival[i].low) {
    has_fault(rival, scale, refusal)
  }

  needs_room(scale.all[i..], rival[i..])
  prove every j, was in scale.all {
    if rival[j].low != was.low { not keeps_boundary(scale.all, rival, was.low) }
  } by {
    shift_loses_boundary(scale.all, rival, j)
  }
}

// No other band can stand in for one that has left a boundary, since it would have to cross it.
proof fn shift_loses_boundary(before: [Band], rival: [Band], i: Int) {
  require is_chain(before) and is_rival(rival, before) and 0 <= i < before.size
  claim if rival[i].low != before[i].low { not keeps_boundary(before, rival, before[i].low) }
}

// As fault_above, for the bands above a new one at i.
proof fn fault_above_new_band(scale: Bands, rival: [Band], i: Int, refusal: Refusal) {
  require is_rival_with_band(rival, scale.all, i)
  claim if stops_above(refusal, with_lock_passed(rival[i], scale.all[i..]).1, rival[i].high + 1) {
    has_fault(rival, scale, refusal)
  }

  upper = with_lock_passed(rival[i], scale.all[i..]).1
  needs_room(upper, rival[i + 1..])
  prove every j, was in upper {
    if was.is_low_locked and rival[i + 1 + j].low != was.low {
      not keeps_boundary(scale.all, rival, was.low)
    }
  } by {
    only_new_band_stands_in(scale.all, rival, i, i + j)
  }
}

// The band at j has left its boundary. Only a new band just below it can take its place there.
proof fn only_new_band_stands_in(before: [Band], rival: [Band], i: Int, j: Int) {
  require is_chain(before) and is_rival_with_band(rival, before, i) and i <= j < before.size
  claim if rival[j + 1].low != before[j].low and keeps_boundary(before, rival, before[j].low) {
    j == i and rival[i].low == before[j].low
  }
}

proof fn fault_is_illegal(scale: Bands, rival: [Band], refusal: Refusal) {
  require is_chain(rival) and has_fault(rival, scale, refusal)
  claim not is_legal(rival, scale)

  chain_is_ordered(rival)
}
