// Nobody could do better by hand. A *rival* is any layout of the bands, at their minimum widths or
// more, that gives the limits that were asked for. It may break a lock or miss the range.
// - If the rival is legal, the edit succeeds, gives those limits too, and shifts no boundary
//   further than the rival does.
// - If the edit is refused, the rival has the very fault that the refusal names. So the edit can't
//   be made while a named lock stands. edit_blame.stet shows that it can be made with no locks.

part of proved

pub fn no_move_is_better(edit scale: Bands, i: Size, rival: [Band]) {
  proved require i < scale.all.size and is_rival(rival, scale.all)
  claim if is_legal(rival, old scale) { succeeds }
  claim if succeeds { is_as_gentle(old scale.all, scale.all, rival) }
  claim if succeeds { scale.all[i].low == rival[i].low }
  claim if fails refusal { has_fault(rival, old scale, refusal) }

  spec before = scale.all
  _ = scale.move_boundary(copy scale.all[i].name, rival[i].low) catch refusal {
    proof fault_below(scale, rival, i, refusal)
    proof fault_above(scale, rival, i, refusal)
    proof fault_is_illegal(scale, rival, refusal)
    fail refusal
  }

  proof pushes_down_least(before[..i], scale.all[..i], rival[..i])
  proof pushes_up_least(before[i..], scale.all[i..], rival[i..])
}

pub fn no_resize_is_better(edit scale: Bands, i: Size, rival: [Band]) {
  proved require i < scale.all.size and is_rival(rival, scale.all)
  claim if is_legal(rival, old scale) { succeeds }
  claim if succeeds { is_as_gentle(old scale.all, scale.all, rival) }
  claim if succeeds { scale.all[i] == rival[i] }
  claim if fails refusal { has_fault(rival, old scale, refusal) }

  spec before = scale.all
  _ = scale.resize(copy scale.all[i].name, rival[i].low, rival[i].high) catch refusal {
    proof fault_below(scale, rival, i, refusal)
    proof fault_above(scale, rival, i + 1, refusal)
    proof moved_boundaries_are_lost(before, rival)
    proof fault_is_illegal(scale, rival, refusal)
    fail refusal
  }

  proof pushes_down_least(before[..i], scale.all[..i], rival[..i])
  proof pushes_up_least(before[i + 1..], scale.all[i + 1..], rival[i + 1..])
}

// The rival's band at i is the new one. It's inserted above the band before it, or below the next.
pub fn no_insert_is_better(edit scale: Bands, i: Size, rival: [Band], is_above: Bool) {
  spec before = old scale.all
  proved require is_rival_with_band(rival, scale.all, i) and scale.band_named(rival[i].name) is none
  proved require if is_above { i > 0 } else { i < scale.all.size }
  claim if is_legal(rival, old scale) { succeeds }
  claim if succeeds {
    is_as_gentle(before[..i], scale.all[..i], rival[..i])
      and is_as_gentle(before[i..], scale.all[i + 1..], rival[i + 1..])
  }

  claim if succeeds {
    scale.all[i].low == rival[i].low and scale.all[i].high == rival[i].high
  }

  claim if fails refusal { has_fault(rival, old scale, refusal) }

  _ = {
    if is_above {
      scale.insert_above(copy scale.all[i - 1].name, rival[i])
    } else {
      scale.insert_below(copy scale.all[i].name, rival[i])
    }
  } catch refusal {
    proof fault_below(scale, rival, i, refusal)
    proof fault_above_new_band(scale, rival, i, refusal)
    proof fault_is_illegal(scale, rival, refusal)
    fail refusal
  }

  proof pushes_down_least(before[..i], scale.all[..i], rival[..i])
  proof pushes_up_least(
    with_lock_passed(rival[i], before[i..]).1,
    scale.all[i + 1..],
    rival[i + 1..],
  )
}

// The same for an end of the range. Here a rival covers the range that was asked for.

pub proof fn no_move_of_the_top_is_better(scale: Bands, to: Int, rival: [Band]) {
  require is_rival(rival, scale.all) and covers(rival, scale.low, to)
  claim if scale.after(:move_top(to)) returns moved {
    moved.low == scale.low and moved.high == to and is_as_gentle(scale.all, moved.all, rival)
  }

  claim if scale.after(:move_top(to)) fails refusal {
    refusal is :locked(_) and has_fault(rival, scale, refusal)
  }

  needs_room(scale.all, rival)
}

pub proof fn no_move_of_the_bottom_is_better(scale: Bands, to: Int, rival: [Band]) {
  require is_rival(rival, scale.all) and covers(rival, to, scale.high)
  claim if scale.after(:move_bottom(to)) returns moved {
    moved.low == to and moved.high == scale.high and is_as_gentle(scale.all, moved.all, rival)
  }

  claim if scale.after(:move_bottom(to)) fails refusal {
    refusal is :locked(_) and has_fault(rival, scale, refusal)
  }

  needs_room(scale.all, rival)
  moved_boundaries_are_lost(scale.all, rival)
}

// The same for a shift. Here a rival has each boundary between two bands moved by that much. If
// it's legal, the shift isn't refused, and leaves that very layout.
pub proof fn no_shift_is_refused_in_vain(scale: Bands, by: Int, rival: [Band]) {
  require is_rival(rival, scale.all) and is_legal(rival, scale)
  require every i in 1..rival.size { rival[i].low == scale.all[i].low + by }
  claim not (scale.preview([:shift_boundaries(by)]) fails _)
  claim if scale.preview([:shift_boundaries(by)]) returns curved { curved.scale.all == rival }

  moved_boundaries_are_lost(scale.all, rival)

  // Without this step, the search is long.
  if scale.preview([:shift_boundaries(by)]) returns curved {
    prove is_made(scale.all, :shift_boundaries(by), curved.scale.all)
  }
}

// The same bands in the same order, each wide enough, with no gaps between them.
spec fn is_rival(rival: [Band], bands: [Band]) -> Bool {
  rival.size == bands.size
    and is_chain(rival)
    and every i, band in bands { rival[i].is_same_band(band) }
}

// The same, with one more band at i.
spec fn is_rival_with_band(rival: [Band], bands: [Band], i: Int) -> Bool {
  0 <= i <= bands.size
    and rival.size == bands.size + 1
    and is_chain(rival)
    and is_rival(rival[..i], bands[..i])
    and is_rival(rival[i + 1..], bands[i..])
}

// It covers the range, and keeps every locked boundary.
spec fn is_legal(rival: [Band], scale: Bands) -> Bool {
  covers(rival, scale.low, scale.high) and every band in scale.all {
    if band.is_low_locked { keeps_boundary(scale.all, rival, band.low) }
  }
}

// Each boundary ends up between where it was and where the rival has it.
spec fn is_as_gentle(before: [Band], after: [Band], rival: [Band]) -> Bool {
  after.size == before.size and rival.size == before.size and every i, was in before {
    min(was.low, rival[i].low) <= after[i].low <= max(was.low, rival[i].low)
  }
}

spec fn has_fault(rival: [Band], scale: Bands, refusal: Refusal) -> Bool {
  match refusal {
    :locked(name) => any band in scale.all {
      band.name == name and band.is_low_locked and not keeps_boundary(scale.all, rival, band.low)
    }
    :no_room => any band in rival { band.low < scale.low or band.high > scale.high }
    :range_end => not covers(rival, scale.low, scale.high)
    else => false
  }
}

// Some band still begins there, and no band has crossed it.
spec fn keeps_boundary(before: [Band], after: [Band], boundary: Int) -> Bool {
  (any band in after { band.low == boundary }) and none_cross(before, after, boundary)
}

// Lemmas. Most are about the run of bands on one side of the edit.

spec fn is_layout_of(layout: [Band], run: [Band]) -> Bool {
  layout.size == run.size
    and is_chain(layout)
    and every i, band in run { layout[i].min_width == band.min_width }
}

// However the bands are laid out, they take up at least the sum of their minimum widths.
proof fn needs_room(run: [Band], rival: [Band]) {
  require is_layout_of(rival, run)
  claim every i, band in rival {
    rival[0].low + room_for(run[..i]) <= band.low
      and band.low + room_for(run[i..]) <= rival[rival.size - 1].high + 1
  }

  prove every i, band in rival {
    band.low + room_for(run[i..]) <= rival[rival.size - 1].high + 1
  } by {
    leaves_room(run, rival, i, run.size)
  }
}

proof fn leaves_room(run: [Band], rival: [Band], from: Int, to: Int) {
  require is_layout_of(rival, run) and 0 <= from <= to <= run.size
  claim if from < to {
    rival[from].low + room_for(run[from..to]) <= rival[to - 1].high + 1
  }

  if from < to { leaves_room(run, rival, from, to - 1) }
}

proof fn pushes_up_least(run: [Band], after: [Band], rival: [Band]) {
  require is_chain(run) and is_chain(after) and is_layout_of(rival, run)
  require is_pushed_up(run, after) and (run.size == 0 or after[0].low == rival[0].low)
  claim is_as_gentle(run, after, rival)

  last = run.size - 1
  if last > 0 { pushes_up_least(run[..last], after[..last], rival[..last]) }
}

proof fn pushes_down_least(run: [Band], after: [Band], rival: [Band]) {
  require is_chain(run) and is_chain(after) and is_layout_of(rival, run)
  require is_pushed_down(run, after)
  require run.size == 0 or after[run.size - 1].high == rival[run.size - 1].high
  claim is_as_gentle(run, after, rival)

  if run.size > 1 { pushes_down_least(run[1..], after[1..], rival[1..]) }
}

// What stops the bands below the one at i is a fault of the rival's too.
proof fn fault_below(scale: Bands, rival: [Band], i: Int, refusal: Refusal) {
  require 0 <= i <= scale.all.size and i < rival.size and is_chain(rival)
  require is_rival(rival[..i], scale.all[..i])
  claim if stops_below(refusal, scale.all[..i], rival[i].low) { has_fault(rival, scale, refusal) }

  // The rival needs that much room as well, so it reaches past the same lock or end.
  needs_room(scale.all[..i], rival[..i])
}

// The same for the bands from the one at i up.
proof fn fault_above(scale: Bands, rival: [Band], i: Int, refusal: Refusal) {
  require 0 <= i <= scale.all.size and is_rival(rival, scale.all)
  claim if i < rival.size and stops_above(refusal, scale.all[i..], rival[i].low) {
    has_fault(rival, scale, refusal)
  }

  needs_room(scale.all[i..], rival[i..])
  moved_boundaries_are_lost(scale.all, rival)
}

// No other band can stand in for one that has left a boundary, since it would have to cross it.
proof fn moved_boundaries_are_lost(before: [Band], rival: [Band]) {
  require is_chain(before) and is_rival(rival, before)
  claim every i, was in before {
    if rival[i].low != was.low { not keeps_boundary(before, rival, was.low) }
  }
}

// As fault_above, for the bands above a new one at i.
proof fn fault_above_new_band(scale: Bands, rival: [Band], i: Int, refusal: Refusal) {
  require is_rival_with_band(rival, scale.all, i)
  claim if stops_above(refusal, with_lock_passed(rival[i], scale.all[i..]).1, rival[i].high + 1) {
    has_fault(rival, scale, refusal)
  }

  upper = with_lock_passed(rival[i], scale.all[i..]).1
  needs_room(upper, rival[i + 1..])
  prove every j, was in upper {
    if was.is_low_locked and rival[i + 1 + j].low != was.low {
      not keeps_boundary(scale.all, rival, was.low)
    }
  } by {
    only_new_band_stands_in(scale.all, rival, i, i + j)
  }
}

// The band at j has left its boundary. Only a new band just below it can take its place there.
proof fn only_new_band_stands_in(before: [Band], rival: [Band], i: Int, j: Int) {
  require is_chain(before) and is_rival_with_band(rival, before, i) and i <= j < before.size
  claim if rival[j + 1].low != before[j].low and keeps_boundary(before, rival, before[j].low) {
    j == i and rival[i].low == before[j].low
  }
}

proof fn fault_is_illegal(scale: Bands, rival: [Band], refusal: Refusal) {
  require is_chain(rival) and has_fault(rival, scale, refusal)
  claim not is_legal(rival, scale)

  chain_is_ordered(rival)
}
