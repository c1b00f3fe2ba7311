// What has to be so for each Flaw and each Refusal to be true. Only claims use these definitions.
// An edit has to give the first reason that's true, in the order that's written here, where a lock
// always comes last. If there are several locks in the way, or several flaws, any of them will do.

part of bands

spec fn is_flaw_of(flaw: Flaw, all: [Band]) -> Bool {
  match flaw {
    :no_bands => all.size == 0
    :too_narrow(name) => any band in all { band.name == name and is_too_narrow(band) }
    :repeated_name(name) => any i, band in all { band.name == name and has_name(all[..i], name) }
    :gap_below(name) => any i in 1..all.size {
      all[i].name == name and all[i].low > all[i - 1].high + 1
    }
    :overlap_below(name) => any i in 1..all.size {
      all[i].name == name and all[i].low <= all[i - 1].high
    }
  }
}

spec fn stops_split(
  refusal: Refusal,
  all: [Band],
  name: Str,
  at: Int,
  new_name: Str,
  min_width: Int,
) -> Bool {
  if not has_name(all, name) { return is_unknown(refusal, all, name) }
  if has_name(all, new_name) { return is_taken(refusal, all, new_name) }
  refusal is :too_narrow(part) and any whole in all {
    whole.name == name
      and if at - whole.low < whole.min_width {
        part == name
      } else {
        part == new_name and whole.high - at + 1 < min_width
      }
  }
}

spec fn stops_removal(refusal: Refusal, all: [Band], name: Str, into: Str) -> Bool {
  if not has_name(all, name) { return is_unknown(refusal, all, name) }
  if not has_name(all, into) { return is_unknown(refusal, all, into) }
  match refusal {
    :not_a_neighbor(heir) => heir == into
      and every i in 1..all.size { not is_between(all, i, name, into) }
    :locked(above) => any i in 1..all.size {
      all[i].name == above and all[i].is_low_locked and is_between(all, i, name, into)
    }
    else => false
  }
}

spec fn stops_move(refusal: Refusal, all: [Band], below: Str, to: Int) -> Bool {
  is_unknown(refusal, all, below) or any i, band in all {
    band.name == below
      and if i == 0 and to != band.low {
        refusal is :range_end
      } else {
        stops_pushing(refusal, all[..i], to, to, all[i..])
      }
  }
}

spec fn stops_resize(refusal: Refusal, scale: Bands, name: Str, low: Int, high: Int) -> Bool {
  all = scale.all
  is_unknown(refusal, all, name) or any i, was in all {
    band = Band { ..was, low, high }
    blames_own_lock =
      refusal is :locked(above) and above == name and was.is_low_locked and low != was.low
    was.name == name
      and (blames_own_lock and could_place(scale, all[..i], band, all[i + 1..])
        or stops_placing(refusal, scale, all[..i], band, all[i + 1..]))
  }
}

spec fn stops_rename(refusal: Refusal, all: [Band], name: Str, new_name: Str) -> Bool {
  if not has_name(all, name) { return is_unknown(refusal, all, name) }
  new_name != name and is_taken(refusal, all, new_name)
}

spec fn stops_top(refusal: Refusal, all: [Band], to: Int) -> Bool {
  if has_room_below(all, to + 1) { stops_below(refusal, all, to + 1) } else { refusal is :no_room }
}

spec fn stops_bottom(refusal: Refusal, all: [Band], to: Int) -> Bool {
  if has_room_above(all, to) { stops_above(refusal, all, to) } else { refusal is :no_room }
}

spec fn stops_shift(refusal: Refusal, all: [Band], by: Int) -> Bool {
  match refusal {
    :too_narrow(name) => any i, band in all { band.name == name and is_squeezed(all, i, by) }
    :locked(name) => by != 0
      and has_room_to_shift(all, by)
      and any i in 1..all.size { all[i].name == name and all[i].is_low_locked }
    else => false
  }
}

spec fn has_room_to_shift(all: [Band], by: Int) -> Bool {
  every i in 0..all.size { not is_squeezed(all, i, by) }
}

// A shift would leave the band at i narrower than its minimum width.
spec fn is_squeezed(all: [Band], i: Int, by: Int) -> Bool {
  if not (0 <= i < all.size) { return false }
  low = if i == 0 { all[i].low } else { all[i].low + by }
  high = if i == all.size - 1 { all[i].high } else { all[i].high + by }
  high - low + 1 < all[i].min_width
}

// The new band would have i bands below it.
internal spec fn stops_insert(refusal: Refusal, scale: Bands, i: Int, band: Band) -> Bool {
  if not (0 <= i <= scale.all.size) { return false }
  if has_name(scale.all, band.name) { return is_taken(refusal, scale.all, band.name) }
  (added, upper) = with_lock_passed(band, scale.all[i..])
  stops_placing(refusal, scale, scale.all[..i], added, upper)
}

spec fn stops_placing(
  refusal: Refusal,
  scale: Bands,
  lower: [Band],
  band: Band,
  upper: [Band],
) -> Bool {
  if is_too_narrow(band) { return refusal is :too_narrow(name) and name == band.name }
  if moves_range_end(scale, lower, band, upper) { return refusal is :range_end }
  stops_pushing(refusal, lower, band.low, band.high + 1, upper)
}

// Only a lock could keep the band from having its limits.
spec fn could_place(scale: Bands, lower: [Band], band: Band, upper: [Band]) -> Bool {
  not is_too_narrow(band)
    and not moves_range_end(scale, lower, band, upper)
    and has_room_below(lower, band.low)
    and has_room_above(upper, band.high + 1)
}

spec fn moves_range_end(scale: Bands, lower: [Band], band: Band, upper: [Band]) -> Bool {
  lower.size == 0 and band.low != scale.low or upper.size == 0 and band.high != scale.high
}

// The lower bands can't end just below `low`, or the upper ones can't begin at `end`.
spec fn stops_pushing(refusal: Refusal, lower: [Band], low: Int, end: Int, upper: [Band]) -> Bool {
  if not has_room_below(lower, low) or not has_room_above(upper, end) { return refusal is :no_room }
  stops_below(refusal, lower, low) or stops_above(refusal, upper, end)
}

// The run can't begin at the boundary, because of this lock or the top of the range.
internal spec fn stops_above(refusal: Refusal, run: [Band], boundary: Int) -> Bool {
  match refusal {
    :locked(name) => any i, band in run {
      band.name == name
        and band.is_low_locked
        and if i == 0 { boundary != band.low } else { boundary + room_for(run[..i]) > band.low }
    }
    :no_room => run.size > 0 and boundary + room_for(run) > run[run.size - 1].high + 1
    else => false
  }
}

// The run can't end just below the boundary, because of this lock or the bottom of the range.
internal spec fn stops_below(refusal: Refusal, run: [Band], boundary: Int) -> Bool {
  match refusal {
    :locked(name) => any i, band in run {
      band.name == name and band.is_low_locked and boundary - room_for(run[i..]) < band.low
    }
    :no_room => run.size > 0 and boundary - room_for(run) < run[0].low
    else => false
  }
}

spec fn is_unknown(refusal: Refusal, all: [Band], name: Str) -> Bool {
  refusal is :unknown_band(unknown) and unknown == name and not has_name(all, name)
}

spec fn is_taken(refusal: Refusal, all: [Band], name: Str) -> Bool {
  refusal is :name_taken(taken) and taken == name and has_name(all, name)
}

spec fn has_name(all: [Band], name: Str) -> Bool {
  any band in all { band.name == name }
}

spec fn is_too_narrow(band: Band) -> Bool { band.high - band.low + 1 < band.min_width }

// The boundary below the band at i separates these two bands.
spec fn is_between(all: [Band], i: Int, one: Str, other: Str) -> Bool {
  0 < i < all.size
    and (all[i - 1].name == one and all[i].name == other
      or all[i - 1].name == other and all[i].name == one)
}
