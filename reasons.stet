// What has to be so for each Flaw and each Refusal to be true. Only claims use these definitions.
// Where several reasons are true, they allow any of them.

import ./band as model { Band, with_lock_passed }
import ./bands { Bands, Flaw, Refusal }
import ./pushing { room_for }

pub spec fn is_flaw_of(flaw: Flaw, all: [Band]) -> Bool {
  match flaw {
    :no_bands => all.size == 0
    :too_narrow(name) => any band in all { band.name == name and is_too_narrow(band) }
    :repeated_name(name) => any i, band in all { band.name == name and has_name(all[..i], name) }
    :gap_below(name) => any i in 1..all.size {
      all[i].name == name and all[i].low > all[i - 1].high + 1
    }
    :overlap_below(name) => any i in 1..all.size {
      all[i].name == name and all[i].low <= all[i - 1].high
    }
  }
}

pub spec fn stops_split(
  refusal: Refusal,
  all: [Band],
  name: Str,
  at: Int,
  new_name: Str,
  min_width: Int,
) -> Bool {
  match refusal {
    :unknown_band(_) => is_unknown(refusal, all, name)
    :name_taken(_) => is_taken(refusal, all, new_name)
    :too_narrow(part) => any whole in all {
      whole.name == name
        and (part == name and at - whole.low < whole.min_width
          or part == new_name and whole.high - at + 1 < min_width)
    }
    else => false
  }
}

pub spec fn stops_removal(refusal: Refusal, all: [Band], name: Str, into: Str) -> Bool {
  match refusal {
    :unknown_band(_) => is_unknown(refusal, all, name) or is_unknown(refusal, all, into)
    :not_a_neighbor(heir) => heir == into
      and has_name(all, name)
      and has_name(all, into)
      and every i in 1..all.size { not is_between(all, i, name, into) }
    :locked(above) => any i in 1..all.size {
      all[i].name == above and all[i].is_low_locked and is_between(all, i, name, into)
    }
    else => false
  }
}

pub spec fn stops_move(refusal: Refusal, all: [Band], below: Str, to: Int) -> Bool {
  is_unknown(refusal, all, below) or any i, band in all {
    band.name == below and match refusal {
      :range_end => i == 0 and to != band.low
      else => stops_below(refusal, all[..i], to) or stops_above(refusal, all[i..], to)
    }
  }
}

pub spec fn stops_resize(refusal: Refusal, scale: Bands, name: Str, low: Int, high: Int) -> Bool {
  all = scale.all
  is_unknown(refusal, all, name) or any i, was in all {
    was.name == name
      and ((refusal is :locked(above) and above == name and was.is_low_locked and low != was.low)
        or stops_placing(refusal, scale, all[..i], Band { ..was, low, high }, all[i + 1..]))
  }
}

// The new band would have i bands below it.
pub spec fn stops_insert(refusal: Refusal, scale: Bands, i: Int, band: Band) -> Bool {
  if not (0 <= i <= scale.all.size) { return false }
  (added, upper) = with_lock_passed(band, scale.all[i..])
  is_taken(refusal, scale.all, band.name)
    or stops_placing(refusal, scale, scale.all[..i], added, upper)
}

pub spec fn stops_placing(
  refusal: Refusal,
  scale: Bands,
  lower: [Band],
  band: Band,
  upper: [Band],
) -> Bool {
  match refusal {
    :too_narrow(name) => name == band.name and is_too_narrow(band)
    :range_end =>
      lower.size == 0 and band.low != scale.low or upper.size == 0 and band.high != scale.high
    else => stops_below(refusal, lower, band.low) or stops_above(refusal, upper, band.high + 1)
  }
}

// The run can't begin at the boundary, because of this lock or the top of the range.
pub spec fn stops_above(refusal: Refusal, run: [Band], boundary: Int) -> Bool {
  match refusal {
    :locked(name) => any i, band in run {
      band.name == name
        and band.is_low_locked
        and if i == 0 { boundary != band.low } else { boundary + room_for(run[..i]) > band.low }
    }
    :no_room => run.size > 0 and boundary + room_for(run) > run[run.size - 1].high + 1
    else => false
  }
}

// The run can't end just below the boundary, because of this lock or the bottom of the range.
pub spec fn stops_below(refusal: Refusal, run: [Band], boundary: Int) -> Bool {
  match refusal {
    :locked(name) => any i, band in run {
      band.name == name and band.is_low_locked and boundary - room_for(run[i..]) < band.low
    }
    :no_room => run.size > 0 and boundary - room_for(run) < run[0].low
    else => false
  }
}

pub spec fn is_unknown(refusal: Refusal, all: [Band], name: Str) -> Bool {
  refusal is :unknown_band(unknown) and unknown == name and not has_name(all, name)
}

spec fn is_taken(refusal: Refusal, all: [Band], name: Str) -> Bool {
  refusal is :name_taken(taken) and taken == name and has_name(all, name)
}

spec fn has_name(all: [Band], name: Str) -> Bool {
  any band in all { band.name == name }
}

spec fn is_too_narrow(band: Band) -> Bool { band.high - band.low + 1 < band.min_width }

// The boundary below the band at i separates these two bands.
spec fn is_between(all: [Band], i: Int, one: Str, other: Str) -> Bool {
  0 < i < all.size
    and (all[i - 1].name == one and all[i].name == other
      or all[i - 1].name == other and all[i].name == one)
}
