// What has to be so for each Flaw and each Refusal to be true. Only claims use these definitions.
// Where several reasons are true, they allow any of them.

import ./band { Band }
import ./bands { Flaw, Refusal }

pub spec fn is_flaw_of(flaw: Flaw, all: [Band]) -> Bool {
  match flaw {
    :no_bands => all.size == 0
    :too_narrow(name) => any band in all { band.name == name and is_too_narrow(band) }
    :repeated_name(name) => any i, band in all { band.name == name and has_name(all[..i], name) }
    :gap_below(name) => any i in 1..all.size {
      all[i].name == name and all[i].low > all[i - 1].high + 1
    }
    :overlap_below(name) => any i in 1..all.size {
      all[i].name == name and all[i].low <= all[i - 1].high
    }
  }
}

pub spec fn stops_split(
  refusal: Refusal,
  all: [Band],
  name: Str,
  at: Int,
  new_name: Str,
  min_width: Int,
) -> Bool {
  match refusal {
    :unknown_band(_) => is_unknown(refusal, all, name)
    :name_taken(_) => is_taken(refusal, all, new_name)
    :too_narrow(part) => any whole in all {
      whole.name == name
        and (part == name and at - whole.low < whole.min_width
          or part == new_name and whole.high - at + 1 < min_width)
    }
    else => false
  }
}

pub spec fn stops_removal(refusal: Refusal, all: [Band], name: Str, into: Str) -> Bool {
  match refusal {
    :unknown_band(_) => is_unknown(refusal, all, name) or is_unknown(refusal, all, into)
    :not_a_neighbor(heir) => heir == into
      and has_name(all, name)
      and has_name(all, into)
      and every i in 1..all.size { not is_between(all, i, name, into) }
    :locked(above) => any i in 1..all.size {
      all[i].name == above and all[i].is_low_locked and is_between(all, i, name, into)
    }
    else => false
  }
}

pub spec fn is_unknown(refusal: Refusal, all: [Band], name: Str) -> Bool {
  refusal is :unknown_band(unknown) and unknown == name and not has_name(all, name)
}

spec fn is_taken(refusal: Refusal, all: [Band], name: Str) -> Bool {
  refusal is :name_taken(taken) and taken == name and has_name(all, name)
}

spec fn has_name(all: [Band], name: Str) -> Bool {
  any band in all { band.name == name }
}

spec fn is_too_narrow(band: Band) -> Bool { band.high - band.low + 1 < band.min_width }

// The boundary below the band at i separates these two bands.
spec fn is_between(all: [Band], i: Int, one: Str, other: Str) -> Bool {
  0 < i < all.size
    and (all[i - 1].name == one and all[i].name == other
      or all[i - 1].name == other and all[i].name == one)
}
