// What each step and revision in revising.stet has to do. Only claims use these definitions. For a
// step that's one of the calls in editing.stet, they repeat what that call claims. That's on
// purpose, so that one slip can't change both.

part of bands

internal spec fn Bands.allows(self, step: Step) -> Bool {
  match step {
    :move_boundary(below, to) => any i, band in @all {
      band.name == below
        and (i > 0 or to == @low)
        and fits_below(@all[..i], to)
        and fits_above(@all[i..], to)
    }
    :resize(name, low, high) => any i, band in @all {
      band.name == name
        and (low == band.low or not band.is_low_locked)
        and @fits_between(@all[..i], Band { ..band, low, high }, @all[i + 1..])
    }
    :insert_below(name, band) => any i, neighbor in @all {
      neighbor.name == name and @can_insert(i, band)
    }
    :insert_above(name, band) => any i, neighbor in @all {
      neighbor.name == name and @can_insert(i + 1, band)
    }
    :split(name, at, new_name, min_width) => not has_name(@all, new_name) and any band in @all {
      band.name == name and at - band.low >= band.min_width and band.high - at + 1 >= min_width
    }
    :remove(name, into) => any i in 1..@all.size {
      is_between(@all, i, name, into) and not @all[i].is_low_locked
    }
    :lock_boundary(below) | :unlock_boundary(below) => has_name(@all, below)
    :rename(name, new_name) =>
      has_name(@all, name) and (new_name == name or not has_name(@all, new_name))
    :move_top(to) => fits_below(@all, to + 1)
    :move_bottom(to) => fits_above(@all, to)
    :shift_boundaries(by) => can_shift(@all, by)
  }
}

// The refusal is true, and is the first that's true. A lock comes last.
internal spec fn stops_step(refusal: Refusal, scale: Bands, step: Step) -> Bool {
  all = scale.all
  match step {
    :move_boundary(below, to) => stops_move(refusal, all, below, to)
    :resize(name, low, high) => stops_resize(refusal, scale, name, low, high)
    :insert_below(name, band) => is_unknown(refusal, all, name) or any i, neighbor in all {
      neighbor.name == name and stops_insert(refusal, scale, i, band)
    }
    :insert_above(name, band) => is_unknown(refusal, all, name) or any i, neighbor in all {
      neighbor.name == name and stops_insert(refusal, scale, i + 1, band)
    }
    :split(name, at, new_name, min_width) =>
      stops_split(refusal, all, name, at, new_name, min_width)
    :remove(name, into) => stops_removal(refusal, all, name, into)
    :lock_boundary(below) | :unlock_boundary(below) => is_unknown(refusal, all, below)
    :rename(name, new_name) => stops_rename(refusal, all, name, new_name)
    :move_top(to) => stops_top(refusal, all, to)
    :move_bottom(to) => stops_bottom(refusal, all, to)
    :shift_boundaries(by) => stops_shift(refusal, all, by)
  }
}

// The bands after a step that succeeded.
internal spec fn is_made(before: [Band], step: Step, after: [Band]) -> Bool {
  match step {
    :move_boundary(below, to) => after.size == before.size and every i, band in before {
      if band.name == below {
        after[i].low == to
          and is_pushed_down(before[..i], after[..i])
          and is_pushed_up(before[i..], after[i..])
      }
    }
    :resize(name, low, high) => every i, band in before {
      if band.name == name {
        is_placed(after, before[..i], Band { ..band, low, high }, before[i + 1..])
      }
    }
    :insert_below(name, band) => every i, neighbor in before {
      if neighbor.name == name { is_inserted(before, after, i, band) }
    }
    :insert_above(name, band) => every i, neighbor in before {
      if neighbor.name == name { is_inserted(before, after, i + 1, band) }
    }
    :split(name, at, new_name, min_width) => every i, band in before {
      if band.name == name {
        band.low < at
          and after
            == before[..i]
              + [
                Band { ..band, high: at - 1 },
                Band { name: new_name, low: at, high: band.high, min_width, is_low_locked: false },
              ]
              + before[i + 1..]
      }
    }
    :remove(name, into) => every i, removed in before {
      every j, heir in before {
        if removed.name == name and heir.name == into { is_joined(before, after, min(i, j), heir) }
      }
    }
    :lock_boundary(below) => sets_lock(before, after, below, true)
    :unlock_boundary(below) => sets_lock(before, after, below, false)
    :rename(name, new_name) => is_renamed(before, after, name, new_name)
    :move_top(to) =>
      is_pushed_down(before, after) and locks_stay(before, after) and after.last()?.high == to
    :move_bottom(to) =>
      is_pushed_up(before, after) and locks_stay(before, after) and after.first()?.low == to
    :shift_boundaries(by) => is_shifted(before, after, by)
  }
}

spec fn is_renamed(before: [Band], after: [Band], name: Str, new_name: Str) -> Bool {
  after.size == before.size and every i, was in before {
    after[i] == if was.name == name { Band { ..was, name: new_name } } else { was }
  }
}

spec fn can_shift(all: [Band], by: Int) -> Bool {
  has_room_to_shift(all, by) and every i in 1..all.size { by == 0 or not all[i].is_low_locked }
}

// Each limit has moved by just that much, unless it's an end of the range. Nothing else differs.
spec fn is_shifted(before: [Band], after: [Band], by: Int) -> Bool {
  after.size == before.size and every i, was in before {
    after[i].is_same_band(was)
      and after[i].low == was.low + (if i == 0 { 0 } else { by })
      and after[i].high == was.high + if i == before.size - 1 { 0 } else { by }
  }
}

// A proof knows nothing of a step that runs out of memory, so that has a case of its own.
internal spec type Outcome = made(Bands) | refused(step: Int, refusal: Refusal) | unfinished

// What comes of making the steps one at a time, up to the first that's refused.
internal spec fn one_at_a_time(start: Bands, revision: [Step], ignores_locks: Bool) -> Outcome {
  last = revision.last() else return :made(start)
  so_far = one_at_a_time(start, revision[..revision.size - 1], ignores_locks)
  :made(scale) = so_far else return so_far
  if not ignores_locks { return outcome_of(scale, last, revision.size) }
  if scale.without_locks() returns free { return outcome_of(free, last, revision.size) }
  :unfinished
}

internal spec fn outcome_of(scale: Bands, step: Step, number: Int) -> Outcome {
  if scale.after(step) returns next { return :made(next) }
  if scale.after(step) fails refusal { return :refused(number, refusal) }
  :unfinished
}
