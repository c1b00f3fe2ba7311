// The edits that are single calls. revising.stet makes several as one, and has the four steps that
// only a revision can make.

part of bands

// Cuts a band in two. The values from `at` up go to a new band, and the rest stay. Both parts have
// to be wide enough as they are, since a split pushes nothing.
pub fn Bands.split(
  edit self,
  name: Str,
  at: Int,
  new_name: Str,
  min_width: Width = 1,
) -> List<Change> fails Refusal {
  claim if succeeds { is_safe_edit(old @all, @all, result) } else { identical(self, old self) }
  claim if fails refusal {
    stops_split(refusal, old @all, name, at, new_name, min_width)
  }

  claim succeeds
    == ((old self).band_named(new_name) is none
      and (old self).band_named(name) is some(band)
      and at - band.low >= band.min_width
      and band.high - at + 1 >= min_width)
  claim every i, band in old @all {
    if succeeds and band.name == name {
      @all
        == (old @all)[..i]
          + [
            Band { ..band, high: at - 1 },
            Band { name: new_name, low: at, high: band.high, min_width, is_low_locked: false },
          ]
          + (old @all)[i + 1..]
    }
  }

  i = @position_of(name)
  @check_name_is_free(new_name)
  whole = @all[i]
  if i128(at) - whole.low < whole.min_width { fail :too_narrow(name) }
  upper = Band { name: new_name, low: at, high: whole.high, min_width }
  if upper.width() < min_width { fail :too_narrow(new_name) }
  lower = Band { ..whole, high: at - 1 }
  @replace_all(@all[..i] + [lower, upper] + @all[i + 1..])
}

// Moves the boundary below a band, so that the band begins at `to`. The bands that it runs into
// shrink to their minimum widths, nearest first, and are pushed along.
pub fn Bands.move_boundary(edit self, below: Str, to: Int) -> List<Change> fails Refusal {
  spec before = old @all
  claim if succeeds { is_safe_edit(before, @all, result) } else { identical(self, old self) }
  claim if (old self).band_named(below) is none { fails }
  claim if fails refusal { stops_move(refusal, before, below, to) }
  claim every i, band in before {
    if band.name == below {
      succeeds
        == ((i > 0 or to == @low) and fits_below(before[..i], to) and fits_above(before[i..], to))
    }
  }

  claim every i, band in before {
    if succeeds and band.name == below {
      @all.size == before.size
        and @all[i].low == to
        and is_pushed_down(before[..i], @all[..i])
        and is_pushed_up(before[i..], @all[i..])
    }
  }

  i = @position_of(below)
  if i == 0 and to != @low { fail :range_end }
  lower = fit_below(@all[..i], to)
  upper = fit_above(@all[i..], to)
  check_locks(@all[..i], lower)
  check_locks(@all[i..], upper)
  proof chain_is_ordered(@all)
  proof chain_is_ordered(lower + upper)
  @replace_all(lower + upper)
}

// Gives a band new limits. Its neighbors stretch to meet it, or are pushed out of its way.
pub fn Bands.resize(edit self, name: Str, low: Int, high: Int) -> List<Change> fails Refusal {
  spec before = old @all
  claim if succeeds { is_safe_edit(before, @all, result) } else { identical(self, old self) }
  claim if (old self).band_named(name) is none { fails }
  claim if fails refusal { stops_resize(refusal, old self, name, low, high) }
  claim every i, band in before {
    if band.name == name {
      succeeds
        == ((low == band.low or not band.is_low_locked)
          and (old self).fits_between(before[..i], Band { ..band, low, high }, before[i + 1..]))
    }
  }

  claim every i, band in before {
    if succeeds and band.name == name {
      is_placed(@all, before[..i], Band { ..band, low, high }, before[i + 1..])
    }
  }

  i = @position_of(name)
  edited = @place_between(@all[..i], Band { ..@all[i], low, high }, @all[i + 1..])
  if @all[i].is_low_locked and low != @all[i].low { fail :locked(name) }
  proof chain_is_ordered(@all)
  proof chain_is_ordered(edited)
  @replace_all(edited)
}

// Adds a band just below the named one, with exactly the limits that it has. The bands on each side
// stretch to meet it, or are pushed out of its way.
pub fn Bands.insert_below(edit self, name: Str, band: Band) -> List<Change> fails Refusal {
  claim if succeeds { is_safe_edit(old @all, @all, result) } else { identical(self, old self) }
  claim if (old self).band_named(name) is none { fails }
  claim every i, neighbor in old @all {
    if neighbor.name == name {
      succeeds == (old self).can_insert(i, band) and (fails or is_inserted(old @all, @all, i, band))
    }
  }

  claim if fails refusal {
    is_unknown(refusal, old @all, name) or any i, neighbor in old @all {
      neighbor.name == name and stops_insert(refusal, old self, i, band)
    }
  }

  @insert_at(@position_of(name), band)
}

// The same, just above the named band.
pub fn Bands.insert_above(edit self, name: Str, band: Band) -> List<Change> fails Refusal {
  claim if succeeds { is_safe_edit(old @all, @all, result) } else { identical(self, old self) }
  claim if (old self).band_named(name) is none { fails }
  claim every i, neighbor in old @all {
    if neighbor.name == name {
      succeeds == (old self).can_insert(i + 1, band)
        and (fails or is_inserted(old @all, @all, i + 1, band))
    }
  }

  claim if fails refusal {
    is_unknown(refusal, old @all, name) or any i, neighbor in old @all {
      neighbor.name == name and stops_insert(refusal, old self, i + 1, band)
    }
  }

  @insert_at(@position_of(name) + 1, band)
}

fn Bands.insert_at(edit self, i: Size, band: Band) -> List<Change> fails Refusal {
  proved require i <= @all.size
  claim if succeeds { is_safe_edit(old @all, @all, result) } else { identical(self, old self) }
  claim succeeds == (old self).can_insert(i, band)
  claim if succeeds { is_inserted(old @all, @all, i, band) }
  claim if fails refusal { stops_insert(refusal, old self, i, band) }

  @check_name_is_free(band.name)
  var added = copy band, upper = copy @all[i..]

  // A lock holds a place, so it passes to a band that now begins there.
  if not upper.is_empty() and upper[0].is_low_locked and upper[0].low == band.low {
    upper[0].is_low_locked = false
    added.is_low_locked = true
  }

  prove (added, upper) == with_lock_passed(band, @all[i..])
  edited = @place_between(@all[..i], added, upper)
  proof chain_is_ordered(@all)
  proof chain_is_ordered(edited)
  @replace_all(edited)
}

// Removes a band, and gives all of its values to the neighbor named `into`.
pub fn Bands.remove(edit self, name: Str, into: Str) -> List<Change> fails Refusal {
  spec before = old @all
  claim if succeeds { is_safe_edit(before, @all, result) } else { identical(self, old self) }
  claim if fails refusal { stops_removal(refusal, before, name, into) }
  claim if (old self).band_named(name) is none or (old self).band_named(into) is none { fails }
  claim every i, removed in before {
    every j, heir in before {
      if removed.name == name and heir.name == into {
        succeeds == ((i - j).abs() == 1 and not before[max(i, j)].is_low_locked)
          and (fails or is_joined(before, @all, min(i, j), heir))
      }
    }
  }

  removed_at = @position_of(name)
  heir_at = @position_of(into)
  if (removed_at - heir_at).abs() != 1 { fail :not_a_neighbor(into) }
  i = min(removed_at, heir_at)
  lower = @all[i]
  upper = @all[i + 1]
  if upper.is_low_locked { fail :locked(upper.name) }
  joined = Band {
    ..@all[heir_at],
    low: lower.low,
    high: upper.high,
    is_low_locked: lower.is_low_locked,
  }

  proof chain_is_ordered(@all)
  @replace_all(@all[..i] + [joined] + @all[i + 2..])
}

// Locks the boundary below a band. Until it's unlocked, an edit that would shift it is refused.
pub fn Bands.lock_boundary(edit self, below: Str) fails Refusal {
  claim fails == ((old self).band_named(below) is none)
  claim if fails refusal { is_unknown(refusal, old @all, below) }
  claim sets_lock(old @all, @all, below, true)

  @all[@position_of(below)].is_low_locked = true
}

pub fn Bands.unlock_boundary(edit self, below: Str) fails Refusal {
  claim fails == ((old self).band_named(below) is none)
  claim if fails refusal { is_unknown(refusal, old @all, below) }
  claim sets_lock(old @all, @all, below, false)

  @all[@position_of(below)].is_low_locked = false
}

fn Bands.position_of(self, name: Str) -> Size fails Refusal {
  @all.find_where(band => band.name == name) else fail :unknown_band(name)
}

fn Bands.check_name_is_free(self, name: Str) fails Refusal {
  if @band_named(name) is not none { fail :name_taken(name) }
}

// Returns a cover of the range in which `band` has exactly its own limits.
fn Bands.place_between(self, lower: [Band], band: Band, upper: [Band]) -> List<Band> fails Refusal {
  proved require lower.size == 0 or is_chain(lower) and lower[0].low == @low
  proved require upper.size == 0 or is_chain(upper) and upper[upper.size - 1].high == @high
  claim succeeds == @fits_between(lower, band, upper)
  claim if fails refusal { stops_placing(refusal, self, lower, band, upper) }
  claim if succeeds {
    covers(result, @low, @high) and is_placed(result, lower, band, upper)
  }

  claim if succeeds {
    locks_stay(lower, result[..lower.size]) and locks_stay(upper, result[lower.size + 1..])
  }

  if band.width() < band.min_width { fail :too_narrow(band.name) }
  if lower.is_empty() and band.low != @low { fail :range_end }
  if upper.is_empty() and band.high != @high { fail :range_end }
  below = fit_below(lower, band.low)
  above = fit_above(upper, i128(band.high) + 1)
  check_locks(lower, below)
  check_locks(upper, above)
  below + [band] + above
}

// A split, move, resize, insert or removal builds a new list and ends here, so one that's refused
// partway has changed nothing.
fn Bands.replace_all(edit self, take edited: List<Band>) -> List<Change> {
  proved require covers(edited, @low, @high) and has_unique_names(edited)
  proved require keeps_locks(@all, edited)
  claim @all == old edited and @low == old @low and @high == old @high
  claim is_safe_edit(old @all, @all, result)

  changes = changes_between(@all, edited)
  @all = edited
  changes
}
