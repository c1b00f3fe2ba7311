// The counting model says what any step or revision has to do. It adds up minimum widths, and so
// works for numbers of any size. It shares no code with the package, and model.tests checks its
// single calls against a search of all layouts.
import bands { Band, Change, ConstraintReport, Refusal, Step, WidthChange }
import ./helpers { locks }

// Returns every reason that may be given, so the step has to succeed if there are none. A lock may
// be blamed only if nothing else is in the way.
pub fn reasons_to_refuse(all: [Band], step: Step) -> List<Refusal> {
  reasons = true_reasons(without_locks(all), step)
  if reasons.is_empty() { true_reasons(all, step) } else { reasons }
}

// Returns the bands after a step that there's no reason to refuse.
pub fn bands_after(all: [Band], step: Step) -> List<Band> {
  var after = copy all, locked = Set.of(locks(all)), top = all[all.size - 1].high
  match step {
    :move_boundary(_, _) | :resize(_, _, _) => after = placing_for(all, step).bands()
    :insert_below(_, band) | :insert_above(_, band) => {
      after = placing_for(all, step).bands()
      if band.is_low_locked { locked.add(band.low) }
    }
    :split(name, at, new_name, min_width) =>
      after.insert(position(all, name) + 1, Band { name: new_name, low: at, high: 0, min_width })
    :remove(name, into) => {
      removed = position(all, name)
      heir = position(all, into)
      after[heir].low = min(all[heir].low, all[removed].low)
      after.remove(removed)
    }
    :lock_boundary(below) => locked.add(all[position(all, below)].low)
    :unlock_boundary(below) => locked.retain(low => low != all[position(all, below)].low)
    :rename(name, new_name) => after[position(all, name)].name = new_name
    :move_top(to) => {
      top = to
      for i, band in all {
        after[i].low = Int(min(i128(band.low), i128(to) + 1 - room_for(all[i..])))
      }
    }
    :move_bottom(to) => for i, band in all {
      after[i].low = if i == 0 { to } else { Int(max(i128(band.low), to + room_for(all[..i]))) }
    }
    :shift_boundaries(by) => for i in 1..all.size { after[i].low += by }
  }

  // So far only the lows are right.
  for i in 0..after.size {
    after[i].high = if i + 1 < after.size { after[i + 1].low - 1 } else { top }
    after[i].is_low_locked = locked.has(after[i].low)
  }

  after
}

pub type Outcome = made(List<Band>) | stopped(step: Int, reasons: List<Refusal>)

// A revision is stopped by a lock only if it would be made with locks ignored.
pub fn expected_outcome(start: [Band], revision: [Step]) -> Outcome {
  free = walk(start, revision, ignores_locks: true)
  if free is :stopped(_, _) { free } else { walk(start, revision, ignores_locks: false) }
}

fn walk(start: [Band], revision: [Step], ignores_locks: Bool) -> Outcome {
  var all = copy start
  for i, step in revision {
    if ignores_locks { all = without_locks(all) }
    reasons = reasons_to_refuse(all, step)
    if not reasons.is_empty() { return :stopped(i + 1, reasons) }
    all = bands_after(all, step)
  }

  :made(all)
}

// Compares every old band with every new one.
pub fn changes_from(before: [Band], after: [Band]) -> List<Change> {
  var changes = List<Change>()
  for was in before {
    for now in after {
      low = max(was.low, now.low)
      high = min(was.high, now.high)
      if was.name != now.name and low <= high {
        changes.push(Change { low, high, from: was.name, to: now.name })
      }
    }
  }

  changes
}

// Tries every pair of locks, and every pair of bands.
pub fn expected_constraints(before: [Band], after: [Band]) -> ConstraintReport {
  var min_widths = List<WidthChange>()
  for now in after {
    for was in before {
      if was.name == now.name and was.min_width != now.min_width {
        min_widths.push(WidthChange { name: now.name, from: was.min_width, to: now.min_width })
      }
    }
  }

  ConstraintReport {
    locks_lost: locks(before).filter(place => not locks(after).has(place)).sorted(),
    locks_gained: locks(after).filter(place => not locks(before).has(place)).sorted(),
    min_widths,
  }
}

fn true_reasons(all: [Band], step: Step) -> List<Refusal> {
  var reasons = List<Refusal>()
  if added_name_in(step) is some(name) and has_band(all, name) { reasons.push(:name_taken(name)) }
  if step is :remove(_, into) and not has_band(all, into) { reasons.push(:unknown_band(into)) }
  if name_in(step) is some(name) and not has_band(all, name) {
    return reasons + [Refusal.unknown_band(name)]
  }

  match step {
    :move_boundary(_, _) | :insert_below(_, _) | :insert_above(_, _) =>
      reasons.append(placing_for(all, step).obstacles(all))
    :resize(name, low, _) => {
      was = all[position(all, name)]
      reasons.append(placing_for(all, step).obstacles(all))
      if was.is_low_locked and low != was.low { reasons.push(:locked(name)) }
    }
    :split(name, at, new_name, min_width) => {
      was = all[position(all, name)]
      if i128(at) - was.low < was.min_width { reasons.push(:too_narrow(name)) }
      if i128(was.high) + 1 - at < min_width { reasons.push(:too_narrow(new_name)) }
    }
    :remove(name, into) => if has_band(all, into) {
      removed = position(all, name)
      heir = position(all, into)
      above = all[max(removed, heir)]
      if (removed - heir).abs() != 1 {
        reasons.push(:not_a_neighbor(into))
      } else if above.is_low_locked {
        reasons.push(:locked(above.name))
      }
    }
    :lock_boundary(_) | :unlock_boundary(_) => {}
    :rename(name, new_name) => if new_name != name and has_band(all, new_name) {
      reasons.push(:name_taken(new_name))
    }
    :move_top(to) => {
      if i128(to) + 1 - all[0].low < room_for(all) { return [:no_room] }
      reasons.append(locks_moved_by(all, step))
    }
    :move_bottom(to) => {
      if i128(all[all.size - 1].high) + 1 - to < room_for(all) { return [:no_room] }
      reasons.append(locks_moved_by(all, step))
    }
    :shift_boundaries(by) => {
      squeezed = squeezed_by(all, by)
      reasons.append(if squeezed.is_empty() { locks_moved_by(all, step) } else { squeezed })
    }
  }

  reasons
}

// The step has to keep every band, and leave room for them all.
fn locks_moved_by(all: [Band], step: Step) -> List<Refusal> {
  after = bands_after(all, step)
  var reasons = List<Refusal>()
  for i, band in all {
    if band.is_low_locked and after[i].low != band.low { reasons.push(:locked(band.name)) }
  }

  reasons
}

// Measures every band between its new boundaries, wherever they land.
fn squeezed_by(all: [Band], by: Int) -> List<Refusal> {
  var boundaries = all.map(band => i128(band.low) + by), reasons = List<Refusal>()
  boundaries[0] = all[0].low
  boundaries.push(i128(all[all.size - 1].high) + 1)
  for i, band in all {
    if boundaries[i + 1] - boundaries[i] < band.min_width { reasons.push(:too_narrow(band.name)) }
  }

  reasons
}

fn name_in(step: Step) -> Text? {
  match step {
    :move_boundary(name, _) | :resize(name, _, _) | :split(name, _, _, _) => name
    :insert_below(name, _) | :insert_above(name, _) | :remove(name, _) => name
    :lock_boundary(name) | :unlock_boundary(name) | :rename(name, _) => name
    :move_top(_) | :move_bottom(_) | :shift_boundaries(_) => none
  }
}

// The name of the band that the step adds.
fn added_name_in(step: Step) -> Text? {
  match step {
    :split(_, _, name, _) => name
    :insert_below(_, band) | :insert_above(_, band) => band.name
    else => none
  }
}

fn has_band(all: [Band], name: Str) -> Bool { all.any(band => band.name == name) }

fn position(all: [Band], name: Str) -> Int {
  all.find_where(band => band.name == name) else panic("no band is named {name}")
}

pub fn without_locks(all: [Band]) -> List<Band> {
  all.map(band => Band { ..band, is_low_locked: false })
}

pub fn room_for(run: [Band]) -> i128 { run.sum(band => i128(band.min_width)) }

// The lower bands have to end just below `low`, and the upper ones have to begin at `end`. The
// values between those go to `middle`, which a move doesn't have.
type Placing { lower: List<Band>, low: i128, middle: Band?, end: i128, upper: List<Band> }

fn placing_for(all: [Band], step: Step) -> Placing {
  i = position(all, name_in(step) else panic("{step} names no band"))
  match step {
    :move_boundary(_, to) => Placing {
      lower: all[..i],
      low: to,
      middle: none,
      end: to,
      upper: all[i..],
    }
    :resize(_, low, high) => around(all[..i], Band { ..all[i], low, high }, all[i + 1..])
    :insert_below(_, band) => around(all[..i], band, all[i..])
    :insert_above(_, band) => around(all[..i + 1], band, all[i + 1..])
    else => panic("{step} isn't a move, a resize or an insert")
  }
}

fn around(lower: [Band], band: Band, upper: [Band]) -> Placing {
  Placing { lower, low: band.low, middle: band, end: i128(band.high) + 1, upper }
}

fn Placing.obstacles(self, all: [Band]) -> List<Refusal> {
  var found = List<Refusal>()
  if @middle is some(band) and @end - @low < band.min_width { found.push(:too_narrow(band.name)) }

  bottom = all[0].low
  if @lower.is_empty() {
    if @low != bottom { found.push(:range_end) }
  } else if @low - bottom < room_for(@lower) {
    found.push(:no_room)
  }

  top = i128(all[all.size - 1].high) + 1
  if @upper.is_empty() {
    if @end != top { found.push(:range_end) }
  } else if top - @end < room_for(@upper) {
    found.push(:no_room)
  }

  for j, band in @lower {
    if band.is_low_locked and @low - band.low < room_for(@lower[j..]) {
      found.push(:locked(band.name))
    }
  }

  is_insert = @lower.size + @upper.size == all.size and @middle is not none
  for j, band in @upper {
    stays = if j == 0 {
      band.low == @end or is_insert and band.low == @low
    } else {
      band.low - @end >= room_for(@upper[..j])
    }

    if band.is_low_locked and not stays { found.push(:locked(band.name)) }
  }

  found
}

// Gives each band its new low, and leaves the rest of it alone.
fn Placing.bands(self) -> List<Band> {
  var bands = List<Band>()
  for j, band in @lower {
    bands.push(Band { ..band, low: Int(min(i128(band.low), @low - room_for(@lower[j..]))) })
  }

  if @middle is some(band) { bands.push(band) }
  for j, band in @upper {
    low = if j == 0 { @end } else { max(i128(band.low), @end + room_for(@upper[..j])) }
    bands.push(Band { ..band, low: Int(low) })
  }

  bands
}
