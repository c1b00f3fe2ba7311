// A model that adds up minimum widths, and so works for numbers of any size. It shares no code with
// the package, and model.tests checks it against a search of all layouts.
import bands { Band, Bands, Change, Refusal, Step }
import ./calls { apply }

// Makes a call that has to be refused, for a reason that's true. If that's a lock, unlocking has to
// help. If it isn't, the locks mustn't have made any difference.
pub fn expect_refusal(edit scale: Bands, step: Step) {
  reasons = reasons_to_refuse(scale.all, step)
  _ = apply(edit scale, step) catch refusal {
    expect reasons.has(refusal)
    if refusal is :locked(name) {
      expect name != scale.all[0].name
      expect_unlocking_helps(scale, step)
    } else {
      expect refusal_of(Bands.new(without_locks(scale.all)), step) == refusal
    }

    return
  }

  panic("{step} wasn't refused")
}

// Unlocks each boundary as it's named, which has to end in success.
fn expect_unlocking_helps(take scale: Bands, step: Step) {
  while refusal_of(scale, step) is some(refusal) {
    :locked(name) = refusal else panic("a boundary was unlocked for nothing: {refusal}")
    expect reasons_to_refuse(scale.all, step).has(refusal)
    scale.unlock_boundary(name)
  }
}

fn refusal_of(take scale: Bands, step: Step) -> Refusal? {
  _ = apply(edit scale, step) catch refusal { return refusal }
  none
}

// Returns every reason that may be given, so the call has to succeed if there are none. A lock may
// be blamed only if nothing else is in the way.
pub fn reasons_to_refuse(all: [Band], step: Step) -> List<Refusal> {
  reasons = true_reasons(without_locks(all), step)
  if reasons.is_empty() { true_reasons(all, step) } else { reasons }
}

pub fn without_locks(all: [Band]) -> List<Band> {
  all.map(band => Band { ..band, is_low_locked: false })
}

fn true_reasons(all: [Band], step: Step) -> List<Refusal> {
  var reasons = List<Refusal>()
  if new_name_in(step) is some(name) and position(all, name) is not none {
    reasons.push(:name_taken(name))
  }

  if step is :remove(_, into) and position(all, into) is none { reasons.push(:unknown_band(into)) }
  i = position(all, name_in(step)) else return reasons + [Refusal.unknown_band(name_in(step))]
  was = all[i]
  if placing_for(all, i, step) is some(placing) { reasons.append(placing.obstacles(all)) }
  match step {
    :resize(name, low, _) if was.is_low_locked and low != was.low => reasons.push(:locked(name))
    :split(name, at, new_name, min_width) => {
      if i128(at) - was.low < was.min_width { reasons.push(:too_narrow(name)) }
      if i128(was.high) + 1 - at < min_width { reasons.push(:too_narrow(new_name)) }
    }
    :remove(_, into) => if position(all, into) is some(j) {
      above = all[max(i, j)]
      if (i - j).abs() != 1 {
        reasons.push(:not_a_neighbor(into))
      } else if above.is_low_locked {
        reasons.push(:locked(above.name))
      }
    }
    else => {}
  }

  reasons
}

// Returns the bands after a call that there's no reason to refuse.
pub fn bands_after(all: [Band], step: Step) -> List<Band> {
  i = position(all, name_in(step)) else panic("the call is refused")
  var locks = Set.of(all.filter(band => band.is_low_locked).map(band => band.low))
  var after = copy all
  if placing_for(all, i, step) is some(placing) { after = placing.bands() }
  match step {
    :split(_, at, name, min_width) =>
      after.insert(i + 1, Band { name, low: at, high: 0, min_width })
    :insert_below(_, band) | :insert_above(_, band) => if band.is_low_locked { locks.add(band.low) }
    :remove(_, into) => {
      heir = position(all, into) else panic("the call is refused")
      after[heir].low = min(all[heir].low, all[i].low)
      after.remove(i)
    }
    :lock_boundary(_) => locks.add(all[i].low)
    :unlock_boundary(_) => locks.retain(low => low != all[i].low)
    else => {}
  }

  // So far only the lows are right.
  for j in 0..after.size {
    after[j].high = if j + 1 < after.size { after[j + 1].low - 1 } else { all[all.size - 1].high }
    after[j].is_low_locked = locks.has(after[j].low)
  }

  after
}

// Compares every old band with every new one.
pub fn changes_from(before: [Band], after: [Band]) -> List<Change> {
  var changes = List<Change>()
  for was in before {
    for now in after {
      low = max(was.low, now.low)
      high = min(was.high, now.high)
      if was.name != now.name and low <= high {
        changes.push(Change { low, high, from: was.name, to: now.name })
      }
    }
  }

  changes
}

pub fn position(all: [Band], name: Str) -> Int? { all.find_where(band => band.name == name) }

fn name_in(step: Step) -> Text {
  match step {
    :move_boundary(name, _) | :resize(name, _, _) | :split(name, _, _, _) => name
    :insert_below(name, _) | :insert_above(name, _) | :remove(name, _) => name
    :lock_boundary(name) | :unlock_boundary(name) => name
    else => panic("only a revision can make {step}")
  }
}

fn new_name_in(step: Step) -> Text? {
  match step {
    :split(_, _, name, _) => name
    :insert_below(_, band) | :insert_above(_, band) => band.name
    else => none
  }
}

pub fn room_for(run: [Band]) -> i128 { run.sum(band => i128(band.min_width)) }

// The lower bands have to end just below `low`, and the upper ones have to begin at `end`. The
// values between those go to `middle`, which a move doesn't have.
type Placing { lower: List<Band>, low: i128, middle: Band?, end: i128, upper: List<Band> }

// The call names the band at i. Returns none if it's a call that pushes nothing.
fn placing_for(all: [Band], i: Int, step: Step) -> Placing? {
  match step {
    :move_boundary(_, to) => Placing {
      lower: all[..i],
      low: to,
      middle: none,
      end: to,
      upper: all[i..],
    }
    :resize(_, low, high) => around(all[..i], Band { ..all[i], low, high }, all[i + 1..])
    :insert_below(_, band) => around(all[..i], band, all[i..])
    :insert_above(_, band) => around(all[..i + 1], band, all[i + 1..])
    else => none
  }
}

fn around(lower: [Band], band: Band, upper: [Band]) -> Placing {
  Placing { lower, low: band.low, middle: band, end: i128(band.high) + 1, upper }
}

fn Placing.obstacles(self, all: [Band]) -> List<Refusal> {
  var found = List<Refusal>()
  if @middle is some(band) and @end - @low < band.min_width { found.push(:too_narrow(band.name)) }

  bottom = all[0].low
  if @lower.is_empty() {
    if @low != bottom { found.push(:range_end) }
  } else if @low - bottom < room_for(@lower) {
    found.push(:no_room)
  }

  top = i128(all[all.size - 1].high) + 1
  if @upper.is_empty() {
    if @end != top { found.push(:range_end) }
  } else if top - @end < room_for(@upper) {
    found.push(:no_room)
  }

  for j, band in @lower {
    if band.is_low_locked and @low - band.low < room_for(@lower[j..]) {
      found.push(:locked(band.name))
    }
  }

  is_insert = @lower.size + @upper.size == all.size and @middle is not none
  for j, band in @upper {
    stays = if j == 0 {
      band.low == @end or is_insert and band.low == @low
    } else {
      band.low - @end >= room_for(@upper[..j])
    }

    if band.is_low_locked and not stays { found.push(:locked(band.name)) }
  }

  found
}

// Gives each band its new low, and leaves the rest of it alone.
fn Placing.bands(self) -> List<Band> {
  var bands = List<Band>()
  for j, band in @lower {
    bands.push(Band { ..band, low: Int(min(i128(band.low), @low - room_for(@lower[j..]))) })
  }

  if @middle is some(band) { bands.push(band) }
  for j, band in @upper {
    low = if j == 0 { @end } else { max(i128(band.low), @end + room_for(@upper[..j])) }
    bands.push(Band { ..band, low: Int(low) })
  }

  bands
}
