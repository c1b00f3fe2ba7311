// The scales and steps that tests draw, on ranges and minimum widths too large to search. A number
// that's drawn blindly from so many would never only just fit, so each is drawn near a place where
// the answer changes.
import bands { Band, Step, Width }
import ./counting { room_for }
import ./helpers { highest, lowest }

type Eighth = Int where 0 <= it <= 8
pub type Nudge = Int where -1 <= it <= 1

// This chooses a band or a boundary, of those that there are.
pub type Pick = Int where 0 <= it <= 7

// An eighth of the way through Int is 2^61, so these include both of its ends, and zero.
type Landmark { eighth: Eighth, nudge: Nudge }
pub type Fit = one | half | all_but_one | all  // How much of a band's width is its minimum.
type StartBand { low: Landmark, fit: Fit, is_low_locked: Bool }

pub type Start { bands: List<StartBand>, is_whole_int: Bool, high: Landmark }
  where 1 <= bands.size <= 6

pub type Spot =
  | landmark(Landmark)
  | anywhere(Int)
  | packed_against(Pick, Nudge)  // The bands between here and this boundary are at their minimums.
  | unmoved(Nudge)

pub data NewBand { low: Spot, high: Spot, fit: Fit, extra: Nudge, is_low_locked: Bool }

// How to choose a call's arguments, from the bands as they are by then.
pub type DrawnCall =
  | move_boundary(Pick, Spot)
  | resize(Pick, Spot, Spot)
  | split(Pick, Spot, Fit, Nudge)
  | insert_below(Pick, NewBand)
  | insert_above(Pick, NewBand)
  | remove(Pick, Bool)
  | lock_boundary(Pick)
  | unlock_boundary(Pick)

// The same for any step of a revision.
pub type DrawnStep =
  | call(DrawnCall)
  | another_call(DrawnCall)  // This makes the calls likelier, since they're of eight kinds.
  | rename(Pick, new_name: Pick)
  | move_top(Spot)
  | move_bottom(Spot)
  | shift(Pick, Spot)  // As far as takes this boundary to this spot.

fn nearest_int(n: i128) -> Int { Int(max(i128(lowest), min(i128(highest), n))) }

fn Landmark.value(self) -> Int { nearest_int(i128(lowest) + (i128(@eighth) << 61) + @nudge) }

fn Fit.min_width(self, low: Int, high: Int, extra: Int = 0) -> Width {
  width = i128(high) - low + 1
  wanted = match self {
    :one => i128(1)
    :half => width / 2
    :all_but_one => width - 1
    :all => width
  }

  max(1, nearest_int(wanted + extra))
}

pub fn Start.as_bands(self) -> List<Band> {
  var starts = @bands.sorted_by(band => band.low.value())
  starts.dedup_by(band => band.low.value())
  top = if @is_whole_int {
    highest
  } else {
    max(@high.value(), starts[starts.size - 1].low.value())
  }

  var all = List<Band>()
  for i, start in starts {
    low = if i == 0 and @is_whole_int { lowest } else { start.low.value() }
    high = if i + 1 < starts.size { starts[i + 1].low.value() - 1 } else { top }
    all.push(Band {
      name: "band {i}",
      low,
      high,
      min_width: start.fit.min_width(low, high),
      is_low_locked: start.is_low_locked,
    })
  }

  all
}

// The first value above the boundary that has i bands below it.
fn boundary(all: [Band], i: Int) -> i128 {
  if i < all.size { i128(all[i].low) } else { i128(all[all.size - 1].high) + 1 }
}

// A new place for the boundary that has i bands below it.
fn Spot.boundary(self, all: [Band], i: Int) -> i128 {
  match self {
    :landmark(landmark) => i128(landmark.value())
    :anywhere(value) => i128(value)
    :packed_against(pick, nudge) => {
      j = pick % (all.size + 1)
      boundary(all, j) + nudge + if j < i { room_for(all[j..i]) } else { -room_for(all[i..j]) }
    }
    :unmoved(nudge) => boundary(all, i) + nudge
  }
}

fn Spot.low(self, all: [Band], i: Int) -> Int { nearest_int(@boundary(all, i)) }
fn Spot.high(self, all: [Band], i: Int) -> Int { nearest_int(@boundary(all, i + 1) - 1) }

fn NewBand.as_band(self, all: [Band], i: Int, name: Str) -> Band {
  low = @low.low(all, i)
  high = @high.high(all, i - 1)
  Band {
    name,
    low,
    high,
    min_width: @fit.min_width(low, high, @extra),
    is_low_locked: @is_low_locked,
  }
}

fn DrawnCall.pick(self) -> Pick {
  match self {
    :move_boundary(pick, _) | :resize(pick, _, _) | :split(pick, _, _, _) => pick
    :insert_below(pick, _) | :insert_above(pick, _) | :remove(pick, _) => pick
    :lock_boundary(pick) | :unlock_boundary(pick) => pick
  }
}

pub fn DrawnCall.as_step(self, all: [Band], new_name: Str) -> Step {
  i = @pick() % all.size
  name = all[i].name
  match self {
    :move_boundary(_, to) => :move_boundary(name, to.low(all, i))
    :resize(_, low, high) => :resize(name, low.low(all, i), high.high(all, i))
    :split(_, spot, fit, extra) => {
      at = spot.low(all, i + 1)
      :split(name, at, new_name, fit.min_width(at, all[i].high, extra))
    }
    :insert_below(_, band) => :insert_below(name, band.as_band(all, i, new_name))
    :insert_above(_, band) => :insert_above(name, band.as_band(all, i + 1, new_name))
    :remove(_, is_upward) =>
      :remove(name, all[(i + if is_upward { 1 } else { -1 }).floor_mod(all.size)].name)
    :lock_boundary(_) => :lock_boundary(name)
    :unlock_boundary(_) => :unlock_boundary(name)
  }
}

// A rename picks from the names that a start may have, so its name may be taken, or freed by then.
pub fn DrawnStep.as_step(self, all: [Band], new_name: Str) -> Step {
  match self {
    :call(call) | :another_call(call) => call.as_step(all, new_name)
    :rename(pick, name) => :rename(all[pick % all.size].name, "band {name}")
    :move_top(spot) => :move_top(spot.high(all, all.size - 1))
    :move_bottom(spot) => :move_bottom(spot.low(all, 0))
    :shift(pick, spot) => {
      i = pick % all.size
      :shift_boundaries(nearest_int(i128(spot.low(all, i)) - all[i].low))
    }
  }
}
