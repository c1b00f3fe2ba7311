// Compares the package with a model that keeps a name for each of ten values. The model doesn't
// push. It tries every possible layout, and picks the nearest one that breaks no rule.
import bands { Band, Bands, Change, Step }
import ./support/calls { apply, expect_refusal }
import ./support/counting { bands_after, reasons_to_refuse }
import ./support/helpers { highest, lowest }

const value_count = 10

// Where the range begins: around zero, one short of each end of Int, and at each end.
const bases: List<Int> = [-4, lowest + 1, highest - value_count, lowest, highest - value_count + 1]

type Name = a | b | c | d | e
type Value = Int where -1 <= it <= value_count  // This includes one past each end of the range.
type MinWidth = Int where 1 <= it <= 3
type NewBand { name: Name, low: Value, high: Value, min_width: MinWidth, is_low_locked: Bool }

type Count = Int where 0 <= it < value_count
type StartBand { width: Count, spare: Count, is_low_locked: Bool } where width >= 1
type Start { bands: List<StartBand> } where 1 <= bands.size <= 5

// A call as this model sees it. With so few names and values, generated ones often meet.
type SmallCall =
  | move_boundary(Name, Value)
  | resize(Name, Value, Value)
  | split(Name, Value, Name, MinWidth)
  | insert_below(Name, NewBand)
  | insert_above(Name, NewBand)
  | remove(Name, Name)
  | lock_boundary(Name)
  | unlock_boundary(Name)

type Model { owners: List<Name>, min_widths: Map<Name, Int>, locks: Set<Int> }

fn order_of(owners: [Name]) -> List<Name> {
  var order = copy owners
  order.dedup()
  order
}

fn low_of(owners: [Name], name: Name) -> Int? { owners.find(name) }
fn high_of(owners: [Name], name: Name) -> Int? { owners.find_last_where(owner => owner == name) }

fn spans(owners: [Name], name: Name, low: Int, high: Int) -> Bool {
  low_of(owners, name) == low and high_of(owners, name) == high
}

// Every way to share `size` values among these bands, in this order.
fn layouts(order: [Name], size: Int) -> List<List<Name>> {
  if order.size == 1 { return [List.filled(size, order[0])] }
  var found = List<List<Name>>()
  for width in 1..size {
    for rest in layouts(order[1..], size - width) {
      found.push(List.filled(width, order[0]) + rest)
    }
  }

  found
}

fn Model.allows(self, owners: [Name]) -> Bool {
  order = order_of(owners)
  if not order.all(
    name => owners.count(owner => owner == name) >= (@min_widths.get(name) else panic("no width"))
  ) {
    return false
  }

  @locks.all(lock => {
    below = owners[..lock] + @owners[..lock]
    above = owners[lock..] + @owners[lock..]
    not below.any(name => above.has(name))
  })
}

fn Model.distance_to(self, owners: [Name]) -> Int {
  order_of(@owners).sum(name => {
    was = low_of(@owners, name) else panic("the band is in the order")
    now = low_of(owners, name) else panic("a search never drops a band")
    (now - was).abs()
  })
}

fn Model.with_owners(self, owners: [Name]) -> Model? {
  if @allows(owners) { Model { ..self, owners } } else { none }
}

fn Model.nearest(self, order: [Name], is_wanted: fn([Name]) -> Bool) -> Model? {
  allowed = layouts(order, value_count).filter(owners => is_wanted(owners) and @allows(owners))
  @with_owners(try allowed.min_by(owners => @distance_to(owners)))
}

fn Model.with_name(self, name: Name, min_width: Int) -> Model? {
  if @owners.has(name) { return none }
  var next = copy self
  next.min_widths[name] = min_width
  next
}

fn Model.with_band(self, position: Int, band: NewBand) -> Model? {
  var order = order_of(@owners)
  order.insert(position, band.name)
  named = try @with_name(band.name, band.min_width)
  var next = try named.nearest(order, owners => spans(owners, band.name, band.low, band.high))
  if band.is_low_locked { next.locks.add(band.low) }
  next
}

// Returns none if the edit has to be refused.
fn Model.after(self, call: SmallCall) -> Model? {
  order = order_of(@owners)
  match call {
    :move_boundary(name, to) => @nearest(order, owners => low_of(owners, name) == to)
    :resize(name, low, high) => @nearest(order, owners => spans(owners, name, low, high))
    :split(name, at, new_name, min_width) => {
      if not ((try low_of(@owners, name)) < at <= (try high_of(@owners, name))) { return none }
      owners = List.filled_by(value_count, i => if i >= at and @owners[i] == name {
        new_name
      } else {
        @owners[i]
      })

      (try @with_name(new_name, min_width)).with_owners(owners)
    }
    :insert_below(name, band) => @with_band(try order.find(name), band)
    :insert_above(name, band) => @with_band((try order.find(name)) + 1, band)
    :remove(name, into) => {
      if ((try order.find(name)) - (try order.find(into))).abs() != 1 { return none }
      @with_owners(@owners.map(owner => if owner == name { into } else { owner }))
    }
    :lock_boundary(name) => Model {
      ..self,
      locks: @locks.union(Set.of([try low_of(@owners, name)])),
    }
    :unlock_boundary(name) => Model {
      ..self,
      locks: @locks.difference(Set.of([try low_of(@owners, name)])),
    }
  }
}

// The model's value 0 is `base` in the package.
fn Model.as_bands(self, base: Int) -> List<Band> {
  var all = List<Band>()
  for value, name in @owners {
    if value == 0 or @owners[value - 1] != name {
      min_width = @min_widths.get(name) else panic("no width")
      all.push(Band {
        name: name.name,
        low: base + value,
        high: 0,
        min_width,
        is_low_locked: @locks.has(value),
      })
    }

    all[all.size - 1].high = base + value
  }

  all
}

fn Model.changes_to(self, next: Model, base: Int) -> List<Change> {
  var changes = List<Change>()
  for value, from in @owners {
    to = next.owners[value]
    if from == to { continue }
    if value == 0 or (@owners[value - 1], next.owners[value - 1]) != (from, to) {
      changes.push(Change { low: base + value, high: 0, from: from.name, to: to.name })
    }

    changes[changes.size - 1].high = base + value
  }

  changes
}

fn NewBand.as_band(self, base: Int) -> Band? {
  Band {
    name: @name.name,
    low: try base.checked_add(@low),
    high: try base.checked_add(@high),
    min_width: @min_width,
    is_low_locked: @is_low_locked,
  }
}

// Returns none for a value past an end of Int, which no caller could pass.
fn SmallCall.as_step(self, base: Int) -> Step? {
  match self {
    :move_boundary(name, to) => :move_boundary(name.name, try base.checked_add(to))
    :resize(name, low, high) =>
      :resize(name.name, try base.checked_add(low), try base.checked_add(high))
    :split(name, at, new_name, width) =>
      :split(name.name, try base.checked_add(at), new_name.name, width)
    :insert_below(name, band) => :insert_below(name.name, try band.as_band(base))
    :insert_above(name, band) => :insert_above(name.name, try band.as_band(base))
    :remove(name, into) => :remove(name.name, into.name)
    :lock_boundary(name) => :lock_boundary(name.name)
    :unlock_boundary(name) => :unlock_boundary(name.name)
  }
}

fn four_bands() -> Model {
  Model {
    owners: [:a, :a, :b, :b, :b, :c, :c, :c, :d, :d],
    min_widths: Map.of_pairs([(Name.a, 1), (Name.b, 2), (Name.c, 1), (Name.d, 1)]),
    locks: Set(),
  }
}

// Each band takes what it asks for while there are values left, and the last takes the rest.
fn Start.as_model(self) -> Model {
  var model = Model { owners: [], min_widths: Map(), locks: Set() }
  for i, band in @bands {
    left = value_count - model.owners.size
    if left == 0 { break }
    width = if i == @bands.size - 1 { left } else { min(band.width, left) }
    name = Name.all[i]
    if band.is_low_locked { model.locks.add(model.owners.size) }
    model.min_widths[name] = max(1, width - band.spare)
    model.owners.grow_by(width, name)
  }

  model
}

fn check_edits(start: Model, calls: [SmallCall], base: Int) {
  var model = copy start
  var scale = Bands.new(model.as_bands(base))
  for call in calls {
    step = call.as_step(base) else continue
    if model.after(call) is some(next) {
      expect reasons_to_refuse(scale.all, step) == []
      expect bands_after(scale.all, step) == next.as_bands(base)
      expect apply(edit scale, step) == model.changes_to(next, base)
      model = next
    } else {
      expect_refusal(edit scale, step)
    }

    expect scale.all == model.as_bands(base)
    for value in -1..=value_count {
      shifted = base.checked_add(value) else continue
      expect scale.band_for(shifted)?.name == model.owners.get(value)?.name
    }
  }
}

// Most generated edits are refused, so this makes sure of the ones that only just fit.
fn check_every_edit(start: Model, name: Name, base: Int) {
  for other in Name.all { check_edits(start, [:remove(name, other)], base) }
  for low in -1..=value_count {
    check_edits(start, [:move_boundary(name, low)], base)
    check_edits(start, [:split(name, low, :e, 2)], base)
    for high in -1..=value_count {
      band = NewBand { name: :e, low, high, min_width: 1, is_low_locked: false }
      check_edits(start, [:resize(name, low, high)], base)
      check_edits(start, [:insert_below(name, band)], base)
      check_edits(start, [:insert_above(name, band)], base)
    }
  }
}

test "any series of edits agrees with the model" (calls: List<SmallCall>) {
  check_edits(four_bands(), calls, each(bases))
}

test "any series of edits agrees with the model, from any start" (
  start: Start,
  calls: List<SmallCall>,
) {
  check_edits(start.as_model(), calls, each(bases))
}

test "every edit of four bands agrees with the model, wherever the lock is" {
  set_time_limit(120s)

  // No band is named e yet, so that one locks nothing.
  lock = SmallCall.lock_boundary(each(Name.all))
  check_edits(four_bands(), [lock], 0)
  check_every_edit(four_bands().after(lock) else four_bands(), each(Name.all), 0)
}

test "every edit of a band agrees with the model, from any start" (
  start: Start,
  pick: u8,
  base: u8,
) {
  set_time_limit(120s)
  model = start.as_model()
  order = order_of(model.owners)
  check_every_edit(model, order[pick % order.size], bases[base % bases.size])
}
