// Compares revisions with the counting model, which is given the new steps here. A revision of
// blindly drawn steps would seldom get past its first, so each is drawn to suit the bands by then.
import bands {
  Band, Bands, ChangedScale, ConstraintReport, RefusedStep, Refusal, Step, WidthChange, compare,
}
import ./counting {
  bands_after, changes_from, position, reasons_to_refuse, room_for, without_locks,
}
import ./wide { DrawnCall, Pick, Spot, Start, nearest_int }

fn is_a_call(step: Step) -> Bool {
  step is not (:rename(_, _) | :move_top(_) | :move_bottom(_) | :shift_boundaries(_))
}

// Every reason that may be given for refusing this step by itself.
fn reasons_against(all: [Band], step: Step) -> List<Refusal> {
  if is_a_call(step) { return reasons_to_refuse(all, step) }
  match step {
    :rename(name, _) if position(all, name) is none => return [:unknown_band(name)]
    :rename(name, new_name) if new_name != name and position(all, new_name) is not none =>
      return [:name_taken(new_name)]
    :move_top(to) if i128(to) + 1 - all[0].low < room_for(all) => return [:no_room]
    :move_bottom(to) if i128(all[all.size - 1].high) + 1 - to < room_for(all) => return [:no_room]
    :shift_boundaries(by) => {
      squeezed = squeezed_by(all, by)
      if not squeezed.is_empty() { return squeezed }
    }
    else => {}
  }

  var reasons = List<Refusal>()
  for i, band in after_step(all, step) {
    if band.is_low_locked and band.low != all[i].low { reasons.push(:locked(band.name)) }
  }

  reasons
}

// Measures every band between its new boundaries, wherever they land.
fn squeezed_by(all: [Band], by: Int) -> List<Refusal> {
  var boundaries = all.map(band => i128(band.low) + by), reasons = List<Refusal>()
  boundaries[0] = all[0].low
  boundaries.push(i128(all[all.size - 1].high) + 1)
  for i, band in all {
    if boundaries[i + 1] - boundaries[i] < band.min_width { reasons.push(:too_narrow(band.name)) }
  }

  reasons
}

fn after_step(all: [Band], step: Step) -> List<Band> {
  if is_a_call(step) { return bands_after(all, step) }
  var after = copy all
  for i, band in all {
    match step {
      :rename(name, new_name) if band.name == name => after[i].name = new_name
      :move_top(to) => {
        after[i].low = Int(min(i128(band.low), i128(to) + 1 - room_for(all[i..])))
        after[i].high = to
      }
      :move_bottom(to) => after[i].low = if i == 0 {
        to
      } else {
        Int(max(i128(band.low), to + room_for(all[..i])))
      }
      :shift_boundaries(by) if i > 0 => after[i].low += by
      else => {}
    }

    if i > 0 { after[i - 1].high = after[i].low - 1 }
  }

  after
}

type Outcome = made(List<Band>) | stopped(step: Int, reasons: List<Refusal>)

fn walk(start: [Band], revision: [Step], ignores_locks: Bool) -> Outcome {
  var all = copy start
  for i, step in revision {
    if ignores_locks { all = without_locks(all) }
    reasons = reasons_against(all, step)
    if not reasons.is_empty() { return :stopped(i + 1, reasons) }
    all = after_step(all, step)
  }

  :made(all)
}

fn expected_outcome(start: [Band], revision: [Step]) -> Outcome {
  free = walk(start, revision, ignores_locks: true)
  if free is :stopped(_, _) { free } else { walk(start, revision, ignores_locks: false) }
}

fn locks(all: [Band]) -> List<Int> { all.filter(band => band.is_low_locked).map(band => band.low) }

// Tries every pair of locks, and every pair of bands.
fn expected_constraints(before: [Band], after: [Band]) -> ConstraintReport {
  var min_widths = List<WidthChange>()
  for now in after {
    for was in before {
      if was.name == now.name and was.min_width != now.min_width {
        min_widths.push(WidthChange { name: now.name, from: was.min_width, to: now.min_width })
      }
    }
  }

  ConstraintReport {
    locks_lost: locks(before).filter(place => not locks(after).has(place)).sorted(),
    locks_gained: locks(after).filter(place => not locks(before).has(place)).sorted(),
    min_widths,
  }
}

// The revision is made on condition, and then retried.
fn check_condition(start: Bands, revision: [Step]) {
  var scale = copy start
  preview = start.preview(revision)
  expect scale.revise_if_unchanged(start.all, revision) == preview.report
  if preview.scale == start {
    expect scale.revise_if_unchanged(start.all, revision) == preview.report
  } else {
    expect scale.revise_if_unchanged(start.all, revision) fails ChangedScale {}
  }

  expect scale == preview.scale
}

// Once a lock has been blamed, this unlocks each one that's named, which has to end in success.
fn check_revision(start: Bands, take revision: List<Step>) {
  var scale = copy start, has_unlocked = false
  loop {
    expected = expected_outcome(start.all, revision)
    report = scale.revise(revision) catch refused {
      expect expected is :stopped(step, reasons)
        and step == refused.step
        and reasons.has(refused.refusal)
      expect scale.revise_if_unchanged(start.all, revision) fails RefusedStep(same)
        and same == refused
      expect scale == start
      expect start.preview(revision) fails refused
      :locked(name) = refused.refusal else {
        expect not has_unlocked
        return
      }

      revision.insert(refused.step - 1, :unlock_boundary(below: name))
      has_unlocked = true
      continue
    }

    expect expected == :made(scale.all)
    expect scale == Bands.new(scale.all)
    expect report == compare(start, scale) and report.changed == changes_from(start.all, scale.all)
    preview = start.preview(revision)
    expect preview.report == report and preview.scale == scale
    expect preview.constraints == expected_constraints(start.all, scale.all)
    check_condition(start, revision)
    return
  }
}

type DrawnStep =
  | call(DrawnCall)
  | another_call(DrawnCall)  // This makes the calls likelier, since they're of eight kinds.
  | rename(Pick, new_name: Pick)
  | move_top(Spot)
  | move_bottom(Spot)
  | shift(Pick, Spot)  // As far as takes this boundary to this spot.

// A rename picks from the names that a start may have, so its name may be taken, or freed by then.
fn DrawnStep.as_step(self, all: [Band], new_name: Str) -> Step {
  match self {
    :call(call) | :another_call(call) => call.as_step(all, new_name)
    :rename(pick, name) => :rename(all[pick % all.size].name, "band {name}")
    :move_top(spot) => :move_top(spot.high(all, all.size - 1))
    :move_bottom(spot) => :move_bottom(spot.low(all, 0))
    :shift(pick, spot) => {
      i = pick % all.size
      :shift_boundaries(nearest_int(i128(spot.low(all, i)) - all[i].low))
    }
  }
}

// Only a lock can stop the revision that this returns. `last` may be refused for any reason.
fn revision_for(start: [Band], steps: [DrawnStep], last: DrawnStep?) -> List<Step> {
  var all = without_locks(start), revision = List<Step>()
  for number, drawn in steps {
    step = drawn.as_step(all, "new {number}")
    if not reasons_against(all, step).is_empty() { continue }
    all = without_locks(after_step(all, step))
    revision.push(step)
  }

  if last is some(drawn) { revision.push(drawn.as_step(all, "last")) }
  revision
}

test "any revision agrees with the model" (start: Start, steps: List<DrawnStep>, last: DrawnStep?) {
  scale = Bands.new(start.as_bands())
  revision = revision_for(scale.all, steps, last)
  check_revision(scale, revision)

  // Out of order, the steps name bands that aren't there yet, and are refused partway.
  check_revision(scale, revision.reversed())
}

test "every move of an end that only just fits, or only just doesn't, agrees with the model" (
  start: Start,
) {
  scale = Bands.new(start.as_bands())
  for pick in 0..=scale.all.size {
    for nudge in -1..=1 {
      spot = Spot.packed_against(pick, nudge)
      for drawn in [DrawnStep.move_top(spot), DrawnStep.move_bottom(spot)] {
        check_revision(scale, revision_for(scale.all, [], drawn))
      }
    }
  }
}

test "every shift that only just fits, or only just doesn't, agrees with the model" (start: Start) {
  scale = Bands.new(start.as_bands())
  count = scale.all.size
  for nudge in -1..=1 {
    shifts: List<DrawnStep> = [
      :shift(1, :packed_against(0, nudge)),
      :shift(count - 1, :packed_against(count, nudge)),
      :shift(1, :unmoved(nudge)),
    ]
    for drawn in shifts { check_revision(scale, revision_for(scale.all, [], drawn)) }
  }
}
