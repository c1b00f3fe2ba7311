// Compares revisions with the counting model. A revision of blindly drawn steps would seldom get
// past its first, so each is drawn to suit the bands by then.
import bands { Band, Bands, ChangedScale, RefusedStep, Step, compare }
import ./support/counting {
  bands_after, changes_from, expected_constraints, expected_outcome, reasons_to_refuse,
  without_locks,
}
import ./support/drawn { DrawnStep, Spot, Start }

// The revision is made on condition, and then retried.
fn check_condition(start: Bands, revision: [Step]) {
  var scale = copy start
  preview = start.preview(revision)
  expect scale.revise_if_unchanged(start.all, revision) == preview.report
  if preview.scale == start {
    expect scale.revise_if_unchanged(start.all, revision) == preview.report
  } else {
    expect scale.revise_if_unchanged(start.all, revision) fails ChangedScale {}
  }

  expect scale == preview.scale
}

// Once a lock has been blamed, this unlocks each one that's named, which has to end in success.
fn check_revision(start: Bands, take revision: List<Step>) {
  var scale = copy start, has_unlocked = false
  loop {
    expected = expected_outcome(start.all, revision)
    report = scale.revise(revision) catch refused {
      expect expected is :stopped(step, reasons)
        and step == refused.step
        and reasons.has(refused.refusal)
      expect scale.revise_if_unchanged(start.all, revision) fails RefusedStep(same)
        and same == refused
      expect scale == start
      expect start.preview(revision) fails refused
      :locked(name) = refused.refusal else {
        expect not has_unlocked
        return
      }

      revision.insert(refused.step - 1, :unlock_boundary(below: name))
      has_unlocked = true
      continue
    }

    expect expected == :made(scale.all)
    expect scale == Bands.new(scale.all)
    expect report == compare(start, scale) and report.changed == changes_from(start.all, scale.all)
    preview = start.preview(revision)
    expect preview.report == report and preview.scale == scale
    expect preview.constraints == expected_constraints(start.all, scale.all)
    check_condition(start, revision)
    return
  }
}

// Only a lock can stop the revision that this returns. `last` may be refused for any reason.
fn revision_for(start: [Band], steps: [DrawnStep], last: DrawnStep?) -> List<Step> {
  var all = without_locks(start), revision = List<Step>()
  for number, drawn in steps {
    step = drawn.as_step(all, "new {number}")
    if not reasons_to_refuse(all, step).is_empty() { continue }
    all = without_locks(bands_after(all, step))
    revision.push(step)
  }

  if last is some(drawn) { revision.push(drawn.as_step(all, "last")) }
  revision
}

test "any revision agrees with the model" (start: Start, steps: List<DrawnStep>, last: DrawnStep?) {
  scale = Bands.new(start.as_bands())
  revision = revision_for(scale.all, steps, last)
  check_revision(scale, revision)

  // Out of order, the steps name bands that aren't there yet, and are refused partway.
  check_revision(scale, revision.reversed())
}

test "every move of an end that only just fits, or only just doesn't, agrees with the model" (
  start: Start,
) {
  scale = Bands.new(start.as_bands())
  for pick in 0..=scale.all.size {
    for nudge in -1..=1 {
      spot = Spot.packed_against(pick, nudge)
      for drawn in [DrawnStep.move_top(spot), DrawnStep.move_bottom(spot)] {
        check_revision(scale, revision_for(scale.all, [], drawn))
      }
    }
  }
}

test "every shift that only just fits, or only just doesn't, agrees with the model" (start: Start) {
  scale = Bands.new(start.as_bands())
  count = scale.all.size
  for nudge in -1..=1 {
    shifts: List<DrawnStep> = [
      :shift(1, :packed_against(0, nudge)),
      :shift(count - 1, :packed_against(count, nudge)),
      :shift(1, :unmoved(nudge)),
    ]
    for drawn in shifts { check_revision(scale, revision_for(scale.all, [], drawn)) }
  }
}
