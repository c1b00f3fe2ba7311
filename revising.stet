// A revision is a list of steps that's made whole or not at all. The steps are made on a copy of
// the scale, which takes the original's place only once they've all succeeded.

part of bands

// What a revision would do. If every list in both reports is empty, it would change nothing.
pub data Preview { report: Report, constraints: ConstraintReport, scale: Bands }

// Makes the steps in order, and reports how the scale after them differs from the one before.
pub fn Bands.revise(edit self, revision: [Step]) -> Report fails RefusedStep {
  claim if fails refused {
    (old self).preview(revision) fails refused and identical(self, old self)
  }

  claim if (old self).preview(revision) fails _ { fails }
  claim if succeeds and (old self).preview(revision) returns preview {
    preview.report == result and preview.scale == self
  }

  // This doesn't call `preview`, which would also compare the locks and the minimum widths.
  scale = @after_revision(revision)
  report = compare(self, scale)
  self = scale
  report
}

// The same, on condition that the bands are still `previewed_on`, which is the `all` of the scale
// that the revision was previewed on. Use this to apply a revision that was approved earlier.
pub fn Bands.revise_if_unchanged(edit self, previewed_on: [Band], revision: [Step]) -> Report
    fails ChangedScale | RefusedStep {
  claim (fails ChangedScale) == (old @all != previewed_on)
  claim if fails { identical(self, old self) }
  claim if fails RefusedStep(refused) { (old self).preview(revision) fails refused }
  claim if (old self).preview(revision) fails _ { fails }
  claim if succeeds and (old self).preview(revision) returns preview {
    preview.report == result and preview.scale == self
  }

  if @all != previewed_on { fail ChangedScale {} }
  @revise(revision)
}

// Returns the report and the scale that `revise` would leave, and the locks and minimum widths that
// would differ. Or it fails as `revise` would.
pub fn Bands.preview(self, revision: [Step]) -> Preview fails RefusedStep {
  spec with_locks = one_at_a_time(self, revision, ignores_locks: false)
  spec ignoring_locks = one_at_a_time(self, revision, ignores_locks: true)
  claim if succeeds { with_locks == :made(result.scale) }
  claim if succeeds { is_exact_report(result.report, @all, result.scale.all) }
  claim if succeeds {
    are_exact_constraints(result.constraints, @all, result.scale.all)
  }

  claim if fails refused {
    answer = Outcome.refused(refused.step, refused.refusal)
    if with_locks is :refused(_, :locked(_)) and ignoring_locks is not :made(_) {
      ignoring_locks == answer
    } else {
      with_locks == answer
    }
  }

  scale = @after_revision(revision)
  Preview { report: compare(self, scale), constraints: constraints_between(@all, scale.all), scale }
}

fn Bands.after_revision(self, revision: [Step]) -> Bands fails RefusedStep {
  @after_steps(revision, ignores_locks: false) catch refused {
    // Unlocking wouldn't help if a later step is refused even so, and then that's the answer.
    if refused.refusal is :locked(_) { _ = @after_steps(revision, ignores_locks: true) }
    fail refused
  }
}

fn Bands.after_steps(self, revision: [Step], ignores_locks: Bool) -> Bands fails RefusedStep {
  spec outcome = one_at_a_time(self, revision, ignores_locks)
  claim if succeeds { outcome == :made(result) }
  claim if fails refused { outcome == :refused(refused.step, refused.refusal) }

  var scale = copy self
  for i, step in revision {
    invariant one_at_a_time(self, revision[..i], ignores_locks) == :made(scale)

    proof refusal_is_final(self, revision, i + 1, ignores_locks)
    if ignores_locks { scale = scale.without_locks() }
    scale = scale.after(step) catch refusal { fail RefusedStep { step: i + 1, refusal } }
  }

  scale
}

// The steps after a refused one make no difference.
proof fn refusal_is_final(start: Bands, revision: [Step], count: Int, ignores_locks: Bool) {
  require 0 <= count <= revision.size

  spec so_far = one_at_a_time(start, revision[..count], ignores_locks)
  claim if so_far is :refused(_, _) { one_at_a_time(start, revision, ignores_locks) == so_far }

  if count < revision.size {
    refusal_is_final(start, revision[..revision.size - 1], count, ignores_locks)
  }
}

internal fn Bands.after(take self, step: Step) -> Bands fails Refusal {
  claim succeeds == (old self).allows(step)
  claim if fails refusal { stops_step(refusal, old self, step) }
  claim if succeeds { is_made(old @all, step, result.all) }
  claim if succeeds { step is :move_top(_) or result.high == old @high }
  claim if succeeds { step is :move_bottom(_) or result.low == old @low }

  match step {
    :move_boundary(below, to) => _ = @move_boundary(below, to)
    :resize(name, low, high) => _ = @resize(name, low, high)
    :insert_below(name, band) => _ = @insert_below(name, band)
    :insert_above(name, band) => _ = @insert_above(name, band)
    :split(name, at, new_name, min_width) => _ = @split(name, at, new_name, min_width)
    :remove(name, into) => _ = @remove(name, into)
    :lock_boundary(below) => @lock_boundary(below)
    :unlock_boundary(below) => @unlock_boundary(below)
    :rename(name, new_name) => @rename(name, new_name)
    :move_top(to) => return @with_top(to)
    :move_bottom(to) => return @with_bottom(to)
    :shift_boundaries(by) => return @shifted(by)
  }

  self
}

fn Bands.rename(edit self, name: Str, new_name: Str) fails Refusal {
  claim succeeds == (old self).allows(:rename(name, new_name))
  claim if fails refusal { stops_rename(refusal, old @all, name, new_name) }
  claim if succeeds { is_renamed(old @all, @all, name, new_name) }

  i = @position_of(name)
  if new_name != name { @check_name_is_free(new_name) }
  @all[i].name = new_name
}

// The highest band stretches to the new top, or the bands are pushed down to fit below it.
fn Bands.with_top(self, high: Int) -> Bands fails Refusal {
  claim succeeds == fits_below(@all, high + 1)
  claim if fails refusal { stops_top(refusal, @all, high) }
  claim if succeeds { result.low == @low and result.high == high }
  claim if succeeds {
    is_pushed_down(@all, result.all) and locks_stay(@all, result.all)
  }

  all = fit_below(@all, i128(high) + 1)
  check_locks(@all, all)
  Bands { all, low: @low, high }
}

// The same for the bottom, which a lock below the lowest band holds.
fn Bands.with_bottom(self, low: Int) -> Bands fails Refusal {
  claim succeeds == fits_above(@all, low)
  claim if fails refusal { stops_bottom(refusal, @all, low) }
  claim if succeeds { result.low == low and result.high == @high }
  claim if succeeds {
    is_pushed_up(@all, result.all) and locks_stay(@all, result.all)
  }

  all = fit_above(@all, low)
  check_locks(@all, all)
  Bands { all, low, high: @high }
}

// Moves every boundary between two bands. The bands in the middle keep their widths, so only the
// lowest or the highest can become too narrow, and nothing is pushed to make room for it.
fn Bands.shifted(self, by: Int) -> Bands fails Refusal {
  claim succeeds == can_shift(@all, by)
  claim if fails refusal { stops_shift(refusal, @all, by) }
  claim if succeeds { result.low == @low and result.high == @high }
  claim if succeeds { is_shifted(@all, result.all, by) }

  last = @all.size - 1
  if last > 0 {
    if @all[0].width() + by < @all[0].min_width { fail :too_narrow(@all[0].name) }
    if @all[last].width() - by < @all[last].min_width { fail :too_narrow(@all[last].name) }
  }

  // Every boundary now lands inside the range, so these sums can't overflow.
  proof chain_is_ordered(@all)
  var all = copy @all
  for i, edit band in all {
    if i > 0 { band.low += by }
    if i < last { band.high += by }
  }

  check_locks(@all, all)
  Bands { all, low: @low, high: @high }
}

internal fn Bands.without_locks(take self) -> Bands {
  claim is_without_locks(result.all, old @all)

  for edit band in @all { band.is_low_locked = false }
  self
}
