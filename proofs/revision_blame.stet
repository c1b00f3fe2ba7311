// Nobody is sent to unlock a boundary for a revision that would fail anyway. As in edit_blame.stet,
// the same steps are made twice, with locks and without, and the two are compared after each.

part of proved

pub proof fn revision_blames_fairly(scale: Bands, revision: [Step]) {
  spec with_locks = one_at_a_time(scale, revision, ignores_locks: false)
  spec ignoring_locks = one_at_a_time(scale, revision, ignores_locks: true)

  // A lock is named only if the whole revision would succeed with locks ignored.
  claim if scale.preview(revision) fails refused {
    refused.refusal is not :locked(_) or ignoring_locks is :made(_)
  }

  // If it wouldn't, the step and the refusal are the ones that it would get then.
  claim if scale.preview(revision) returns _ { ignoring_locks is not :refused(_, _) }
  claim if ignoring_locks is :refused(step, refusal) and scale.preview(revision) fails refused {
    refused.step == step and refused.refusal == refusal
  }

  // If it would, only a lock can stop it, and the step is the first that one stops.
  claim if ignoring_locks is :made(_) and scale.preview(revision) fails refused {
    refused.refusal is :locked(_) and with_locks == :refused(refused.step, refused.refusal)
  }

  runs_agree(scale, revision)
}

// Lemmas.

// Locks change nothing but whether a step is refused as `locked`.
spec fn outcomes_agree(with_locks: Outcome, free: Outcome) -> Bool {
  match (with_locks, free) {
    (_, :refused(_, :locked(_))) => false
    (:unfinished, _) | (_, :unfinished) | (:refused(_, :locked(_)), _) => true
    (:made(one), :made(other)) => differ_only_in_locks(one.all, other.all)
    else => with_locks == free
  }
}

spec fn differ_only_in_locks(one: [Band], other: [Band]) -> Bool {
  one.size == other.size and every i, band in one {
    other[i] == Band { ..band, is_low_locked: other[i].is_low_locked }
  }
}

proof fn runs_agree(start: Bands, revision: [Step]) {
  claim outcomes_agree(
    one_at_a_time(start, revision, ignores_locks: false),
    one_at_a_time(start, revision, ignores_locks: true),
  )

  last = revision.last() else return
  earlier = revision[..revision.size - 1]
  runs_agree(start, earlier)
  :made(other) = one_at_a_time(start, earlier, ignores_locks: true) else return
  if other.without_locks() returns free {
    // The run with locks may have stopped by now, but this one still never names a lock.
    prove every refusal: Refusal {
      if stops_step(refusal, free, last) { refusal is not :locked(_) }
    }

    if one_at_a_time(start, earlier, ignores_locks: false) is :made(scale) {
      steps_agree(scale, free, last, revision.size)
    }
  }
}

proof fn no_lock_is_blamed(free: Bands, step: Step, refusal: Refusal) {
  require every band in free.all { not band.is_low_locked }
  require stops_step(refusal, free, step)
  claim refusal is not :locked(_)
}

proof fn steps_agree(scale: Bands, free: Bands, step: Step, number: Int) {
  require is_without_locks(free.all, scale.all)
  claim outcomes_agree(outcome_of(scale, step, number), outcome_of(free, step, number))

  if free.after(step) fails refusal {
    no_lock_is_blamed(free, step, refusal)
    refusal_stands(scale, free, step, refusal)
  }

  if scale.after(step) fails refusal { refusal_needs_no_lock(scale, free, step, refusal) }
  if scale.after(step) fails refusal
      and refusal is not :locked(_)
      and free.after(step) fails other {
    refusals_agree(scale, free, step, refusal, other)
  }

  if scale.after(step) returns one and free.after(step) returns other {
    layouts_agree(scale, free, step, one, other)
  }
}

proof fn refusal_stands(scale: Bands, free: Bands, step: Step, refusal: Refusal) {
  require is_without_locks(free.all, scale.all) and stops_step(refusal, free, step)
  claim not scale.allows(step) by { cases step }

  locks_take_no_room(free.all, scale.all)
  passed_lock_takes_no_room(free.all, scale.all, step)
}

proof fn refusal_needs_no_lock(scale: Bands, free: Bands, step: Step, refusal: Refusal) {
  require is_without_locks(free.all, scale.all) and stops_step(refusal, scale, step)
  claim refusal is :locked(_) or not free.allows(step) by { cases step }

  locks_take_no_room(free.all, scale.all)
  passed_lock_takes_no_room(free.all, scale.all, step)
}

proof fn refusals_agree(scale: Bands, free: Bands, step: Step, refusal: Refusal, other: Refusal) {
  require is_without_locks(free.all, scale.all)
  require stops_step(refusal, scale, step) and stops_step(other, free, step)
  require refusal is not :locked(_)
  claim refusal == other

  locks_take_no_room(free.all, scale.all)
  if step is :insert_below(name, band) | :insert_above(name, band)
      and insert_position(scale.all, name, is_above: step is :insert_above(_, _)) is some(i) {
    insert_answers_agree(scale, free, i, band, refusal, other)
  }
}

proof fn passed_lock_takes_no_room(free: [Band], bands: [Band], step: Step) {
  require is_without_locks(free, bands)
  claim if step is :insert_below(_, band) | :insert_above(_, band) {
    every i in 0..=bands.size {
      room_for(with_lock_passed(band, free[i..]).1)
        == room_for(with_lock_passed(band, bands[i..]).1)
    }
  }
}

proof fn layouts_agree(scale: Bands, free: Bands, step: Step, one: Bands, other: Bands) {
  require is_without_locks(free.all, scale.all) and scale.allows(step)
  require is_made(scale.all, step, one.all) and is_made(free.all, step, other.all)
  claim differ_only_in_locks(one.all, other.all)

  match step {
    :move_boundary(below, _) => if scale.all.find_where(band => band.name == below) is some(i) {
      pushed_down_alike(scale.all[..i], free.all[..i], one.all[..i], other.all[..i])
      pushed_up_alike(scale.all[i..], free.all[i..], one.all[i..], other.all[i..])
    }
    :resize(name, _, _) => if scale.all.find_where(band => band.name == name) is some(i) {
      pushed_down_alike(scale.all[..i], free.all[..i], one.all[..i], other.all[..i])
      pushed_up_alike(scale.all[i + 1..], free.all[i + 1..], one.all[i + 1..], other.all[i + 1..])
    }
    :insert_below(name, band) | :insert_above(name, band) => if insert_position(
      scale.all,
      name,
      is_above: step is :insert_above(_, _),
    ) is some(i) {
      pushed_down_alike(scale.all[..i], free.all[..i], one.all[..i], other.all[..i])
      pushed_up_alike(
        with_lock_passed(band, scale.all[i..]).1,
        with_lock_passed(band, free.all[i..]).1,
        one.all[i + 1..],
        other.all[i + 1..],
      )
    }
    :move_top(_) => pushed_down_alike(scale.all, free.all, one.all, other.all)
    :move_bottom(_) => pushed_up_alike(scale.all, free.all, one.all, other.all)
    else => {}
  }
}

proof fn pushed_up_alike(run: [Band], free_run: [Band], one: [Band], other: [Band]) {
  require differ_only_in_locks(run, free_run) and is_chain(one) and is_chain(other)
  require is_pushed_up(run, one) and is_pushed_up(free_run, other)
  require run.size == 0 or one[0].low == other[0].low
  claim differ_only_in_locks(one, other)

  last = run.size - 1
  if last > 0 {
    pushed_up_alike(run[..last], free_run[..last], one[..last], other[..last])
  }
}

proof fn pushed_down_alike(run: [Band], free_run: [Band], one: [Band], other: [Band]) {
  require differ_only_in_locks(run, free_run) and is_chain(one) and is_chain(other)
  require is_pushed_down(run, one) and is_pushed_down(free_run, other)
  require run.size == 0 or one[run.size - 1].high == other[run.size - 1].high
  claim differ_only_in_locks(one, other)

  if run.size > 1 {
    pushed_down_alike(run[1..], free_run[1..], one[1..], other[1..])
  }
}
