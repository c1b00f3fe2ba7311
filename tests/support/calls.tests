// Makes a step as a single call, and checks a refusal against the counting model.
import bands { Bands, Change, Refusal, Step }
import ./counting { reasons_to_refuse, without_locks }

// This calls the step's own method, and not `revise`, so that each method is tested by itself.
pub fn apply(edit scale: Bands, step: Step) -> List<Change> {
  match step {
    :move_boundary(below, to) => return scale.move_boundary(below, to)
    :resize(name, low, high) => return scale.resize(name, low, high)
    :insert_below(name, band) => return scale.insert_below(name, band)
    :insert_above(name, band) => return scale.insert_above(name, band)
    :split(name, at, new_name, min_width) => return scale.split(name, at, new_name, min_width)
    :remove(name, into) => return scale.remove(name, into)
    :lock_boundary(below) => scale.lock_boundary(below)
    :unlock_boundary(below) => scale.unlock_boundary(below)
    :rename(_, _) | :move_top(_) | :move_bottom(_) | :shift_boundaries(_) =>
      panic("only a revision can make {step}")
  }

  []
}

// Makes a call that has to be refused, for a reason that's true. If that's a lock, unlocking has to
// help. If it isn't, the locks mustn't have made any difference.
pub fn expect_refusal(edit scale: Bands, step: Step) {
  reasons = reasons_to_refuse(scale.all, step)
  _ = apply(edit scale, step) catch refusal {
    expect reasons.has(refusal)
    if refusal is :locked(name) {
      expect name != scale.all[0].name
      expect_unlocking_helps(scale, step)
    } else {
      expect refusal_of(Bands.new(without_locks(scale.all)), step) == refusal
    }

    return
  }

  panic("{step} wasn't refused")
}

// Unlocks each boundary as it's named, which has to end in success.
fn expect_unlocking_helps(take scale: Bands, step: Step) {
  while refusal_of(scale, step) is some(refusal) {
    :locked(name) = refusal else panic("a boundary was unlocked for nothing: {refusal}")
    expect reasons_to_refuse(scale.all, step).has(refusal)
    scale.unlock_boundary(name)
  }
}

fn refusal_of(take scale: Bands, step: Step) -> Refusal? {
  _ = apply(edit scale, step) catch refusal { return refusal }
  none
}
