// Makes a step as a single call, so that a test can hand the same one to a model.
import bands { Bands, Change, Step }

// This calls the step's own method, and not `revise`, so that each method is tested by itself.
pub fn apply(edit scale: Bands, step: Step) -> List<Change> {
  match step {
    :move_boundary(below, to) => return scale.move_boundary(below, to)
    :resize(name, low, high) => return scale.resize(name, low, high)
    :insert_below(name, band) => return scale.insert_below(name, band)
    :insert_above(name, band) => return scale.insert_above(name, band)
    :split(name, at, new_name, min_width) => return scale.split(name, at, new_name, min_width)
    :remove(name, into) => return scale.remove(name, into)
    :lock_boundary(below) => scale.lock_boundary(below)
    :unlock_boundary(below) => scale.unlock_boundary(below)
    :rename(_, _) | :move_top(_) | :move_bottom(_) | :shift_boundaries(_) =>
      panic("only a revision can make {step}")
  }

  []
}
