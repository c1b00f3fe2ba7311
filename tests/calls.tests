// A call to the package as a value, so that a test can hand the same one to a model.
import bands { Band, Bands, Change, Width }

pub type Call =
  | move_boundary(Text, Int)
  | resize(Text, Int, Int)
  | split(Text, Int, Text, Width)
  | insert_below(Text, Band)
  | insert_above(Text, Band)
  | remove(Text, Text)
  | lock(Text)
  | unlock(Text)

pub fn apply(edit scale: Bands, call: Call) -> List<Change> {
  match call {
    :move_boundary(name, to) => return scale.move_boundary(name, to)
    :resize(name, low, high) => return scale.resize(name, low, high)
    :split(name, at, new_name, min_width) => return scale.split(name, at, new_name, min_width)
    :insert_below(name, band) => return scale.insert_below(name, band)
    :insert_above(name, band) => return scale.insert_above(name, band)
    :remove(name, into) => return scale.remove(name, into)
    :lock(name) => scale.lock_boundary(name)
    :unlock(name) => scale.unlock_boundary(name)
  }

  []
}
