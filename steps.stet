// The steps of a revision.

import ./band { Band, Width }

// The first eight are the calls of the same names, as values. The rest are only made in a revision.
pub type Step =
  | move_boundary(below: Text, to: Int)
  | resize(name: Text, low: Int, high: Int)
  | insert_below(name: Text, band: Band)
  | insert_above(name: Text, band: Band)
  | split(name: Text, at: Int, new_name: Text, min_width: Width)
  | remove(name: Text, into: Text)
  | lock_boundary(below: Text)
  | unlock_boundary(below: Text)
  | rename(name: Text, new_name: Text)
  | move_top(to: Int)
  | move_bottom(to: Int)
