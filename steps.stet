// The steps of a revision, and how they're written as JSON.

import json { Json }
import ./band { Band, Width }

// The first eight are the calls of the same names, as values. The rest are only made in a revision.
pub type Step =
  | move_boundary(below: Text, to: Int)
  | resize(name: Text, low: Int, high: Int)
  | insert_below(name: Text, band: Band)
  | insert_above(name: Text, band: Band)
  | split(name: Text, at: Int, new_name: Text, min_width: Width)
  | remove(name: Text, into: Text)
  | lock_boundary(below: Text)
  | unlock_boundary(below: Text)
  | rename(name: Text, new_name: Text)
  | move_top(to: Int)
  | move_bottom(to: Int)
  | shift_boundaries(by: Int)

// JSON would list a case's values by position, which is easy to get wrong by hand. So a step is
// written by way of a record, as in {"step":"remove","name":"medium","into":"small"}.
type WrittenStep =
  | move_boundary(Move)
  | resize(Resize)
  | insert_below(Insert)
  | insert_above(Insert)
  | split(Split)
  | remove(Removal)
  | lock_boundary(Boundary)
  | unlock_boundary(Boundary)
  | rename(Rename)
  | move_top(EndMove)
  | move_bottom(EndMove)
  | shift_boundaries(Shift)

pub WrittenStep is Json { tag = :member("step") }

data Move { below: Text, to: Int }
data Resize { name: Text, low: Int, high: Int }
data Insert { name: Text, band: Band }
data Split { name: Text, at: Int, new_name: Text, min_width: Width = 1 }
data Removal { name: Text, into: Text }
data Boundary { below: Text }
data Rename { name: Text, new_name: Text }
data EndMove { to: Int }
data Shift { by: Int }

pub Step is StandIn {
  fn stand_in(self) -> WrittenStep {
    match self {
      :move_boundary(below, to) => :move_boundary(Move { below, to })
      :resize(name, low, high) => :resize(Resize { name, low, high })
      :insert_below(name, band) => :insert_below(Insert { name, band })
      :insert_above(name, band) => :insert_above(Insert { name, band })
      :split(name, at, new_name, min_width) => :split(Split { name, at, new_name, min_width })
      :remove(name, into) => :remove(Removal { name, into })
      :lock_boundary(below) => :lock_boundary(Boundary { below })
      :unlock_boundary(below) => :unlock_boundary(Boundary { below })
      :rename(name, new_name) => :rename(Rename { name, new_name })
      :move_top(to) => :move_top(EndMove { to })
      :move_bottom(to) => :move_bottom(EndMove { to })
      :shift_boundaries(by) => :shift_boundaries(Shift { by })
    }
  }

  fn from_stand_in(take written: WrittenStep) -> Step? {
    match written {
      :move_boundary(Move { below, to }) => :move_boundary(below, to)
      :resize(Resize { name, low, high }) => :resize(name, low, high)
      :insert_below(Insert { name, band }) => :insert_below(name, band)
      :insert_above(Insert { name, band }) => :insert_above(name, band)
      :split(Split { name, at, new_name, min_width }) => :split(name, at, new_name, min_width)
      :remove(Removal { name, into }) => :remove(name, into)
      :lock_boundary(Boundary { below }) => :lock_boundary(below)
      :unlock_boundary(Boundary { below }) => :unlock_boundary(below)
      :rename(Rename { name, new_name }) => :rename(name, new_name)
      :move_top(EndMove { to }) => :move_top(to)
      :move_bottom(EndMove { to }) => :move_bottom(to)
      :shift_boundaries(Shift { by }) => :shift_boundaries(by)
    }
  }
}
