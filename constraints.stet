// Compares the locks and the minimum widths of two scales, which a Report leaves out.

import json { Json }
import ./band { Band, Width, chain_is_ordered, has_unique_names, is_chain, is_locked_at }

// Both scales have a band with this name. Its minimum width was `from`, and is now `to`.
pub data WidthChange is Json { name: Text, from: Width, to: Width }

WidthChange is Shown {
  fn text(self) -> Text { "{@name}: {@from} -> {@to}" }
}

// Each list is lowest first. A lock is listed by its place, which is the first value above its
// boundary, so one that passes to another band is neither lost nor gained.
pub data ConstraintReport is Json {
  locks_lost: List<Int>,
  locks_gained: List<Int>,
  min_widths: List<WidthChange>,  // In the new scale's order.
}

pub fn constraints_between(before: [Band], after: [Band]) -> ConstraintReport {
  proved require is_chain(before) and has_unique_names(before)
  proved require is_chain(after) and has_unique_names(after)
  claim are_exact_constraints(result, before, after)

  ConstraintReport {
    locks_lost: locks_only_in(before, after),
    locks_gained: locks_only_in(after, before),
    min_widths: width_changes(before, after),
  }
}

// Returns the places that are locked in `bands` and not in `others`.
fn locks_only_in(bands: [Band], others: [Band]) -> List<Int> {
  proved require is_chain(bands)
  claim are_locks_only_in(result, bands, others)

  proof chain_is_ordered(bands)
  var locked_in_others = Set<Int>()
  for i, other in others {
    invariant every place: Int {
      locked_in_others.has(place) == is_locked_at(others[..i], place)
    }

    if other.is_low_locked { locked_in_others.add(other.low) }
  }

  var places = List<Int>()
  for i, band in bands {
    invariant are_locks_only_in(places, bands[..i], others)

    if band.is_low_locked and not locked_in_others.has(band.low) { places.push(band.low) }
  }

  places
}

// Bands are matched by name, since a revision can put the names in any order.
fn width_changes(before: [Band], after: [Band]) -> List<WidthChange> {
  proved require has_unique_names(before) and has_unique_names(after)
  claim are_width_changes(result, before, after)

  old_widths = Map.of(before, was => (was.name[..], was.min_width))
  var changes = List<WidthChange>()
  for i, now in after {
    invariant are_width_changes(changes, before, after[..i])

    if old_widths.get(now.name) is some(from) and from != now.min_width {
      changes.push(WidthChange { name: now.name, from, to: now.min_width })
    }
  }

  changes
}

pub spec fn are_exact_constraints(
  constraints: ConstraintReport,
  before: [Band],
  after: [Band],
) -> Bool {
  are_locks_only_in(constraints.locks_lost, before, after)
    and are_locks_only_in(constraints.locks_gained, after, before)
    and are_width_changes(constraints.min_widths, before, after)
}

// Every place that's listed is locked only in `bands`, and every such place is listed, in order.
spec fn are_locks_only_in(places: [Int], bands: [Band], others: [Band]) -> Bool {
  (every place in places {
    is_locked_at(bands, place) and not is_locked_at(others, place)
  })
    and (every band in bands {
      if band.is_low_locked and not is_locked_at(others, band.low) { places.has(band.low) }
    })
    and every i in 0..places.size {
      every j in 0..i { places[j] < places[i] }
    }
}

// Every change is real, none is left out, and they're in the order of `after`, each once.
spec fn are_width_changes(changes: [WidthChange], before: [Band], after: [Band]) -> Bool {
  (every change in changes {
    change.from != change.to
      and (any was in before { was.name == change.name and was.min_width == change.from })
      and any now in after { now.name == change.name and now.min_width == change.to }
  })
    and (every was in before {
      every now in after {
        if was.name == now.name and was.min_width != now.min_width {
          any change in changes { change.name == now.name }
        }
      }
    })
    and every i in 0..changes.size {
      every j in 0..i { comes_before(after, changes[j].name, changes[i].name) }
    }
}

spec fn comes_before(bands: [Band], lower: Str, upper: Str) -> Bool {
  every i in 0..bands.size {
    every j in 0..bands.size {
      if bands[i].name == lower and bands[j].name == upper { i < j }
    }
  }
}
