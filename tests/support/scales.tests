// Scales for tests to start from. `locked` names the bands that have a lock below them.
import bands { Band, Bands, Step, Width }

// F 0-59, D 60-69, C 70-79, B 80-89 and A 90-100. These three differ only in their minimum widths.
pub fn grades(locked: [Str] = []) -> Bands { five_grades([10, 5, 5, 5, 5], locked) }
pub fn loose_grades(locked: [Str] = []) -> Bands { five_grades([10, 1, 1, 1, 1], locked) }
pub fn exam(locked: [Str] = []) -> Bands { five_grades([1, 5, 5, 5, 5], locked) }

fn five_grades(min_widths: [Width], locked: [Str]) -> Bands {
  limits = [("F", 0, 59), ("D", 60, 69), ("C", 70, 79), ("B", 80, 89), ("A", 90, 100)]
  scale_with(limits, min_widths, locked)
}

// The pass mark is the boundary below D.
pub fn three_grades(locked: [Str] = [], min_widths: [Width] = [1, 1, 1]) -> Bands {
  scale_with([("F", 0, 59), ("D", 60, 69), ("C", 70, 100)], min_widths, locked)
}

fn scale_with(limits: [(Str, Int, Int)], min_widths: [Width], locked: [Str]) -> Bands {
  var all = List<Band>()
  for i, (name, low, high) in limits {
    all.push(Band { name, low, high, min_width: min_widths[i] })
  }

  var scale = Bands.new(all)
  for name in locked { scale.lock_boundary(below: name) }
  scale
}

// Bands of two values each, from 0 up, that are named by their positions.
pub fn many_bands(count: Size) -> Bands {
  Bands.new(List.filled_by(count, i => Band { name: "{i}", low: 2 * i, high: 2 * i + 1 }))
}

// A rate card, by weight.
pub fn rate_card() -> Bands {
  Bands.new([
    Band { name: "letter", low: 0, high: 99, min_width: 50 },
    Band { name: "small", low: 100, high: 1999, min_width: 500, is_low_locked: true },
    Band { name: "medium", low: 2000, high: 9999, min_width: 500 },
    Band { name: "large", low: 10000, high: 19999, min_width: 500 },
  ])
}

// A revision of the rate card.
pub const heavier_bracket: List<Step> = [
  :move_top(to: 29999),
  :split(name: "large", at: 20000, new_name: "freight", min_width: 1),
  :move_boundary(below: "medium", to: 2500),
]
