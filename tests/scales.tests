// Scales for tests to start from.
import bands { Band, Bands, Step }

pub fn grades(locked: [Str]) -> Bands {
  var scale = Bands.new([
    Band { name: "F", low: 0, high: 59, min_width: 10 },
    Band { name: "D", low: 60, high: 69 },
    Band { name: "C", low: 70, high: 79 },
    Band { name: "B", low: 80, high: 89 },
    Band { name: "A", low: 90, high: 100 },
  ])
  for name in locked { scale.lock_boundary(below: name) }
  scale
}

// A rate card, by weight.
pub fn rate_card() -> Bands {
  Bands.new([
    Band { name: "letter", low: 0, high: 99, min_width: 50 },
    Band { name: "small", low: 100, high: 1999, min_width: 500, is_low_locked: true },
    Band { name: "medium", low: 2000, high: 9999, min_width: 500 },
    Band { name: "large", low: 10000, high: 19999, min_width: 500 },
  ])
}

// A revision of the rate card.
pub const heavier_bracket: List<Step> = [
  :move_top(to: 29999),
  :split(name: "large", at: 20000, new_name: "freight", min_width: 1),
  :move_boundary(below: "medium", to: 2500),
]

// The pass mark is the boundary below D.
pub fn three_grades(locked: [Str] = []) -> Bands {
  var scale = Bands.new([
    Band { name: "F", low: 0, high: 59 },
    Band { name: "D", low: 60, high: 69 },
    Band { name: "C", low: 70, high: 100 },
  ])
  for name in locked { scale.lock_boundary(below: name) }
  scale
}
