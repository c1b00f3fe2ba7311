// The report between any two scales.
import bands { Band, Bands, Change, Report, Stretch, compare }
import ./support/helpers { highest, lowest }

fn scale_of(limits: [(Str, Int, Int)]) -> Bands {
  Bands.new(limits.map(((name, low, high)) => Band { name, low, high }))
}

test "a band that outgrows both ends enters twice" {
  narrow = scale_of([("a", 0, 4), ("b", 5, 9)])
  wide = scale_of([("b", lowest, highest)])
  ends = [
    Stretch { low: lowest, high: -1, band: "b" },
    Stretch { low: 10, high: highest, band: "b" },
  ]
  expect compare(narrow, wide)
    == Report { changed: [Change { low: 0, high: 4, from: "a", to: "b" }], entered: ends, left: [] }
  expect compare(wide, narrow)
    == Report { changed: [Change { low: 0, high: 4, from: "b", to: "a" }], entered: [], left: ends }
  expect "{ends[1]}" == "10 to 9223372036854775807: b"
}

test "the values between two ranges that don't meet are in no list" {
  expect compare(scale_of([("a", 0, 4), ("b", 5, 9)]), scale_of([("b", 20, 29)])) == Report {
    changed: [],
    entered: [Stretch { low: 20, high: 29, band: "b" }],
    left: [Stretch { low: 0, high: 4, band: "a" }, Stretch { low: 5, high: 9, band: "b" }],
  }
}

test "minimum widths and locks make no difference to a report" {
  strict = Bands.new([Band { name: "a", low: 0, high: 9, min_width: 5, is_low_locked: true }])
  expect compare(scale_of([("a", 0, 9)]), strict) == Report { changed: [], entered: [], left: [] }
}

// The model looks up each of a dozen values in both scales.

const value_count = 12

type Name = a | b | c | d
type Value = Int where 0 <= it < value_count
type Drawn { lows: List<(Value, Name)>, high: Value } where lows.size >= 1

// The names may come in any order.
fn Drawn.as_scale(self, base: Int) -> Bands {
  var all = List<Band>()
  for (low, name) in @lows.sorted_by(start => start.0) {
    if all.any(band => band.name == name.name or band.low == base + low) { continue }
    if not all.is_empty() { all[all.size - 1].high = base + low - 1 }
    all.push(Band { name: name.name, low: base + low, high: base + max(low, @high) })
  }

  Bands.new(all)
}

fn add_value(edit stretches: List<Stretch>, value: Int, band: Str) {
  if stretches.last() is some(last) and last.high + 1 == value and last.band == band {
    stretches[stretches.size - 1].high = value
  } else {
    stretches.push(Stretch { low: value, high: value, band })
  }
}

fn add_change(edit changes: List<Change>, value: Int, from: Str, to: Str) {
  if changes.last() is some(last)
      and last.high + 1 == value
      and last.from == from
      and last.to == to {
    changes[changes.size - 1].high = value
  } else {
    changes.push(Change { low: value, high: value, from, to })
  }
}

test "a report has what looking up every value would find" (one: Drawn, other: Drawn) {
  base = each(-6, lowest, highest - value_count + 1)
  before = one.as_scale(base)
  after = other.as_scale(base)
  var expected = Report { changed: [], entered: [], left: [] }
  for offset in 0..value_count {
    value = base + offset
    match (before.band_for(value), after.band_for(value)) {
      (some(was), some(now)) => if was.name != now.name {
        add_change(edit expected.changed, value, was.name, now.name)
      }
      (none, some(now)) => add_value(edit expected.entered, value, now.name)
      (some(was), none) => add_value(edit expected.left, value, was.name)
      (none, none) => {}
    }
  }

  expect compare(before, after) == expected
}
