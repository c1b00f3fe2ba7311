// Examples of revisions that shift every boundary.
import bands { Band, Bands, Step }
import json
import ./support/helpers { expect_refused, highest, layout, lowest, revised }
import ./support/scales { exam, many_bands }

// Two bands that cover every Int between them.
fn ledger(credit_from: Int) -> Bands {
  Bands.new([
    Band { name: "debit", low: lowest, high: credit_from - 1 },
    Band { name: "credit", low: credit_from, high: highest },
  ])
}

fn shift(by: Int) -> Step { :shift_boundaries(by) }

test "a negative shift lowers every boundary, just as its preview says" {
  scale = revised(
    exam(),
    [shift(-3)],
    [
      "changed 57 to 59: F -> D",
      "changed 67 to 69: D -> C",
      "changed 77 to 79: C -> B",
      "changed 87 to 89: B -> A",
    ],
  )
  expect layout(scale) == "F 0-56, D 57-66, C 67-76, B 77-86, A 87-100"
  expect scale.all.map(band => band.min_width) == [1, 5, 5, 5, 5]
}

test "a positive shift that's read from JSON raises every boundary" {
  written = `[{"step":"shift_boundaries","by":4}]`
  revision = json.decode<List<Step>>(written)
  scale = revised(exam(), revision, [
    "changed 60 to 63: D -> F",
    "changed 70 to 73: C -> D",
    "changed 80 to 83: B -> C",
    "changed 90 to 93: A -> B",
  ])
  expect layout(scale) == "F 0-63, D 64-73, C 74-83, B 84-93, A 94-100"
  expect json.encode(revision) == written
}

test "a shift can't be read without its amount" {
  expect json.decode<List<Step>>(`[{"step":"shift_boundaries"}]`) fails json.Error {
    path: "[0].by",
    ..,
  }
}

test "a shift may be larger than the bands in the middle are wide" {
  scale = revised(
    exam(),
    [shift(-15)],
    [
      "changed 45 to 54: F -> D",
      "changed 55 to 59: F -> C",
      "changed 60 to 64: D -> C",
      "changed 65 to 69: D -> B",
      "changed 70 to 74: C -> B",
      "changed 75 to 79: C -> A",
      "changed 80 to 89: B -> A",
    ],
  )
  expect layout(scale) == "F 0-44, D 45-54, C 55-64, B 65-74, A 75-100"
}

test "shifting by 0, or there and back, changes nothing" {
  expect revised(exam(), [shift(0)], []) == exam()
  expect revised(exam(), [shift(-3), shift(3)], []) == exam()
}

test "no shift changes a scale with only one band" {
  scale = Bands.new([Band { name: "pass", low: 0, high: 100, is_low_locked: each(false, true) }])
  expect revised(scale, [shift(each(1000, -1000, lowest, highest))], []) == scale
}

test "a shift can use the room that an earlier step made" {
  scale = revised(
    exam(),
    [:move_top(to: 110), shift(10)],
    [
      "changed 60 to 69: D -> F",
      "changed 70 to 79: C -> D",
      "changed 80 to 89: B -> C",
      "changed 90 to 99: A -> B",
      "entered 101 to 110: A",
    ],
  )
  expect layout(scale) == "F 0-69, D 70-79, C 80-89, B 90-99, A 100-110"
}

test "a later step's refusal undoes a shift" {
  expect_refused(exam(), [shift(-3), :remove(name: "E", into: "F")], step: 2, :unknown_band("E"))
}

test "a shift may be as large as any Int" {
  far = 9_000_000_000_000_000_000
  expect revised(ledger(0), [shift(far)], ["changed 0 to 8999999999999999999: credit -> debit"])
    == ledger(far)
  expect ledger(0).preview([shift(highest)]).scale == ledger(highest)
  expect ledger(1).preview([shift(lowest)]).scale == ledger(lowest + 1)
  expect_refused(ledger(1), [shift(highest)], step: 1, :too_narrow("credit"))
  expect_refused(ledger(each(0, -1)), [shift(lowest)], step: 1, :too_narrow("debit"))
}

test "an end band shrinks to its minimum width, and pushes nothing" {
  expect layout(exam().preview([shift(6)]).scale) == "F 0-65, D 66-75, C 76-85, B 86-95, A 96-100"
  expect layout(exam().preview([shift(-59)]).scale) == "F 0-0, D 1-10, C 11-20, B 21-30, A 31-100"
  expect_refused(exam(), [shift(each(7, 11, 1000, highest))], step: 1, :too_narrow("A"))
  expect_refused(exam(), [shift(each(-60, -1000, lowest))], step: 1, :too_narrow("F"))
}

test "a lock between two bands stops any shift but 0" {
  name = each("D", "C", "B", "A")
  scale = exam(locked: [name])

  // At -10, the next boundary up would land on the locked place.
  expect_refused(scale, [shift(each(1, -1, -10))], step: 1, :locked(name))
  expect revised(scale, [shift(0)], []) == scale

  // Once it's unlocked, the preview is as if there had been no lock, but says that one is lost.
  var expected = exam().preview([shift(-3)])
  expected.constraints.locks_lost = [scale.band_named(name)?.low else panic("a band of the exam")]
  expect scale.preview([:unlock_boundary(below: name), shift(-3)]) == expected
}

test "a lock below the lowest band stops no shift, and stays" {
  expect exam(locked: ["F"]).preview([shift(-3)]).scale.all[0]
    == Band { name: "F", low: 0, high: 56, is_low_locked: true }
}

test "a shift blames a lock only if unlocking would help" {
  scale = exam(locked: ["C"])
  expect_refused(scale, [shift(7)], step: 1, :too_narrow("A"))
  expect_refused(scale, [shift(4), shift(3)], step: 2, :too_narrow("A"))
  expect_refused(scale, [shift(4), shift(2)], step: 1, :locked("C"))
}

// This runs out of time if a shift becomes quadratic.
test "two hundred thousand bands can be shifted" {
  count = 200_000
  var scale = many_bands(count)
  expect scale.revise([shift(1)]).changed.size == count - 1
}
