// Examples of revisions. Most start from the rate card, whose lock is below small.
import bands { Band, Bands, RefusedStep, Step, compare }
import ./support/helpers { expect_refused, highest, layout, lines, locks, lowest, revised }
import ./support/scales { heavier_bracket, many_bands, rate_card, three_grades }

test "an empty revision succeeds" { expect revised(rate_card(), [], []) == rate_card() }

test "each step is made on the scale that the steps before it left" {
  scale = revised(
    rate_card(),
    [
      :insert_above(name: "medium", band: Band { name: "x", low: 9000, high: 9999 }),
      :insert_below(name: "x", band: Band { name: "y", low: 8000, high: 8999 }),
      :resize(name: "y", low: 7000, high: 9499),
    ],
    ["changed 7000 to 9499: medium -> y", "changed 9500 to 9999: medium -> x"],
  )
  expect layout(scale)
    == "letter 0-99, small 100-1999, medium 2000-6999, y 7000-9499, x 9500-9999, large 10000-19999"
}

test "values that end up where they began aren't reported" {
  _ = revised(
    rate_card(),
    [:move_boundary(below: "medium", to: 12000), :move_boundary(below: "medium", to: 2000)],
    ["changed 10000 to 12499: large -> medium"],
  )
  _ = revised(
    rate_card(),
    [
      :remove(name: "medium", into: "small"),
      :split(name: "small", at: 2000, new_name: "medium", min_width: 1),
    ],
    [],
  )
}

test "a refusal undoes the steps before it, and their locks" {
  expect_refused(
    rate_card(),
    [
      :unlock_boundary(below: "small"),
      :move_boundary(below: "small", to: 200),
      :lock_boundary(below: "large"),
      :remove(name: "freight", into: "large"),
    ],
    step: 4,
    :unknown_band("freight"),
  )
}

test "a revision can move a lock" {
  scale = revised(
    rate_card(),
    [
      :unlock_boundary(below: "small"),
      :move_boundary(below: "small", to: 200),
      :lock_boundary(below: "small"),
    ],
    ["changed 100 to 199: small -> letter"],
  )
  expect locks(scale.all) == [200]
}

test "a lock is blamed only if the later steps would succeed" {
  first = Step.move_boundary(below: "small", to: 200)
  expect_refused(rate_card(), [first, :move_boundary(below: "large", to: 19600)], step: 2, :no_room)
  expect_refused(
    rate_card(),
    [first, :move_boundary(below: "large", to: 19500)],
    step: 1,
    :locked("small"),
  )
}

test "the locks that a revision sets are ignored too, in finding what to blame" {
  locking: List<Step> = [
    each(
      Step.lock_boundary(below: "large"),
      Step.insert_below("large", Band { name: "x", low: 10000, high: 10099, is_low_locked: true }),
    ),
    :resize(name: "medium", low: 2000, high: 8999),
  ]
  locked = if locking[0] is :lock_boundary(_) { "large" } else { "x" }
  expect_refused(rate_card(), locking, step: 2, :locked(locked))
  expect_refused(
    rate_card(),
    locking + [Step.lock_boundary(below: "y")],
    step: 3,
    :unknown_band("y"),
  )
}

test "of the steps that a lock stops, the first is named" {
  var revision: List<Step> = [
    :lock_boundary(below: "large"),
    :move_boundary(below: "large", to: 11000),
    :move_boundary(below: "small", to: 200),
  ]
  expect_refused(rate_card(), revision, step: 2, :locked("large"))
  revision.insert(1, :unlock_boundary(below: "large"))
  expect_refused(rate_card(), revision, step: 4, :locked("small"))
  revision.insert(3, :unlock_boundary(below: "small"))
  _ = revised(rate_card(), revision, [
    "changed 100 to 199: small -> letter",
    "changed 10000 to 10999: large -> medium",
  ])
}

test "a renamed band's values are reported, and it keeps its limits, minimum width and lock" {
  rename = Step.rename(name: "small", new_name: "parcel")
  expect revised(rate_card(), [rename], ["changed 100 to 1999: small -> parcel"]).all[1]
    == Band { name: "parcel", low: 100, high: 1999, min_width: 500, is_low_locked: true }
  _ = revised(
    rate_card(),
    [rename, :move_boundary(below: "medium", to: 2500)],
    ["changed 100 to 1999: small -> parcel", "changed 2000 to 2499: medium -> parcel"],
  )
}

test "a lock is named by its band's name at that step" {
  expect_refused(
    rate_card(),
    [:rename(name: "small", new_name: "parcel"), :move_boundary(below: "parcel", to: 200)],
    step: 2,
    :locked("parcel"),
  )
}

test "a rename needs a band, and then a name that's free or is its own" {
  expect_refused(rate_card(), [:rename("x", each("large", "x", "y"))], step: 1, :unknown_band("x"))
  expect_refused(rate_card(), [:rename("small", "large")], step: 1, :name_taken("large"))
  expect revised(rate_card(), [:rename("small", "small")], []) == rate_card()
}

test "a heavier bracket is added by moving the top and splitting" {
  scale = revised(rate_card(), heavier_bracket, [
    "changed 2000 to 2499: medium -> small",
    "entered 20000 to 29999: freight",
  ])
  expect layout(scale)
    == "letter 0-99, small 100-2499, medium 2500-9999, large 10000-19999, freight 20000-29999"
  expect (scale.low, scale.high) == (0, 29999)
  expect lines(compare(scale, rate_card()))
    == ["changed 2000 to 2499: small -> medium", "left 20000 to 29999: freight"]
}

test "a refusal undoes a move of the top" {
  expect_refused(
    rate_card(),
    heavier_bracket + [Step.move_boundary("large", 29900)],
    step: 4,
    :no_room,
  )
}

test "an end that's moved back, or to where it is, leaves nothing to report" {
  expect revised(rate_card(), [:move_top(to: 29999), :move_top(to: 19999)], []) == rate_card()
  expect revised(rate_card(), [:move_top(to: 19999), :move_bottom(to: 0)], []) == rate_card()
}

test "moving the top inward pushes the bands down, as far as a lock allows" {
  scale = revised(
    rate_card(),
    [:move_top(to: 2999)],
    [
      "changed 2500 to 2999: medium -> large",
      "left 3000 to 9999: medium",
      "left 10000 to 19999: large",
    ],
  )
  expect layout(scale) == "letter 0-99, small 100-1999, medium 2000-2499, large 2500-2999"
  expect layout(rate_card().preview([:move_top(to: 1599)]).scale)
    == "letter 0-99, small 100-599, medium 600-1099, large 1100-1599"
  expect_refused(rate_card(), [:move_top(to: each(1598, 1549))], step: 1, :locked("small"))
  expect_refused(rate_card(), [:move_top(to: each(1548, -1, lowest))], step: 1, :no_room)
}

test "the bottom moves either way" {
  _ = revised(rate_card(), [:move_bottom(to: 50)], ["left 0 to 49: letter"])
  _ = revised(rate_card(), [:move_bottom(to: -5)], ["entered -5 to -1: letter"])
  expect_refused(rate_card(), [:move_bottom(to: 51)], step: 1, :locked("small"))
  expect_refused(rate_card(), [:move_bottom(to: highest)], step: 1, :no_room)
}

test "either end moves inward until every band has its minimum width, and no further" {
  start = three_grades(min_widths: [10, 5, 20])
  raised = revised(
    start,
    [:move_bottom(to: 66)],
    [
      "changed 66 to 69: D -> F",
      "changed 70 to 75: C -> F",
      "changed 76 to 80: C -> D",
      "left 0 to 59: F",
      "left 60 to 65: D",
    ],
  )
  expect layout(raised) == "F 66-75, D 76-80, C 81-100"
  expect layout(start.preview([:move_top(to: 34)]).scale) == "F 0-9, D 10-14, C 15-34"
  expect_refused(start, [:move_bottom(to: 67)], step: 1, :no_room)
  expect_refused(start, [:move_top(to: 33)], step: 1, :no_room)
}

test "the only band shrinks from either end to its minimum width, and no further" {
  start = Bands.new([Band { name: "a", low: 0, high: 9, min_width: 3 }])
  expect layout(revised(start, [:move_top(to: 2)], ["left 3 to 9: a"])) == "a 0-2"
  expect layout(revised(start, [:move_bottom(to: 7)], ["left 0 to 6: a"])) == "a 7-9"
  expect_refused(start, [:move_top(to: 1)], step: 1, :no_room)
  expect_refused(start, [:move_bottom(to: each(8, 20))], step: 1, :no_room)
}

test "a lock below the lowest band holds the bottom, either way" {
  lock = Step.lock_boundary(below: "letter")
  expect_refused(rate_card(), [lock, :move_bottom(to: each(-5, 5))], step: 2, :locked("letter"))
  expect locks(revised(rate_card(), [lock, :move_bottom(to: 0)], []).all) == [0, 100]
}

test "the range may move clear of where it was" {
  scale = revised(
    rate_card(),
    [:unlock_boundary(below: "small"), :move_top(to: 59999), :move_bottom(to: 50000)],
    [
      "entered 50000 to 50049: letter",
      "entered 50050 to 50549: small",
      "entered 50550 to 51049: medium",
      "entered 51050 to 59999: large",
      "left 0 to 99: letter",
      "left 100 to 1999: small",
      "left 2000 to 9999: medium",
      "left 10000 to 19999: large",
    ],
  )
  expect layout(scale)
    == "letter 50000-50049, small 50050-50549, medium 50550-51049, large 51050-59999"
}

test "the range may grow to every Int" {
  _ = revised(
    rate_card(),
    [:move_top(to: highest), :move_bottom(to: lowest)],
    ["entered -9223372036854775808 to -1: letter", "entered 20000 to 9223372036854775807: large"],
  )
}

test "a resize still can't move an end" {
  expect_refused(
    rate_card(),
    [:resize(name: "large", low: 10000, high: 24999)],
    step: 1,
    :range_end,
  )
}

test "a refused step says which it was, and why" {
  expect "{RefusedStep { step: 2, refusal: :locked("small") }}"
    == "step 2: the boundary below small is locked"
}

// This runs out of time if a step or a comparison becomes quadratic.
test "a revision can push two hundred thousand bands from each end" {
  count = 200_000
  var scale = many_bands(count)
  scale.lock_boundary(below: "1")
  revision: List<Step> = [
    :rename(name: "0", new_name: "first"),
    :move_top(to: count - 1),
    :move_top(to: 3 * count - 1),
    :move_bottom(to: 2 * count),
  ]
  expect scale.revise(revision) fails RefusedStep { step: 2, refusal: :locked("1") }
  scale.unlock_boundary(below: "1")
  report = scale.revise(revision)
  expect (report.changed.size, report.entered.size, report.left.size) == (0, count, count)
}
