// Examples of revisions. Each starts afresh from the rate card, whose lock is below small.
import bands { Band, Bands, RefusedStep, Refusal, Report, Step }
import ./scales { rate_card }

// Makes a revision that has to succeed, just as its preview says. `reported` is its whole report.
fn revised(revision: [Step], reported: [Str]) -> Bands {
  var scale = rate_card()
  preview = scale.preview(revision)
  expect scale == rate_card()
  report = scale.revise(revision)
  expect report == preview.report and scale == preview.scale
  expect lines(report) == reported.map(line => copy line)
  scale
}

fn expect_refused(revision: [Step], step: Int, refusal: Refusal) {
  var scale = rate_card()
  expected = RefusedStep { step, refusal }
  expect scale.preview(revision) fails expected
  expect scale.revise(revision) fails expected
  expect scale == rate_card()
}

fn lines(report: Report) -> List<Text> {
  report.changed.map(change => "changed {change}")
    + report.entered.map(stretch => "entered {stretch}")
    + report.left.map(stretch => "left {stretch}")
}

fn layout(scale: Bands) -> Text {
  scale.all.map(band => "{band.name} {band.low}-{band.high}").join(", ")
}

fn locks(scale: Bands) -> List<Int> {
  scale.all.filter(band => band.is_low_locked).map(band => band.low)
}

test "an empty revision succeeds" { expect revised([], []) == rate_card() }

test "each step is made on the scale that the steps before it left" {
  scale = revised(
    [
      :insert_above(name: "medium", band: Band { name: "x", low: 9000, high: 9999 }),
      :insert_below(name: "x", band: Band { name: "y", low: 8000, high: 8999 }),
      :resize(name: "y", low: 7000, high: 9499),
    ],
    ["changed 7000 to 9499: medium -> y", "changed 9500 to 9999: medium -> x"],
  )
  expect layout(scale)
    == "letter 0-99, small 100-1999, medium 2000-6999, y 7000-9499, x 9500-9999, large 10000-19999"
}

test "values that end up where they began aren't reported" {
  _ = revised(
    [:move_boundary(below: "medium", to: 12000), :move_boundary(below: "medium", to: 2000)],
    ["changed 10000 to 12499: large -> medium"],
  )
  _ = revised(
    [
      :remove(name: "medium", into: "small"),
      :split(name: "small", at: 2000, new_name: "medium", min_width: 1),
    ],
    [],
  )
}

test "a refusal undoes the steps before it, and their locks" {
  expect_refused(
    [
      :unlock_boundary(below: "small"),
      :move_boundary(below: "small", to: 200),
      :lock_boundary(below: "large"),
      :remove(name: "freight", into: "large"),
    ],
    step: 4,
    :unknown_band("freight"),
  )
}

test "a revision can move a lock" {
  scale = revised(
    [
      :unlock_boundary(below: "small"),
      :move_boundary(below: "small", to: 200),
      :lock_boundary(below: "small"),
    ],
    ["changed 100 to 199: small -> letter"],
  )
  expect locks(scale) == [200]
}

test "a lock is blamed only if the later steps would succeed" {
  first = Step.move_boundary(below: "small", to: 200)
  expect_refused([first, :move_boundary(below: "large", to: 19600)], step: 2, :no_room)
  expect_refused([first, :move_boundary(below: "large", to: 19500)], step: 1, :locked("small"))
}

test "the locks that a revision sets are ignored too, in finding what to blame" {
  locking: List<Step> = [
    each(
      Step.lock_boundary(below: "large"),
      Step.insert_below("large", Band { name: "x", low: 10000, high: 10099, is_low_locked: true }),
    ),
    :resize(name: "medium", low: 2000, high: 8999),
  ]
  locked = if locking[0] is :lock_boundary(_) { "large" } else { "x" }
  expect_refused(locking, step: 2, :locked(locked))
  expect_refused(locking + [Step.lock_boundary(below: "y")], step: 3, :unknown_band("y"))
}

test "of the steps that a lock stops, the first is named" {
  var revision: List<Step> = [
    :lock_boundary(below: "large"),
    :move_boundary(below: "large", to: 11000),
    :move_boundary(below: "small", to: 200),
  ]
  expect_refused(revision, step: 2, :locked("large"))
  revision.insert(1, :unlock_boundary(below: "large"))
  expect_refused(revision, step: 4, :locked("small"))
  revision.insert(3, :unlock_boundary(below: "small"))
  _ = revised(revision, [
    "changed 100 to 199: small -> letter",
    "changed 10000 to 10999: large -> medium",
  ])
}

test "a renamed band's values are reported, and it keeps its limits, minimum width and lock" {
  rename = Step.rename(name: "small", new_name: "parcel")
  expect revised([rename], ["changed 100 to 1999: small -> parcel"]).all[1]
    == Band { name: "parcel", low: 100, high: 1999, min_width: 500, is_low_locked: true }
  _ = revised(
    [rename, :move_boundary(below: "medium", to: 2500)],
    ["changed 100 to 1999: small -> parcel", "changed 2000 to 2499: medium -> parcel"],
  )
}

test "a lock is named by its band's name at that step" {
  expect_refused(
    [:rename(name: "small", new_name: "parcel"), :move_boundary(below: "parcel", to: 200)],
    step: 2,
    :locked("parcel"),
  )
}

test "a rename needs a band, and then a name that's free or is its own" {
  expect_refused([:rename("x", each("large", "x", "y"))], step: 1, :unknown_band("x"))
  expect_refused([:rename("small", "large")], step: 1, :name_taken("large"))
  expect revised([:rename("small", "small")], []) == rate_card()
}

test "a resize still can't move an end" {
  expect_refused([:resize(name: "large", low: 10000, high: 24999)], step: 1, :range_end)
}

test "a refused step says which it was, and why" {
  expect "{RefusedStep { step: 2, refusal: :locked("small") }}"
    == "step 2: the boundary below small is locked"
}
