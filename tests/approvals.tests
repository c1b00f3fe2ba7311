// A revision is approved now and applied later, in the way that README.md shows.
import bands { Band, Bands, ChangedScale, RefusedStep, Report, Step }
import json
import ./support/helpers { layout, lines }
import ./support/scales { three_grades }

const curve: List<Step> = [:shift_boundaries(by: -3)]

// Each field is JSON.
data Approval { revision: Text, previewed_on: Text }

fn approve(scale: Bands, revision: List<Step>) -> Approval {
  Approval { revision: json.encode(revision), previewed_on: json.encode(scale.all) }
}

fn apply(edit scale: Bands, approval: Approval) -> Report {
  scale.revise_if_unchanged(
    json.decode_strict<List<Band>>(approval.previewed_on),
    json.decode_strict<List<Step>>(approval.revision),
  )
}

// Whether the steps would succeed, meet a lock or be refused anyway makes no difference.
fn expect_changed(start: Bands, previewed_on: [Band]) {
  var scale = copy start
  revisions: List<List<Step>> = [curve, [], [:shift_boundaries(by: 31)], [:lock_boundary("x")]]
  for revision in revisions {
    expect scale.revise_if_unchanged(previewed_on, revision) fails ChangedScale {}
    expect scale == start
  }
}

test "an approved curve isn't applied again by a retry" {
  var scale = three_grades()
  preview = scale.preview(curve)
  approval = approve(scale, curve)
  report = apply(edit scale, approval)
  expect report == preview.report and scale == preview.scale
  expect lines(report) == ["changed 57 to 59: F -> D", "changed 67 to 69: D -> C"]
  expect apply(edit scale, approval) fails ChangedScale {}
  expect layout(scale) == "F 0-56, D 57-66, C 67-100"

  // With no condition, it's made on the scale as it is.
  _ = scale.revise(curve)
  expect layout(scale) == "F 0-53, D 54-63, C 64-100"
}

test "a scale that's locked since has changed, until it's unlocked again" {
  var scale = three_grades()
  approval = approve(scale, curve)
  scale.lock_boundary(below: "D")
  expect_changed(scale, three_grades().all)
  scale.unlock_boundary(below: "D")
  _ = apply(edit scale, approval)
  expect layout(scale) == "F 0-56, D 57-66, C 67-100"
}

test "any one difference makes a changed scale" {
  since: List<List<Step>> = [
    [:lock_boundary(below: "F")],
    [:remove(name: "C", into: "D"), :split(name: "D", at: 70, new_name: "C", min_width: 2)],
    [:rename(name: "C", new_name: "c")],
    [:move_boundary(below: "C", to: 71)],
    [:move_top(to: 101)],
    [:move_bottom(to: -1)],
    [:move_top(to: 110), :split(name: "C", at: 101, new_name: "B", min_width: 1)],
  ]
  for edits in since {
    edited = three_grades().preview(edits).scale
    expect_changed(edited, three_grades().all)
    expect_changed(three_grades(), edited.all)
  }
}

test "bands that aren't a scale match no scale" {
  scale = three_grades()
  expect_changed(scale, [])
  expect_changed(scale, scale.all.reversed())
}

test "on an unchanged scale, a step is refused as ever" {
  var scale = three_grades()
  expect apply(edit scale, approve(scale, [:shift_boundaries(by: 31)])) fails RefusedStep {
    step: 1,
    refusal: :too_narrow("C"),
  }

  expect scale == three_grades()
  scale.lock_boundary(below: "D")
  expect apply(edit scale, approve(scale, curve)) fails RefusedStep {
    step: 1,
    refusal: :locked("D"),
  }

  expect scale == three_grades(locked: ["D"])
}

test "a changed scale says so" {
  expect "{ChangedScale {}}" == "the scale has changed since the revision was previewed"
}

// This runs out of time if the condition becomes quadratic.
test "a condition can compare two hundred thousand bands" {
  count = 200_000
  previewed_on = List.filled_by(count, i => Band { name: "{i}", low: i, high: i })
  var scale = Bands.new(previewed_on)
  _ = scale.revise_if_unchanged(previewed_on, [:lock_boundary(below: "{count - 1}")])
  expect_changed(scale, previewed_on)
}
