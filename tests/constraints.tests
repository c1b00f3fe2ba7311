// What a preview says of locks and minimum widths.
import bands { Band, Bands, ConstraintReport, Step }
import json
import ./support/helpers { layout, lines }
import ./support/scales { three_grades }

// All that the revision's preview lists, for whoever approves it.
fn listed(scale: Bands, revision: [Step]) -> List<Text> {
  preview = scale.preview(revision)
  constraints = preview.constraints
  expect json.decode_strict<ConstraintReport>(json.encode(constraints)) == constraints
  constraints.locks_lost.map(place => "lost {place}")
    + constraints.locks_gained.map(place => "gained {place}")
    + constraints.min_widths.map(change => "width {change}")
    + lines(preview.report)
}

const unlock = Step.unlock_boundary(below: "D")
const lock = Step.lock_boundary(below: "D")

const wider_c: List<Step> = [
  :remove(name: "C", into: "D"),
  :split(name: "D", at: 70, new_name: "C", min_width: 20),
]

test "lifting the pass mark's lock doesn't look as if it does nothing" {
  expect listed(three_grades(locked: ["D"]), [unlock]) == ["lost 60"]
}

test "a new minimum width doesn't look as if it does nothing" {
  expect listed(three_grades(), wider_c) == ["width C: 1 -> 20"]
}

test "a lock that's moved is lost at one place and gained at another" {
  expect listed(three_grades(locked: ["D"]), [unlock, :move_boundary(below: "D", to: 50), lock])
    == ["lost 60", "gained 50", "changed 50 to 59: F -> D"]
}

test "a lock that's put back isn't listed" {
  expect listed(three_grades(locked: ["D"]), [unlock, lock]) == []
}

test "a lock that passes to another band isn't listed" {
  insert = Step.insert_below(name: "D", band: Band { name: "E", low: 60, high: 64 })
  expect listed(three_grades(locked: ["D"]), [insert]) == ["changed 60 to 64: D -> E"]
}

test "an inserted band's own lock is gained, and then holds" {
  var scale = three_grades()
  insert = Step.insert_below("C", Band { name: "E", low: 65, high: 69, is_low_locked: true })
  expect listed(scale, [insert]) == ["gained 65", "changed 65 to 69: D -> E"]
  _ = scale.revise([insert])
  expect scale.move_boundary(below: "E", to: 66) fails :locked("E")
}

test "a lock on the bottom passes to whichever band is then the lowest, and isn't listed" {
  scale = three_grades(locked: ["F"])
  removal = Step.remove(name: "F", into: "D")
  expect listed(scale, [removal]) == ["changed 0 to 59: F -> D"]
  expect scale.preview([removal]).scale.all[0]
    == Band { name: "D", low: 0, high: 69, is_low_locked: true }

  insert = Step.insert_below(name: "F", band: Band { name: "absent", low: 0, high: 0 })
  expect listed(scale, [insert]) == ["changed 0 to 0: F -> absent"]
  expect scale.preview([insert]).scale.all[..2] == [
    Band { name: "absent", low: 0, high: 0, is_low_locked: true },
    Band { name: "F", low: 1, high: 59, is_low_locked: false },
  ]
}

test "a lock that's moved with the bottom is lost at one place and gained at another" {
  revision: List<Step> = [:unlock_boundary("F"), :move_bottom(to: -10), :lock_boundary("F")]
  expect listed(three_grades(locked: ["F"]), revision)
    == ["lost 0", "gained -10", "entered -10 to -1: F"]
}

test "several steps may put a name on the other side of a lock, and the report shows it" {
  var scale = three_grades(locked: ["D"])
  revision: List<Step> = [
    :remove(name: "D", into: "C"),
    :split(name: "F", at: 50, new_name: "D", min_width: 1),
  ]
  expect listed(scale, revision) == ["changed 50 to 59: F -> D", "changed 60 to 69: D -> C"]
  _ = scale.revise(revision)
  expect layout(scale) == "F 0-49, D 50-59, C 60-100"
  expect scale.all.map(band => band.is_low_locked) == [false, false, true]
}

test "names may be swapped across a lock, and the report shows it" {
  swap: List<Step> = [:rename("D", "x"), :rename("F", "D"), :rename("x", "F")]
  expect listed(three_grades(locked: ["D"]), swap)
    == ["changed 0 to 59: F -> D", "changed 60 to 69: D -> F"]
}

test "locks are listed lowest first" {
  expect listed(three_grades(), [:lock_boundary(below: "C"), :lock_boundary(below: "F")])
    == ["gained 0", "gained 70"]
}

test "minimum widths go by name, in the new scale's order" {
  swap: List<Step> = [:rename("C", "x"), :rename("F", "C"), :rename("x", "F")]
  expect listed(three_grades(), wider_c + swap)
    == ["width F: 1 -> 20", "changed 0 to 59: F -> C", "changed 70 to 100: C -> F"]
  expect listed(three_grades().preview(wider_c).scale, swap) == [
    "width C: 20 -> 1",
    "width F: 1 -> 20",
    "changed 0 to 59: F -> C",
    "changed 70 to 100: C -> F",
  ]
}

test "a name that's in only one of the scales has no minimum width to compare" {
  expect listed(three_grades(), wider_c + [Step.rename("C", "c")]) == ["changed 70 to 100: C -> c"]
}

test "the lists are written with their fields' names, and the report is written without them" {
  preview = three_grades(locked: ["D"]).preview(wider_c + [unlock, :lock_boundary(below: "C")])
  expect json.encode(preview.constraints)
    == `{"locks_lost":[60],"locks_gained":[70],"min_widths":[{"name":"C","from":1,"to":20}]}`
  expect json.encode(preview.report) == `{"changed":[],"entered":[],"left":[]}`
}

// This runs out of time if finding the locks or the minimum widths becomes quadratic.
test "a preview can list the locks and minimum widths of two hundred thousand bands" {
  count = 200_000
  scale = Bands.new(List.filled_by(count, i => {
    Band { name: "{i}", low: 2 * i, high: 2 * i + 1, min_width: 2, is_low_locked: true }
  }))

  last = "{count - 1}"
  top = 2 * count - 1
  revision: List<Step> = [
    :unlock_boundary(below: last),
    :remove(name: last, into: "{count - 2}"),
    :split(name: "{count - 2}", at: top, new_name: last, min_width: 1),
    :lock_boundary(below: last),
  ]
  expect listed(scale, revision) == [
    "lost {top - 1}",
    "gained {top}",
    "width {last}: 2 -> 1",
    "changed {top - 1} to {top - 1}: {last} -> {count - 2}",
  ]
}
