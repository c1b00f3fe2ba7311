// A refusal names a lock only if unlocking would help.
import bands { Band, Change }
import ./support/helpers { layout }
import ./support/scales { loose_grades }

test "a move blames a lock only if there's room behind it" {
  var scale = loose_grades(locked: ["D"])
  expect scale.move_boundary(below: "C", to: 10) fails :no_room
  expect scale.move_boundary(below: "C", to: 11) fails :locked("D")
  expect scale.all == loose_grades(locked: ["D"]).all
  scale.unlock_boundary(below: "D")
  expect scale.move_boundary(below: "C", to: 11) == [
    Change { low: 10, high: 10, from: "F", to: "D" },
    Change { low: 11, high: 59, from: "F", to: "C" },
    Change { low: 60, high: 69, from: "D", to: "C" },
  ]
}

test "a resize blames the band's own lock only if nothing else is wrong" {
  var scale = loose_grades(locked: ["D"])
  expect scale.resize("D", 65, 64) fails :too_narrow("D")
  expect scale.resize("D", 0, 69) fails :no_room
  expect scale.resize("D", 61, 69) fails :locked("D")
  expect scale.all == loose_grades(locked: ["D"]).all
}

test "a lock below the lowest band is never blamed" {
  var scale = loose_grades(locked: ["F"])
  expect scale.resize("F", 5, 59) fails :range_end
  expect scale.move_boundary(below: "D", to: 5) fails :no_room
}

test "unlocking each lock as it's named ends in success" {
  var scale = loose_grades(locked: ["D", "C"])
  expect scale.move_boundary(below: "B", to: 11) fails :no_room
  var named = List<Text>()
  for _ in 0..2 {
    _ = scale.move_boundary(below: "B", to: 12) catch :locked(name) {
      scale.unlock_boundary(below: name)
      named.push(name)
    }
  }

  expect named.sorted() == ["C", "D"]
  _ = scale.move_boundary(below: "B", to: 12)
  expect layout(scale) == "F 0-9, D 10-10, C 11-11, B 12-89, A 90-100"
}

test "a lock on one side isn't blamed if there's no room on the other" {
  var scale = loose_grades(locked: ["D"])
  expect scale.resize("C", 50, 99) fails :no_room
  expect scale.resize("C", 50, 98) fails :locked("D")
}

test "an insert blames a lock only if there's room behind it" {
  var scale = loose_grades(locked: ["B"])
  expect scale.insert_above("C", Band { name: "X", low: 75, high: 99 }) fails :no_room
  expect scale.insert_above("C", Band { name: "X", low: 75, high: 98 }) fails :locked("B")
}
