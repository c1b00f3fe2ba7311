// What a preview says of locks and minimum widths.
import bands { Preview, Step }
import ./revising { lines }
import ./scales { three_grades }

// All that a preview lists, for whoever approves it.
fn listed(preview: Preview) -> List<Text> { lines(preview.report) }

test "lifting the pass mark's lock doesn't look as if it does nothing" {
  expect not listed(three_grades(locked: ["D"]).preview([:unlock_boundary(below: "D")])).is_empty()
}

test "a new minimum width doesn't look as if it does nothing" {
  revision: List<Step> = [
    :remove(name: "C", into: "D"),
    :split(name: "D", at: 70, new_name: "C", min_width: 20),
  ]
  expect not listed(three_grades().preview(revision)).is_empty()
}
