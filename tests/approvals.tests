// A revision is approved now and applied later, in the way that README.md shows.
import bands { Bands, Report, Step }
import json
import ./revising { layout, lines }
import ./scales { three_grades }

const curve: List<Step> = [:shift_boundaries(by: -3)]

// Each field is JSON.
data Approval { revision: Text }

fn approve(revision: List<Step>) -> Approval { Approval { revision: json.encode(revision) } }

fn apply(edit scale: Bands, approval: Approval) -> Report {
  scale.revise(json.decode_strict<List<Step>>(approval.revision))
}

test "an approved curve isn't applied again by a retry" {
  var scale = three_grades()
  preview = scale.preview(curve)
  approval = approve(curve)
  report = apply(edit scale, approval)
  expect report == preview.report and scale == preview.scale
  expect lines(report) == ["changed 57 to 59: F -> D", "changed 67 to 69: D -> C"]
  expect apply(edit scale, approval) fails _
  expect layout(scale) == "F 0-56, D 57-66, C 67-100"
}
