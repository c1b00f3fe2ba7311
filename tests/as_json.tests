// A caller writes revisions, reports and bands as JSON, with no record of their own.
import bands { Band, Bands, Change, Report, Step }
import json
import ./support/helpers { highest, lowest }
import ./support/scales { heavier_bracket, loose_grades, rate_card }

test "an edit's changes are written with their fields' names, and read back equal" {
  var scale = loose_grades()
  changes = scale.insert_above("C", Band { name: "X", low: 75, high: 76 })
  written = json.encode(changes)
  expect written
    == `[{"low":75,"high":76,"from":"C","to":"X"},{"low":77,"high":79,"from":"C","to":"B"}]`
  expect json.decode<List<Change>>(written) == changes
  expect json.decode<Change>(json.encode(changes[0])) == changes[0]
}

test "a band is written with its fields' names, and reads back equal" {
  band = Band { name: "\"é\"\n", low: lowest, high: highest }
  written = json.encode(band)
  expect written
    == `{"name":"\"é\"\n","low":-9223372036854775808,"high":9223372036854775807,`
      + `"min_width":1,"is_low_locked":false}`
  expect json.decode<Band>(written) == band
}

test "a scale that's restored from JSON keeps its minimum widths and its locks" {
  scale = loose_grades(locked: ["D"])
  var restored = Bands.new(json.decode<List<Band>>(json.encode(scale.all)))
  expect restored.all == scale.all
  expect restored.band_named("F")?.min_width == 10
  expect restored.move_boundary(below: "D", to: 61) fails :locked("D")
}

test "a band that's read takes the defaults for what's left out" {
  expect json.decode<Band>(`{"name":"a","low":0,"high":9}`)
    == Band { name: "a", low: 0, high: 9, min_width: 1, is_low_locked: false }
}

test "a minimum width below 1 can't be read" {
  written = `{"name":"a","low":0,"high":9,"min_width":` + each("0", "-1") + `}`
  expect json.decode<Band>(written) fails json.Error { path: "min_width", .. }
  expect json.decode<List<Band>>("[{written}]") fails json.Error { path: "[0].min_width", .. }
}

test "a revision that's read back does the same, and its report reads back too" {
  revision = json.decode<List<Step>>(json.encode(heavier_bracket))
  expect revision == heavier_bracket
  var scale = rate_card()
  report = scale.revise(revision)
  written = json.encode(report)
  expect written
    == `{"changed":[{"low":2000,"high":2499,"from":"medium","to":"small"}],`
      + `"entered":[{"low":20000,"high":29999,"band":"freight"}],"left":[]}`
  expect json.decode<Report>(written) == report
}

test "each kind of step is written with its kind and its values' names" {
  band = Band { name: "x", low: 1, high: 2 }
  written_band = `{"name":"x","low":1,"high":2,"min_width":1,"is_low_locked":false}`
  forms: List<(Step, Text)> = [
    (:move_boundary("a", 1), `{"step":"move_boundary","below":"a","to":1}`),
    (:resize("a", 1, 2), `{"step":"resize","name":"a","low":1,"high":2}`),
    (:insert_below("a", band), `{"step":"insert_below","name":"a","band":` + written_band + `}`),
    (:insert_above("a", band), `{"step":"insert_above","name":"a","band":` + written_band + `}`),
    (:split("a", 1, "b", 2), `{"step":"split","name":"a","at":1,"new_name":"b","min_width":2}`),
    (:remove("a", "b"), `{"step":"remove","name":"a","into":"b"}`),
    (:lock_boundary("a"), `{"step":"lock_boundary","below":"a"}`),
    (:unlock_boundary("a"), `{"step":"unlock_boundary","below":"a"}`),
    (:rename("a", "b"), `{"step":"rename","name":"a","new_name":"b"}`),
    (:move_top(1), `{"step":"move_top","to":1}`),
    (:move_bottom(-1), `{"step":"move_bottom","to":-1}`),
    (:shift_boundaries(-3), `{"step":"shift_boundaries","by":-3}`),
  ]
  for (step, written) in forms {
    expect json.encode(step) == written
    expect json.decode_strict<Step>(written) == step
  }
}

test "a step that's written by hand may be in any order, and leave out its minimum width" {
  expect json.decode<Step>(`{"at": 5, "new_name": "b", "step": "split", "name": "a"}`)
    == :split(name: "a", at: 5, new_name: "b", min_width: 1)
}

test "a step of no known kind, or with a value missing, can't be read" {
  written = each(`[{"step":"merge","name":"a"}]`, `[{"to":5}]`)
  expect json.decode<List<Step>>(written) fails json.Error { path: "[0].step", .. }
  expect json.decode<List<Step>>(`[{"step":"move_top"}]`) fails json.Error { path: "[0].to", .. }
}

test "a step's minimum width can't be read if it's below 1" {
  width = `"min_width":` + each("0", "-1")
  split = `[{"step":"split","name":"a","at":5,"new_name":"b",` + width + `}]`
  insert = `[{"step":"insert_above","name":"a","band":{"name":"b","low":5,"high":9,` + width + `}}]`
  expect json.decode<List<Step>>(split) fails json.Error { path: "[0].min_width", .. }
  expect json.decode<List<Step>>(insert) fails json.Error { path: "[0].band.min_width", .. }
}

test "a strict reader catches a misspelled member" {
  written = `[{"step":"split","name":"a","at":5,"new_name":"b","min_widht":3}]`
  expect json.decode_strict<List<Step>>(written) fails json.Error { path: "[0].min_widht", .. }
}
