// A caller writes reports and bands as JSON, with no record of their own.
import bands { Band, Bands, Change }
import json
import ./scales { grades }

test "a report is written with its fields' names, and reads back equal" {
  var scale = grades(locked: [])
  report = scale.insert_above("C", Band { name: "X", low: 75, high: 76 })
  written = json.encode(report)
  expect written
    == `[{"low":75,"high":76,"from":"C","to":"X"},{"low":77,"high":79,"from":"C","to":"B"}]`
  expect json.decode<List<Change>>(written) == report
  expect json.decode<Change>(json.encode(report[0])) == report[0]
}

test "a band is written with its fields' names, and reads back equal" {
  band = Band { name: "\"é\"\n", low: Int.min_value(), high: Int.max_value() }
  written = json.encode(band)
  expect written
    == `{"name":"\"é\"\n","low":-9223372036854775808,"high":9223372036854775807,`
      + `"min_width":1,"is_low_locked":false}`
  expect json.decode<Band>(written) == band
}

test "a scale that's restored from JSON keeps its minimum widths and its locks" {
  scale = grades(locked: ["D"])
  var restored = Bands.new(json.decode<List<Band>>(json.encode(scale.all)))
  expect restored.all == scale.all
  expect restored.band_named("F")?.min_width == 10
  expect restored.move_boundary(below: "D", to: 61) fails :locked("D")
}

test "a band that's read takes the defaults for what's left out" {
  expect json.decode<Band>(`{"name":"a","low":0,"high":9}`)
    == Band { name: "a", low: 0, high: 9, min_width: 1, is_low_locked: false }
}

test "a minimum width below 1 can't be read" {
  written = `{"name":"a","low":0,"high":9,"min_width":` + each("0", "-1") + `}`
  expect json.decode<Band>(written) fails json.Error { path: "min_width", .. }
  expect json.decode<List<Band>>("[{written}]") fails json.Error { path: "[0].min_width", .. }
}
