// A scale is restored from JSON that was edited by hand, in the way that README.md shows.
import bands { Band, Bands, Step }
import json

const readme: [u8] = embed "../README.md"

fn restore(saved: Str) -> Bands { Bands.new(json.decode_strict<List<Band>>(saved)) }

fn with_members(members: Str) -> Text {
  `[{"name":"F","low":0,"high":59},{"name":"D","low":60,"high":100` + members + `}]`
}

test "these tests restore a scale as README.md does, and it shows no other reader" {
  expect readme.contains("Bands.new(json.decode_strict<List<Band>>(saved))")
  expect not readme.contains("json.decode<") and not readme.contains("json.try_decode<")
}

test "a member that a band doesn't have is refused, by name" {
  expect restore(with_members(`,"is_locked":true,"min_widht":30`)) fails json.Error {
    path: "[1].is_locked",
    ..,
  }

  expect restore(with_members(`,"is_low_locked":true,"min_widht":30`)) fails json.Error(error)
    and "{error}".contains("min_widht")
}

test "the message for whoever edited the text names the member, even if it's like no other" {
  member = each("is_locked", "min_widht", "color")
  expect restore(with_members(`,"` + member + `":true`)) fails json.Error(error)
    and error.public_message().contains("[1].{member}")
}

test "a lock and a minimum width that are spelled right are restored" {
  var scale = restore(with_members(`,"is_low_locked":true,"min_width":30`))
  expect scale.all[1] == Band { name: "D", low: 60, high: 100, min_width: 30, is_low_locked: true }
  expect scale.move_boundary(below: "D", to: 65) fails :locked("D")
}

test "a lock and a minimum width may be left out" {
  expect restore(with_members("")).all.all(band => band.min_width == 1 and not band.is_low_locked)
}

test "a band in a step is read as strictly" {
  band = `{"name":"E","low":60,"high":64,"is_locked":true}`
  expect json.decode_strict<List<Step>>(
    `[{"step":"insert_below","name":"D","band":` + band + `}]`
  ) fails json.Error { path: "[0].band.is_locked", .. }
}
