const lowest = Int.min_value()
const highest = Int.max_value()

fn band(name: Str, low: Int, high: Int, min_width: Width = 1) -> Band {
  Band { name, low, high, min_width }
}

fn grades() -> Bands {
  Bands.new([
    band("F", 0, 59, 10),
    band("D", 60, 69, 5),
    band("C", 70, 79, 5),
    band("B", 80, 89, 5),
    band("A", 90, 100, 5),
  ])
}

test "a value finds its band, up to both limits" {
  scale = grades()
  expect [0, 59, 60, 89, 90, 100].map(value => copy (scale.band_for(value)?.name else ""))
    == ["F", "F", "D", "B", "A", "A"]
  expect scale.band_for(each(lowest, -1, 101, highest)) is none
}

test "a name finds its limits" {
  scale = grades()
  expect scale.band_named("C") == band("C", 70, 79, 5)
  expect scale.band_named(each("c", "E", "")) is none
}

test "a list that isn't a cover is rejected" {
  expect Bands.new([]) fails :no_bands
  expect Bands.new([band("a", 0, 4), band("b", 6, 9)]) fails :gap_below("b")
  expect Bands.new([band("a", 0, 4), band("b", 4, 9)]) fails :overlap_below("b")
  expect Bands.new([band("b", 5, 9), band("a", 0, 4)]) fails :overlap_below("a")
  expect Bands.new([band("a", 0, 4), band("a", 5, 9)]) fails :repeated_name("a")
  expect Bands.new([band("a", 0, 4, 6)]) fails :too_narrow("a")
  expect Bands.new([band("a", 1, 0)]) fails :too_narrow("a")
}

test "the range may be every Int" {
  scale = Bands.new([band("all", lowest, highest, highest)])
  expect scale.band_for(each(lowest, 0, highest))?.name == "all"
  expect scale.all[0].width() == i128(1) << 64
}
