import ./tests/support/helpers { highest, layout, locks, lowest }
import ./tests/support/scales { grades, many_bands, three_grades }

fn band(name: Str, low: Int, high: Int, min_width: Width = 1) -> Band {
  Band { name, low, high, min_width }
}

fn change(low: Int, high: Int, from: Str, to: Str) -> Change { Change { low, high, from, to } }

test "a value finds its band, up to both limits" {
  scale = grades()
  expect [0, 59, 60, 89, 90, 100].map(value => copy (scale.band_for(value)?.name else ""))
    == ["F", "F", "D", "B", "A", "A"]
  expect scale.band_for(each(lowest, -1, 101, highest)) is none
}

test "a name finds its limits" {
  scale = grades()
  expect scale.band_named("C") == band("C", 70, 79, 5)
  expect scale.band_named(each("c", "E", "")) is none
}

test "names are compared exactly, and one may be empty" {
  var scale = Bands.new([band("a", 0, 4), band("A", 5, 9), band("", 10, 14)])
  expect scale.band_for(12) == band("", 10, 14)
  expect scale.band_named("") == band("", 10, 14)
  expect scale.remove("A", into: "a") == [change(5, 9, "A", "a")]
}

test "a list that isn't a cover is rejected" {
  expect Bands.new([]) fails :no_bands
  expect Bands.new([band("a", 0, 4), band("b", 6, 9)]) fails :gap_below("b")
  expect Bands.new([band("a", 0, 4), band("b", 4, 9)]) fails :overlap_below("b")
  expect Bands.new([band("b", 5, 9), band("a", 0, 4)]) fails :overlap_below("a")
  expect Bands.new([band("a", 0, 4), band("a", 5, 9)]) fails :repeated_name("a")
  expect Bands.new([band("a", 0, 4, 6)]) fails :too_narrow("a")
  expect Bands.new([band("a", 1, 0)]) fails :too_narrow("a")
}

test "the range may be every Int" {
  scale = Bands.new([band("all", lowest, highest, highest)])
  expect scale.band_for(each(lowest, 0, highest))?.name == "all"
  expect scale.all[0].width() == i128(1) << 64
}

test "a split gives the upper part to a new band" {
  var scale = grades()
  expect scale.split("A", 97, "A+", 2) == [change(97, 100, "A", "A+")]
  expect layout(scale) == "F 0-59, D 60-69, C 70-79, B 80-89, A 90-96, A+ 97-100"
  expect scale.band_named("A+")?.min_width == 2
}

// The claims hold whatever the defaults are.
test "a band may hold just one value, and isn't locked, unless the caller says otherwise" {
  var scale = Bands.new([Band { name: "a", low: 0, high: 1 }])
  expect scale.split("a", 1, "b") == [change(1, 1, "a", "b")]
  expect scale.all.map(band => band.min_width) == [1, 1]
  expect locks(scale.all) == []
}

test "a split needs room for both parts, and a new name" {
  var scale = grades()
  expect scale.split("B", each(lowest, 79, 80, 84), "B+") fails :too_narrow("B")
  expect scale.split("B", each(88, 90, highest), "B+", 3) fails :too_narrow("B+")
  expect scale.split("B", 85, "A") fails :name_taken("A")
  expect scale.split("E", 85, "B+") fails :unknown_band("E")
  expect scale == grades()
}

test "a small move takes from one neighbor" {
  var scale = grades()
  expect scale.move_boundary(below: "B", to: 75) == [change(75, 79, "C", "B")]
  expect scale.move_boundary(below: "B", to: 85) == [change(75, 84, "B", "C")]
  expect scale.move_boundary(below: "B", to: 85) == []
  expect layout(scale) == "F 0-59, D 60-69, C 70-84, B 85-89, A 90-100"
}

test "a boundary pushes down only as far as it has to" {
  var scale = grades()
  expect scale.move_boundary(below: "B", to: 72)
    == [change(67, 69, "D", "C"), change(72, 79, "C", "B")]
  expect layout(scale) == "F 0-59, D 60-66, C 67-71, B 72-89, A 90-100"
}

test "a boundary pushes up only as far as it has to" {
  var scale = grades()
  expect scale.move_boundary(below: "D", to: 77) == [
    change(60, 69, "D", "F"),
    change(70, 76, "C", "F"),
    change(77, 79, "C", "D"),
    change(80, 81, "B", "D"),
    change(82, 86, "B", "C"),
    change(90, 91, "A", "B"),
  ]
  expect layout(scale) == "F 0-76, D 77-81, C 82-86, B 87-91, A 92-100"
}

test "a boundary goes as far as the last value that leaves room, and no further" {
  var scale = grades()
  expect scale.move_boundary(below: "C", to: each(lowest, 0, 14, 87, 101, highest)) fails :no_room
  expect scale == grades()
  _ = scale.move_boundary(below: "C", to: 15)
  expect layout(scale) == "F 0-9, D 10-14, C 15-79, B 80-89, A 90-100"
  _ = scale.move_boundary(below: "C", to: 86)
  expect layout(scale) == "F 0-9, D 10-85, C 86-90, B 91-95, A 96-100"
}

test "the bottom of the range doesn't move" {
  var scale = grades()
  expect scale.move_boundary(below: "F", to: each(-1, 1)) fails :range_end
  expect scale.move_boundary(below: "F", to: 0) == []
}

test "a boundary can cross every Int" {
  var scale = Bands.new([band("a", lowest, lowest), band("b", lowest + 1, highest)])
  expect scale.move_boundary(below: "b", to: highest) == [change(lowest + 1, highest - 1, "b", "a")]
  expect scale.move_boundary(below: "b", to: lowest) fails :no_room
}

test "a locked boundary doesn't move until it's unlocked" {
  var scale = grades(locked: ["C"])
  expect scale.move_boundary(below: "C", to: each(69, 71)) fails :locked("C")
  expect scale.move_boundary(below: "C", to: 70) == []
  scale.unlock_boundary(below: "C")
  expect scale.move_boundary(below: "C", to: 71) == [change(70, 70, "C", "D")]
}

test "a push may reach a lock, but not shift it" {
  var scale = grades(locked: ["C"])
  expect scale.move_boundary(below: "A", to: 79) fails :locked("C")
  expect scale.move_boundary(below: "D", to: 66) fails :locked("C")
  expect scale == grades(locked: ["C"])
  _ = scale.move_boundary(below: "A", to: 80)
  _ = scale.move_boundary(below: "D", to: 65)
  expect layout(scale) == "F 0-64, D 65-69, C 70-74, B 75-79, A 80-100"
}

test "one boundary can't take a locked one's place" {
  var scale = grades(locked: ["C"])
  expect scale.move_boundary(below: each("D", "B"), to: 70) fails :locked("C")
}

test "a band next to a lock can be split" {
  var scale = grades(locked: ["C"])
  _ = scale.split("C", 75, "C+")
  _ = scale.split("D", 65, "D+")
  expect locks(scale.all) == [70]
}

test "only a band that's there can be moved, locked or unlocked" {
  var scale = grades()
  expect scale.move_boundary(below: "E", to: 50) fails :unknown_band("E")
  expect scale.lock_boundary(below: "E") fails :unknown_band("E")
  expect scale.unlock_boundary(below: "E") fails :unknown_band("E")
}

test "a band that grows pushes both ways" {
  var scale = grades()
  expect scale.resize("C", 63, 86) == [
    change(58, 59, "F", "D"),
    change(63, 69, "D", "C"),
    change(80, 86, "B", "C"),
    change(90, 91, "A", "B"),
  ]
  expect layout(scale) == "F 0-57, D 58-62, C 63-86, B 87-91, A 92-100"
}

test "a band that shrinks or slides away leaves its values to its neighbors" {
  var scale = grades()
  expect scale.resize("C", 72, 76) == [change(70, 71, "C", "D"), change(77, 79, "C", "B")]
  _ = scale.resize("C", 30, 39)
  expect layout(scale) == "F 0-24, D 25-29, C 30-39, B 40-89, A 90-100"
}

test "a resize that's refused on one side changes nothing on the other" {
  var scale = grades(locked: ["A"])
  expect scale.resize("C", 63, 85) fails :locked("A")
  expect scale.resize("A", 91, 100) fails :locked("A")
  expect scale.resize("B", 75, 88) fails :locked("A")
  expect scale.resize("C", 14, 75) fails :no_room
  expect scale.resize("C", 70, each(73, 69, lowest)) fails :too_narrow("C")
  expect scale.resize("F", each(-1, 1), 50) fails :range_end
  expect scale.resize("A", 90, each(99, 101, highest)) fails :range_end
  expect scale == grades(locked: ["A"])
}

test "an inserted band takes from both of its neighbors" {
  var scale = grades()
  expect scale.insert_below("D", band("E", 55, 66))
    == [change(55, 59, "F", "E"), change(60, 66, "D", "E"), change(70, 71, "C", "D")]
  expect layout(scale) == "F 0-54, E 55-66, D 67-71, C 72-79, B 80-89, A 90-100"
}

test "a band can be inserted at either end of the range" {
  var scale = grades()
  _ = scale.insert_below("F", band("absent", 0, 0))
  _ = scale.insert_above("A", band("A+", 93, 100))
  expect layout(scale) == "absent 0-0, F 1-59, D 60-69, C 70-79, B 80-87, A 88-92, A+ 93-100"
}

test "a band can be inserted on either side of a lock, which stays in its place" {
  var scale = grades(locked: ["D"])
  _ = scale.insert_below("D", band("D-", 60, 62))
  _ = scale.insert_above("F", band("E", 50, 59))
  expect layout(scale) == "F 0-49, E 50-59, D- 60-62, D 63-69, C 70-79, B 80-89, A 90-100"
  expect locks(scale.all) == [60]
}

test "a lock that has passed to an inserted band is unlocked by that band's name" {
  var scale = three_grades(locked: ["D"])
  _ = scale.insert_below("D", band("E", 60, 64))
  inserted = copy scale
  scale.unlock_boundary(below: "D")
  expect scale == inserted
  expect scale.move_boundary(below: "E", to: 61) fails :locked("E")
  scale.unlock_boundary(below: "E")
  expect scale.move_boundary(below: "E", to: 61) == [change(60, 60, "E", "F")]
}

test "an insert that breaks a rule changes nothing" {
  var scale = grades(locked: ["D"])
  expect scale.insert_below(
    "D",
    each(band("E", 58, 62), band("E", 50, 58), band("E", 61, 63)),
  ) fails :locked("D")
  expect scale.insert_above("C", band("E", 60, 80)) fails :locked("D")
  expect scale.insert_below("D", band("E", 60, 81)) fails :no_room
  expect scale.insert_below("D", band("E", 58, 59, 3)) fails :too_narrow("E")
  expect scale.insert_below("D", band("A", 50, 59)) fails :name_taken("A")
  expect scale.insert_below("F", band("E", each(-1, 1), 5)) fails :range_end
  expect scale.insert_above("A", band("E", 98, each(99, 101))) fails :range_end
  expect scale == grades(locked: ["D"])
}

test "a removed band's values go to the neighbor that's chosen" {
  var scale = grades()
  expect scale.remove("D", into: "F") == [change(60, 69, "D", "F")]
  expect scale.remove("B", into: "A") == [change(80, 89, "B", "A")]
  expect scale.all == [band("F", 0, 69, 10), band("C", 70, 79, 5), band("A", 80, 100, 5)]
}

test "a locked boundary outlives the band above it, but can't be removed" {
  var scale = grades(locked: ["D"])
  expect scale.remove("D", into: "F") fails :locked("D")
  expect scale.remove("F", into: "D") fails :locked("D")
  expect scale.remove("D", into: "C") == [change(60, 69, "D", "C")]
  expect locks(scale.all) == [60]
}

test "a band needs a neighbor to take its values" {
  var scale = grades()
  expect scale.remove("D", into: "B") fails :not_a_neighbor("B")
  expect scale.remove("D", into: "E") fails :unknown_band("E")
  expect scale == grades()

  var single = Bands.new([band("all", 0, 9)])
  expect single.remove("all", into: "all") fails :not_a_neighbor("all")
}

test "where two things are wrong, a name is blamed first, then a width, then an end" {
  var scale = three_grades()
  expect scale.split("D", 60, "C") fails :name_taken("C")
  expect scale.remove("x", into: "y") fails :unknown_band("x")
  expect scale.insert_below("x", band("C", 60, 64)) fails :unknown_band("x")
  expect scale.resize("F", 5, 4) fails :too_narrow("F")
  expect scale.resize("F", 5, 100) fails :range_end
}

test "a flaw names its band, however far into the list that is" {
  sound: List<Band> = [band("a", lowest, 4), band("b", 5, 9)]
  expect Bands.new(sound + [band("c", highest, highest)]) fails :gap_below("c")
  expect Bands.new(sound + [band("c", lowest, highest)]) fails :overlap_below("c")
  expect Bands.new(sound + [band("b", 10, 19)]) fails :repeated_name("b")
  expect Bands.new(sound + [band("c", 10, highest, highest)]) fails :too_narrow("c")
}

test "a flaw, a refusal and a change each say what they mean" {
  flaws: List<Flaw> = [
    :no_bands,
    :too_narrow("B"),
    :repeated_name("B"),
    :gap_below("B"),
    :overlap_below("B"),
  ]
  expect flaws.map(flaw => "{flaw}") == [
    "there has to be at least one band",
    "B is narrower than its minimum width",
    "more than one band is named B",
    "there's a gap between B and the band before it",
    "B begins before the band before it has ended",
  ]

  refusals: List<Refusal> = [
    :unknown_band("B"),
    :name_taken("B"),
    :too_narrow("B"),
    :not_a_neighbor("B"),
    :locked("B"),
    :no_room,
    :range_end,
  ]
  expect refusals.map(refusal => "{refusal}") == [
    "no band is named B",
    "there's already a band named B",
    "B would be narrower than its minimum width",
    "B isn't next to the band that's being removed",
    "the boundary below B is locked",
    "the other bands wouldn't fit in the range at their minimum widths",
    "the ends of the range can't move",
  ]

  expect "{change(72, 74, "C", "B")}" == "72 to 74: C -> B"
}

// No proof limits the time that a call takes. This runs out of time if an edit becomes quadratic,
// or a lookup by value becomes linear.
test "one move can push two hundred thousand bands" {
  count = 200_000
  var scale = many_bands(count)
  expect scale.move_boundary(below: "1", to: count + 2) fails :no_room
  expect scale.move_boundary(below: "1", to: count + 1).size == count + count / 2 - 2
  for i in 1..count { expect scale.band_for(count + i)?.name == "{i}" }
}
