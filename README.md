# bands
An ordered set of named bands that always covers a range of whole numbers, with no gaps and no overlaps. It suits grade scales, size classes and shipping brackets. A boundary pushes its neighbors when it's moved, and each edit returns the stretches of values that changed bands, so you can reclassify only those.

Add it to a Stet project with `stet add PATH/TO/THIS/FOLDER local/bands`.

```stet
import local/bands { Band, Bands }

fn main() {
  var grades = Bands.new([
    Band { name: "F", low: 0, high: 59 },
    Band { name: "C", low: 60, high: 74, min_width: 10, is_low_locked: true },
    Band { name: "B", low: 75, high: 89, min_width: 10 },
    Band { name: "A", low: 90, high: 100 },
  ])

  // B has to stay ten wide, so it pushes into C.
  for change in grades.move_boundary(below: "A", to: 82) { Console.print("{change}") }
  // 72 to 74: C -> B
  // 82 to 89: B -> A

  if grades.band_for(73) is some(band) { Console.print("{band.name} is {band.low} to {band.high}") }
  // B is 72 to 81

  _ = grades.move_boundary(below: "A", to: 79) catch refusal { Console.print("{refusal}") }
  // the boundary below C is locked
}
```

demo/main.stet is a longer program, which regrades students as a scale is edited.

## Calls
Limits include both ends, and may be any Int. A boundary is named by the band above it, and sits at that band's `low`. A `min_width` is at least 1, which is the default, so check one that comes from outside with `bands.Width.of(n)`.

| Call | What it does |
|-|-|
| `Bands.new(list)` | Takes the bands, lowest first. Fails with a `Flaw` if there are none, or there's a gap, an overlap, a repeated name or a band that's too narrow. |
| `all`, `low`, `high` | The bands and the range, to read. `all` is the whole state, so `Bands.new` can restore it. |
| `band_for(value)` | Returns the band that holds a value, or none outside the range. |
| `band_named(name)` | Returns the band, and so its limits, or none. |
| `move_boundary(below, to)` | Makes a band begin at `to`. The bands in the way shrink to their minimum widths, nearest first, and are pushed along. |
| `resize(name, low, high)` | Gives a band exactly these limits. Its neighbors stretch to meet it, or are pushed. |
| `insert_below(name, band)`, `insert_above(name, band)` | Adds a band next to the named one, with exactly its own limits. Its neighbors stretch to meet it, or are pushed. |
| `split(name, at, new_name, min_width = 1)` | Gives the values from `at` up to a new band. It pushes nothing. |
| `remove(name, into)` | Gives all of a band's values to the neighbor named `into`. |
| `lock_boundary(below)`, `unlock_boundary(below)` | Locks or unlocks a boundary. |
| `bands.compare(before, after)` | Returns a `Report` of how any two scales differ. |

A move, resize, insert, split or removal returns a list of `Change { low, high, from, to }`, lowest first, where `from` and `to` are names. Or it fails with a `Refusal`, and changes nothing:

| Refusal | Why |
|-|-|
| `unknown_band(name)`, `name_taken(name)` | No band has that name, or one already does. |
| `too_narrow(name)` | The limits that were asked for don't give this band its minimum width. |
| `locked(name)` | The boundary below this band is locked, and would be shifted or removed. The edit would succeed with no locks. |
| `no_room` | The pushed bands would run past an end of the range. |
| `range_end` | The edit would move an end of the range. |
| `not_a_neighbor(name)` | This band isn't next to the one that's being removed. |

A lock is blamed only when unlocking would help. An edit that would be refused with every lock lifted gets the refusal that it would get then. If several locks are in the way, one is named at a time, and unlocking each as it's named ends in success.

A `Change`, a `Band` and a list of either can be written as JSON, and the members have the fields' names. After `import json`, `json.encode(report)` gives text such as `[{"low":75,"high":76,"from":"C","to":"X"}]`. Save a scale with `json.encode(grades.all)`, and restore it with `Bands.new(json.decode<List<Band>>(saved))`. Reading a band fails if its `min_width` is below 1, and a missing `min_width` or `is_low_locked` takes its default. Numbers are written exactly, but some other readers, such as JavaScript's, round those of over 15 digits.

`band_for` is a binary search. The other calls take time in proportion to the number of bands. With a million bands, a lookup by value took under a microsecond, and an edit 0.1 to 0.3 seconds.

## What's proved
For all bands and all arguments:
- Every value in the range belongs to exactly one band, and the range never changes. No two bands share a name, and none is narrower than its minimum width.
- Both lookups find the right band, and find none only if there isn't one.
- An edit gives exactly the limits that were asked for. A move, resize or insert shifts another boundary only if a band would otherwise be too narrow, and only until that band has its minimum width. A split or a removal shifts no other boundary.
- No edit shifts or removes a locked boundary, or takes a band across one.
- The reported stretches are exactly the values whose band changed, in order and without overlaps, and each names the old band and the new one.
- A refused edit changes nothing, and an edit is refused only if one of the reasons above applies.
- The `Refusal` or `Flaw` that's given is true, and so is the name in it. If a move, resize or insert names a lock, then every layout that gives the limits asked for would shift that boundary, or take a band across it.
- An edit is refused as `locked` only if it would succeed with every lock lifted. Otherwise it gets the very refusal that it would get then. The boundary that's named is locked, and is never the one below the lowest band.
- If there's any legal way to give a boundary, a band or a new band the limits that are asked for, then the move, resize or insert succeeds, and no other way would shift any boundary less. A legal way keeps the bands in order and wide enough, covers the range, and keeps every lock. A new band also needs a name that's free, and has to be on the chosen side of the named band, next to it.
- Locking or unlocking changes that one lock, and nothing else.
- A `Change`, a `Band` or a list of either that's written as JSON reads back equal.
- Every call ends, and none panics.

`stet prove` checks all of these, and fails if one is lost. The proofs stop here:
- If several locks are in the way, or a list has several flaws, they don't say which is named.
- That a `min_width` is at least 1 is checked at run time, in the caller, which panics if it isn't.
- They don't cover how long a call takes, or running out of memory.

## What's tested
The defaults, the wording of the messages, the names in JSON and the rejection of a `min_width` below 1 in JSON are only tested. So is speed, by one move through 200,000 bands. The timings above were measured by hand.

The tests also compare every kind of edit with two models, and accept only a refusal that's true. If it names a lock, they unlock each boundary as it's named, until the edit succeeds. Any other refusal has to be the same with no locks. Of the two models:
- One searches all possible layouts of ten values. It starts from any layout of up to five bands, around zero and at both ends of Int.
- The other adds up minimum widths, and is checked against the first. It's used for ranges as wide as all of Int, and minimum widths up to the largest Int.
