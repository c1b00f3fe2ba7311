# bands
An ordered set of named bands that always covers a range of whole numbers, with no gaps and no overlaps. It suits grade scales, size classes and shipping brackets. A boundary pushes its neighbors when it's moved, and each edit returns the stretches of values that changed bands, so you can reclassify only those. Several edits can be made as one [revision](#revisions), which can also rename bands, move the ends of the range, and shift every boundary at once.

Add it to a Stet project with `stet add PATH/TO/THIS/FOLDER local/bands`.

```stet
import local/bands { Band, Bands }

fn main() {
  var grades = Bands.new([
    Band { name: "F", low: 0, high: 59 },
    Band { name: "C", low: 60, high: 74, min_width: 10, is_low_locked: true },
    Band { name: "B", low: 75, high: 89, min_width: 10 },
    Band { name: "A", low: 90, high: 100 },
  ])

  // B has to stay ten wide, so it pushes into C.
  for change in grades.move_boundary(below: "A", to: 82) { Console.print("{change}") }
  // 72 to 74: C -> B
  // 82 to 89: B -> A

  if grades.band_for(73) is some(band) { Console.print("{band.name} is {band.low} to {band.high}") }
  // B is 72 to 81

  _ = grades.move_boundary(below: "A", to: 79) catch refusal { Console.print("{refusal}") }
  // the boundary below C is locked
}
```

demo/main.stet is a longer program, which regrades students as a scale is edited.

## Calls
Limits include both ends, and may be any Int. A boundary is named by the band above it, and sits at that band's `low`. A `min_width` is at least 1, which is the default, so check one that comes from outside with `bands.Width.of(n)`.

| Call | What it does |
|-|-|
| `Bands.new(list)` | Takes the bands, lowest first. Fails with a `Flaw` if there are none, or there's a gap, an overlap, a repeated name or a band that's too narrow. |
| `all`, `low`, `high` | The bands and the range, to read. `all` is the whole state, so `Bands.new` can restore it. |
| `band_for(value)` | Returns the band that holds a value, or none outside the range. |
| `band_named(name)` | Returns the band, and so its limits, or none. |
| `move_boundary(below, to)` | Makes a band begin at `to`. The bands in the way shrink to their minimum widths, nearest first, and are pushed along. |
| `resize(name, low, high)` | Gives a band exactly these limits. Its neighbors stretch to meet it, or are pushed. |
| `insert_below(name, band)`, `insert_above(name, band)` | Adds a band next to the named one, with exactly its own limits. Its neighbors stretch to meet it, or are pushed. |
| `split(name, at, new_name, min_width = 1)` | Gives the values from `at` up to a new band. It pushes nothing. |
| `remove(name, into)` | Gives all of a band's values to the neighbor named `into`. |
| `lock_boundary(below)`, `unlock_boundary(below)` | Locks or unlocks a boundary. |
| `revise(steps)`, `preview(steps)` | Makes a [revision](#revisions), or says what it would do. |
| `revise_if_unchanged(previewed_on, steps)` | Makes a revision only if the bands are still the ones that it was previewed on. |
| `bands.compare(before, after)` | Returns a `Report` of how any two scales differ. |

A move, resize, insert, split or removal returns a list of `Change { low, high, from, to }`, lowest first, where `from` and `to` are names. Or it fails with a `Refusal`, and changes nothing:

| Refusal | Why |
|-|-|
| `unknown_band(name)`, `name_taken(name)` | No band has that name, or one already does. |
| `too_narrow(name)` | The limits that were asked for don't give this band its minimum width, or a shift wouldn't leave it that. |
| `locked(name)` | The boundary below this band is locked, and would be shifted or removed. The edit would succeed with no locks. |
| `no_room` | The pushed bands would run past an end of the range. |
| `range_end` | The edit would move an end of the range, which takes a `move_top` or `move_bottom` step in a revision. |
| `not_a_neighbor(name)` | This band isn't next to the one that's being removed. |

A lock is blamed only when unlocking would help. An edit that would be refused with every lock lifted gets the refusal that it would get then. If several locks are in the way, one is named at a time, and unlocking each as it's named ends in success.

A lock holds a place, and not a name. No single edit or step takes a band across a lock, but several together can put a name on the other side, with no unlock. With F 0-59, D 60-69 and C 70-100, and the boundary below D locked, removing D into C and then splitting F at 50 as D leaves D at 50-59, and the lock below C. Renames can swap two names across a lock too. The report shows such a change, but a preview lists no lock as lost.

A `Change`, a `Band` and a list of either can be written as JSON, and the members have the fields' names. After `import json`, `json.encode(report)` gives text such as `[{"low":75,"high":76,"from":"C","to":"X"}]`. Save a scale with `json.encode(grades.all)`, and restore it with `Bands.new(json.decode_strict<List<Band>>(saved))`. That refuses a member that a band doesn't have, with a `json.Error` that names it in its `path`, as in `[1].is_locked`. Show whoever edited the text `error.public_message()`, since `"{error}"` is meant for a log and may leave the name out. Don't use `json.decode`, which skips such a member, and so would lose a lock that's misspelled. Reading a band fails if its `min_width` is below 1, and a missing `min_width` or `is_low_locked` takes its default. Numbers are written exactly, but some other readers, such as JavaScript's, round those of over 15 digits.

`band_for` is a binary search. The other calls, and each step of a revision, take time in proportion to the number of bands. With a million bands, a lookup by value took under a microsecond, and an edit, a comparison or a revision of one step up to 0.3 seconds. A revision that meets a lock is run a second time, with locks ignored.

A report repeats the names in every stretch, so limit the length of names that come from strangers. The package sets no limit. Comparing one band that has a 10,000-byte name with 100,000 bands, and writing the report as JSON, took 1.9 GB, against under 25 MB with a 10-byte name.

## Revisions
A revision is a `List<Step>`. Its steps are made in order, each by its own rules, on the scale that the steps before it left. If any is refused, nothing changes.

```stet
import json
import local/bands { Band, Bands, ChangedScale, Step }

fn main() {
  var rates = Bands.new([
    Band { name: "letter", low: 0, high: 99, min_width: 50 },
    Band { name: "small", low: 100, high: 1999, min_width: 500, is_low_locked: true },
    Band { name: "medium", low: 2000, high: 9999, min_width: 500 },
    Band { name: "large", low: 10000, high: 19999, min_width: 500 },
  ])

  revision: List<Step> = [
    :move_top(to: 29999),
    :split(name: "large", at: 20000, new_name: "freight", min_width: 1),
    :move_boundary(below: "medium", to: 2500),
    :lock_boundary(below: "freight"),
  ]

  // Preview it for approval, and save it with the bands as they are at that moment.
  preview = rates.preview(revision)
  Console.print("up to {preview.scale.high}, from {rates.high}")
  // up to 29999, from 19999
  Console.print(json.encode(preview.constraints))
  // {"locks_lost":[],"locks_gained":[20000],"min_widths":[]}
  saved_steps = json.encode(revision)
  saved_bands = json.encode(rates.all)

  // Once it's approved, apply it on condition that the scale is still the same.
  approved = json.decode_strict<List<Step>>(saved_steps)
  previewed_on = json.decode_strict<List<Band>>(saved_bands)
  report = rates.revise_if_unchanged(previewed_on, approved)
  for change in report.changed { Console.print("changed {change}") }
  for stretch in report.entered { Console.print("entered {stretch}") }
  for stretch in report.left { Console.print("left {stretch}") }
  // changed 2000 to 2499: medium -> small
  // entered 20000 to 29999: freight

  // A retry doesn't apply it twice.
  _ = rates.revise_if_unchanged(previewed_on, approved) catch ChangedScale(changed) {
    Console.print("{changed}")
  }
  // the scale has changed since the revision was previewed

  _ = rates.revise([
    :rename(name: "small", new_name: "parcel"),
    :move_boundary(below: "parcel", to: 200),
  ]) catch refused { Console.print("{refused}") }
  // step 2: the boundary below parcel is locked
}
```

| Step | In JSON |
|-|-|
| `:move_boundary(below: "medium", to: 2500)` | `{"step":"move_boundary","below":"medium","to":2500}` |
| `:resize(name: "medium", low: 2500, high: 8999)` | `{"step":"resize","name":"medium","low":2500,"high":8999}` |
| `:insert_below(name: "large", band: Band { name: "bulky", low: 9000, high: 9999 })` | `{"step":"insert_below","name":"large","band":{"name":"bulky","low":9000,"high":9999}}` |
| `:insert_above(name: "medium", band: Band { name: "bulky", low: 9000, high: 9999 })` | `{"step":"insert_above","name":"medium","band":{"name":"bulky","low":9000,"high":9999}}` |
| `:split(name: "large", at: 15000, new_name: "heavy", min_width: 500)` | `{"step":"split","name":"large","at":15000,"new_name":"heavy","min_width":500}` |
| `:remove(name: "medium", into: "small")` | `{"step":"remove","name":"medium","into":"small"}` |
| `:lock_boundary(below: "large")` | `{"step":"lock_boundary","below":"large"}` |
| `:unlock_boundary(below: "small")` | `{"step":"unlock_boundary","below":"small"}` |
| `:rename(name: "small", new_name: "parcel")` | `{"step":"rename","name":"small","new_name":"parcel"}` |
| `:move_top(to: 29999)` | `{"step":"move_top","to":29999}` |
| `:move_bottom(to: 50)` | `{"step":"move_bottom","to":50}` |
| `:shift_boundaries(by: -3)` | `{"step":"shift_boundaries","by":-3}` |

In JSON, a revision is an array of these, and a `min_width` that's left out is 1. Reading fails on an unknown kind of step, a missing value that has no default, such as `by`, or a `min_width` below 1. Read steps with `json.decode_strict` too, since `json.decode` skips a member whose name is misspelled.

The first eight steps are the calls of the same names. The others are only made in a revision:
- `rename` keeps the band's limits, minimum width and lock. It's refused as `unknown_band`, or else `name_taken`. Giving a band its own name succeeds.
- `move_top` and `move_bottom` move one end of the range to a value, which the range then includes. Outward, the end band stretches. Inward, the bands shrink to their minimum widths, nearest first, and are pushed along. None is dropped, so it's `no_room` if they don't fit. Locks hold as ever, and one below the lowest band holds the bottom, either way.
- `shift_boundaries` adds `by`, which may be any Int, to each boundary between two bands, so one curve fits many scales. The ends of the range stay, and the lowest and the highest band take up the difference. It pushes nothing, so it's `too_narrow` if either would be left under its minimum width. Otherwise it's `locked` if any boundary between two bands is locked. Shifting by 0, or a scale with only one band, always succeeds and changes nothing.

`revise` returns a `Report`, and `preview` returns a `Preview { report, constraints, scale }`. A report compares the scale before with the scale after, whatever happened between, just as `bands.compare` does. It can be written as JSON too. Each of its lists is lowest first, and each stretch is as long as it can be:

| List | The values that are |
|-|-|
| `changed`, of `Change { low, high, from, to }` | In both ranges, in bands with different names. Only names count, so a renamed band's values are here. |
| `entered`, of `Stretch { low, high, band }` | Only in the new range. `band` is the new band's name. |
| `left`, of `Stretch { low, high, band }` | Only in the old range. `band` is the old band's name. |

A report leaves out locks and minimum widths, so show whoever approves a revision the preview's `constraints` too. That's a `ConstraintReport`, which also compares only the scale before with the scale after. If its lists and the report's are all empty, the revision changes nothing.

| List | What it has, lowest first |
|-|-|
| `locks_lost`, `locks_gained`, of Int | The places that lose a lock, and those that gain one. A place is the first value above the boundary, so a lock that passes to another band isn't listed. |
| `min_widths`, of `WidthChange { name, from, to }` | Each name that's in both scales with different minimum widths, with the old width and the new, in the new scale's order. |

In JSON, it's text such as `{"locks_lost":[60],"locks_gained":[70],"min_widths":[{"name":"C","from":1,"to":20}]}`.

`revise` and `preview` fail with a `RefusedStep { step, refusal }`, where `step` counts from 1. A lock is blamed only when unlocking would help the whole revision. One that would be refused with all locks ignored, even those that its own steps set, gets the step and the refusal that it would get then. Otherwise it gets the first step that a lock stops, with the band's name as it is at that step. Putting an `unlock_boundary` just before each such step, as it's named, ends in success.

`revise` makes the steps on the scale as it is, whatever was previewed, so a shift that's applied twice moves the boundaries twice. To apply a revision that was approved earlier, use `revise_if_unchanged`. If any name, limit, minimum width or lock differs from the bands that it's given, it fails with a `ChangedScale`, whatever the steps, and changes nothing. Otherwise it does just what `revise` does, and may fail with a `RefusedStep`. A scale that was edited and then put back counts as the same.

## What's proved
These hold for all bands and all arguments. A layout is *legal* if it covers the range, keeps the bands in order and wide enough, and keeps every lock.

Of any scale:
- Every value in the range belongs to exactly one band. No two bands share a name, and none is narrower than its minimum width.
- Both lookups find the right band, and find none only if there isn't one.
- `Bands.new` refuses a list only if it has a flaw, and the `Flaw` that it gives is true.
- A `Change`, a `Band`, a list of either, a revision, a `Report` or a `ConstraintReport` that's written as JSON reads back equal.
- Every call ends, and none panics.

Of an edit, which is a single call and not a revision:
- It gives exactly the limits that were asked for, and the neighbors stretch or shrink to meet them. The range stays as it was.
- A move, resize or insert pushes a further boundary only if a band would otherwise be too narrow, and only until that band has its minimum width. A split or a removal pushes none.
- If any legal layout has the limits that were asked for, the move, resize or insert succeeds, and no such layout shifts any boundary less. A new band also needs a name that's free, and has to be next to the named band, on the chosen side.
- It never shifts or removes a locked boundary, or takes a band across one. Locking or unlocking changes that one lock, and nothing else.
- Its report has exactly the values whose band changed, each once and in order, with the names of the old band and the new one.
- If it's refused, nothing changes, and the `Refusal` is true, as is the name in it.
- It's refused as `locked` only if it would succeed with every lock lifted. Otherwise it gets the very refusal that it would get then.
- A lock that it names is in the way: the edit can't be made without shifting or removing that boundary, or taking a band across it. It never names the lock below the lowest band.

Of a revision:
- It's made whole or not at all, and leaves what its steps would leave one at a time. A step that's one of the calls follows that call's rules.
- It does just what its preview said, if the scale hasn't changed since the preview.
- Applied on condition, it does just what its preview on those bands said, or is refused and changes nothing. It's refused as a changed scale exactly when the bands differ, and otherwise only as its preview was.
- A rename changes one name and nothing else. It's refused only if the band is unknown, or another has the name.
- Moving the top or the bottom keeps every band, every lock and the other end. If any legal layout covers the new range, the step succeeds, and no such layout shifts any boundary less.
- A shift moves each boundary between two bands by just the amount given, and keeps the range, the order, and every name, minimum width and lock. So `value + by` is then in the band that `value` was in, if both are in the range. It's refused only if a band would be too narrow or a locked boundary would move.
- Its report, like that of `compare`, has exactly the values that changed band, entered or left, each once, in order and with the right names. Each stretch is as long as it can be.
- Its preview lists exactly the locks that are lost or gained, and the minimum widths that differ, each once and in order. If those lists and the report are all empty, it leaves the scale exactly as it was.
- A step's refusal, and the name in it, are true of the scale at that step.
- It's refused as `locked` only if all of it would succeed with locks ignored, and then the step is the first that a lock stops. Otherwise it gets the very step and refusal that it would get with locks ignored.

`stet prove` checks all of these, and fails if one is lost. The proofs stop here:
- Only `revise_if_unchanged` ties a revision to the scale that it was previewed on, and only if it's given that scale's bands.
- That no band crosses a lock holds for each edit or step, and not for several together.
- If several locks are in the way, or a list has several flaws, they don't say which is named.
- That a `min_width` is at least 1 is checked at run time, in the caller, which panics if it isn't.
- They don't cover how long a call takes, or running out of memory.

## What's tested
The defaults, the wording of the messages, the names in JSON, and the rejection in JSON of an unknown step or member, a missing value or a `min_width` below 1 are only tested. So is that unlocking before each step that's named ends in success. So is speed, by one move, one revision, one shift, one condition and one preview of locks and minimum widths, each through 200,000 bands. The timings above were measured by hand.

The tests also compare every kind of edit with two models, and accept only a refusal that's true. If it names a lock, they unlock each boundary as it's named, until the edit succeeds. Any other refusal has to be the same with no locks. Of the two models:
- One searches all possible layouts of ten values. It starts from any layout of up to five bands, around zero and at both ends of Int.
- The other adds up minimum widths, and is checked against the first. It's used for ranges as wide as all of Int, and minimum widths up to the largest Int.

Revisions of every kind of step are compared with the second model too, unlocking before each step that's named. Each is also applied on condition and retried, and its preview's locks and minimum widths are compared with a search of every pair of bands. Reports between two scales are compared with looking up each of twelve values in both.
