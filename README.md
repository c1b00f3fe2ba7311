# bands
This package divides a range of whole numbers into named bands, with no gaps and no overlaps. It suits grade scales, size classes and shipping brackets. When you move a boundary, it pushes its neighbors as far as their minimum widths require, unless a lock is in the way. Each edit returns the stretches of values that changed bands, so you can reclassify only those.

Add it to a Stet project with `stet add PATH/TO/THIS/FOLDER local/bands`.

## Make a scale, edit it and reclassify
```stet
import local/bands { Band, Bands }

const scores: List<(Text, Int)> = [("Ada", 97), ("Ben", 85), ("Cho", 73), ("Dev", 61)]

fn main() {
  // List the bands lowest first. The boundary below C, which is the pass mark, is locked.
  var grades = Bands.new([
    Band { name: "F", low: 0, high: 59 },
    Band { name: "C", low: 60, high: 74, min_width: 10, is_low_locked: true },
    Band { name: "B", low: 75, high: 89, min_width: 10 },
    Band { name: "A", low: 90, high: 100 },
  ])

  if grades.band_for(73) is some(band) { Console.print("73 is a {band.name}") }

  // Make A begin at 82. B has to stay ten wide, so it pushes into C.
  changes = grades.move_boundary(below: "A", to: 82)

  // Only the scores in the reported stretches need a new grade.
  for change in changes {
    Console.print("{change}")
    for (student, score) in scores {
      if change.low <= score <= change.high { Console.print("  {student} now has {change.to}") }
    }
  }

  // This would push the pass mark, so it's refused, and changes nothing.
  _ = grades.move_boundary(below: "A", to: 79) catch refusal { Console.print("{refusal}") }
}
```
It prints:
```text
73 is a C
72 to 74: C -> B
  Cho now has B
82 to 89: B -> A
  Ben now has A
the boundary below C is locked
```
demo/main.stet is a longer program, which also splits and removes bands.

## Save a scale, and approve a revision
A scale's `all` is its whole state. To save the scale, write `all` as JSON. To restore it, read the bands back and give them to `Bands.new`.

A *revision* is a list of steps that's made whole or not at all. To have one approved before it's applied:
1. Call `preview`, which changes nothing. Show the approver both its `report`, which has the values that would change, and its `constraints`, which has the locks and minimum widths that would.
2. Save the steps, along with the bands as they are at the preview.
3. Once it's approved, give both to `revise_if_unchanged`, which refuses if the scale has changed since. Plain `revise` doesn't check that, so a retry could apply the steps twice.

```stet
import json
import local/bands { Band, Bands, ChangedScale, Step }

fn main() {
  original = Bands.new([
    Band { name: "letter", low: 0, high: 99 },
    Band { name: "small", low: 100, high: 1999, is_low_locked: true },
    Band { name: "large", low: 2000, high: 19999, min_width: 500 },
  ])

  // Save the scale, and restore it.
  saved = json.encode(original.all)
  var rates = Bands.new(json.decode_strict<List<Band>>(saved))

  // Preview a revision, and save it with the bands that it was previewed on.
  revision: List<Step> = [
    :move_top(to: 29999),
    :split(name: "large", at: 20000, new_name: "freight", min_width: 1),
    :move_boundary(below: "large", to: 2500),
    :lock_boundary(below: "freight"),
  ]
  preview = rates.preview(revision)
  for change in preview.report.changed { Console.print("would change {change}") }
  for stretch in preview.report.entered { Console.print("would add {stretch}") }
  for stretch in preview.report.left { Console.print("would drop {stretch}") }
  Console.print(json.encode(preview.constraints))
  saved_steps = json.encode(revision)
  saved_bands = json.encode(rates.all)

  // Later, once it's approved, apply it. The report is the one that was previewed.
  approved = json.decode_strict<List<Step>>(saved_steps)
  previewed_on = json.decode_strict<List<Band>>(saved_bands)
  report = rates.revise_if_unchanged(previewed_on, approved)
  if report == preview.report { Console.print("the rates now go up to {rates.high}") }

  // A retry doesn't apply it twice.
  _ = rates.revise_if_unchanged(previewed_on, approved) catch ChangedScale(changed) {
    Console.print("{changed}")
  }
}
```
It prints:
```text
would change 2000 to 2499: large -> small
would add 20000 to 29999: freight
{"locks_lost":[],"locks_gained":[20000],"min_widths":[]}
the rates now go up to 29999
the scale has changed since the revision was previewed
```

**Read bands and steps with `json.decode_strict`.** Plain `json.decode` skips a member that it doesn't know, so it would lose a lock that's misspelled. The strict reader fails with a `json.Error` whose `path` names the member, as in `[1].is_locked`. Show `error.public_message()` to whoever edited the text, since `"{error}"` is meant for a log and may leave the name out.

## Reference
Limits include both ends, and may be any Int. A boundary is named by the band above it, and sits at that band's `low`. A band is unlocked and has a `min_width` of 1 unless you say otherwise.

### Calls
| Call | What it does |
|-|-|
| `Bands.new(list)` | It takes the bands, lowest first. It fails with a `Flaw` if there are none, or there's a gap, an overlap, a repeated name or a band that's too narrow. |
| `all`, `low`, `high` | These are the bands and the range, to read. |
| `band_for(value)`, `band_named(name)` | Each returns the band, or none if there isn't one. |
| `move_boundary(below, to)` | It makes a band begin at `to`. The bands in the way shrink to their minimum widths, nearest first, and are pushed along. |
| `resize(name, low, high)` | It gives a band these limits. Its neighbors stretch to meet it, or are pushed. |
| `insert_below(name, band)`, `insert_above(name, band)` | Each adds a band next to the named one. Its neighbors stretch to meet it, or are pushed. |
| `split(name, at, new_name, min_width = 1)` | It gives the values from `at` up to a new band. |
| `remove(name, into)` | It gives all of a band's values to the neighbor named `into`. |
| `lock_boundary(below)`, `unlock_boundary(below)` | Each sets or lifts one lock. |
| `revise(steps)` | It makes the steps in order, and returns a `Report`. |
| `revise_if_unchanged(previewed_on, steps)` | It does the same, but fails with a `ChangedScale` if any name, limit, minimum width or lock differs from `previewed_on`. A scale that was edited and put back is unchanged. |
| `preview(steps)` | It returns a `Preview { report, constraints, scale }`, or fails as `revise` would. |
| `bands.compare(before, after)` | It returns a `Report` of how any two scales differ. |

An *edit* is a move, resize, insert, split or removal. It's made exactly as asked, or refused.

### Steps
The first eight steps are the calls of the same names.

| Step | In JSON |
|-|-|
| `:move_boundary(below, to)` | `{"step":"move_boundary","below":"large","to":2500}` |
| `:resize(name, low, high)` | `{"step":"resize","name":"small","low":100,"high":2499}` |
| `:insert_below(name, band)` | `{"step":"insert_below","name":"large","band":{"name":"medium","low":2000,"high":9999}}` |
| `:insert_above(name, band)` | `{"step":"insert_above","name":"small","band":{"name":"medium","low":2000,"high":9999}}` |
| `:split(name, at, new_name, min_width)` | `{"step":"split","name":"large","at":15000,"new_name":"heavy","min_width":500}` |
| `:remove(name, into)` | `{"step":"remove","name":"large","into":"small"}` |
| `:lock_boundary(below)` | `{"step":"lock_boundary","below":"large"}` |
| `:unlock_boundary(below)` | `{"step":"unlock_boundary","below":"small"}` |
| `:rename(name, new_name)` | `{"step":"rename","name":"small","new_name":"parcel"}` |
| `:move_top(to)` | `{"step":"move_top","to":29999}` |
| `:move_bottom(to)` | `{"step":"move_bottom","to":50}` |
| `:shift_boundaries(by)` | `{"step":"shift_boundaries","by":-3}` |

Only a revision can make the last four:
- `rename` changes a band's name, and later steps use the new one. Giving a band its own name succeeds.
- `move_top` and `move_bottom` move one end of the range. Outward, the end band stretches. Inward, the bands are pushed, and none is dropped. A lock below the lowest band holds the bottom, either way.
- `shift_boundaries` adds `by` to each boundary between two bands, and the lowest and the highest band take up the difference. It pushes nothing, and a lock between any two bands refuses it. Shifting by 0, or a scale with one band, succeeds and changes nothing.

### What's reported
An edit returns a list of `Change`. A `Report` and a preview's `constraints` compare the scale before with the scale after, whatever happened between. Each list is lowest first, and refers to a band by its name.

| List | What it has |
|-|-|
| `report.changed`, of `Change { low, high, from, to }` | These values went from one band to another. Only names count, so a renamed band's values are here. |
| `report.entered`, `report.left`, of `Stretch { low, high, band }` | These values are only in the new range, or only in the old one. |
| `constraints.locks_lost`, `constraints.locks_gained`, of Int | These places lose or gain a lock. A place is the first value above the boundary, so a lock that passes to another band isn't listed. |
| `constraints.min_widths`, of `WidthChange { name, from, to }` | These names are in both scales with different minimum widths. They're in the new scale's order. |

Bands, changes, reports and constraints are written as JSON with their fields' names, and a revision as an array of steps. A `min_width` or an `is_low_locked` that's left out takes its default. Reading fails on any other missing value, an unknown kind of step, or a `min_width` below 1.

### Refusals
A single call fails with a `Refusal`. A revision fails with a `RefusedStep { step, refusal }`, where `step` counts from 1.

| Refusal | Why |
|-|-|
| `unknown_band(name)`, `name_taken(name)` | No band has that name, or one already does. |
| `not_a_neighbor(name)` | This band isn't next to the one that's being removed. |
| `too_narrow(name)` | The limits or the shift that you asked for would leave this band under its minimum width. |
| `range_end` | An end of the range would move, which only `move_top` and `move_bottom` can do. |
| `no_room` | The pushed bands wouldn't fit in the range. |
| `locked(name)` | The boundary below this band is locked, and would be shifted or removed. |

A lock is blamed only when unlocking would help. If several are in the way, one is named at a time, and unlocking each ends in success. In a revision, put the `unlock_boundary` just before the step that's named.

### Limits
- **Several edits or steps can put a name across a lock,** since a lock holds a place and not a name. Take F 0-59, D 60-69 and C 70-100, with a lock below D. Removing D into C and then splitting F at 50 as D leaves D at 50-59, and the lock below C. Renames can swap names across a lock too. The report shows such a change, but a preview lists no lock as lost.
- **Limit the length of names that come from strangers.** The package sets no limit, and a report repeats the names in every stretch. Comparing one band that has a 10,000-byte name with 100,000 bands, and writing the report as JSON, took 1.9 GB, against under 25 MB with a 10-byte name.
- A `min_width` below 1 panics in the caller, so check one that comes from outside with `bands.Width.of(n)`.
- Numbers are written exactly in JSON, but some readers, such as JavaScript's, round those of over 15 digits.
- `band_for` is a binary search. The other calls, and each step, take time in proportion to the number of bands, and a revision that meets a lock runs twice. With a million bands, a lookup by value took under a microsecond, and an edit, a comparison or a revision of one step up to 0.3 seconds.

## What's proved
`stet prove` checks these for all bands and all arguments. A layout is *legal* if it covers the range (the new one, if an end is moved), keeps the bands in order and wide enough, and keeps every lock.

Of any scale:
- Every value in the range belongs to exactly one band. No two bands share a name, and none is narrower than its minimum width.
- Both lookups find the right band, and find none only if there isn't one.
- `Bands.new` refuses a list only if it has a flaw, and the `Flaw` that it gives is true.
- Bands, changes, revisions, reports and constraints that are written as JSON read back equal.
- Every call ends, and none panics.

Of each edit or step:
- An edit gives exactly the limits that were asked for, and keeps the range. A move, resize or insert pushes a further boundary only as far as a minimum width requires. A split or a removal pushes none.
- If any legal layout has the limits that were asked for, a move, a resize, an insert or a move of an end succeeds, and no such layout shifts any boundary less. A new band also needs a free name, and has to be on the chosen side of the named band.
- No edit, shift or move of an end shifts or removes a locked boundary, or takes a band across one.
- Locking, unlocking or renaming changes that one lock or name. It's refused only if the band is unknown, or another has the new name.
- Moving an end keeps every band and the other end.
- A shift moves each boundary between two bands by just the amount given, and changes nothing else. So `value + by` is then in the band that `value` was in, if both are in the range. It's refused only if a band would be too narrow or a locked boundary would move.

Of a revision:
- It leaves what its steps would leave one at a time, and does just what a preview on the same bands says. A step that's one of the calls follows that call's rules.
- `revise_if_unchanged` fails with a `ChangedScale` exactly when the bands differ from those that it's given. Otherwise it does just what `revise` does.

Of what's reported:
- An edit's changes, or a `Report`, have exactly the values that changed band, entered or left, each once, in order and with the right names. Each stretch of a `Report` is as long as it can be.
- A preview lists exactly the locks that are lost or gained, and the minimum widths that differ, each once and in order. If those lists and its report are all empty, the revision changes nothing.

Of a refused edit or revision:
- It changes nothing. The refusal, and the name in it, are true of the scale at that step.
- It's `locked` only if all of it would succeed with locks ignored, even those that it sets. A revision then names the first step that a lock stops. Any other refusal, and its step, is the very one that would be given with locks ignored.
- A lock that an edit names is in the way, and is never the one below the lowest band.

The proofs don't say which of several locks or flaws is named, and don't cover running out of memory.

## What's only tested
- The defaults, the wording of the messages, the names in JSON, and what the JSON readers refuse are only tested. So is the output of the two examples above.
- That unlocking before each step that's named ends in success is only tested.
- Speed is tested by a move, a revision, a shift, a condition and a preview, each through 200,000 bands. The times and the memory above were measured by hand.

The tests also check the proved rules a second way. They compare single calls with a model that searches every layout of ten values. They compare calls and revisions with another that adds up minimum widths, on ranges as wide as all of Int. And they compare reports with looking up each of twelve values.
