# Notes

## Open questions about the spec
None.

## Rules that must always hold
1. Every value in the range belongs to exactly one band, and no two bands share a name.
2. No band is ever narrower than its minimum width.
3. A moved boundary pushes its neighbors only as far as their minimum widths require.
4. No edit or step shifts a locked boundary. A lock below the lowest band holds the bottom of the range.
5. What's reported for an edit, for a revision or between two scales is exactly the values that changed band, entered or left, each once, with the right names. Only names count, and each stretch is as long as it can be.
6. An edit or a revision that's refused changes nothing, and an edit that breaks no rule isn't refused.
7. The reason that's given for refusing an edit or a list is true, and a lock that it names is in the way.
8. An edit or a revision is refused as `locked` only if all of it would succeed with every lock ignored, even those that it sets. A revision then names the first step that a lock stops. Any other refusal, and its step, is the very one that would be given with locks ignored.
9. A revision, a report, a preview's lists of locks and minimum widths, or a list of bands that's written as JSON reads back the same.
10. A revision does just what a preview on the same bands says, and leaves what all of its steps would leave one at a time.
11. A revision that's applied on condition is refused as a changed scale exactly when a name, limit, minimum width or lock differs from the bands that it was previewed on, whatever its steps. Otherwise it's like any other revision.
12. A preview lists exactly the places that lose or gain a lock, and the names in both scales whose minimum widths differ. If those lists and its report are all empty, the revision leaves the scale exactly as it was.
13. A shift that's made moves each boundary between two bands by just the amount given, and leaves the range as it was. Every band keeps its name, its place in the order and its minimum width.

## Other rules that a user would notice
- Names are compared exactly, so "a" and "A" are different bands, and a name may be empty.
- Where several things are wrong, the refusal is the first that's true of `unknown_band`, `name_taken`, `not_a_neighbor`, `too_narrow`, `range_end`, `no_room` and `locked`.
- A move or a resize that changes nothing, including a move of an end, succeeds and reports nothing, even at a lock or an end of the range.
- Locking a boundary that's already locked, or unlocking one that isn't, succeeds. So does locking below the lowest band, but only `move_bottom` is ever refused for that lock.
- The band on either side of a lock may be split, or give way to another, as long as the boundary stays where it is.
- To insert at a locked boundary, the new band has to begin at it or end just below it. If it begins there, it takes over `is_low_locked`, as does a band that takes the values of a removed band just below it. So once E is inserted at the lock below D, unlocking below D succeeds and does nothing.
- An inserted band whose own `is_low_locked` is true locks the boundary below it. The boundary that a split makes isn't locked.
- An inserted band stays next to the band that was named, however far away its limits are, and never swallows or splits another. With C 70-79 and B 80-89, inserting X 75-76 above C also gives 77 to 79 to B.
- A band that takes a removed band's values keeps its own minimum width. The only band can't be removed.
- Moving an end too far inward is `no_room` even if there's only one band, or the ends would cross.
- A shift that would take a boundary past an end of the range is `too_narrow`, with the name of the band at that end.
- A lock between two bands refuses a shift even if another boundary would land on the locked place.
- A condition whose bands aren't a scale at all, such as an empty list or one that's out of order, is refused as a changed scale.
- A stretch has one old band and one new band, so two stretches may touch.
