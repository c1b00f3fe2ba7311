# Notes

## Open questions about the spec
None.

## Rules that must always hold
1. Every value in the range belongs to exactly one band, and no two bands share a name.
2. No band is ever narrower than its minimum width.
3. A moved boundary pushes its neighbors only as far as their minimum widths require.
4. No edit or step shifts a locked boundary. A lock below the lowest band holds the bottom of the range.
5. The stretches that an edit reports are exactly the values whose band changed.
6. An edit that's refused changes nothing, and an edit that breaks no rule isn't refused.
7. The reason that's given for refusing an edit or a list is true, and a lock that it names is in the way.
8. An edit is refused as `locked` only if it would succeed with every lock lifted. Otherwise it gets the very refusal that it would get with no locks.
9. A revision, a report, a preview's lists of locks and minimum widths, or a list of bands that's written as JSON reads back the same.
10. A revision is made whole or not at all, just as a preview on that same scale says, and leaves what its steps would leave one at a time.
11. The report of a revision, or between two scales, has exactly the values that changed band, entered or left, each once, with the right names. Only names count, and each stretch is as long as it can be.
12. A revision is refused as `locked` only if all of it would succeed with every lock ignored, even those that it sets. Then it names the first step that a lock stops. Otherwise it gets the very step and refusal that it would get with locks ignored.
13. A shift that's made moves each boundary between two bands by just the amount given, and leaves the range as it was. Every band keeps its name, its place in the order and its minimum width.
14. A revision that's applied on condition does just what its preview on those bands said, or is refused and changes nothing. It's refused as a changed scale exactly when a name, limit, minimum width or lock differs, whatever its steps.
15. A preview lists exactly the places that lose or gain a lock, and the names in both scales whose minimum widths differ. If those lists and its report are all empty, the revision leaves the scale exactly as it was.

## Other rules that a user would notice
- Only a revision's `move_top` and `move_bottom` steps move an end of the range. Any other edit or step that would, or that would push a band past an end, is refused.
- Moving an end inward drops no band, and leaves the other end alone. If the bands don't fit, it's `no_room`, even if there's only one band or the ends would cross.
- A shift pushes nothing. If it would leave the lowest or the highest band under its minimum width, it's `too_narrow` with that band's name, even if a boundary would pass an end of the range.
- A lock between two bands refuses any shift but 0, even if another boundary would land on the locked place. A lock below the lowest band refuses none, and stays.
- A rename is refused as `unknown_band` before `name_taken`, and giving a band its own name succeeds. Later steps, and their refusals, use the new name.
- A condition whose bands aren't a scale at all, such as an empty list or one that's out of order, is refused as a changed scale.
- An edit is done exactly as asked, or refused. It never just goes as far as it can.
- A lock holds a place, so it may pass to another band. The band on either side may be split, or give way to another, as long as the boundary stays where it is and no band crosses it in that one edit or step. Several edits or steps together can put a name on the other side, with no unlock, and their reports show it. Removing a locked boundary counts as shifting it. Once E is inserted at the lock below D, unlocking below D succeeds and does nothing, and the lock stays below E.
- If several locks are in the way, any one of them may be named, and unlocking each as it's named ends in success. In a revision, the unlock goes just before the step that's named.
- Names are compared exactly, so "a" and "A" are different bands, and a name may be empty.
- A move, a resize or a shift that changes nothing, including a move of an end, succeeds and reports nothing, even at a lock or an end of the range.
- Locking a boundary that's already locked, or unlocking one that isn't, succeeds. So does locking below the lowest band, but only `move_bottom` is ever refused for that lock, whichever way it would move.
- To insert at a locked boundary, the new band has to begin at it or end just below it. If it begins there, it takes over `is_low_locked`, as does a band that takes the values of a removed band just below it.
- An inserted band whose own `is_low_locked` is true locks the boundary below it. The boundary that a split makes isn't locked.
- An inserted band stays next to the band that was named, however far away its limits are. It never swallows or splits another band. Its neighbors stretch to meet it, and the report says so: with C 70-79 and B 80-89, inserting X 75-76 above C also gives 77 to 79 to B.
- A band that takes a removed band's values keeps its own minimum width. The only band can't be removed.
- A stretch has one old band and one new band, so two stretches may touch.
- A `min_width` is a number that's at least 1, which the caller checks if it comes from outside. Reading a band or a step from JSON fails cleanly if it's below 1.
- In JSON, the members of a `Change`, a `Band`, a `Stretch`, a `Report`, a `WidthChange` or a `ConstraintReport` have its fields' names. A step's kind is in the member `step`, and an unknown kind can't be read.
