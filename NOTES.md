# Notes

## Open questions about the spec
None.

## Rules that must always hold
1. Every value in the range belongs to exactly one band, and no two bands share a name.
2. No band is ever narrower than its minimum width.
3. A moved boundary pushes its neighbors only as far as their minimum widths require.
4. No edit shifts a locked boundary.
5. The stretches that an edit reports are exactly the values whose band changed.
6. An edit that's refused changes nothing, and an edit that breaks no rule isn't refused.
7. The reason that's given for refusing an edit or a list is true, and a lock that it names is in the way.
8. An edit is refused as `locked` only if it would succeed with every lock lifted. Otherwise it gets the very refusal that it would get with no locks.
9. A report or a list of bands that's written as JSON reads back the same.

## Other rules that a user would notice
- No edit moves an end of the range. One that would, or that would push a band past an end, is refused.
- An edit is done exactly as asked, or refused. It never just goes as far as it can.
- A lock holds a place, so it may pass to another band. The band on either side may be split, or give way to another, as long as the boundary stays where it is and no band crosses it. Removing a locked boundary counts as shifting it. Once E is inserted at the lock below D, unlocking below D succeeds and does nothing, and the lock stays below E.
- If several locks are in the way, any one of them may be named, and unlocking each as it's named ends in success.
- Names are compared exactly, so "a" and "A" are different bands, and a name may be empty.
- A move or a resize that changes nothing succeeds and reports nothing, even at a lock or an end of the range.
- Locking a boundary that's already locked, or unlocking one that isn't, succeeds. So does locking below the lowest band, but no refusal names that lock, since that end can't move anyway.
- To insert at a locked boundary, the new band has to begin at it or end just below it. If it begins there, it takes over `is_low_locked`, as does a band that takes the values of a removed band just below it.
- An inserted band whose own `is_low_locked` is true locks the boundary below it. The boundary that a split makes isn't locked.
- An inserted band stays next to the band that was named, however far away its limits are. It never swallows or splits another band. Its neighbors stretch to meet it, and the report says so: with C 70-79 and B 80-89, inserting X 75-76 above C also gives 77 to 79 to B.
- A band that takes a removed band's values keeps its own minimum width. The only band can't be removed.
- A stretch has one old band and one new band, so two stretches may touch.
- A `min_width` is a number that's at least 1, which the caller checks if it comes from outside. Reading a band from JSON fails cleanly if it's below 1.
- In JSON, the members of a `Change` or a `Band` have its fields' names.
