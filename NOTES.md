# Notes

## Open questions about the spec
- **Can an edit change the range?** We assume not. Its two ends never move, so an edit that would move one, or push a band past one, is refused.
- **Does a lock hold a place, or a pair of bands?** We assume a place. The band on either side of a locked boundary may be split, or give way to another, as long as the boundary stays where it is and no band crosses it. Removing a locked boundary counts as shifting it. So a lock can change its name: once E is inserted at the lock below D, unlocking below D succeeds and does nothing, and the lock stays below E.
- **Should an edit that doesn't fit go as far as it can?** We assume not. It's done exactly as asked, or refused.
- **Should a refusal name a lock when unlocking wouldn't help?** We assume that any true reason will do. With F 0-59 at least ten wide, and D 60-69 locked, moving the next boundary from 70 to 10 is refused as `locked("D")`, and then as `no_room` once D is unlocked. So a user may give up a lock for nothing. The alternative is to name a lock only if the edit would succeed with no locks.
- **Should a band that's inserted inside another split it?** We assume not. With C 70-79 and B 80-89, inserting X 75-76 above C also gives 77 to 79 to B, and reports that. The alternative is to refuse an insert that would stretch a neighbor, since the rest of C would need a name of its own.

## Rules that must always hold
1. Every value in the range belongs to exactly one band, and no two bands share a name.
2. No band is ever narrower than its minimum width.
3. A moved boundary pushes its neighbors only as far as their minimum widths require.
4. No edit shifts a locked boundary.
5. The stretches that an edit reports are exactly the values whose band changed.
6. An edit that's refused changes nothing, and an edit that breaks no rule isn't refused.
7. The reason that's given for refusing an edit or a list is true, and a lock that it names is in the way.

## Other rules that a user would notice
- Names are compared exactly, so "a" and "A" are different bands, and a name may be empty.
- A move or a resize that changes nothing succeeds and reports nothing, even at a lock or an end of the range.
- Locking a boundary that's already locked, or unlocking one that isn't, succeeds. So does locking below the lowest band, though that end never moves anyway.
- To insert at a locked boundary, the new band has to begin at it or end just below it. If it begins there, it takes over `is_low_locked`, as does a band that takes the values of a removed band just below it.
- An inserted band whose own `is_low_locked` is true locks the boundary below it. The boundary that a split makes isn't locked.
- An inserted band stays next to the band that was named, however far away its limits are. It never swallows or splits another band.
- A band that takes a removed band's values keeps its own minimum width. The only band can't be removed.
- A stretch has one old band and one new band, so two stretches may touch.
