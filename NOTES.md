# Notes

## Open questions about the spec
- **Can an edit change the range?** We assume not. Its two ends never move, so an edit that would move one, or push a band past one, is refused.
- **Does a lock hold a place, or a pair of bands?** We assume a place. The band on either side of a locked boundary may be split, or give way to another, as long as the boundary stays where it is and no band crosses it. Removing a locked boundary counts as shifting it.
- **Should an edit that doesn't fit go as far as it can?** We assume not. It's done exactly as asked, or refused.

## Rules that must always hold
1. Every value in the range belongs to exactly one band, and no two bands share a name.
2. No band is ever narrower than its minimum width.
3. A moved boundary pushes its neighbors only as far as their minimum widths require.
4. No edit shifts a locked boundary.
5. The stretches that an edit reports are exactly the values whose band changed.
6. An edit that's refused changes nothing, and an edit that breaks no rule isn't refused.
