# Reviews

## 2027-01-09, at 92f0403
**No bug found.**

### What I tried
All of it ran in a separate program that added the package with `stet add`.
- Both examples in README.md print what they say.
- 120,000 drawn revisions of one to six steps, of every kind, agreed with a model in Python on the preview, the report, the scale, the refusal and the lookups. So did the single calls, and `compare` of unrelated scales. The scales lay around zero, at each end of Int and across all of it, with locks, bands at their minimum widths, and names that are empty, differ only in case or accent, or need escapes. In the 17,488 that met a lock, unlocking as named always ended in success.
- 32 odd revisions in JSON: members in any order or repeated, numbers past 2^53 or past Int, fractions, nulls, and text cut short. Each was read exactly or refused, except that plain `json.decode` skips unknown members and replaces half a surrogate pair.
- Ten ways for a caller to forge a scale or reach into one. None compiles.
- At a million bands, a revision of one step took 0.03 to 0.4 seconds, and the bands read back equal from JSON. A revision's time is its steps times its bands, as README.md says: 16,000 moves on 16,000 bands took 5.7 seconds.
- Five slips, planted in a copy: `revise` hiding a refusal, giving the wrong step or not keeping the new scale, and a shift that panics or never ends. `stet prove` caught each.

### For the owner to decide
Both follow the documents, but could hurt a user.
1. **An approved revision can do something that nobody approved.** It isn't tied to the scale that it was previewed on. With F 0-59, D 60-69 and C 70-100, a shift by -3 previews D at 57. Applied twice, as by a retry, it succeeds both times and leaves D at 54. Should `revise` be able to refuse a scale that has changed since the preview? Today the caller has to check that.
2. **Restoring a scale as README.md shows can lose a lock without warning.** It uses `json.decode`, and advises `json.decode_strict` only for steps. `[{"name":"F","low":0,"high":59},{"name":"D","low":60,"high":100,"is_locked":true,"min_widht":30}]` is restored with no lock and no minimum width, and D's boundary then moves to 95. `json.decode_strict` refuses that text. It only affects a file that was edited by hand. Should README.md advise the strict reader for bands too?

I also saw two gaps that the owner has already accepted: a `min_width` of 0 that's passed to `split` unchecked panics in the caller, and a lock passes to a band that's inserted at it.
