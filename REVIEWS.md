# Reviews

## 2027-01-09, at 92f0403
**No bug found.**

### What I tried
All of it ran in a separate program that added the package with `stet add`.
- Both examples in README.md print what they say.
- 120,000 drawn revisions of one to six steps, of every kind, agreed with a model in Python on the preview, the report, the scale, the refusal and the lookups. So did the single calls, and `compare` of unrelated scales. The scales lay around zero, at each end of Int and across all of it, with locks, bands at their minimum widths, and names that are empty, differ only in case or accent, or need escapes. In the 17,488 that met a lock, unlocking as named always ended in success.
- 32 odd revisions in JSON: members in any order or repeated, numbers past 2^53 or past Int, fractions, nulls, and text cut short. Each was read exactly or refused, except that plain `json.decode` skips unknown members and replaces half a surrogate pair.
- Ten ways for a caller to forge a scale or reach into one. None compiles.
- At a million bands, a revision of one step took 0.03 to 0.4 seconds, and the bands read back equal from JSON. A revision's time is its steps times its bands, as README.md says: 16,000 moves on 16,000 bands took 5.7 seconds.
- Five slips, planted in a copy: `revise` hiding a refusal, giving the wrong step or not keeping the new scale, and a shift that panics or never ends. `stet prove` caught each.

### For the owner to decide
Both follow the documents, but could hurt a user.
1. **An approved revision can do something that nobody approved.** It isn't tied to the scale that it was previewed on. With F 0-59, D 60-69 and C 70-100, a shift by -3 previews D at 57. Applied twice, as by a retry, it succeeds both times and leaves D at 54. Should `revise` be able to refuse a scale that has changed since the preview? Today the caller has to check that.
2. **Restoring a scale as README.md shows can lose a lock without warning.** It uses `json.decode`, and advises `json.decode_strict` only for steps. `[{"name":"F","low":0,"high":59},{"name":"D","low":60,"high":100,"is_locked":true,"min_widht":30}]` is restored with no lock and no minimum width, and D's boundary then moves to 95. `json.decode_strict` refuses that text. It only affects a file that was edited by hand. Should README.md advise the strict reader for bands too?

I also saw two gaps that the owner has already accepted: a `min_width` of 0 that's passed to `split` unchecked panics in the caller, and a lock passes to a band that's inserted at it.

## 2027-01-09, at e95154a
**No bug found.** This review looked where the one above didn't. Its two questions are still open.

### What I tried
I called the package from separate programs that added it with `stet add`.
- Revisions built from a known answer: 200,000 pairs of drawn scales, each turned from one into the other by a revision that went through JSON. Each ended at its target, and applying its report to every value gave what a lookup gives.
- Edits whose arguments come from the scale being edited, a copy kept across an edit, editing a preview's scale, and shifts by the lowest and the highest Int. Optimized, development and JavaScript builds gave the same right answers.
- Every Unicode character as a name. The bands, a revision and a report read back equal from JSON.
- 30 more odd revisions in JSON, such as escaped or doubled `step` members, a name that looks like JSON, exponents, `9007199254740993.0`, two documents in one text, and a million levels of nesting. Each was read exactly or refused, apart from the unknown members that plain `json.decode` skips.
- Bands, steps and a report inside a caller's own JSON record, and bands in Stet's binary format. They read back equal, and bytes that are cut short or hold a `min_width` below 1 are refused. Steps and reports in the binary format, and refusals in JSON, don't compile, but nothing promises them.
- Time, at 100,000 and 400,000 bands or steps, with long names that differ only late, every boundary locked, or a lock met at the last step. Nothing took over half a second.
- `stet release` of a copy, and `stet prove deps` in a caller. Both pass.

### For the owner to decide
All three follow the documents, but could hurt a user. The first two start from F 0-59, D 60-69 and C 70-100, with the boundary below D locked as the pass mark.
1. **Two steps can take a band across a lock, with no unlock.** Moving D's boundary to 50 is refused as `locked("D")`. But `[:remove("D", "C"), :split("F", 50, "D", 1)]` succeeds, and leaves F 0-49, D 50-59 and C 60-100, with the lock below C. So a score of 50 now earns a D. Three renames can also swap F and D. The report does show it, and each step keeps the rule that no band crosses a lock, but the revision as a whole doesn't. Should it have to?
2. **An empty report doesn't mean that a revision changes nothing.** `[:unlock_boundary("D")]` previews three empty lists, and lifts the lock on the pass mark. A report leaves out locks and minimum widths, so whoever approves from it alone won't see that. Should README.md tell approvers to compare those in `preview.scale`?
3. **A report copies both names into every stretch, so a long name can use up memory.** Comparing one band that has a 10,000-byte name with 100,000 bands took 1 GB, against 22 MB with a 10-byte name. README.md says that running out of memory isn't covered. It only matters if names come from strangers. Should README.md tell such callers to limit a name's length?
