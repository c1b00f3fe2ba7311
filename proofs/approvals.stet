// Nothing gets past whoever approves a revision from its preview.

part of proved

// The revision was previewed on one scale, and is applied later to what may be another.
pub fn does_only_what_was_approved(
  edit scale: Bands,
  previewed: Bands,
  revision: [Step],
) -> Report {
  claim if succeeds and previewed.preview(revision) returns approved {
    result == approved.report and scale == approved.scale
  }

  claim if previewed.preview(revision) fails _ { fails }
  claim if fails { identical(scale, old scale) }

  // Refusing every revision wouldn't do.
  claim if old scale == previewed and previewed.preview(revision) returns _ { succeeds }

  scale.revise_if_unchanged(previewed.all, revision)
}

// A revision that looks as if it does nothing does nothing.
pub proof fn empty_preview_changes_nothing(scale: Bands, revision: [Step]) {
  claim if scale.preview(revision) returns preview and lists_nothing(preview) {
    preview.scale == scale
  }

  if scale.preview(revision) returns preview and lists_nothing(preview) {
    chain_is_ordered(scale.all)
    bands_agree(scale, preview.scale, preview, min(scale.all.size, preview.scale.all.size))
  }
}

spec fn lists_nothing(preview: Preview) -> Bool {
  preview.report == Report { changed: [], entered: [], left: [] }
    and preview.constraints == ConstraintReport { locks_lost: [], locks_gained: [], min_widths: [] }
}

// Lemmas.

// The two scales begin together, and each band ends where the other scale's does.
proof fn bands_agree(before: Bands, after: Bands, preview: Preview, count: Int) {
  require lists_nothing(preview) and is_exact_report(preview.report, before.all, after.all)
  require are_exact_constraints(preview.constraints, before.all, after.all)
  require 0 <= count <= min(before.all.size, after.all.size)
  claim every i in 0..count { before.all[i] == after.all[i] }

  chain_is_ordered(before.all)
  chain_is_ordered(after.all)
  if count > 0 {
    bands_agree(before, after, preview, count - 1)
    was = before.all[count - 1]
    now = after.all[count - 1]
    prove before.low == after.low and before.high == after.high
    prove was.low == now.low
    prove was.name == now.name
    prove was.high == now.high
  }
}
