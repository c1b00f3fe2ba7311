// Nothing gets past whoever approves a revision from its preview.

part of proved

// The revision was previewed on one scale, and is applied later to what may be another.
pub fn does_only_what_was_approved(
  edit scale: Bands,
  previewed: Bands,
  revision: [Step],
) -> Report {
  claim if succeeds and previewed.preview(revision) returns approved {
    result == approved.report and scale == approved.scale
  }

  claim if previewed.preview(revision) fails _ { fails }
  claim if fails { identical(scale, old scale) }

  // Refusing every revision wouldn't do.
  claim if old scale == previewed and previewed.preview(revision) returns _ { succeeds }

  scale.revise_if_unchanged(previewed.all, revision)
}

// A revision that looks as if it does nothing does nothing.
pub proof fn empty_preview_changes_nothing(scale: Bands, revision: [Step]) {
  claim if scale.preview(revision) returns preview and lists_nothing(preview) {
    preview.scale == scale
  }
}

spec fn lists_nothing(preview: Preview) -> Bool {
  preview.report == Report { changed: [], entered: [], left: [] }
}
