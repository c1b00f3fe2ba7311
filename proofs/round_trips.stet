// Whoever reads changes, bands, a revision or a report from JSON gets just what was written.

part of proved

pub proof fn changes_read_back(change: Change, changes: List<Change>) {
  claim json.try_decode<Change>(json.encode(change)) == change
  claim json.try_decode<List<Change>>(json.encode(changes)) == changes
}

pub proof fn bands_read_back(band: Band, all: List<Band>) {
  claim json.try_decode<Band>(json.encode(band)) == band
  claim json.try_decode<List<Band>>(json.encode(all)) == all
}

pub proof fn revisions_read_back(revision: List<Step>, report: Report) {
  claim json.try_decode<List<Step>>(json.encode(revision)) == revision
  claim json.try_decode<Report>(json.encode(report)) == report
}

pub proof fn constraints_read_back(constraints: ConstraintReport) {
  claim json.try_decode<ConstraintReport>(json.encode(constraints)) == constraints
}

// The strict reader, which README.md shows, refuses nothing that was saved.
pub proof fn strict_reader_reads_back(all: List<Band>, revision: List<Step>) {
  claim json.decode_strict<List<Band>>(json.encode(all)) == all
  claim json.decode_strict<List<Step>>(json.encode(revision)) == revision
}
