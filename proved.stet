// The laws, which are only here to be proved. The claims on each call restate its rule. These are
// about the harm that a user would meet if a rule were wrong, and don't mention how bands are
// pushed.
//
// Each part has one subject. Its `pub` functions are the laws that README.md promises, and come
// first, with the terms that they're stated in. Whatever is under "Lemmas" only serves their
// proofs.

part proofs/approvals, proofs/edit_blame, proofs/reports, proofs/revision_blame, proofs/rivals
part proofs/round_trips, proofs/shifts

must not panic

import json
import ./band {
  Band, chain_is_ordered, covers, is_chain, is_without_locks, keeps_locks, none_cross,
  with_lock_passed,
}
import ./bands {
  Bands, Change, ConstraintReport, Outcome, Preview, Refusal, Report, Step, Stretch, Width, is_made,
  is_safe_edit, one_at_a_time, outcome_of, stops_above, stops_below, stops_insert, stops_step,
}
import ./comparing { is_exact_report }
import ./constraints { are_exact_constraints }
import ./pushing { is_pushed_down, is_pushed_up, room_for }
