// This file is only here for its proofs. The claims on each edit restate its rule. These are about
// the harm that a user would meet if a rule were wrong, and don't mention how bands are pushed.

import ./band { Band, covers, is_chain }
import ./bands { Bands, Change, is_safe_edit }
import ./pushing { is_pushed_down, is_pushed_up, room_for }

// Someone who reclassifies only the reported stretches, after any edit, misses no value, touches
// none in vain, and puts each in the band that a lookup would find.
pub proof fn reclassifying_is_enough(before: Bands, after: Bands, report: [Change], value: Int) {
  require before.low == after.low and before.high == after.high
  require is_safe_edit(before.all, after.all, report)
  claim (before.band_for(value)?.name != after.band_for(value)?.name)
    == any change in report { change.low <= value <= change.high }
  claim every change in report {
    if change.low <= value <= change.high {
      before.band_for(value)?.name == change.from and after.band_for(value)?.name == change.to
    }
  }
}

// Nobody could do a move better by hand. If `rival` is any legal way to put the boundary there,
// then the move isn't refused, and each boundary ends up between where it was and where the rival
// has it.
pub fn move_is_gentlest(edit scale: Bands, i: Size, rival: [Band]) {
  proved require i < scale.all.size and is_rearrangement(rival, scale)
  claim succeeds
  claim scale.all.size == rival.size and every j, was in old scale.all {
    min(was.low, rival[j].low) <= scale.all[j].low <= max(was.low, rival[j].low)
  }

  spec before = scale.all
  prove every j in 0..=i { rival[j].low + room_for(before[j..i]) <= rival[i].low } by {
    leaves_room(before, rival, j, i)
  }

  prove every j in i..=before.size {
    rival[i].low + room_for(before[i..j])
      <= if j < before.size { rival[j].low } else { scale.high + 1 }
  }

  _ = scale.move_boundary(copy scale.all[i].name, rival[i].low)
  prove every j in i..before.size { scale.all[j].low <= max(before[j].low, rival[j].low) } by {
    pushes_up_least(before, scale.all, rival, i, j)
  }

  prove every j in 0..=i { scale.all[j].low >= min(before[j].low, rival[j].low) } by {
    pushes_down_least(before, scale.all, rival, i, j)
  }
}

// The same bands cover the same range, each is wide enough, and no locked boundary has moved.
pub spec fn is_rearrangement(rival: [Band], scale: Bands) -> Bool {
  rival.size == scale.all.size
    and covers(rival, scale.low, scale.high)
    and every i, was in scale.all {
      rival[i].is_same_band(was) and (rival[i].low == was.low or not was.is_low_locked)
    }
}

spec fn are_same_bands(before: [Band], rival: [Band]) -> Bool {
  rival.size == before.size
    and is_chain(before)
    and is_chain(rival)
    and every i, was in before { rival[i].is_same_band(was) }
}

proof fn leaves_room(before: [Band], rival: [Band], from: Int, to: Int) {
  require are_same_bands(before, rival) and 0 <= from <= to <= before.size
  claim if from < to {
    rival[from].low + room_for(before[from..to]) <= rival[to - 1].high + 1
  }

  if from < to { leaves_room(before, rival, from, to - 1) }
}

proof fn pushes_up_least(before: [Band], after: [Band], rival: [Band], i: Int, j: Int) {
  require are_same_bands(before, rival)
    and are_same_bands(before, after)
    and 0 <= i <= j < before.size
  require after[i].low == rival[i].low and is_pushed_up(before[i..], after[i..])
  claim after[j].low <= max(before[j].low, rival[j].low)

  if j > i { pushes_up_least(before, after, rival, i, j - 1) }
}

proof fn pushes_down_least(before: [Band], after: [Band], rival: [Band], i: Int, j: Int) {
  require are_same_bands(before, rival)
    and are_same_bands(before, after)
    and 0 <= j <= i < before.size
  require after[i].low == rival[i].low and is_pushed_down(before[..i], after[..i])
  decreases i - j
  claim after[j].low >= min(before[j].low, rival[j].low)

  if j < i { pushes_down_least(before, after, rival, i, j + 1) }
}
