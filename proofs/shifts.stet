// What a shift means for the person who curves a scale with it, in terms of the calls they make.

part of proved

// A score of `value + by` now earns just what `value` did, and no locked boundary has given way.
pub proof fn curve_is_even(scale: Bands, by: Int, value: Int) {
  claim if scale.preview([:shift_boundaries(by)]) returns curved {
    curved.scale.low == scale.low
      and curved.scale.high == scale.high
      and keeps_locks(scale.all, curved.scale.all)
  }

  claim if scale.preview([:shift_boundaries(by)]) returns curved
      and scale.low <= value <= scale.high
      and scale.low <= value + by <= scale.high {
    curved.scale.band_for(value + by)?.name == scale.band_for(value)?.name
  }

  chain_is_ordered(scale.all)
}

// Here a rival has each boundary between two bands moved by that much. If it's legal, the shift
// isn't refused, and leaves that very layout.
pub proof fn no_shift_is_refused_in_vain(scale: Bands, by: Int, rival: [Band]) {
  require is_rival(rival, scale.all) and is_legal(rival, scale)
  require every i in 1..rival.size { rival[i].low == scale.all[i].low + by }
  claim not (scale.preview([:shift_boundaries(by)]) fails _)
  claim if scale.preview([:shift_boundaries(by)]) returns curved { curved.scale.all == rival }

  prove every j, was in scale.all {
    if rival[j].low != was.low { not keeps_boundary(scale.all, rival, was.low) }
  } by {
    shift_loses_boundary(scale.all, rival, j)
  }

  // Without this step, the search is long.
  if scale.preview([:shift_boundaries(by)]) returns curved {
    prove is_made(scale.all, :shift_boundaries(by), curved.scale.all)
  }
}
