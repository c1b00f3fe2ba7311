// What a shift means for the person who curves a scale with it, in terms of the calls they make.

part of proved

// A score of `value + by` now earns just what `value` did, and no locked boundary has given way.
pub proof fn curve_is_even(scale: Bands, by: Int, value: Int) {
  claim if scale.preview([:shift_boundaries(by)]) returns curved {
    curved.scale.low == scale.low
      and curved.scale.high == scale.high
      and keeps_locks(scale.all, curved.scale.all)
  }

  claim if scale.preview([:shift_boundaries(by)]) returns curved
      and scale.low <= value <= scale.high
      and scale.low <= value + by <= scale.high {
    curved.scale.band_for(value + by)?.name == scale.band_for(value)?.name
  }

  chain_is_ordered(scale.all)
}
