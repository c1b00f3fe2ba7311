// Compares single calls with the counting model, on ranges as wide as all of Int.
import bands { Bands }
import ./support/calls { apply, expect_refusal }
import ./support/counting { bands_after, changes_from, reasons_to_refuse }
import ./support/drawn { DrawnCall, Fit, NewBand, Nudge, Pick, Spot, Start }

fn check_call(edit scale: Bands, call: DrawnCall, new_name: Str) {
  before = copy scale.all
  step = call.as_step(before, new_name)
  if reasons_to_refuse(before, step).is_empty() {
    after = bands_after(before, step)
    expect apply(edit scale, step) == changes_from(before, after)
    expect scale.all == after
  } else {
    expect_refusal(edit scale, step)
    expect scale.all == before
  }

  for band in scale.all {
    expect scale.band_for(band.low) == band and scale.band_for(band.high) == band
  }
}

test "any series of edits of wide bands agrees with the model" (
  start: Start,
  calls: List<DrawnCall>,
) {
  var scale = Bands.new(start.as_bands())
  for number, call in calls { check_call(edit scale, call, "new {number}") }
}

test "every edit of wide bands that only just fits, or only just doesn't, agrees with the model" (
  start: Start,
  pick: Pick,
  fit: Fit,
  extra: Nudge,
) {
  set_time_limit(120s)
  scale = Bands.new(start.as_bands())
  var spots = List<Spot>()
  for nudge in -1..=1 {
    for j in 0..=scale.all.size { spots.push(:packed_against(j, nudge)) }
  }

  for low in spots {
    var calls: List<DrawnCall> = [:move_boundary(pick, low), :split(pick, low, fit, extra)]
    for high in spots {
      band = NewBand { low, high, fit, extra, is_low_locked: false }
      calls.extend([:resize(pick, low, high), :insert_below(pick, band), :insert_above(pick, band)])
    }

    for call in calls {
      var edited = copy scale
      check_call(edit edited, call, "new")
    }
  }
}
