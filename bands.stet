// An ordered set of named bands that always covers a range of whole numbers, with no gaps and no
// overlaps.

pub module

must not panic

import ./band as model { chain_is_ordered, covers, has_unique_names, is_chain }

pub type Band = model.Band
pub type Width = model.Width

// The bands, lowest first, and the range that they cover. The range includes both of its ends.
pub type Bands { pub readonly all: List<Band>, pub readonly low: Int, pub readonly high: Int }
  claim covers(@all, @low, @high)
  claim has_unique_names(@all)

// What's wrong with a list that was given to Bands.new. Each Text is the name of a band.
pub type Flaw =
  | no_bands
  | too_narrow(Text)
  | repeated_name(Text)
  | gap_below(Text)
  | overlap_below(Text)

Flaw is Shown {
  fn text(self) -> Text {
    match self {
      :no_bands => "there has to be at least one band"
      :too_narrow(name) => "{name} is narrower than its minimum width"
      :repeated_name(name) => "more than one band is named {name}"
      :gap_below(name) => "there's a gap between {name} and the band before it"
      :overlap_below(name) => "{name} begins before the band before it has ended"
    }
  }
}

// Takes the bands, lowest first. The range runs from the first one's low to the last one's high.
pub fn Bands.new(take all: List<Band>) -> Bands fails Flaw {
  claim succeeds == (old all.size > 0 and is_chain(old all) and has_unique_names(old all))
  claim if succeeds { result.all == old all }

  if all.is_empty() { fail :no_bands }
  var names = Set<Text>()
  for i, band in all {
    invariant every name: Text {
      names.has(name) == any j in 0..i { all[j].name == name }
    }

    if band.width() < band.min_width { fail :too_narrow(band.name) }
    if names.has(band.name) { fail :repeated_name(band.name) }
    names.add(band.name)
    if i > 0 {
      if band.low <= all[i - 1].high { fail :overlap_below(band.name) }
      if band.low - 1 > all[i - 1].high { fail :gap_below(band.name) }
    }
  }

  Bands { low: all[0].low, high: all[all.size - 1].high, all }
}

// Returns the band that holds a value, or none if the value is outside the range.
pub fn Bands.band_for(self, value: Int) -> read Band? {
  claim (result is not none) == (@low <= value <= @high)
  claim if result is some(found) { @all.has(found) }
  claim every band in @all { band.holds(value) == (result == band) }

  proof chain_is_ordered(@all)
  if value < @low { return none }
  try @all.get(@all.partition_point(band => band.high < value))
}

// Returns the band with this name, and so its limits, or none if there's no such band.
pub fn Bands.band_named(self, name: Str) -> read Band? {
  claim if result is some(found) { @all.has(found) }
  claim every band in @all { (band.name == name) == (result == band) }

  try @all.first_where(band => band.name == name)
}
