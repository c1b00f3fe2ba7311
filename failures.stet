// What each call can fail with, and the messages.

part of bands

// What's wrong with a list that was given to Bands.new. Each Text is the name of a band.
pub type Flaw =
  | no_bands
  | too_narrow(Text)
  | repeated_name(Text)
  | gap_below(Text)
  | overlap_below(Text)

Flaw is Shown {
  fn text(self) -> Text {
    match self {
      :no_bands => "there has to be at least one band"
      :too_narrow(name) => "{name} is narrower than its minimum width"
      :repeated_name(name) => "more than one band is named {name}"
      :gap_below(name) => "there's a gap between {name} and the band before it"
      :overlap_below(name) => "{name} begins before the band before it has ended"
    }
  }
}

// Why an edit was refused. Each Text is the name of a band. An edit is refused as `locked` only if
// it would succeed with no locks. Otherwise it gets the refusal that it would get with none.
pub type Refusal =
  | unknown_band(Text)
  | name_taken(Text)
  | too_narrow(Text)
  | not_a_neighbor(Text)
  | locked(Text)
  | no_room
  | range_end

Refusal is Shown {
  fn text(self) -> Text {
    match self {
      :unknown_band(name) => "no band is named {name}"
      :name_taken(name) => "there's already a band named {name}"
      :too_narrow(name) => "{name} would be narrower than its minimum width"
      :not_a_neighbor(name) => "{name} isn't next to the band that's being removed"
      :locked(name) => "the boundary below {name} is locked"
      :no_room => "the other bands wouldn't fit in the range at their minimum widths"
      :range_end => "the ends of the range can't move"
    }
  }
}

// Why a revision was refused. Steps are counted from 1. A revision is refused as `locked` only if
// all of it would succeed with locks ignored. Otherwise it gets the refusal that it would get then.
pub data RefusedStep { step: Int, refusal: Refusal }

RefusedStep is Shown {
  fn text(self) -> Text { "step {@step}: {@refusal}" }
}

// The scale isn't the one that the revision was previewed on, so none of its steps was tried.
pub data ChangedScale {}

ChangedScale is Shown {
  fn text(self) -> Text { "the scale has changed since the revision was previewed" }
}
