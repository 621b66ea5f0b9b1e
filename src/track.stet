// The railway's places, and the sections of track between them.
import json { Json }

pub type Place = Text
  where 1 <= it.size <= 80 and it.trim().size == it.size,
    "must have 1 to 80 bytes, and no space at either end"

// Two names look alike if this is the same for both.
pub fn look_of(place: Place) -> Text {
  place.lower_ascii().replace(" ", "").replace("-", "").replace(".", "").replace("'", "")
}

expect look_of("St. Anne's-on-the-Sea") == "stannesonthesea"

// The track between two neighboring places, in both directions. Its ends are in order, so that each
// section has only one value.
pub data Section { low: Place, high: Place } where low < high
pub Section is Ordered

// Returns none if the two places are the same.
pub fn Section.between(a: Place, b: Place) -> Section? {
  claim (result is none) == (a == b)
  claim if result is some(it) {
    (it.low == a and it.high == b) or (it.low == b and it.high == a)
  }

  if a < b {
    Section { low: a, high: b }
  } else if b < a {
    Section { low: b, high: a }
  } else {
    none
  }
}

// A section as clients write it, with its ends in either order.
pub data Ends is Json { from: Place, to: Place }

pub fn Section.ends(self) -> Ends { Ends { from: @low, to: @high } }

expect Section.between("York", "Selby") == Section.between("Selby", "York")
