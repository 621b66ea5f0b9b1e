// Adds sections to the network, so that no place gets a second spelling. A closure of one spelling
// would miss the trains that use the other.
part of state

// A place that's new to the network, and the name that it looks like.
pub data SimilarPlace { new: Place, other: Place }

// Adds a section that isn't in the network, or fails with a SimilarPlace.
pub fn State.add_section(edit self, section: Section, now: Moment) {
  claim fails
    == ((old self).is_misspelled(section.low, section.high)
      or (old self).is_misspelled(section.high, section.low))
  claim if succeeds {
    @sections.row(section) == now
  } else {
    @sections.row(section) == (old @sections).row(section)
  }

  if @similar_place(section.high, section.low) is some(similar) { fail similar }
  if @similar_place(section.low, section.high) is some(similar) { fail similar }
  @sections.insert(section, now)
}

fn State.similar_place(self, place: Place, other_end: Place) -> SimilarPlace? {
  claim (result is not none) == @is_misspelled(place, other_end)
  claim if result is some(it) {
    it.new == place
      and look_of(it.other) == look_of(place)
      and (it.other == other_end or @has_place(it.other))
  }

  if @is_known(place) { return none }

  look = look_of(place)
  for row in @sections.all_with_key(it => it.look, look) {
    known = row.key()
    return SimilarPlace {
      new: place,
      other: if look_of(known.low) == look { known.low } else { known.high },
    }
  }

  if look_of(other_end) == look { SimilarPlace { new: place, other: other_end } } else { none }
}

pub fn State.is_known(self, place: Place) -> Bool {
  claim result == @has_place(place)

  for _ in @sections.all_with_key(it => it.place, place) { return true }
  false
}

// The place is new to the network, and looks like a known one or like its section's other end.
spec fn State.is_misspelled(self, place: Place, other_end: Place) -> Bool {
  not @has_place(place)
    and (look_of(other_end) == look_of(place) or any section, _ in @sections.contents() {
      look_of(section.low) == look_of(place) or look_of(section.high) == look_of(place)
    })
}

spec fn State.has_place(self, place: Place) -> Bool {
  any section, _ in @sections.contents() { section.low == place or section.high == place }
}
