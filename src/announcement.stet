// What passengers are told about some runs of one train.
import ./days { Days }
import ./history { Stamp }
import ./route { Route }
import ./track { Section }

// `restore` takes back a diversion or a cancellation, so that the train runs as booked.
pub type Plan = divert(Frozen<Route>) | cancel | restore

pub data Announcement { plan: Plan, days: Days, stamp: Stamp }

// The sections that a plan uses in place of the booked ones.
pub fn Plan.new_sections(self) -> List<Section> {
  if self is :divert(route) { route.sections() } else { [] }
}
