// Trains and closures keep every version, so that a run can be judged as it stood at any time.
import ./days { Day }

// A train's number, or a closure's reference.
pub type Name = Text
  where 1 <= it.size <= 64 and it.bytes.all(b => b.is_letter() or b.is_digit() or b is '-' | '_'),
    "must have 1 to 64 letters, digits, hyphens or underscores"

// When a change was made, and by which member. `number` gives the order of changes, which a clock
// can't be trusted to do. `day` is the date on the railway's calendar.
pub data Stamp { number: Int, at: Moment, day: Day, by: Text }

// A version ends when it's replaced or removed.
pub data Version<T> { name: Name, value: T, entered: Stamp, ended: Stamp? = none }

// A point in the history. It has the changes up to `number`, apart from any that came after change
// `since` and are dated after `day`. By default, no change is left out for its date.
pub data AsOf { number: Int, since: Int = 0, day: Day = days.last_day }

pub const now = AsOf { number: Int.max_value() }

pub fn AsOf.has(self, change: Stamp) -> Bool {
  change.number <= @number and (change.number <= @since or change.day <= @day)
}

pub fn Version.stood(self, as_of: AsOf) -> Bool {
  claim if as_of == now { result == (@ended is none) }
  claim result
    == (is_counted(@entered, as_of) and if @ended is some(end) { not is_counted(end, as_of) })

  as_of.has(@entered) and not (@ended is some(end) and as_of.has(end))
}

spec fn is_counted(change: Stamp, as_of: AsOf) -> Bool {
  if change.number > as_of.number { return false }
  not (change.number > as_of.since and change.day > as_of.day)
}
