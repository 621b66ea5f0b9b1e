// Trains and closures keep every version, so that a run can be judged as it stood at any time.
import ./days { Day }

// A train's number, or a closure's reference.
pub type Name = Text
  where 1 <= it.size <= 64 and it.bytes.all(b => b.is_letter() or b.is_digit() or b is '-' | '_'),
    "must have 1 to 64 letters, digits, hyphens or underscores"

// When a change was made, and by which member. `number` gives the order of changes, which a clock
// can't be trusted to do. `day` is the date on the railway's calendar.
pub data Stamp { number: Int, at: Moment, day: Day, by: Text }

// A version ends when it's replaced or removed.
pub data Version<T> { name: Name, value: T, entered: Stamp, ended: Stamp? = none }
