// The railway's promise, to settle each run a fixed number of weeks before its day.
import ./days { Day }

pub type Weeks = Int where 0 <= it <= 520

// The last day on which an announcement for a run on `day` is in time.
pub fn deadline(day: Day, weeks: Weeks) -> Day {
  require day >= 0  // No run is dated before 1970.

  day - 7 * weeks
}

// A run that needs an announcement is open until the end of its deadline day, and then overdue.
pub type Status = open | overdue | settled

pub data Promise { weeks: Weeks, today: Day }

pub fn Promise.is_past_deadline(self, day: Day) -> Bool {
  claim result == (day - @today < 7 * @weeks)

  @today > deadline(day, @weeks)
}
