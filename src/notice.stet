// The railway's promise, to settle each run a fixed number of weeks before its day.
import ./days { Day }
import ./team { Team }

pub type Weeks = Int where 0 <= it <= 520

// The last day on which an announcement for a run on `day` is in time.
pub fn deadline(day: Day, weeks: Weeks) -> Day {
  require day >= 0  // No run is dated before 1970.

  day - 7 * weeks
}

// A run that needs an announcement is open until the end of its deadline day, and then overdue.
pub type Status = open | overdue | settled

pub data Promise { weeks: Weeks, today: Day }

pub fn Promise.is_past_deadline(self, day: Day) -> Bool {
  claim result == (day - @today < 7 * @weeks)

  @today > deadline(day, @weeks)
}

// The team whose change left a run waiting for an announcement, and the day of that change.
pub data Opening { team: Team, day: Day }

// Whether engineers made this change after the deadline of the run on `day`.
pub fn Opening.excuses_planners(self, day: Day, weeks: Weeks) -> Bool {
  @team is :engineers and @day > deadline(day, weeks)
}

// Returns whose doing it is if the run on `day` is still waiting from this opening today, or none
// if that's in time. A run has no opening if it was settled, and planners are changing their minds.
pub fn Promise.blame(self, day: Day, opening: Opening?) -> Team? {
  claim (result is not none) == (day - @today < 7 * @weeks)

  // Neither team is blamed for a deadline that the other made it miss.
  claim if result is some(team) {
    (team is :engineers)
      == (opening is some(it) and it.team is :engineers and day - it.day < 7 * @weeks)
  }

  if not @is_past_deadline(day) { return none }
  if opening is some(it) and it.excuses_planners(day, @weeks) { :engineers } else { :planners }
}
