// Days of travel, and the date ranges that stand for sets of them.
import error
import json { Json }
import time { Date }
import zone

// A date as a count of days from 1970-01-01.
pub type Day = time.DayNumber

// The calendar ends here, since a Date's year has at most four digits.
pub const last_day: Day = Date { year: 9999, month: 12, day: 31 }.day_number()

pub table Weekday | title: Str {
  mon             | "Mon"
  tue             | "Tue"
  wed             | "Wed"
  thu             | "Thu"
  fri             | "Fri"
  sat             | "Sat"
  sun             | "Sun"
}

pub fn weekday_of(day: Day) -> Weekday { Weekday.all[(day + 3).floor_mod(7)] }

// The days from `first` to `last`, including both, that fall on one of `weekdays`.
pub data DateRange { first: Date, last: Date, weekdays: List<Weekday> = Weekday.all }
pub DateRange is Json

pub fn DateRange.covers(self, day: Day) -> Bool {
  @first.day_number() <= day <= @last.day_number() and @weekdays.has(weekday_of(day))
}

pub spec fn is_ascending(days: [Day]) -> Bool {
  every i in 0..days.size {
    every j in 0..i { days[j] < days[i] }
  }
}

// Days in order, each of them once.
pub type Days = List<Day> where every i in 1..it.size { it[i - 1] < it[i] }

pub fn has(days: Days, day: Day) -> Bool {
  claim result == days.has(day)

  days.get(days.partition_point(other => other < day)) == day
}

// Those from `first` to `last`, including both.
pub fn between(days: Days, first: Int, last: Int) -> [Day] {
  claim every day: Day { result.has(day) == (days.has(day) and first <= day <= last) }

  later = days[days.partition_point(day => day < first)..]
  later[..later.partition_point(day => day <= last)]
}

pub type SentRanges = List<DateRange>
  where 1 <= it.size <= max_span and it.all(range => 1 <= range.weekdays.size <= 7),
    "must have at least one range, and each needs 1 to 7 weekdays"

// The most days that one request may span, which is about ten years.
const max_span = 3_660

// Returns the days that a client's ranges cover, apart from those in `except`.
pub fn read(ranges: SentRanges, except: [Date] = []) -> Days {
  claim if succeeds {
    every day: Day {
      result.has(day)
        == (ranges.any(range => range.covers(day))
          and not except.any(date => date.day_number() == day))
    }
  }

  var first = ranges[0].first, last = ranges[0].last
  for at, range in ranges {
    invariant every done in ranges[..at] {
      first.day_number() <= done.first.day_number() and done.last.day_number() <= last.day_number()
    }

    if range.last < range.first { fail invalid("has a range that ends before it begins") }
    (first, last) = (min(first, range.first), max(last, range.last))
  }

  if first.year < 1970 { fail invalid("can't begin before 1970") }
  if time.days_between(first, last) >= max_span { fail invalid("can't span over {max_span} days") }

  skipped = Set.of(except.map(date => date.day_number()))
  found = expand(ranges, first.day_number(), last.day_number()).filter(day => not skipped.has(day))
  if found.is_empty() { fail invalid("must cover at least one day") }
  found
}

fn invalid(reason: error.Sentence) -> error.Error {
  error.with_field(error.bad_request(reason), "days")
}

fn expand(ranges: [DateRange], first: Day, last: Day) -> List<Day> {
  claim every day: Day {
    result.has(day) == (first <= day <= last and ranges.any(range => range.covers(day)))
  }

  var found = List<Day>()
  for day in first..=last {
    if ranges.any(range => range.covers(day)) { found.push(day) }
  }

  found
}

// Groups days into ranges, each of which is as long as it can be.
pub fn group(days: [Day]) -> List<DateRange> {
  proved require is_ascending(days)
  claim every day: Day { result.any(range => range.covers(day)) == days.has(day) }
  claim are_apart(result)

  var ranges = List<DateRange>()
  for at, day in days {
    invariant every other: Day {
      ranges.any(range => range.covers(other)) == days[..at].has(other)
    }

    if ranges.last() is some(latest) and latest.stretched_to(day) is some(longer) {
      ranges[ranges.size - 1] = longer
    } else {
      date = Date.from_day_number(day)
      ranges.push(DateRange { first: date, last: date, weekdays: [weekday_of(day)] })
    }
  }

  ranges
}

// Each range ends before the next begins, so no day is in two of them.
pub spec fn are_apart(ranges: [DateRange]) -> Bool {
  every i in 0..ranges.size {
    every j in 0..i { ranges[j].last.day_number() < ranges[i].first.day_number() }
  }
}

// Returns the range with `day` as its last, or none if that would bring in another day too.
fn DateRange.stretched_to(self, day: Day) -> DateRange? {
  proved require @first.day_number() <= @last.day_number() < day
  claim if result is some(longer) {
    longer.first == @first
      and longer.last.day_number() == day
      and every other: Day { longer.covers(other) == (@covers(other) or other == day) }
  }

  added = weekday_of(day)
  if not @weekdays.has(added) and day - 7 >= @first.day_number() { return none }

  weekdays = Weekday.all.filter(weekday => weekday == added or @weekdays.has(weekday))
  for between in @last.day_number() + 1..day {
    if weekdays.has(weekday_of(between)) { return none }
  }

  DateRange { first: @first, last: Date.from_day_number(day), weekdays }
}

// Words the ranges from `group` for a notice, as in "Mon-Fri, 7 Jun 2027 to 2 Jul 2027".
pub fn describe(ranges: [DateRange]) -> Text { ranges.map(describe_range).join("; ") }

fn describe_range(range: DateRange) -> Text {
  (first, last) = (describe_date(range.first), describe_date(range.last))
  weekdays = describe_weekdays(range.weekdays)
  if range.first == range.last { "{weekdays} {first}" } else { "{weekdays}, {first} to {last}" }
}

fn describe_date(date: Date) -> Text { zone.format("%-d %b %Y", date.start_of_day()) }

fn describe_weekdays(weekdays: [Weekday]) -> Text {
  if weekdays.size == 7 { return "Daily" }

  // Three or more in a row are written by their ends, even across a weekend, as in "Fri-Mon".
  starts = weekdays.filter(weekday => not weekdays.has(weekday.plus(-1)))
  if weekdays.size >= 3 and starts is [first] {
    return "{first.title}-{first.plus(weekdays.size - 1).title}"
  }

  weekdays.map(weekday => weekday.title).join("/")
}

fn Weekday.plus(self, count: Int) -> Weekday { Weekday.all[(Int(self) + count).floor_mod(7)] }
