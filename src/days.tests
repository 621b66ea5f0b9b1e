import ./scenes/reader { dates_in }

fn date(text: Str) -> Date { Date.parse(text) else panic("that isn't a date") }

// June 2027 begins on a Tuesday.
fn june(dates: [Int]) -> Text {
  describe(group(june_days().filter(day => dates.has(Date.from_day_number(day).day))))
}

fn june_days() -> List<Day> {
  date("2027-06-01").through(date("2027-06-30")).map(it => it.day_number())
}

test june {
  []                             => ""
  [6]                            => "Sun 6 Jun 2027"
  [6, 13, 20, 27]                => "Sun, 6 Jun 2027 to 27 Jun 2027"
  [6, 13, 27]                    => "Sun, 6 Jun 2027 to 13 Jun 2027; Sun 27 Jun 2027"
  [5, 6, 12, 13]                 => "Sat/Sun, 5 Jun 2027 to 13 Jun 2027"
  [2, 3, 4, 7, 8, 9, 10, 11, 14] => "Mon-Fri, 2 Jun 2027 to 14 Jun 2027"
  [4, 5, 6, 7, 11]               => "Fri-Mon, 4 Jun 2027 to 11 Jun 2027"
  [7, 9, 11, 14, 16]             => "Mon/Wed/Fri, 7 Jun 2027 to 16 Jun 2027"
  [1, 2, 3, 4, 5, 6, 7, 8]       => "Daily, 1 Jun 2027 to 8 Jun 2027"
  [7, 14, 15]                    => "Mon, 7 Jun 2027 to 14 Jun 2027; Tue 15 Jun 2027"
}

test "weekdays agree with the calendar" (day: Day) {
  expect Int(weekday_of(day)) + 1 == Date.from_day_number(day).weekday()
}

// This reads the ranges as a client would, from their JSON, across a new year and a leap day.
test "ranges expand to the days that were grouped" (picks: [Bool; 70]) {
  dates = date("2027-12-25").through(date("2028-03-03"))
  var days = List<Day>()
  for at, is_picked in picks {
    if is_picked { days.push(dates[at].day_number()) }
  }

  var expanded = List<Day>()
  for range in json.decode<List<DateRange>>(json.encode(group(days))) {
    for each_date in range.first.through(range.last) {
      if range.weekdays.any(it => Int(it) + 1 == each_date.weekday()) {
        expanded.push(each_date.day_number())
      }
    }
  }

  expect expanded == days
}

fn expect_words_to_name(dates: [Date]) {
  var days = List<Day>()
  for it in dates { days.push(it.day_number()) }
  expect dates_in(describe(group(days))) == dates
}

// This has every set of weekdays, from every first day, for less than a week and for more.
test "the words for any weekly pattern stand for just its days" {
  calendar = date("2027-12-20").through(date("2028-01-31"))
  for weekdays in 1..128 {
    for first in 0..7 {
      for size in [1, 3, 6, 7, 8, 13, 15, 30] {
        within = calendar[first..first + size]
        expect_words_to_name(within.filter(it => ((weekdays >> (it.weekday() - 1)) & 1) == 1))
      }
    }
  }
}

test "the words for any days stand for just those days" (first: Day, picks: [Bool; 70]) {
  if first < 0 { return }  // Dates before 1970 are refused.
  var dates = List<Date>()
  for at, is_picked in picks {
    if is_picked and Day.of(first + at) is some(day) { dates.push(Date.from_day_number(day)) }
  }

  expect_words_to_name(dates)
}

test "the words name each date of a year as the calendar does" {
  year = each(1970, 2027, 2028, 2100, 9999)
  dates = date("{year}-01-01").through(date("{year}-12-31"))
  expect_words_to_name(dates)
  for it in dates { expect_words_to_name([it]) }
}
