// Reads the words in `dates` as a passenger would, with a calendar and none of the server's code.
import time { Date }

const weekday_names: List<Text> = ["Mon", "Tue", "Wed", "Thu", "Fri", "Sat", "Sun"]

const month_names: List<Text> = [
  "Jan", "Feb", "Mar", "Apr", "May", "Jun", "Jul", "Aug", "Sep", "Oct", "Nov", "Dec",
]

// Returns each date as often as the words name it, in the order that they do.
pub fn dates_in(words: Str) -> List<Date> {
  var dates = List<Date>()
  if words.is_empty() { return dates }
  for phrase in words.split_text("; ") { dates.append(dates_in_phrase(phrase)) }
  dates
}

// A phrase is like "Sun 6 Jun 2027" or "Mon-Fri, 2 Jun 2027 to 14 Jun 2027".
fn dates_in_phrase(phrase: Str) -> List<Date> {
  (weekdays, first, last) = match phrase.words().list() {
    [weekday, day, month, year] => (weekday, date(day, month, year), date(day, month, year))
    [weekdays, day, month, year, "to", last_day, last_month, last_year] =>
      (weekdays.trim_suffix(","), date(day, month, year), date(last_day, last_month, last_year))
    else => panic("nobody could read this phrase")
  }

  named = weekdays_in(weekdays)
  dates = first.through(last).filter(it => named.has(it.weekday() - 1))

  // People take the dates that are written out to be runs themselves.
  expect dates.first() == first and dates.last() == last
  dates
}

fn date(day: Str, month: Str, year: Str) -> Date {
  position = month_names.find_where(it => it == month) else panic("that isn't a month")
  Date.parse("{year}-{(position + 1).zero_pad(2)}-{day.pad_start(2, '0')}")
    else panic("that isn't a date")
}

// Monday is 0.
fn weekdays_in(words: Str) -> List<Int> {
  if words == "Daily" { return [0, 1, 2, 3, 4, 5, 6] }
  (from, some(to)) = words.cut('-') else return words.split('/').map(it => weekday(it))

  var named: List<Int> = [weekday(from)]
  while named.last() != weekday(to) { named.push((named[named.size - 1] + 1) % 7) }
  named
}

fn weekday(name: Str) -> Int {
  weekday_names.find_where(it => it == name) else panic("that isn't a weekday")
}
