# Track Closure Notice Dates

An HTTP service that finds the train runs affected by planned track work, and tracks the deadline
for announcing each revised journey.

A *run* is one train on one date. If it would be on a closed section, planners have to announce a
diversion or a cancellation by its *deadline*, a fixed number of weeks before that date.

## Running it
Build it with `stet build`, and then:

    ADMIN_NAME=admin ADMIN_PASSWORD='a long password' TIME_ZONE=Europe/London tmp/main

| Setting | Default | Meaning |
|-|-|-|
| `NOTICE_WEEKS` | 12 | How many weeks before a run it has to be settled |
| `TIME_ZONE` | UTC | The railway's time zone, which decides when a deadline day ends |
| `ADMIN_NAME`, `ADMIN_PASSWORD` | | The account that adds everyone else |
| `HOST`, `PORT`, `DATA` | 127.0.0.1, 8080, data | Where it listens, and the folder for its data |

## An example
```sh
call() { curl -s -X "$2" "127.0.0.1:8080$3" -H "Authorization: Bearer $1" ${4:+--json "$4"}; echo; }
login() {
  curl -s 127.0.0.1:8080/login -d "name=$1&password=a+long+password" | sed 's/.*"token":"\([^"]*\)".*/\1/'
}

admin=$(login admin)
call $admin POST /people '{"name": "pat", "password": "a long password", "team": "planners"}'
call $admin POST /people '{"name": "eve", "password": "a long password", "team": "engineers"}'
pat=$(login pat) eve=$(login eve)

call $eve POST /sections '{"from": "Doncaster", "to": "York"}'
call $eve POST /sections '{"from": "Doncaster", "to": "Selby"}'
call $eve POST /sections '{"from": "Selby", "to": "York"}'

call $pat PUT /trains/1S25 '{
  "days": [{"first": "2027-05-17", "last": "2027-12-10", "weekdays": ["mon", "tue", "wed", "thu", "fri"]}],
  "except": ["2027-08-30"],
  "route": [{"place": "Doncaster", "depart": "23:50"}, {"place": "York", "arrive": "24:20"}]}'

call $eve PUT /closures/W1 '{"sections": [{"from": "York", "to": "Doncaster"}],
  "from": "2027-06-08T00:10", "until": "2027-06-19T05:00", "reason": "New rails"}'

call $pat GET /runs   # One group of ten runs: "Mon-Fri, 7 Jun 2027 to 18 Jun 2027"

call $pat POST /trains/1S25/announcements '{
  "days": [{"first": "2027-06-07", "last": "2027-06-18", "weekdays": ["mon", "tue", "wed", "thu", "fri"]}],
  "action": "divert",
  "route": [{"place": "Doncaster", "depart": "23:50"}, {"place": "Selby", "depart": "24:10"},
    {"place": "York", "arrive": "24:45"}]}'

call $pat GET /late-announcements
```
A route's hours go on counting after midnight, so the run of 7 June reaches York at 00:20 on the 8th.
A range without `weekdays` has all seven. A group's `days` can be sent back as they are.

## Routes
| Route | Who | What it does |
|-|-|-|
| `GET /runs` | All | Each train's affected runs, grouped by status, closed track and announced plan |
| `GET /trains/:name/runs` | All | One train's, run by run, with its deadline and who opened it |
| `POST /trains/:name/announcements` | Planners | `divert`, `cancel` or `restore` some runs |
| `GET /trains/:name/announcements` | All | All that was announced for a train |
| `GET /late-announcements` | All | Those that were late, and through whom. Takes `caused_by` |
| `PUT`, `DELETE /trains/:name` | Planners | Enters, corrects or removes a train |
| `PUT`, `DELETE /closures/:name` | Engineers | Enters, changes or withdraws a closure |
| `POST /sections` | All | Adds the track between two neighboring places |
| `GET /trains`, `/closures`, `/sections` | All | Lists them. Add `/:name` for one train or closure |
| `GET`, `POST /people`, `DELETE /people/:id` | Admin | Manages accounts |
| `POST /login`, `/logout`, `/password` | All | The last takes `old_password` and `new_password` |

"All" is everyone with an account. Both lists of runs take `from`, `to`, `closure` and `status`, which
is `open`, `overdue` or `settled`. A reply with `items` is a page: pass its `next` as `cursor` until
it's null. An error has a code in `error`, and a `message`. NOTES.md has the finer rules.

## What's proved, and what's tested
These are proved, given the closures and announcements that were found for a train:
- Each of its runs that would be on a closed section at any minute is listed, and only once. No other
  run is, unless it's still announced as diverted or canceled.
- A diversion that meets a closure is never accepted, and a run is only listed as settled if it's
  canceled or its diversion meets none.
- Each run is in one group, whose date ranges cover exactly its runs' dates and don't overlap.
- An announcement marks just the runs with too little notice as late, each through one team. The rule
  that picks the team blames engineers exactly when it's told that they opened the run after its
  deadline.

These are only tested: finding a train's closures and each run's last announcement, reopening,
finding the change that opened a run, accepting a good announcement, filters and pages, each date's
weekday, and reading and writing times, dates and JSON. Tests compare the whole server with a plain
model over random histories, and try it with races, crashes and disk failures. A script runs a year of
2,000 trains and 2,000 closures through the built program, along with a train of 500 places and ten
years.

These are checked on every change: only engineers change closures, only planners change trains or
announce, and no announcement or earlier version is rewritten.
