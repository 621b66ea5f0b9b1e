# Track Closure Notice Dates

An HTTP service that finds the train runs affected by planned track work, and tracks the deadline
for announcing each revised journey.

A *run* is one train on one date. If it would be on a closed section, planners have to announce a
diversion, a plan in parts or a cancellation by its *deadline*, a fixed number of weeks before that
date.

## Running it
Build it with `stet build`, and then:

    ADMIN_NAME=admin ADMIN_PASSWORD='a long password' TIME_ZONE=Europe/London tmp/main

| Setting | Default | Meaning |
|-|-|-|
| `NOTICE_WEEKS` | 12 | How many weeks before a run it has to be settled |
| `TIME_ZONE` | UTC | The railway's time zone, which decides when a deadline day ends |
| `ADMIN_NAME`, `ADMIN_PASSWORD` | | The account that adds everyone else |
| `HOST`, `PORT`, `DATA` | 127.0.0.1, 8080, data | Where it listens, and the folder for its data |

## An example
```sh
call() { curl -s -X "$2" "127.0.0.1:8080$3" -H "Authorization: Bearer $1" ${4:+--json "$4"}; echo; }
login() {
  curl -s 127.0.0.1:8080/login -d "name=$1&password=a+long+password" | sed 's/.*"token":"\([^"]*\)".*/\1/'
}

admin=$(login admin)
call $admin POST /people '{"name": "pat", "password": "a long password", "team": "planners"}'
call $admin POST /people '{"name": "eve", "password": "a long password", "team": "engineers"}'
pat=$(login pat) eve=$(login eve)

call $eve POST /sections '{"from": "Doncaster", "to": "York"}'
call $eve POST /sections '{"from": "Doncaster", "to": "Selby"}'
call $eve POST /sections '{"from": "Selby", "to": "York"}'

call $pat PUT /trains/1S25 '{
  "days": [{"first": "2027-05-17", "last": "2027-12-10", "weekdays": ["mon", "tue", "wed", "thu", "fri"]}],
  "except": ["2027-08-30"],
  "route": [{"place": "Doncaster", "depart": "23:50"}, {"place": "York", "arrive": "24:20"}]}'

call $eve PUT /closures/W1 '{"sections": [{"from": "York", "to": "Doncaster"}],
  "from": "2027-06-08T00:10", "until": "2027-06-19T05:00", "reason": "New rails"}'

call $pat GET /runs   # One group of ten runs: "Mon-Fri, 7 Jun 2027 to 18 Jun 2027"

call $pat POST /trains/1S25/announcements '{
  "days": [{"first": "2027-06-07", "last": "2027-06-18", "weekdays": ["mon", "tue", "wed", "thu", "fri"]}],
  "action": "divert",
  "route": [{"place": "Doncaster", "depart": "23:50"}, {"place": "Selby", "depart": "24:10"},
    {"place": "York", "arrive": "24:45"}]}'

call $pat GET /late-announcements
```
A route's hours go on counting after midnight, so the run of 7 June reaches York at 00:20 on the
8th. A range without `weekdays` has all seven. A group's `days` can be sent back as they are. A
closure's `until` needs a time of day, or it gets 400. A `from` without one means 00:00.

For a new timetable, send the train again with `later_routes`, which is up to 20 of
`{"from": "2027-09-06", "route": [...]}`, with rising dates. A run's *booked route*, for its whole
journey, is the last one whose `from` is on or before its date, or else `route`. Leaving the field
out means that there are none. Changing a route that's already there is a correction, which also
applies to past runs.

**Engineers should leave a finished closure in place.** Withdrawing it takes its unannounced runs
off the list, even overdue ones, and they're then in no report.

## Running a train in parts
To cut a train short, start it further on or split it, announce `run_in_parts` with 1 to 10 `parts`,
in order of travel. One part may also cover the whole journey, as this bus does:

```sh
call $pat POST /trains/1S25/announcements '{
  "days": [{"first": "2027-06-18", "last": "2027-06-18"}],
  "action": "run_in_parts",
  "parts": [{"by": "bus", "route": [{"place": "Doncaster", "depart": "23:50"},
    {"place": "Selby", "depart": "24:30"}, {"place": "York", "arrive": "25:05"}]}]}'
```
A part is `by` `train` or `bus`, and its `route` is written as a diversion's is. All times count
from the run's date, and a part that leaves before the one before it arrives gets 400. Then, in this
order:

| Check | Refusal |
|-|-|
| A train part uses only known sections | 422 `unknown_section` |
| A bus calls only at known places, though it needs no sections | 422 `unknown_place` |
| On each date, each part starts at a place on the booked route and ends at one further along it, and none starts further back than the one before it ended. In between it may go any way | 422 `wrong_ends` |
| Each run is affected, and no train part meets a closure | 409 `not_affected` or `blocked` |

Whatever the action, `blocked` has the first such `date`, and the `closures` that the plan would
meet on it. From then on a run in parts counts as diverted, here and in the rest of this page, and
its train parts are its diversion.

In `GET /runs`, its group has two more fields for the notice, which are both left out if the parts
no longer fit the booked route. `gaps` has each stretch of that route which no part stands in for,
as `{"from": place, "to": place}`. `missed` has the booked places that are in no part's route.

## Confirming a closure's plans
Changing a closure reopens its runs. If planners still want the same plans, one request says so:

```sh
call $pat POST /closures/W1/confirm
```
It takes each open or overdue run that has W1 in its `closures` and is still diverted or canceled,
whatever reopened it, and settles it with the plan that it has. The reply has `run_count`, and the
new `announcements`: one for each train and plan, in the order of `GET /runs` and then of their
first dates. They're saved together, and are listed, judged late and blamed like any others.

A confirmation takes no options. With any query parameter, or any body but an empty one or `{}`, it
gets 400 and announces nothing. To settle just some of the runs, announce their plans by hand.

**Some runs may still be open,** and `GET /runs?closure=W1&status=open&status=overdue` finds them.
They're those with no plan, those that W1 no longer touches, and those whose plan would now be
refused, because it meets a closure or doesn't fit the booked route.

## Routes
| Route | Who | What it does |
|-|-|-|
| `GET /runs` | All | Each train's affected runs, grouped by status, booked route, closed track and announced plan |
| `GET /trains/:name/runs` | All | One train's, run by run, with its deadline and who opened it |
| `POST /trains/:name/announcements` | Planners | `divert`, `run_in_parts`, `cancel` or `restore` some runs |
| `POST /closures/:name/confirm` | Planners | Settles a closure's reopened runs with the plans that they have |
| `GET /trains/:name/announcements` | All | All that was announced for a train |
| `GET /late-announcements` | All | Those that were late, and through whom. Takes `caused_by` |
| `PUT`, `DELETE /trains/:name` | Planners | Enters, corrects or removes a train |
| `PUT`, `DELETE /closures/:name` | Engineers | Enters, changes or withdraws a closure |
| `POST /sections` | All | Adds the track between two neighboring places |
| `GET /trains`, `/closures`, `/sections` | All | Lists them. Add `/:name` for one train or closure |
| `GET`, `POST /people`, `DELETE /people/:id` | Admin | Manages accounts |
| `POST /login`, `/logout`, `/password` | All | The last takes `old_password` and `new_password` |

"All" is everyone with an account. Both lists of runs take `from`, `to`, `closure` and `status`,
which is `open`, `overdue` or `settled`. `closure=W1` finds the runs that W1 is in the way of. It
also finds an open or overdue run that's still announced as diverted or canceled, if W1 was in the
way of the route that was booked when that was announced. So it finds the runs to restore after W1
is withdrawn, though a run's `closures` has only those that are in its way now.

A reply with `items` is a page: pass its `next` as `cursor` until it's null. A page of `/runs`
searches at most 200 trains, so it can be empty and still have a `next`. An error has a code in
`error`, and a `message`. NOTES.md has the finer rules.

`POST /sections` gets 409 `similar_place` if a new place looks like a known one, or like the
section's other end. Two names look alike if they're equal once A to Z are in lower case, and
spaces, hyphens, periods and apostrophes (`'`) are dropped. **No other likeness is caught,** such as
a typing slip, an accent, a curly apostrophe or an invisible character. Such a name is another
place, and a closure of one misses the other. Look-alike places that are already stored stay
usable, and are still different places.

## Limits on time and memory
A request that's refused for time or memory saves nothing. The times here were measured on four
cores. A *nightly job* is three closures a night, each of which is changed twice.

| Limit | Past it | What reaches it |
|-|-|-|
| A list has 30 seconds | 504, with no cursor | A page of `/runs` that searches 200 trains of 500 places, each of which meets ten years of a nightly job, and finds few of them. Give `closure` or fewer dates |
| An announcement has about a second | 422 | Ten years of late runs whose closure was changed 500 times. Send fewer days |
| Other changes and logins wait 10 seconds for a confirmation | They go first, and it gets 503 | A train with 2,700 different plans to confirm, which takes 16 seconds. 1,000 take under one |
| A confirmation has 60 seconds | 503 | Two trains with 3,660 different plans each. One takes 40 seconds |
| A request has 256 MiB | 507 for a list, and 413 for a confirmation | A train with 600 different plans of 5,000 places. 300 fit |

A request's time grows with the trains that it goes through, and with the closures that come close
to each, whatever dates it asks for. Ten years of a nightly job cost this much for each train:

| The closures | Time |
|-|-|
| Are on other track, or at other hours of the day | Under 0.01 s |
| Shut its line up to minutes before it leaves | 0.02 s |
| Meet each of its runs | 0.05 s, or 0.2 s to list them all, on 500 places |
| Shut track that it left in the same hour, while it goes on for hours more | 0.1 s on 500 places |

So even the last kind leaves a page of 200 such trains within its limit, at 22 seconds. Confirming
100 of them takes 11 seconds, and could lose to a login. With seven years on a line of 40 places,
searching 200 trains for a closure's unsettled runs takes under a second, and so does confirming
them, even though a quarter meet the job every night.

Every version of every closure stays in memory. Ten years of a nightly job take about 250 MB on a
line of 40 places, and 2 GB on one of 500, with which the server takes 6 seconds to start.

## What's proved, and what's tested
The numbers are those of the rules in NOTES.md. The proofs start from the stored rows, and take the
store's word for how its tables and indexes work.

**Proved**
- (1) A run is listed if any stored closure shuts a section of its booked route at any minute while
  it's there. No other run is, unless it's still announced as diverted or canceled. Each time that a
  train is shown in either list of runs, it has just the runs that match the filter, once each, with
  the right status.
- (2) No diversion that meets a stored closure is accepted. A run is only listed as settled if it's
  canceled, or its diversion meets none. The same goes for each train part of a run in parts.
- (3) Each listed run is in one group, and that group's `days` cover it once. They cover no other
  date. All the runs of a group have the same booked route.
- (4) Up to and including its date, an announced run only stays settled while its booked route, and
  the closures in that route's way, are what they were when it was announced. It isn't reopened
  unless its train has changed, or a closure in the way of one of its routes has.
- An announcement is only accepted if each of its runs is affected, and the plan fits that run's
  booked route and meets no closure. It's saved with the plan and the days that were asked for, and
  leaves none of those runs open or overdue. Runs that the same plan had already settled are left
  out, and if that's all of them, it's refused.
- (5) An announcement marks as late just the runs that got too little notice, and its reply blames
  one team for each. Engineers are blamed if a change of theirs after the deadline opened the run,
  and it has been open since. In every other case planners are. Planners also keep the blame if they
  had let the deadline pass, and engineers then took the closure away and put one back before
  anything was announced. An overdue run's `late_by` follows the same rule.
- (6, 7) No route changes or removes an announcement, rewrites an earlier version, or takes an
  announced run out of its train's days. Only engineers change closures, only planners change trains
  or announce, and only the admin changes the teams. These are also checked on every change.
- (8) A run's booked route is the last one that begins on or before its date, so routes that begin
  after it make no difference. Editing a train doesn't open or settle a run that stays in its days
  with the same booked route.
- (9) A group has `gaps` and `missed` exactly when its plan is in parts that fit its booked route.
  Parts are fitted at the earliest visits. Each leg of that route is then under one part or in one
  gap, never both, and the gaps are in order of travel, with no two end to end. `missed` has just
  the booked places that are in no part's route, once each.
- (10, 11) Confirming a closure announces and settles just the open or overdue runs that it's in the
  way of, and whose plan still fits their booked route and meets no stored closure. (2) and (5) hold
  for those announcements too. Every run keeps its plan, and a run that isn't confirmed keeps its
  status and its last announcement. Confirming again straight away finds nothing to announce.
- (13) The closures that are kept to list, announce or confirm a train are just those in the way of
  one of its runs, by a route that it has or had, or of one of its plans. A plan that's being
  checked counts on all of the train's days. That passing over the others is quick is only tested.
- A new section is refused as `similar_place` exactly when one of its ends is new, and looks like a
  known place or like the other end. Whether two names look alike is only tested.

**Where the proofs stop**
- Nothing is proved about pages, so it isn't proved that `/runs` has each train once, or that the
  report has every late announcement.
- The proofs cover the code that a route calls. That the route passes it the right train, closure,
  filter and date, and sends its answer, is only tested.
- The proofs about settling, blame and confirming need each change to have its own number, in order.
  It's proved that a new server starts so and that every route keeps it so. Nothing checks rows that
  were put there in another way.
- The proof of blame assumes that the run's last announcement settled it at the time. That's proved
  when it's saved, but no proof carries it through the later history.
- No limit on time or memory is proved.

**Only tested**
- That a valid announcement is never refused, and that a `blocked` refusal names just the closures
  that the plan would meet. Both are proved of the check itself, but not of the code that calls it
  and saves the announcement.
- That a confirmation announces each run just once, with one announcement for each train and plan,
  in the right order. That's proved for a train by itself, but not of the code that goes through the
  trains.
- That a confirmation with any query or body but a plain one is refused.
- That a later route changes nothing else that's listed for earlier runs, such as who is blamed.
- The checks on `later_routes`, and that a closure's `until` needs a time.
- The checks that give parts 400, `unknown_section` or `unknown_place`, and which refusal comes
  first. The order of `missed`, and that a refusal's `closures` are sorted, once each. Listing a
  route's places, which the claims of rule 9 share with the code. That a plan can be sent back.
- (12) Which trains and closures are on which page, with random edits between pages. Which
  announcements are in the report, with or without `caused_by`.
- The words in `dates`. A reader that shares no code with the server turns them back into dates, for
  every weekly pattern, for random days, and for each reply in the comparison below.
- A run's `closures`, `opened_by`, `opened_on` and `announcement`, and a settled run's `deadline` and
  `late_by`. A group's fields other than `status`, `days`, `gaps` and `missed`, and that runs which
  are alike do share a group. `run_count` and `most_days_late`.
- Signing in, the railway's date, each date's weekday, and reading and writing routes, times and
  JSON.
- That an accepted announcement outlasts races, crashes and disk failures, and that a confirmation
  is saved whole or not at all.

`stet check` compares the stored types with those in saved/, so that old data still opens.

One test compares the whole server with a plain model over random histories, drawn to the minute, in
which trains, later routes and closures are entered, changed and removed, plans of every kind are
announced and confirmed, days pass and `NOTICE_WEEKS` changes. After each step it compares both
lists of runs, with and without a filter, and the report. A script runs a year of 2,000 trains and
2,000 closures through the built program, along with a train of 500 places and ten years, one with
20 later routes, and one that's run in 10 parts of 500 places. Another confirms a month's closure of
100 daily trains on a railway of 1,000, with a different plan for each run, and another searches
3,000 trains that all pass the same 1,095 closures. The rest enter two to ten years of closures, on
lines of 40 to 500 places, and each request has to be answered within 10 seconds. One of them draws
closures of every kind that has no bearing on a month's runs, whose lists have to stay the same.
