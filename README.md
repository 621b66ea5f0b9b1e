# Track Closure Notice Dates

This HTTP service finds the train runs that planned track work affects, and tracks the deadline for
announcing each revised journey.

Planners enter trains, and engineers enter closures. A *run* is one train on one date. If it would
be on a closed section, it's *open* until planners *settle* it by announcing a diversion, a plan in
parts or a cancellation. It's *overdue* after its deadline, which is a fixed number of weeks before
its date, and a report says which team caused each late announcement. [NOTES.md](NOTES.md) has the
finer rules.

## Running it
    stet build
    ADMIN_NAME=admin ADMIN_PASSWORD='a long password' TIME_ZONE=Europe/London tmp/main

| Setting | Default | Meaning |
|-|-|-|
| `NOTICE_WEEKS` | 12 | How many weeks before a run it has to be settled |
| `TIME_ZONE` | UTC | The railway's time zone, which decides when a deadline day ends |
| `ADMIN_NAME`, `ADMIN_PASSWORD` | | The account that adds everyone else |
| `HOST`, `PORT`, `DATA` | 127.0.0.1, 8080, data | Where it listens, and the folder for its data |

## An example
In another shell, add a planner and an engineer. They enter some track, a night train and a closure,
and each reply shows what was saved.

```sh
call() { curl -s -X "$2" "127.0.0.1:8080$3" -H "Authorization: Bearer $1" ${4:+--json} ${4:+"$4"}; echo; }
login() {
  curl -s 127.0.0.1:8080/login -d "name=$1&password=a+long+password" | sed 's/.*"token":"\([^"]*\)".*/\1/'
}

admin=$(login admin)
call $admin POST /people '{"name": "pat", "password": "a long password", "team": "planners"}'
call $admin POST /people '{"name": "eve", "password": "a long password", "team": "engineers"}'
pat=$(login pat) eve=$(login eve)

call $eve POST /sections '{"from": "Doncaster", "to": "York"}'
call $eve POST /sections '{"from": "Doncaster", "to": "Selby"}'
call $eve POST /sections '{"from": "Selby", "to": "York"}'

call $pat PUT /trains/1S25 '{
  "days": [{"first": "2038-05-17", "last": "2038-12-10", "weekdays": ["mon", "tue", "wed", "thu", "fri"]}],
  "except": ["2038-08-30"],
  "route": [{"place": "Doncaster", "depart": "23:50"}, {"place": "York", "arrive": "24:20"}]}'

call $eve PUT /closures/W1 '{"sections": [{"from": "York", "to": "Doncaster"}],
  "from": "2038-06-08T00:10", "until": "2038-06-19T05:00", "reason": "New rails"}'

call $pat GET /runs
```
A route's hours go on counting after midnight, so the run of 7 June meets the closure on the 8th.
The last reply has ten runs in one group:

```json
{"items": [{"train": "1S25", "groups": [{
  "status": "open", "dates": "Mon-Fri, 7 Jun 2038 to 18 Jun 2038",
  "days": [{"first": "2038-06-07", "last": "2038-06-18", "weekdays": ["mon", "tue", "wed", "thu", "fri"]}],
  "run_count": 10, "first_deadline": "2038-03-15",
  "closures": ["W1"], "closed": [{"from": "Doncaster", "to": "York"}]}]}], "next": null}
```
The planner sends the group's `days` back with a diversion. The reply has no `late` runs.

```sh
call $pat POST /trains/1S25/announcements '{
  "days": [{"first": "2038-06-07", "last": "2038-06-18", "weekdays": ["mon", "tue", "wed", "thu", "fri"]}],
  "action": "divert",
  "route": [{"place": "Doncaster", "depart": "23:50"}, {"place": "Selby", "depart": "24:10"},
    {"place": "York", "arrive": "24:45"}]}'
```
```json
{"number": 3, "train": "1S25", "plan": {"action": "divert", …},
  "dates": "Mon-Fri, 7 Jun 2038 to 18 Jun 2038", "late": [], …}
```
To cut a train short, start it further on or split it, announce up to ten parts in order of travel,
each by `train` or `bus`. Here one bus covers the last night's whole journey.

```sh
call $pat POST /trains/1S25/announcements '{
  "days": [{"first": "2038-06-18", "last": "2038-06-18"}],
  "action": "run_in_parts",
  "parts": [{"by": "bus", "route": [{"place": "Doncaster", "depart": "23:50"},
    {"place": "York", "arrive": "25:05"}]}]}'
```
The work is then extended by an hour, which reopens all ten runs. The planner still wants the same
plans, and one request confirms them.

```sh
call $eve PUT /closures/W1 '{"sections": [{"from": "York", "to": "Doncaster"}],
  "from": "2038-06-08T00:10", "until": "2038-06-19T06:00", "reason": "New rails"}'
call $pat POST /closures/W1/confirm
```
```json
{"run_count": 10, "announcements": [
  {"number": 6, "plan": {"action": "divert", …}, "dates": "Mon-Fri, 7 Jun 2038 to 17 Jun 2038", …},
  {"number": 7, "plan": {"action": "run_in_parts", …}, "dates": "Fri 18 Jun 2038", …}]}
```

## Routes
| Route | Who | What it does |
|-|-|-|
| `GET /runs` | All | Lists each train's affected runs, grouped by status, booked route, closed track and plan |
| `GET /trains/:name/runs` | All | Lists one train's, each with its deadline and who opened it |
| `POST /trains/:name/announcements` | Planners | Announces `divert`, `run_in_parts` or `cancel`, or `restore` to run as booked again |
| `POST /closures/:name/confirm` | Planners | Settles a closure's reopened runs with the plans that they have |
| `GET /trains/:name/announcements` | All | Lists all that was announced for a train |
| `GET /late-announcements` | All | Lists the late ones, and takes a team as `caused_by` |
| `PUT`, `DELETE /trains/:name` | Planners | Enters, corrects or removes a train |
| `PUT`, `DELETE /closures/:name` | Engineers | Enters, changes or withdraws a closure |
| `POST /sections` | All | Adds the track between two neighboring places |
| `GET /trains`, `/closures`, `/sections` | All | Lists them. Add `/:name` for one train or closure |
| `GET`, `POST /people`, `DELETE /people/:id` | Admin | Manages accounts |
| `POST /login`, `/logout`, `/password` | All | Manages your own login. The last takes `old_password` and `new_password` |

"All" is everyone with an account, and `GET /healthz` needs none. An error has a code in `error`,
and a `message`. A train's or a closure's name has 1 to 64 ASCII letters, digits, hyphens or
underscores, and `T` and `t` are different names.

Both lists of runs can be filtered by `from`, `to`, `closure` and `status`. A reply with `items` is
a page of at most `limit` items, which is 1 to 200, or 50 by default. Pass its `next` as `cursor`
until that's null. A page of `/runs` searches at most 200 trains, so it can be empty and still have
a `next`.

For a new timetable, send the train again with up to 20 `later_routes`, each like
`{"from": "2038-09-06", "route": [...]}`, with rising dates. A run's *booked route* is the last one
whose `from` is on or before its date, or else `route`.

## Warnings
- **Engineers should leave a finished closure in place.** Withdrawing it takes its unannounced runs
  off the list, even overdue ones, and they're then in no report.
- **Some runs may still be open after a confirmation.** They have no plan, or the closure no longer
  touches them, or their plan would now be refused. The reply doesn't name them, so look in
  `GET /runs?closure=W1&status=open&status=overdue`.
- **A `PUT` replaces the whole train or closure.** Leaving out `later_routes` drops them, and
  changing a route is a correction that also applies to past runs.
- **Only some misspelled places are caught.** A new place gets 409 `similar_place` if it differs
  from a known one, or from its section's other end, only in the case of A to Z, or in spaces,
  hyphens, periods and apostrophes (`'`). A typing slip, an accent, a curly apostrophe or an
  invisible character makes another place, and a closure of one misses the other.

## Limits on time and memory
A request that's refused for time or memory saves nothing. The times here were measured on four
cores. A *nightly job* is three closures a night, each of which is changed twice.

| Limit | Past it | What reaches it |
|-|-|-|
| A list has 30 seconds | 504, with no cursor | A page of `/runs` that searches 200 trains of 500 places, each of which meets ten years of a nightly job, and finds few of them. Give `closure` or fewer dates |
| An announcement has about a second | 422 | Ten years of late runs whose closure was changed 500 times. Send fewer days |
| Other changes and logins wait 10 seconds for a confirmation | They go first, and it gets 503 | A train with 2,700 different plans to confirm, which takes 16 seconds. 1,000 take under one |
| A confirmation has 60 seconds | 503 | Two trains with 3,660 different plans each. One takes 40 seconds |
| A request has 256 MiB | 507 for a list, and 413 for a confirmation | A train with 600 different plans of 5,000 places. 300 fit |

A request's time grows with the trains that it goes through, and with the closures that come close
to each, whatever dates it asks for. Ten years of a nightly job cost this much for each train:

| The closures | Time |
|-|-|
| Are on other track, or at other hours of the day | Under 0.01 s |
| Shut its line up to minutes before it leaves | 0.02 s |
| Meet each of its runs | 0.05 s, or 0.2 s to list them all, on 500 places |
| Shut track that it left in the same hour, while it goes on for hours more | 0.1 s on 500 places |

A page of 200 trains of the last kind takes 22 seconds. Confirming 100 of them takes 11, and could
lose to a login. With seven years on a line of 40 places, searching or confirming 200 trains takes
under a second, even if a quarter of them meet the job every night.

Every version of every closure stays in memory. Ten years of a nightly job take about 250 MB on a
line of 40 places, and 2 GB on one of 500, with which the server takes 6 seconds to start.

## What's proved, and what's tested
The numbers are those of the rules in NOTES.md. `stet prove` proves these:

- (1) A run is listed just when a stored closure is in its booked route's way, or it's still
  announced as diverted or canceled. A listed train has just the runs that match the filter, once
  each, with the right status.
- (2) No diversion or train part that meets a stored closure is accepted, or is listed as settled.
- (3) Each listed run is in one group, whose `days` cover its runs once, and no other date.
- (4, 8) Up to and including its date, a run only stays settled while its booked route and the
  closures in that route's way are as they were when it was announced. Only a change to its train,
  or to a closure in the way of one of its routes, reopens it. Editing a train doesn't open or
  settle a run that stays in its days with the same booked route.
- An announcement is only accepted if its runs are affected and its plan fits them. It's saved as it
  was asked for, without the runs that the plan had already settled, and leaves none of them open.
- (5) An announcement marks as late just the runs that got too little notice, and blames one team
  for each. That's the engineers if their change opened the run after its deadline, unless planners
  had already left it overdue. An overdue run's `late_by` follows the same rule.
- (6, 7) No route changes or removes an announcement, rewrites history, drops an announced run from
  the timetable, or lets the wrong team make a change. These are also checked on every change.
- (9) A plan's parts and its `gaps` cover the booked journey once, in order, and `missed` has just
  the booked places that are in no part.
- (10) A confirmation settles just the unsettled runs that its closure is in the way of, and whose
  plans still fit and meet no closure. Every run keeps its plan, and (2) and (5) hold for it too. A
  second one finds nothing to announce.
- (12) A train is judged by just the closures in the way of its plans, or of a route that it has or
  had.
- A section is refused as `similar_place` just when a new end looks like another place.

The proofs start from the stored rows, and trust the store's tables and indexes. They need changes
to be numbered in order, which is proved for a new server and every route, but not for rows that got
there in another way. The proof of blame assumes that a run's last announcement settled it at the
time. That's proved when it's saved, but isn't carried through the later history.

The rest is only tested, by `stet test --scripts`. One test compares the whole server with a plain
model over random histories, and the scripts in test/ run up to 3,000 trains and ten years of
closures through the built program.

- No proof covers paging (11), which announcements are in the late report, or any limit on time or
  memory (12).
- No proof covers signing in, the railway's date, weekdays, the words in `dates`, or reading and
  checking a request. Nor does one show that a route passes the right values to the proved code and
  sends its answer.
- Only tests show that a valid announcement is never refused, that a refusal names the right
  closures, and that a confirmation has each run once, in order. That's proved of the decisions for
  one train, but not of the code that calls them.
- Only tests show that runs which are alike share a group, that a later route leaves the blame for
  earlier runs alone (8), which names look alike, and which places a route has (9). The same goes
  for the fields of a reply that no proof above covers, such as `closures`, `opened_by`, `run_count`
  and `most_days_late`.
- Only tests show that an announcement outlasts races, crashes and disk failures (6), and that a
  confirmation is saved whole or not at all. `stet check` compares the stored types with those in
  saved/, so that old data still opens.
