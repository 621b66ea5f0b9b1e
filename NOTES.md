# Notes

## Open questions about the spec
None.

## Rules that must always hold
1. Every run that a closure touches is listed, even if it set out on an earlier day, and it's listed
   exactly once, however many closures touch it.
2. A diversion settles a run only while it avoids every known closure. A run in parts counts as
   diverted, in this and every other rule, and its train parts are its diversion.
3. The date ranges of a group stand for exactly its runs: none is missing, added or repeated.
4. When the closures of an announced run change before it has run, it's open again.
5. Every late announcement is reported, and blames exactly one team for each late run. Engineers are
   blamed only if their change opened the run after its deadline. Once planners have let a run go
   overdue, no change by engineers moves the blame for its next announcement.
6. An announcement that was accepted is never lost or rewritten, and its runs can't be taken out of
   their train's days. Stored data opens in a new release, with the same runs, plans and verdicts.
7. Only engineers change closures, only planners change trains or announce journeys, and only the
   admin changes the teams.
8. A run is listed, settled and reopened by its own booked route alone. Adding a later route changes
   nothing for a run dated before it.
9. A plan's parts and its gaps together cover the booked journey from end to end, in order, with no
   stretch twice.
10. Confirming a closure never changes which plan a run has, changes no run that the closure doesn't
    touch, and announces nothing the second time in a row.
11. Whatever is edited between pages, no train or closure is on two of them, and none that belongs
    in the list throughout is skipped.
12. Closures that touch none of a train's runs or plans never stop it from being listed, announced
    or confirmed, however many years of them there are.

## Other rules
### Track, trains and closures
- Routes and closures can only name sections that were added, spelled exactly, and none is ever
  removed. Look-alike places that are already stored stay usable, as different places.
- A closure shuts its sections in both directions for one period, but not the places themselves, so
  nightly work is one closure for each night. Its `until` needs a time of day, while a `from`
  without one means 00:00.
- A train may leave a section in the minute that it closes, and enter in the minute that it reopens.
  A leg that takes no time counts as taking a minute.
- Trains and closures are in the railway's wall-clock time, and are compared as written. When the
  clocks go back, the hour that comes twice counts as one, so a closure that begins or ends in it
  should cover all of it.
- A run is dated by the day on which it's booked to leave its first place, and keeps that day's
  route for its whole journey. A range of days without `weekdays` has all seven.
- A later route's `from` needn't be one of the train's days, and may be in the past.
- Dates start in 1970. A train's days span at most 3,660, a route has at most 500 places and ends
  before 240:00, and a closure has at most 500 sections and 2,000 bytes of `reason`. A request's
  body is at most 256 KiB, with all of a train's routes or a plan's parts.

### Announcing
- Runs in the past are listed too, and can still be announced.
- A diversion starts and ends where the booked route does, on each date that it names. Its times can
  be anywhere from 00:00 on the run's date to nine days on.
- All of a plan's parts count their times from the run's date, and one that leaves before the one
  before it arrives gets 400. A bus needs no sections, and never meets a closure.
- Each part starts at a place on the booked route and ends at one further along, by any way, and
  none starts further back than the one before it ended. Times play no part in that. Where the route
  visits a place twice, parts take the earliest visits that fit, so a gap can end where it began.
- An announcement is refused whole by the first of these checks that it fails:
  1. A train uses only known sections (422 `unknown_section`). The message counts through the train
     parts, as it does through a train's `route` and then its later routes.
  2. A bus calls only at known places (422 `unknown_place`), counted through the bus parts.
  3. The plan fits each run's booked route (422 `wrong_ends`).
  4. Each run is affected, and meets no closure under the plan (409 `not_affected` or `blocked`).
     The reply has the first such `date`, and `blocked` has the `closures` that it would meet then.
- Runs that the same plan has already settled are left out, and if that's all of them it gets 409.
  Plans in parts are the same only in `by`, places and times, and never the same as a diversion.

### Reopening
- A settled run reopens if its booked route changes, or a closure in that route's way is added,
  withdrawn, or given other times or sections. The whole route counts, even where no train now runs.
  A new `reason` isn't a change, and undoing one before the next announcement settles the run again.
- Those changes count until the end of the journey's last day, which takes in every part, buses too.
  So one can reopen a run that arrived earlier that day. A closure in a diversion's way reopens the
  run whenever it's entered.
- A change keeps the date that the server's clock gave it, even if the clock is later corrected, and
  blame goes by that date. Until the journey's last day is over, it reopens the run whatever its
  date. After that, one that's dated later no longer counts.
- A run whose closures have all gone drops off the list, unless it was diverted or canceled. Then
  it's open until planners restore it or announce a plan again.

### Confirming
- A confirmation takes each open or overdue run that has the closure in its `closures`, is still
  diverted or canceled, and could be given that plan again by hand. Past runs are among them, and it
  doesn't matter what reopened them.
- It makes one announcement for each train and plan, in the order of `GET /runs` and then of their
  first dates. They're saved together, and are listed, judged and blamed like any others.
- It takes no options. Any query parameter, or any body but an empty one or `{}`, gets 400 before
  the team or the closure is checked. A bare `?` isn't an option, and `{}` may have white space.

### Deadlines and blame
- The deadline day itself is in time. Planners get no lead time, so a closure that's entered on that
  day leaves them responsible. A reopened run keeps its deadline, so announcing its old plan again
  may be late.
- Each late announcement blames whoever first made the run late since it was last announced. So if
  planners missed the deadline, they keep the blame when the closure is changed, or is withdrawn and
  it or another is entered. If engineers reopen the run afterwards, the next one is theirs.
- Planners are blamed for entering or changing a train after the deadline, and for replacing a
  settled run's plan after it. If they end such a wait themselves, by correcting the train, it isn't
  held against them when engineers later open the run.
- A missed deadline is only reported once something is announced for the run. An edit to a train
  isn't an announcement, even if it takes a run out of a closure's way.
- A new `NOTICE_WEEKS` moves the deadlines of unsettled runs, but no earlier verdict.

### Lists and accounts
- Runs whose booked routes differ, if only by a minute, never share a group. Those with the same
  route can, even if they're in different timetables.
- A group whose plan is in parts has `gaps`, the stretches of the booked route that no part stands
  in for, and `missed`, the booked places that are in no part. Both are left out if the parts no
  longer fit.
- A run's `closures` has those that are in its way now. `closure=W1` also finds an open or overdue
  run whose diversion or cancellation was announced with W1 in its booked route's way, and so finds
  the runs to restore after W1 is withdrawn.
- A plan is shown with both times at each place along the way. If its parts would then leave less
  than 1 KiB of a request for its days, a place where both times are the same only has `depart`.
- A cursor from an older release works, and one that isn't from the same kind of list gets the first
  page.
- A new `ADMIN_NAME` adds an admin. The old one keeps their rights, and no route lists or removes
  them.
