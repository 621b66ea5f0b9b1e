# Notes

## Open questions about the spec
None.

## Rules that must always hold
1. Every run that a closure touches is listed, even if it set out on an earlier day, and it's listed
   exactly once, however many closures touch it.
2. A diversion settles a run only while it avoids every known closure. A run in parts is settled
   only while every train part does.
3. The date ranges of a group stand for exactly its runs: none is missing, added or repeated.
4. When the closures of an announced run change before it has run, it's open again.
5. Every late announcement is reported, and engineers are blamed only if their change opened the
   run after its deadline. Blame belongs to each late announcement, which blames exactly one team
   for each late run. Once planners have let a run go overdue, no change by engineers moves the
   blame for its next announcement.
6. An announcement that was accepted is never lost or rewritten. Data that's already stored opens in
   a new release, and its runs, plans and verdicts are as before.
7. Only engineers change closures, and only planners change trains or announce journeys.
8. A run is listed, settled and reopened by its own booked route alone. Adding a later route changes
   nothing for a run dated before it.
9. A plan's parts and its gaps together cover the booked journey from end to end, in order, with no
   stretch twice.
10. Confirming a closure never changes which plan a run has, and changes no run that the closure
    doesn't touch.
11. Confirming a closure twice in a row announces nothing the second time.
12. Whatever is edited between pages, no train or closure is on two of them, and none that belongs
    in the list throughout is skipped.
13. Closures that touch none of a train's runs or plans never stop it from being listed, announced
    or confirmed, however many years of them there are.

## Other rules
- The deadline day itself is still in time. Planners get no lead time, so a closure that's entered
  on that day leaves them responsible.
- If both teams were late, the blame is with whoever made the run late first, since it was last
  announced. If planners let the deadline pass, they keep it when the closure is changed, or is
  withdrawn and it or another is entered.
- If planners announced a run late, and engineers then reopen it, the first announcement stays with
  planners and the next goes to engineers.
- A missed deadline is only reported once something is announced for the run.
- An edit to a train corrects the timetable, and isn't an announcement. It can take a run out of a
  closure's way, and that isn't reported as late.
- Trains and closures are both in the railway's wall-clock time, and are compared as written. When
  the clocks go back, the hour that comes twice counts as one, so a closure that begins or ends in
  it should cover all of it.
- A run is dated by the day on which it's booked to leave its first place.
- A closure shuts its sections in both directions for one period. It doesn't shut the places
  themselves, and nightly work is one closure for each night.
- A train may leave a section in the minute that it closes, and enter in the minute that it reopens.
  A leg that takes no time counts as taking a minute.
- Routes and closures can only name sections that were added, spelled exactly. Anyone with an
  account adds sections, and none is ever removed.
- `unknown_section` counts a train's sections through `route`, and then through each later route.
  For a plan in parts it counts through the train parts, and `unknown_place` through the bus parts.
- A later route's `from` needn't be one of the train's days, and may be any date in the past.
- Runs whose booked routes differ, if only by a minute, never share a group. Those with the same
  route can, even if they're in different timetables.
- A diversion starts and ends where the booked route does, on each date that it names. Its times can
  be anywhere from 00:00 on the run's date to nine days on.
- Every rule about a diverted run holds for a run in parts, whose train parts are its diversion. A
  bus never meets a closure. The whole booked route still counts, even where no train now runs, and
  the journey's last day takes in every part, buses too.
- Parts are fitted to the booked route by their places, and not by their times. Where it visits a
  place more than once, they take the earliest visits that fit. So a gap can end where it began.
- Two plans in parts are the same only if their parts are, in `by`, places and times. None is the
  same as a diversion.
- A plan is shown with both times at each place along the way. If its parts would then leave less
  than 1 KiB of a request for its days, a place where both times are the same only has `depart`.
- An announcement is refused whole if any of its runs isn't affected or would meet a closure. Runs
  that the same plan has already settled are left out, and if that's all of them it gets 409.
- A settled run reopens if a closure in its booked route's way is added, withdrawn, or given other
  times or sections, or if that route changes. A new `reason` isn't a change, and nor is one made
  after the journey's last day.
- Changes go by date, so one reopens a run that arrived earlier that day. Planners have to confirm
  the plan, and if engineers made the change, that's reported as late through them.
- A change keeps the date that the server's clock gave it, even if the clock is later corrected.
  The blame goes by that date. Until a journey's last day is over, a change reopens it whatever its
  date. After that, one that's dated later no longer counts.
- A closure in a diversion's way reopens the run whenever it's entered.
- If a change is undone before anything more is announced, the run is settled again.
- A reopened run keeps its deadline. Confirming its old plan is a new announcement, which may be
  late.
- Confirming a closure takes each open or overdue run that has it in its `closures`, is still
  diverted or canceled, and could be given that plan again by hand. Past runs are among them, and so
  is one that another closure or an edit to its train reopened.
- A confirmation leaves a run open if its plan is blocked or no longer fits. Its reply doesn't name
  that run, since `GET /runs` finds it.
- A confirmation with options gets 400 before its team or its closure is checked. A `?` with nothing
  after it isn't an option, and `{}` may have white space.
- A cursor that isn't from the same kind of list gets the first page.
- A run whose closures have all gone drops off the list, unless it was diverted or canceled. Then
  it's open until planners restore it or confirm the plan.
- Planners are blamed for a train that they enter or change after the deadline, and for replacing a
  settled run's plan after it. If they end such a wait themselves, by correcting the train, it isn't
  held against them when engineers later open the run.
- A run that has ever been announced can't be taken out of its train's days.
- Runs in the past are listed too, and can still be announced.
- A new `NOTICE_WEEKS` moves the deadlines of unsettled runs. Earlier announcements keep their
  verdicts.
- A new `ADMIN_NAME` adds an admin. The old one keeps their rights, and no route lists or removes
  them.
- Dates start in 1970. A train's days span at most 3,660, a route has at most 500 places and ends
  before 240:00, a closure has at most 500 sections, and a request's body is at most 256 KiB.
  So a train's routes have to fit in that together, and so do a plan's parts.
