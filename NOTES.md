# Notes

## Open questions about the spec
- **Who is blamed when both teams were late?** Whoever made the run late first. If planners let the
  deadline pass, a later change to the closure doesn't move the blame to engineers. Nor does
  withdrawing it and then entering it, or another, again.
- **How long do planners need?** The spec gives no lead time, so a closure that's entered on the
  deadline day itself leaves the planners responsible.
- **What about the nights when the clocks change?** Trains and closures are both in the railway's
  wall-clock time, and are compared as written. The hour that comes twice counts as one hour, so a
  closure that begins or ends in it should cover all of it.
- **Is an edit to a train an announcement?** No, it corrects the timetable. It can take a run out of
  a closure's way, and that isn't reported as late.
- **Should a missed deadline be reported if nothing is ever announced?** It isn't. Deleting a closure
  once its work is done takes its overdue runs off the list, and they're in no report.
- **Should a change reopen a run that arrived earlier that day?** It does, since changes go by date.
  Planners have to confirm the plan, and that's reported as late through engineers.
- **Who looks after the network?** Anyone with an account adds sections.
- **How far may a diversion move a train?** To any time from 00:00 on the run's date to nine days on.
- **How is an admin retired?** A new `ADMIN_NAME` adds one. The old one keeps their rights, and no
  route lists or removes them.

## Rules that must always hold
1. Every run that a closure touches is listed, even if it set out on an earlier day, and it's listed
   exactly once, however many closures touch it.
2. A diversion settles a run only while it avoids every known closure.
3. The date ranges of a group stand for exactly its runs: none is missing, added or repeated.
4. When the closures of an announced run change before it has run, it's open again.
5. Every late announcement is reported, and engineers are blamed only if their change opened the
   run after its deadline. Once planners are late, no change by engineers moves the blame.
6. An announcement that was accepted is never lost or rewritten.
7. Only engineers change closures, and only planners change trains or announce journeys.
8. A run is listed, settled and reopened by its own booked route alone. Adding a later route changes
   nothing for a run dated before it.

## Other rules
- The deadline day itself is still in time.
- A run is dated by the day on which it's booked to leave its first place.
- A closure shuts its sections in both directions for one period. It doesn't shut the places
  themselves, and nightly work is one closure for each night.
- A train may leave a section in the minute that it closes, and enter in the minute that it reopens.
  A leg that takes no time counts as taking a minute.
- Routes and closures can only name sections that were added, spelled exactly. A section is never
  removed.
- `unknown_section` counts a train's sections through `route`, and then through each later route.
- A later route's `from` needn't be one of the train's days, and may be in the past.
- Runs whose booked routes differ, if only by a minute, never share a group. Those with the same
  route can, even if they're in different timetables.
- A diversion starts and ends where the booked route does, on each date that it names. It can't leave
  before the run's date.
- An announcement is refused whole if any of its runs isn't affected or would meet a closure. Runs
  that the same plan has already settled are left out, and if that's all of them it gets 409.
- A settled run reopens if a closure in its booked route's way is added, withdrawn, or given other
  times or sections, or if that route changes. A new `reason` isn't a change, and nor is one made
  after the journey's last day.
- A change keeps the date that the server's clock gave it, even if the clock is later corrected.
  The blame goes by that date. Until a journey's last day is over, a change reopens it whatever its
  date. After that, one that's dated later no longer counts.
- A closure in a diversion's way reopens the run whenever it's entered.
- If a change is undone before anything more is announced, the run is settled again.
- A reopened run keeps its deadline. Confirming its old plan is a new announcement, which may be late.
- A run whose closures have all gone drops off the list, unless it was diverted or canceled. Then it's
  open until planners restore it or confirm the plan.
- Planners are blamed for a train that they enter or change after the deadline, and for replacing a
  settled run's plan after it. If they end such a wait themselves, by correcting the train, it isn't
  held against them when engineers later open the run.
- A run that has ever been announced can't be taken out of its train's days.
- Runs in the past are listed too, and can still be announced.
- A new `NOTICE_WEEKS` moves the deadlines of unsettled runs. Earlier announcements keep their verdicts.
- Dates start in 1970. A train's days span at most 3,660, a route has at most 500 places and ends
  before 240:00, a closure has at most 500 sections, and a request's body is at most 256 KiB.
