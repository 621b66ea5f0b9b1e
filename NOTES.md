# Notes

## Open questions about the spec
- **Who is blamed when both teams were late?** Whoever made the run late first. If planners let the
  deadline pass, a later change to the closure doesn't move the blame to engineers.
- **How long do planners need?** The spec gives no lead time, so a closure that's entered on the
  deadline day itself leaves the planners responsible.
- **What about the nights when the clocks change?** Trains and closures are both in the railway's
  wall-clock time, and are compared as written. The hour that comes twice counts as one hour, so a
  closure that begins or ends in it should cover all of it.
- **Is an edit to a train an announcement?** No, it corrects the timetable. It can take a run out of
  a closure's way, and that isn't reported as late.

## Rules that must always hold
1. Every run that a closure touches is listed, even if it set out on an earlier day, and it's listed
   exactly once, however many closures touch it.
2. A diversion settles a run only while it avoids every known closure.
3. The date ranges of a group stand for exactly its runs: none is missing, added or repeated.
4. When the closures of an announced run change before it has run, it's open again.
5. Every late announcement is reported, and engineers are blamed only if their change opened the
   run after its deadline.
6. An announcement that was accepted is never lost or rewritten.
7. Only engineers change closures, and only planners change trains or announce journeys.
