# Reviews

## 7 January 2027, at a2abff0
I ran the built server, and tried:
- the edges of closures and deadlines, the years 1970 and 9999, and odd times, names and filters
- a stranger, the wrong team, a removed account and a changed password
- paging through several hundred trains at seven page sizes, and editing between pages
- confirming blocked, retimed and ill-fitting plans, 3,100 plans of 500 places, the same request
  twice, 12 at once, and one that's killed midway
- a restart, a second server on the same data, a file cut short, and data behind a link
- up to seven years of nightly closures

To make a day pass, I restarted it in another time zone, so no history was longer than two days. I
saw no lost data, no panic, and no change by someone who may not make it.

### Bugs
**1. A train that's edited between two pages of `GET /runs` has its runs listed twice.**
- Input: add A–B and B–C. Enter T01 to T51, daily through 2027, leaving A at 10:00 and B at 10:20,
  and reaching C at 10:40. Close A–B from 2027-04-10T00:00 until 2027-04-13T00:00. Get `/runs`, whose
  first page ends with T50. Send T50 again with a later route from 2027-09-06, an hour later. Then
  get the next page by its cursor.
- Right answer: just T51, for 153 runs in all. SPEC.md says "Every affected run appears exactly
  once", and rule 8 says that a later route changes nothing for earlier runs.
- What it did: the second page has T50 again, with the same group, and then T51. That's 156 runs,
  with no warning. `GET /trains` and `GET /closures` also repeat a page's last item if it's edited,
  even if only a closure's `reason` changes.

**2. A confirmation that takes 10 to 20 seconds can be refused because someone logs in.**
- Input: 1,000 trains run daily from 2021-01-02 to 2027-12-31, and 100 of them use a line of 40
  places, by day. Each night three closures shut that whole line from 01:00 to about 05:00, and each
  is changed twice. That's the railway of test/overrun.stet, with seven years in place of one. W
  closes the line's first section for June 2027. Cancel those 3,000 runs, move W's `until` by a
  minute, and confirm W. Half a second later, log in as someone else, or add a section.
- Right answer: 200, with a `run_count` of 3,000. The ticket says that one request has to be enough
  for a month of 100 trains. README.md said "A confirmation may take 20 seconds, and other changes
  wait for it."
- What it did: the other request went through after 10 seconds. The confirmation got 503
  `unavailable` after 15 to 17, and saved nothing. Alone, it gets 200 in 16 to 17 seconds. It takes
  2 seconds with one year of closures, and already 10 with three years on a line of 100 places.

**3. After some years of closures, the search that README.md recommends never answers.**
- Input: 200 trains run daily from 2023-01-02 to 2027-12-31 on a line of 40 places, seven minutes
  apart from midnight on. Each night three closures shut that whole line from 23:00 to about 05:00,
  and each is changed twice. W closes its first section for 30 days from 2027-05-31, and all of W's
  runs are settled as canceled. Get `/runs?closure=W&status=open&status=overdue`.
- Right answer: an empty page within seconds, with a `next` if there's more to search. All of this
  is within the limits, and README.md tells engineers to leave finished closures in place.
- What it did: 504 after 30 seconds, with no cursor, even with `limit=1`. With `from` and `to` for
  just that month, it answered in 21 seconds. With three years and no dates, it took 15.

### For the owner to decide
I saw each of these, and each could hurt a user. README.md or NOTES.md allows them, or is silent.

Confirming:
- The reply doesn't name the runs that it couldn't settle. With a diversion that's now blocked, it
  gives 200 and a `run_count` of 0, just as when nothing is left to do. This is NOTES.md's question.
- It also settles runs that an edit to the train reopened. After a train was moved from 10:00 to
  18:00, its old diversion at 10:00 was announced again.
- It ignores a body. Sent with `days` for one date, it confirmed all three, which can't be undone.
- A retry of a large one with the same `Idempotency-Key` gets 409 `already_done`, and not the reply.
- With 900 plans of 5,000 places on one train it gets 413, which says to ask for less, though there's
  no way to. The page of `/runs` with that train gets 507.

The late report:
- An overdue run that's never announced is never in it. Withdrawing the closure, or editing the
  train out of its way, takes the run off the lists too.
- Moving a closure's end by an hour reopens all of its runs, even one that arrived that morning.
  Confirming the unchanged plan was reported as 84 days late, through engineers.
- If that change is undone the next day, the run that has already run stays overdue.
- If planners announced a run late, and engineers then change its closure, its `late_by` moves to
  the engineers. Once it's confirmed, the report has it under each team. Rule 5 reads as if the blame
  would stay with planners.
- Planners are blamed for a closure that's entered late on the deadline day. Having missed that
  deadline, they keep the blame even if it's withdrawn and a different closure is entered.
- A closure that's entered while the date is a day ahead can be blamed on engineers, though it was
  in time.

Runs that are missed, or settled oddly:
- "King's" and "King’s" are two places, as are "Éa" and "éa". So is a name with an invisible
  character added. Anyone can add such a place, nobody can remove it, and closing one misses the other.
- Anyone can add A–C beside A–B and B–C. A train that's entered as A to C then misses a closure of
  A–B.
- A closure until 01:30 on the night that the clocks go back misses a train at 01:40, though that may
  be the first 01:40 and the second 01:30.
- Sending a train again without `later_routes` drops its new timetable, with no warning.
- A diversion along the booked route, nine days later, settles a run.
- A canceled run can be restored after its date, once its closure is withdrawn. It then leaves the
  list as if it had run.

Accounts:
- After `ADMIN_NAME` is changed, the old admin can still manage accounts, and can't be removed.
