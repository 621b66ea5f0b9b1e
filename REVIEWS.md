# Reviews
Bugs 1 to 4 are fixed, and each says what now tests it. Bug 5 is open.

## 7 January 2027, at a2abff0
I ran the built server, and tried:
- the edges of closures and deadlines, the years 1970 and 9999, and odd times, names and filters
- a stranger, the wrong team, a removed account and a changed password
- paging through several hundred trains at seven page sizes, and editing between pages
- confirming blocked, retimed and ill-fitting plans, 3,100 plans of 500 places, the same request
  twice, 12 at once, and one that's killed midway
- a restart, a second server on the same data, a file cut short, and data behind a link
- up to seven years of nightly closures

To make a day pass, I restarted it in another time zone, so no history was longer than two days. I
saw no lost data, no panic, and no change by someone who may not make it.

### Bugs
**1. A train that's edited between two pages of `GET /runs` has its runs listed twice.**
- Fixed, and tested in src/paging.tests.
- Input: add A–B and B–C. Enter T01 to T51, daily through 2027, leaving A at 10:00 and B at 10:20,
  and reaching C at 10:40. Close A–B from 2027-04-10T00:00 until 2027-04-13T00:00. Get `/runs`, whose
  first page ends with T50. Send T50 again with a later route from 2027-09-06, an hour later. Then
  get the next page by its cursor.
- Right answer: just T51, for 153 runs in all. SPEC.md says "Every affected run appears exactly
  once", and rule 8 says that a later route changes nothing for earlier runs.
- What it did: the second page has T50 again, with the same group, and then T51. That's 156 runs,
  with no warning. `GET /trains` and `GET /closures` also repeat a page's last item if it's edited,
  even if only a closure's `reason` changes.

**2. A confirmation that takes 10 to 20 seconds can be refused because someone logs in.**
- Fixed for this input, which now takes 0.02 seconds, and tested in test/confirm_and_log_in.stet. A
  confirmation that does take over 10 seconds still gives way, and README.md says which do.
- Input: 1,000 trains run daily from 2021-01-02 to 2027-12-31, and 100 of them use a line of 40
  places, by day. Each night three closures shut that whole line from 01:00 to about 05:00, and each
  is changed twice. That's the railway of test/overrun.stet, with seven years in place of one. W
  closes the line's first section for June 2027. Cancel those 3,000 runs, move W's `until` by a
  minute, and confirm W. Half a second later, log in as someone else, or add a section.
- Right answer: 200, with a `run_count` of 3,000. The ticket says that one request has to be enough
  for a month of 100 trains. README.md said "A confirmation may take 20 seconds, and other changes
  wait for it."
- What it did: the other request went through after 10 seconds. The confirmation got 503
  `unavailable` after 15 to 17, and saved nothing. Alone, it gets 200 in 16 to 17 seconds. It takes
  2 seconds with one year of closures, and already 10 with three years on a line of 100 places.

**3. After some years of closures, the search that README.md recommends never answers.**
- Fixed, and tested in test/unsettled.stet.
- Input: 200 trains run daily from 2023-01-02 to 2027-12-31 on a line of 40 places, seven minutes
  apart from midnight on. Each night three closures shut that whole line from 23:00 to about 05:00,
  and each is changed twice. W closes its first section for 30 days from 2027-05-31, and all of W's
  runs are settled as canceled. Get `/runs?closure=W&status=open&status=overdue`.
- Right answer: an empty page within seconds, with a `next` if there's more to search. All of this
  is within the limits, and README.md tells engineers to leave finished closures in place.
- What it did: 504 after 30 seconds, with no cursor, even with `limit=1`. With `from` and `to` for
  just that month, it answered in 21 seconds. With three years and no dates, it took 15.

### For the owner to decide
I saw each of these, and each could hurt a user. README.md or NOTES.md allows them, or is silent.

Confirming:
- The reply doesn't name the runs that it couldn't settle. With a diversion that's now blocked, it
  gives 200 and a `run_count` of 0, just as when nothing is left to do. Settled: it needn't, since
  `GET /runs` finds them.
- It also settles runs that an edit to the train reopened. After a train was moved from 10:00 to
  18:00, its old diversion at 10:00 was announced again.
- It ignores a body. Sent with `days` for one date, it confirmed all three, which can't be undone.
  Fixed: a body or a query now gets 400.
- A retry of a large one with the same `Idempotency-Key` gets 409 `already_done`, and not the reply.
- With 900 plans of 5,000 places on one train it gets 413, which says to ask for less, though there's
  no way to. The page of `/runs` with that train gets 507.

The late report:
- An overdue run that's never announced is never in it. Withdrawing the closure, or editing the
  train out of its way, takes the run off the lists too.
- Moving a closure's end by an hour reopens all of its runs, even one that arrived that morning.
  Confirming the unchanged plan was reported as 84 days late, through engineers.
- If that change is undone the next day, the run that has already run stays overdue.
- If planners announced a run late, and engineers then change its closure, its `late_by` moves to
  the engineers. Once it's confirmed, the report has it under each team. Rule 5 read as if the blame
  would stay with planners. Settled: blame belongs to each announcement, and rule 5 now says so.
- Planners are blamed for a closure that's entered late on the deadline day. Having missed that
  deadline, they keep the blame even if it's withdrawn and a different closure is entered.
- A closure that's entered while the date is a day ahead can be blamed on engineers, though it was
  in time.

Runs that are missed, or settled oddly:
- "King's" and "King’s" are two places, as are "Éa" and "éa". So is a name with an invisible
  character added. Anyone can add such a place, nobody can remove it, and closing one misses the other.
- Anyone can add A–C beside A–B and B–C. A train that's entered as A to C then misses a closure of
  A–B.
- A closure until 01:30 on the night that the clocks go back misses a train at 01:40, though that may
  be the first 01:40 and the second 01:30.
- Sending a train again without `later_routes` drops its new timetable, with no warning.
- A diversion along the booked route, nine days later, settles a run.
- A canceled run can be restored after its date, once its closure is withdrawn. It then leaves the
  list as if it had run.

Accounts:
- After `ADMIN_NAME` is changed, the old admin can still manage accounts, and can't be removed.

## 7 January 2027, at 9a6f05d
The code was as it was for the review above, so bugs 1 to 3 were still open. I ran the built server
with its clock shifted, to look where that review didn't, and tried:
- 100 random histories of about five weeks and 190 steps each, against a model of my own. The runs,
  statuses, openings, blame, confirmations and late report agreed throughout
- a deadline's midnight in three time zones, summer time up to 2100, a clock that's ten years fast,
  and a new `NOTICE_WEEKS`
- data from four earlier releases, each after a clean stop and after a kill
- eight planners and engineers writing at once, killed five times, and a file that can't grow
- misspelled and repeated fields and filters, and one idempotency key for different requests
- paging through the largest trains, closures and plans
- a train that's edited 1,095 times, a closure that's edited 500 times, and years of closures on
  long lines

I saw no lost data, no panic, and no wrong status or blame.

### Bugs
**4. After some years of closures on one train's line, its runs can't be listed or announced, and
`GET /runs` fails for other trains too.**
- Fixed, and tested in test/long_line.stet and test/other_lines.stet.
- Input: T runs daily from 2024-01-01 to 2027-12-31 on a line of 200 places, leaving at 06:00, with
  a minute between places. Cancel its run of 2024-01-01, for a closure of that day. W closes the
  line's first section for June 2027. Cancel T's run of 30 June. On each of T's days, three closures
  shut the whole line from 01:00 until 05:00, and each is changed to 05:10 and then to 05:20. None
  of those touches a run. U runs on another line, where V closes a section on 1 June. Now cancel T
  for just 2027-06-01, confirm W, and get `/runs?closure=V` and
  `/trains/T/runs?from=2027-06-01&to=2027-06-01`.
- Right answer: 201, 200, U's one run, and T's one run. SPEC.md says "Every affected run appears
  exactly once". All of this is within the limits, and README.md tells engineers to leave finished
  closures in place. Its advice for a refusal is to ask for fewer dates, and one is the fewest.
- What it did: the announcement and the confirmation got 413 `over_memory`. Both lists got 507
  `over_memory`, as did `/runs` with no filter, or with `limit=1` and one date. There was no cursor,
  so U could only be found by its name.
- I found no way out. It was the same after a restart, after withdrawing every nightly closure, and
  after cutting T's days down to 2027 and its first run. Dropping that run, or T, gets 409
  `announced_run`.
- Eight years on a line of 100 places did all the same. The announcement also fails with two years
  on 500 places, but works with three on 200.

**5. A confirmation isn't stopped after 20 seconds, and gets another error than README.md says.**
This is minor, and the input is extreme. It's still as slow, but README.md now gives the real limit.
- Input: T0 and T1 run from A through B to C, daily for 3,660 days from 2027-06-01. W closes A–B for
  all of them. Give run number n of each train a bus of its own, which leaves A at n minutes after
  midnight and reaches C five minutes later. Move W's `until` by a minute, and confirm W.
- Right answer: 200, or else 422 after 20 seconds. README.md says "A confirmation gets 422 after 20
  seconds of work", and gives 503 only for one that keeps another change waiting.
- What it did: with no other caller, it worked for 60 seconds and got 503 `unavailable`, and so did
  a retry. With just T0, it got 200 after 42 seconds. 100 such trains for a year took 4 seconds.

### For the owner to decide
I saw each of these too, and README.md or NOTES.md allows them, or is silent.

The late report:
- Raising `NOTICE_WEEKS` can move the blame. A closure was entered 14 weeks ahead, and planners let
  the 12-week deadline pass. After a restart with 16, the run was the engineers' fault, and its
  announcement is reported for good as 35 days late through them.
- An announcement that's made while the clock is fast stays in the report as late, here by 3,583
  days, after the clock is put right.
- A canceled run can be announced as diverted three weeks after its date. Confirming a closure a
  year after its reopened runs reported them as 441 days late, through engineers.
- `announced_by` is an id, and only the admin can look it up. There's no way to reset a password but
  to remove the account and add it again, and then nobody can tell whose the old id was.

Closures:
- An engineer who picks a name that's in use replaces that closure, even with `If-None-Match: *`.
  The only sign is 200 in place of 201. Its unannounced overdue runs leave the lists, its past
  settled runs no longer name it, and no route shows what it was.
- A slip in a filter looks like "nothing left to do". `closure=w1` for W1 gives an empty list, and
  so does a `to` before `from`. An unknown filter, such as `train=U`, is ignored.

Trains:
- A train can't run for more than ten years after its first announced run. With one in April 2027,
  adding the rest of 2037 gets 400 if that run is kept, and 409 if it's dropped.
- A train can't be taken out of service before a run that was announced, even if that's in the
  future and has been restored. Dropping the run gets 409, and so does canceling it.
- A train with 15 routes of 500 places was accepted, but its `days` and routes get 413 if they're
  sent back as they're shown.
- `T` and `t` are two trains, so a slip in a correction enters a second one.
