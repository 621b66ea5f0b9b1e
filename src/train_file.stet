// All that bears on one train's runs. A run's state is never stored. It's worked out from this each
// time, so it can't go stale, and a closure of any length is one small change.
part finding/nearby, proofs/waiting, proofs/train_file

import ./announcement { Announcement, Plan }
import ./closure { Closure }
import ./days { Day }
import ./history { AsOf, Name, Stamp, Version }
import ./notice { Promise, Status }
import ./route { Route }
import ./span { Span }
import ./train { Train }

pub type TrainFile {
  pub readonly train: Train,
  pub readonly versions: List<Version<Train>>,     // All that it has had, including that one.
  pub readonly closures: List<Version<Closure>>,   // At least those that could be in its way.
  pub readonly announcements: List<Announcement>,  // From first to last.
  pub readonly today: Day,
  blocks: List<Span>,  // The time that each block of `closures` takes up.
}
  claim is_current(@train, @versions)
  claim cover(@blocks, @closures)

pub spec fn is_current(train: Train, versions: [Version<Train>]) -> Bool {
  (any version in versions { version.ended is none }) and every version in versions {
    if version.ended is none { version.value == train }
  }
}

pub spec fn has_each(closures: [Version<Closure>], wanted: [Version<Closure>]) -> Bool {
  every version in wanted {
    any found in closures { identical(found, version) }
  }
}

pub fn TrainFile.new(
  take train: Train,
  take versions: List<Version<Train>>,
  take closures: List<Version<Closure>>,
  take announcements: List<Announcement>,
  today: Day,
) -> TrainFile {
  proved require is_current(train, versions)
  claim identical(result.train, old train) and identical(result.versions, old versions)
  claim identical(result.announcements, old announcements) and result.today == today
  claim has_each(result.closures, old closures) and has_each(old closures, result.closures)

  closures.sort_by_int(it => it.value.work.from)
  blocks = spans_of_blocks(closures)
  TrainFile { train, versions, closures, announcements, today, blocks }
}

// What the runs of a group have in common.
pub data Situation {
  status: Status,
  announced: Plan?,  // The diversion or the cancellation that passengers were last told of.
  closed_legs: List<Int>,  // The positions of the booked legs that meet a closure.
  closed_diverted_legs: List<List<Int>>,  // The same, for each of that plan's train routes.
  booked: Frozen<Route>,  // This is last because it's the slowest to compare.
}

pub data Run { day: Day, closures: List<Name>, situation: Situation }

// Returns the affected runs from `first` to `last`, in order.
pub fn TrainFile.runs(self, first: Day, last: Day, promise: Promise) -> List<Run> {
  claim every day: Day {
    result.any(run => run.day == day)
      == (first <= day <= last and @train.days.has(day) and @is_affected(day))
  }

  claim are_in_order(result)
  claim every run in result { @is_described_by(run, promise) }
  claim every run in result {
    if run.situation.status is :settled { @is_safely_settled(run) }
  }

  affected = @train.days.filter(day => first <= day <= last and @is_affected(day))
  runs = affected.map(day => @run(day, promise))
  prove days.is_ascending(affected)
  prove every at in 0..runs.size { runs[at].day == affected[at] }
  runs
}

pub spec fn TrainFile.is_described_by(self, run: Run, promise: Promise) -> Bool {
  run.situation.status == @status_of(run.day, promise)
    and run.situation.booked == @train.route_on(run.day)
    and run.situation.announced == @revision(run.day)?.plan
    and every name: Name { run.closures.has(name) == @is_touched_by(name, run.day) }
}

// This closure is now in the way of the run's booked route, or of its diversion.
pub spec fn TrainFile.is_touched_by(self, name: Name, day: Day) -> Bool {
  @is_closed_by(name, @train.route_on(day), day)
    or any route in @diversions(day) { @is_closed_by(name, route, day) }
}

pub spec fn TrainFile.is_closed_by(self, name: Name, route: Route, day: Day) -> Bool {
  any closure in @closures {
    closure.name == name and closure.ended is none and is_in_way(closure, route, day)
  }
}

pub spec fn TrainFile.status_of(self, day: Day, promise: Promise) -> Status {
  if not @is_waiting(day, history.now) { return :settled }
  if day - promise.today < 7 * promise.weeks { :overdue } else { :open }
}

// Passengers have been told that the run is canceled, or of a diversion that it can really take.
pub spec fn TrainFile.is_safely_settled(self, run: Run) -> Bool {
  match run.situation.announced {
    some(:divert(route)) => @avoids_closures(route, run.day)
    some(:run_in_parts(all_parts)) => every part in all_parts {
      part.by is :bus or @avoids_closures(part.route, run.day)
    }
    some(:cancel) => true
    some(:restore) | none => false
  }
}

// No day comes twice.
pub spec fn are_in_order(runs: [Run]) -> Bool {
  every i in 0..runs.size {
    every j in 0..i { runs[j].day < runs[i].day }
  }
}

// A run stays affected after its closures have gone, until it's announced to run as booked again.
pub fn TrainFile.is_affected(self, day: Day) -> Bool {
  claim result == (not @avoids_closures(@train.route_on(day), day) or @revision(day) is not none)

  @is_blocked(@train.route_on(day), day) or @revision(day) is not none
}

// No leg of the route is on a closed section at any minute.
pub spec fn TrainFile.avoids_closures(self, route: Route, day: Day) -> Bool {
  every version in @closures {
    if version.ended is none {
      every leg in route.legs { not version.value.work.stops(leg, day) }
    }
  }
}

fn TrainFile.is_blocked(self, route: Route, day: Day, as_of: AsOf = history.now) -> Bool {
  claim result == @meets_closure(route, day, as_of)
  claim if as_of == history.now { result == not @avoids_closures(route, day) }

  @meets_any(route, day, it => it.stood(as_of))
}

pub fn TrainFile.is_workable(self, plan: Plan, day: Day) -> Bool {
  claim result
    == if plan is :restore {
      @avoids_closures(@train.route_on(day), day)
    } else {
      every route in plan.train_routes() { @avoids_closures(route, day) }
    }

  not @routes_under(plan, day).any(route => @is_blocked(route, day))
}

// Returns the names of the closures that the run would meet under this plan, in order.
pub fn TrainFile.closures_met(self, plan: Plan, day: Day) -> List<Name> {
  claim every name: Name { result.has(name) == @would_meet(name, plan, day) }

  var names = Set<Name>()
  _ = @closed_legs_of_each(@routes_under(plan, day), day, edit names)
  names.keys().sorted()
}

pub spec fn TrainFile.would_meet(self, name: Name, plan: Plan, day: Day) -> Bool {
  (plan is :restore and @is_closed_by(name, @train.route_on(day), day))
    or any route in plan.train_routes() { @is_closed_by(name, route, day) }
}

fn TrainFile.routes_under(self, plan: Plan, day: Day) -> List<Frozen<Route>> {
  if plan is :restore { [@train.route_on(day)] } else { plan.train_routes() }
}

pub fn TrainFile.last_announcement(self, day: Day) -> read Announcement? {
  claim result == @announcements.last_where(it => it.days.has(day))

  @announcements.last_where(it => days.has(it.days, day))
}

// Returns the last announcement about a run, unless that restored it.
pub fn TrainFile.revision(self, day: Day) -> read Announcement? {
  claim every announced: Announcement {
    (result == announced) == (@last_announcement(day) == announced and announced.plan != :restore)
  }

  latest = try @last_announcement(day)
  if latest.plan is :restore { none } else { latest }
}

// The routes that passengers have been told that the run's trains will take instead.
pub fn TrainFile.diversions(self, day: Day) -> List<Frozen<Route>> {
  @revision(day)?.plan.train_routes() else []
}

// Whether the run's diversion or cancellation was made with this closure in its booked route's way.
pub fn TrainFile.was_announced_for(self, name: Name, day: Day) -> Bool {
  claim result == @was_in_way_when_announced(name, day)

  announced = @revision(day) else return false
  then = AsOf { number: announced.stamp.number }
  booked = @route_when_announced(then, day)
  @meets_any(booked, day, it => it.name == name and it.stood(then))
}

// Whether a run is waiting for an announcement, or was at some point since its last one.
pub fn TrainFile.is_open(self, day: Day, as_of: AsOf = history.now) -> Bool {
  claim result == @is_waiting(day, as_of)

  announced = @revision(day) else {
    train = @train_as_of(as_of) else return false
    return days.has(train.days, day) and @is_blocked(train.route_on(day), day, as_of)
  }

  announced.plan.train_routes().any(route => @is_blocked(route, day, as_of))
    or @is_outdated(announced, day, as_of)
}

// Whether a run's booked route, or the closures in that route's way, aren't what they were when it
// was announced. A change after the journey's last day doesn't count, or ending a long closure
// early would reopen all the runs that had already gone around it.
fn TrainFile.is_outdated(self, announced: Announcement, day: Day, as_of: AsOf) -> Bool {
  claim result == @has_changed_since(announced, day, as_of)

  // All that came before the announcement counts, whatever date a wrong clock may have given it.
  then = AsOf { number: announced.stamp.number }
  booked = @route_when_announced(then, day)
  last_day = day + max(booked.nights(), announced.plan.nights())

  // So does all that came after it, until the journey is over.
  cut_off = if last_day < @today { last_day } else { history.now.day }
  later = AsOf { number: as_of.number, since: then.number, day: cut_off }

  @train_as_of(later)?.route_on(day) != booked
    or @has_other_work(booked, day, later, then)
    or @has_other_work(booked, day, then, later)
}

fn TrainFile.route_when_announced(self, then: AsOf, day: Day) -> read Frozen<Route> {
  (@train_as_of(then) else panic("an announced train was in the timetable")).route_on(day)
}

fn TrainFile.train_as_of(self, as_of: AsOf) -> read Train? {
  claim result == @booked(as_of)

  if as_of == history.now { return @train }
  (try @versions.last_where(it => it.stood(as_of))).value
}

// Whether a closure that was in the route's way at one point was missing or different at the other.
fn TrainFile.has_other_work(self, route: Route, day: Day, one: AsOf, other: AsOf) -> Bool {
  claim result == @had_other_work(route, day, one, other)

  @meets_any(route, day, it => {
    it.stood(one) and not it.stood(other) and not @meets_any(route, day, twin => {
      twin.stood(other) and twin.name == it.name and twin.value.work == it.value.work
    })
  })
}

fn TrainFile.run(self, day: Day, promise: Promise) -> Run {
  claim result.day == day and @is_described_by(result, promise)
  claim if @train.days.has(day) and @is_affected(day) and result.situation.status is :settled {
    @is_safely_settled(result)
  }

  (booked, announced) = (@train.route_on(day), @revision(day)?.plan)
  var names = Set<Name>()
  closed_legs = @closed_legs(booked, day, edit names)
  closed_diverted_legs = @closed_legs_of_each(announced?.train_routes() else [], day, edit names)

  status: Status = if not @is_open(day) {
    :settled
  } else if promise.is_past_deadline(day) {
    :overdue
  } else {
    :open
  }

  situation = Situation { status, announced, closed_legs, closed_diverted_legs, booked }
  Run { day, closures: names.keys().sorted(), situation }
}

fn TrainFile.closed_legs_of_each(
  self,
  routes: [Frozen<Route>],
  day: Day,
  edit names: Set<Name>,
) -> List<List<Int>> {
  claim every name: Name {
    names.has(name)
      == ((old names).has(name) or any route in routes { @is_closed_by(name, route, day) })
  }

  var closed = List<List<Int>>()
  for route in routes { closed.push(@closed_legs(route, day, edit names)) }
  closed
}

// Returns the positions of the legs that meet a closure, and adds those closures to `names`.
fn TrainFile.closed_legs(self, route: Route, day: Day, edit names: Set<Name>) -> List<Int> {
  claim every name: Name {
    names.has(name) == ((old names).has(name) or @is_closed_by(name, route, day))
  }

  var closed = List<Int>()
  near = @closures_during(Span.of_journey(route, day))
  for index, version in near {
    invariant every name: Name {
      names.has(name)
        == ((old names).has(name) or any done in near[..index] {
          done.name == name and done.ended is none and is_in_way(done, route, day)
        })
    }

    work = version.value.work
    if version.ended is not none or not work.blocks(route, day) { continue }
    names.add(version.name)
    for at, leg in route.legs {
      if work.stops(leg, day) { closed.push(at) }
    }
  }

  closed.sort()
  closed.dedup()
  closed
}
