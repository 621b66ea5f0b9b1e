// A plain model of the rules. Unlike the server, it keeps each run's state and updates it after
// every change, and it finds conflicts by stepping through the minutes. Dates are days of March
// 2027.

pub const trains: List<Text> = ["T0", "T1"]

// A trip over one section. Its minutes count from the start of the run's date.
pub data Hop { from: Text, to: Text, leaves: Int, arrives: Int }

pub data Journey { hops: List<Hop> }

// `later` pairs each later journey with the date from which it's booked.
pub data Timetabled { journey: Journey, later: List<(Int, Journey)>, dates: List<Int> }

// Each section is named by its two places. Minutes count from the start of day 0.
pub data Works { sections: List<(Text, Text)>, from: Int, until: Int }

// One part of a run in parts. `by` is "train" or "bus".
pub data Ride { by: Text, journey: Journey }

pub type Answer = divert(Journey) | split(List<Ride>) | cancel | restore

// A diversion is one ride by train.
fn Answer.rides(self) -> List<Ride> {
  match self {
    :divert(journey) => [Ride { by: "train", journey }]
    :split(rides) => rides
    :cancel | :restore => []
  }
}

// The hops that its trains make.
fn Answer.hops(self) -> List<Hop> {
  @rides().filter(ride => ride.by == "train").flat_map(ride => ride.journey.hops)
}

// An announcement that was accepted. `late` pairs each late run's date with who caused it.
pub data Notice {
  number: Int = 0,
  train: Text,
  dates: List<Int>,
  answer: Answer,
  made_on: Int,
  weeks: Int,
  late: List<(Int, Text)>,
}

// What passengers were told, and how things stood then. `notice` is a position in `notices`.
data Told {
  answer: Answer,
  notice: Int,
  booked: Journey,
  works: Map<Text, Works>,
  is_outdated: Bool = false,
}

// `let_off` has each wait that engineers ended since the last announcement: its opening, and the
// day on which it ended.
data ModelRun {
  told: Told? = none,
  opened: (Text, Int)? = none,
  let_off: List<((Text, Int), Int)> = [],
  was_announced: Bool = false,
}

pub data Model {
  today: Int = 1,
  weeks: Int = 1,
  trains: Map<Text, Timetabled> = Map(),
  works: Map<Text, Works> = Map(),
  runs: Map<(Text, Int), ModelRun> = Map(),
  notices: List<Notice> = [],
}

fn Hop.meets(self, date: Int, works: Works) -> Bool {
  if not works.sections.has((@from, @to)) and not works.sections.has((@to, @from)) { return false }
  for minute in @leaves..max(@arrives, @leaves + 1) {
    if works.from <= date * 1_440 + minute < works.until { return true }
  }

  false
}

fn Journey.last_minute(self) -> Int { @hops[@hops.size - 1].arrives }

fn Journey.ends(self) -> (Text, Text) { (@hops[0].from, @hops[@hops.size - 1].to) }

pub fn Journey.places(self) -> List<Text> { [copy @hops[0].from] + @hops.map(hop => hop.to) }

// Tries every way to lay the rides along `places`, from `first` on, earliest first. Returns the
// positions of the booked hops that they stand in for.
fn lay(rides: [Ride], places: [Text], first: Int) -> List<Int>? {
  if rides.is_empty() { return List<Int>() }
  for start in first..places.size {
    for end in start + 1..places.size {
      if rides[0].journey.ends() == (places[start], places[end])
          and lay(rides[1..], places, end) is some(rest) {
        return List.filled_by(end - start, at => start + at) + rest
      }
    }
  }

  none
}

// The gaps and the missed places, if the answer is in parts that fit this booked journey.
pub fn Answer.losses(self, booked: Journey) -> (List<(Text, Text)>, List<Text>)? {
  :split(rides) = self else return none
  covered = try lay(rides, booked.places(), 0)
  var gaps = List<(Text, Text)>(), missed = List<Text>()
  for at, hop in booked.hops {
    if covered.has(at) { continue }
    if at == 0 or covered.has(at - 1) {
      gaps.push((hop.from, hop.to))
    } else {
      gaps[gaps.size - 1].1 = hop.to
    }
  }

  for place in booked.places() {
    if not rides.any(ride => ride.journey.places().has(place)) { missed.push_unique(place) }
  }

  (gaps, missed)
}

pub fn Model.booked(self, train: Str, date: Int) -> Journey? {
  timetabled = try @trains.get(train)
  var booked = copy timetabled.journey
  for (from, journey) in timetabled.later {
    if from <= date { booked = journey }
  }

  booked
}

fn Model.in_the_way(self, hops: [Hop], date: Int) -> Map<Text, Works> {
  var found = copy @works
  found.retain((_, works) => hops.any(hop => hop.meets(date, works)))
  found
}

fn Model.run(self, train: Str, date: Int) -> ModelRun { @runs.get((train, date)) else ModelRun {} }

// The hops of every booked journey, diversion and part, even by bus.
pub fn Model.hops(self) -> List<Hop> {
  var hops = @trains.values().flat_map(it => it.journey.hops)
  for _, timetabled in @trains {
    for (_, journey) in timetabled.later { hops.extend(journey.hops) }
  }

  for _, run in @runs {
    for ride in run.told?.answer.rides() else [] { hops.extend(ride.journey.hops) }
  }

  hops
}

pub fn Model.closures_of(self, train: Str, date: Int) -> List<Text> {
  booked = @booked(train, date) else return []
  if not @trains[train].dates.has(date) { return [] }
  diverted = @run(train, date).told?.answer.hops() else []
  @in_the_way(booked.hops + diverted, date).keys().sorted()
}

// Returns none for a run that shouldn't be listed.
pub fn Model.status(self, train: Str, date: Int) -> Text? {
  run = @run(train, date)
  if run.opened is not none {
    return if @today > date - 7 * @weeks { "overdue" } else { "open" }
  }

  if run.told is not none { "settled" } else { none }
}

// Who is to blame if the run is announced today.
fn Model.blame(self, train: Str, date: Int) -> Text? {
  deadline = date - 7 * @weeks
  if @today <= deadline { return none }
  run = @run(train, date)
  is_excused = run.opened is some(("engineers", opened)) and opened > deadline
  was_late = run.let_off.any(
    (((by, began), ended)) => ended > deadline and (by == "planners" or began <= deadline)
  )
  if is_excused and not was_late { "engineers" } else { "planners" }
}

// All that the lists say about a run. `closed` has the booked hops that meet a closure, and then
// the diverted ones. `told_for` has the closures that its diversion or cancellation was made for.
pub data Listed {
  date: Int,
  booked: Journey,
  deadline: Int,
  status: Text,
  closures: List<Text>,
  told_for: List<Text>,
  closed: List<Hop>,
  notice: Notice?,
  opened: (Text, Int)?,
  late_by: Text?,
}

pub fn Model.listed(self, train: Str, date: Int) -> Listed? {
  (status, run) = (try @status(train, date), @run(train, date))
  notice = run.told.map(told => copy @notices[told.notice])
  booked = try @booked(train, date)
  hops = booked.hops + (notice?.answer.hops() else [])

  var listed = Listed {
    date,
    booked,
    deadline: date - 7 * @weeks,
    status,
    closures: @closures_of(train, date),
    told_for: run.told?.works.keys() else [],
    closed: hops.filter(hop => @works.any((_, works) => hop.meets(date, works))),
    notice,
    opened: run.opened,
    late_by: @blame(train, date),
  }

  if status == "settled" and notice is some(it) {
    listed.deadline = date - 7 * it.weeks
    listed.late_by = it.late.first_where(late => late.0 == date)?.1
  }

  listed
}

// Call this after each change, with the team that made it.
pub fn Model.update(edit self, team: Str) {
  for train in trains {
    for date in 1..=31 {
      var run = @run(train, date)
      var is_open = not @closures_of(train, date).is_empty()
      if edit run.told is some(told) {
        var last_minute = told.booked.last_minute()
        for ride in told.answer.rides() {
          last_minute = max(last_minute, ride.journey.last_minute())
        }

        is_open = not @in_the_way(told.answer.hops(), date).is_empty()

        if @today <= date + last_minute / 1_440 {
          told.is_outdated =
            @booked(train, date) != told.booked or @in_the_way(told.booked.hops, date) != told.works
        }

        is_open = is_open or told.is_outdated
      }

      if not is_open {
        if team == "engineers" and run.opened is some(opened) { run.let_off.push((opened, @today)) }
        run.opened = none
      } else if run.opened is none {
        run.opened = (team, @today)
      }

      @runs[(train, date)] = run
    }
  }
}

// Returns false if the change should be refused.
pub fn Model.set_train(edit self, train: Str, timetabled: Timetabled) -> Bool {
  if @runs.any(
    ((name, date), run) => name == train and run.was_announced and not timetabled.dates.has(date)
  ) {
    return false
  }

  @trains[train] = timetabled
  @update("planners")
  true
}

// Returns the status that the request should get.
pub fn Model.remove_train(edit self, train: Str) -> Int {
  if not @trains.has(train) { return 404 }
  if @runs.any(((name, _), run) => name == train and run.was_announced) { return 409 }
  _ = @trains.swap_remove(train)
  @update("planners")
  204
}

pub fn Model.has_wrong_ends(self, train: Str, dates: [Int], answer: Answer) -> Bool {
  dates.filter_map(date => @booked(train, date)).any(booked => match answer {
    :divert(journey) => booked.ends() != journey.ends()
    :split(rides) => lay(rides, booked.places(), 0) is none
    :cancel | :restore => false
  })
}

// The closures that the run would meet if it were given this answer.
pub fn Model.closures_met(self, train: Str, date: Int, answer: Answer) -> List<Text> {
  hops = if answer is :restore { @booked(train, date)?.hops else [] } else { answer.hops() }
  @in_the_way(hops, date).keys().sorted()
}

// Returns none if the announcement should be refused. Otherwise the caller numbers it, and adds it
// to `notices`.
pub fn Model.announce(edit self, train: Str, dates: [Int], answer: Answer) -> Notice? {
  if @has_wrong_ends(train, dates, answer) { return none }
  for date in dates {
    if @status(train, date) is none { return none }
    if not @closures_met(train, date, answer).is_empty() { return none }
  }

  news = dates.filter(
    date => @status(train, date) != "settled" or @run(train, date).told?.answer != answer
  )
  if news.is_empty() { return none }

  late = news.filter_map(date => (date, try @blame(train, date)))
  for date in news {
    booked = try @booked(train, date)
    told = Told { answer, notice: @notices.size, booked, works: @in_the_way(booked.hops, date) }
    @runs[(train, date)] = ModelRun {
      told: if answer is :restore { none } else { told },
      was_announced: true,
    }
  }

  Notice { train, dates: news, answer, made_on: @today, weeks: @weeks, late }
}

// Announces again, as a planner would by hand, each plan whose runs this closure is in the way of.
// The new announcements are added to `notices`, for the caller to number.
pub fn Model.confirm(edit self, closure: Str) {
  for train in trains {
    var plans = List<(Answer, List<Int>)>()
    for date in 1..=31 {
      run = @listed(train, date) else continue
      answer = (run.notice else continue).answer
      if run.status == "settled" or not run.closures.has(closure) { continue }

      var trial = copy self
      if trial.announce(train, [date], answer) is none { continue }
      if plans.find_where(it => it.0 == answer) is some(at) {
        plans[at].1.push(date)
      } else {
        plans.push((answer, [date]))
      }
    }

    for (answer, dates) in plans {
      notice = @announce(train, dates, answer) else panic("each of these was accepted alone")
      @notices.push(notice)
    }
  }
}
