// A plain model of the rules. Unlike the server, it keeps each run's state and updates it after
// every change, and it finds conflicts by stepping through the minutes. Dates are days of March
// 2027.

pub const trains: List<Text> = ["T0", "T1"]

// A trip over one section. Its minutes count from the start of the run's date.
pub data Hop { from: Text, to: Text, leaves: Int, arrives: Int }

pub data Journey { hops: List<Hop> }

// `later` pairs each later journey with the date from which it's booked.
pub data Timetabled { journey: Journey, later: List<(Int, Journey)>, dates: List<Int> }

// Each section is named by its two places. Minutes count from the start of day 0.
pub data Works { sections: List<(Text, Text)>, from: Int, until: Int }

pub type Answer = divert(Journey) | cancel | restore

// An announcement that was accepted. `late` pairs each late run's date with who caused it.
pub data Notice {
  number: Int = 0,
  train: Text,
  dates: List<Int>,
  answer: Answer,
  made_on: Int,
  weeks: Int,
  late: List<(Int, Text)>,
}

// What passengers were told, and how things stood then. `notice` is a position in `notices`.
data Told {
  answer: Answer,
  notice: Int,
  booked: Journey,
  works: Map<Text, Works>,
  is_outdated: Bool = false,
}

// `let_off` has each wait that engineers ended since the last announcement: its opening, and the
// day on which it ended.
data ModelRun {
  told: Told? = none,
  opened: (Text, Int)? = none,
  let_off: List<((Text, Int), Int)> = [],
  was_announced: Bool = false,
}

pub data Model {
  today: Int = 1,
  weeks: Int = 1,
  trains: Map<Text, Timetabled> = Map(),
  works: Map<Text, Works> = Map(),
  runs: Map<(Text, Int), ModelRun> = Map(),
  notices: List<Notice> = [],
}

fn Hop.meets(self, date: Int, works: Works) -> Bool {
  if not works.sections.has((@from, @to)) and not works.sections.has((@to, @from)) { return false }
  for minute in @leaves..max(@arrives, @leaves + 1) {
    if works.from <= date * 1_440 + minute < works.until { return true }
  }

  false
}

fn Journey.last_minute(self) -> Int { @hops[@hops.size - 1].arrives }

fn Journey.ends(self) -> (Text, Text) { (@hops[0].from, @hops[@hops.size - 1].to) }

fn Model.booked(self, train: Str, date: Int) -> Journey? {
  timetabled = try @trains.get(train)
  var booked = copy timetabled.journey
  for (from, journey) in timetabled.later {
    if from <= date { booked = journey }
  }

  booked
}

fn Model.in_the_way(self, journey: Journey, date: Int) -> Map<Text, Works> {
  var found = copy @works
  found.retain((_, works) => journey.hops.any(hop => hop.meets(date, works)))
  found
}

fn Model.run(self, train: Str, date: Int) -> ModelRun { @runs.get((train, date)) else ModelRun {} }

// The hops of every booked journey and diversion.
pub fn Model.hops(self) -> List<Hop> {
  var hops = @trains.values().flat_map(it => it.journey.hops)
  for _, timetabled in @trains {
    for (_, journey) in timetabled.later { hops.extend(journey.hops) }
  }

  for _, run in @runs {
    if run.told?.answer is some(:divert(journey)) { hops.extend(journey.hops) }
  }

  hops
}

pub fn Model.closures_of(self, train: Str, date: Int) -> List<Text> {
  booked = @booked(train, date) else return []
  if not @trains[train].dates.has(date) { return [] }
  var names = Set.of(@in_the_way(booked, date).keys())
  if @run(train, date).told?.answer is some(:divert(journey)) {
    names.extend(@in_the_way(journey, date).keys())
  }

  names.keys().sorted()
}

// Returns none for a run that shouldn't be listed.
pub fn Model.status(self, train: Str, date: Int) -> Text? {
  run = @run(train, date)
  if run.opened is not none {
    return if @today > date - 7 * @weeks { "overdue" } else { "open" }
  }

  if run.told is not none { "settled" } else { none }
}

// Who is to blame if the run is announced today.
fn Model.blame(self, train: Str, date: Int) -> Text? {
  deadline = date - 7 * @weeks
  if @today <= deadline { return none }
  run = @run(train, date)
  is_excused = run.opened is some(("engineers", opened)) and opened > deadline
  was_late = run.let_off.any(
    (((by, began), ended)) => ended > deadline and (by == "planners" or began <= deadline)
  )
  if is_excused and not was_late { "engineers" } else { "planners" }
}

// All that the lists say about a run. `closed` has the booked hops that meet a closure, and then
// the diverted ones. `told_for` has the closures that its diversion or cancellation was made for.
pub data Listed {
  date: Int,
  booked: Journey,
  deadline: Int,
  status: Text,
  closures: List<Text>,
  told_for: List<Text>,
  closed: List<Hop>,
  notice: Notice?,
  opened: (Text, Int)?,
  late_by: Text?,
}

pub fn Model.listed(self, train: Str, date: Int) -> Listed? {
  (status, run) = (try @status(train, date), @run(train, date))
  notice = run.told.map(told => copy @notices[told.notice])
  booked = try @booked(train, date)
  var hops = copy booked.hops
  if notice?.answer is some(:divert(journey)) { hops.extend(journey.hops) }

  var listed = Listed {
    date,
    booked,
    deadline: date - 7 * @weeks,
    status,
    closures: @closures_of(train, date),
    told_for: run.told?.works.keys() else [],
    closed: hops.filter(hop => @works.any((_, works) => hop.meets(date, works))),
    notice,
    opened: run.opened,
    late_by: @blame(train, date),
  }

  if status == "settled" and notice is some(it) {
    listed.deadline = date - 7 * it.weeks
    listed.late_by = it.late.first_where(late => late.0 == date)?.1
  }

  listed
}

// Call this after each change, with the team that made it.
pub fn Model.update(edit self, team: Str) {
  for train in trains {
    for date in 1..=31 {
      var run = @run(train, date)
      var is_open = not @closures_of(train, date).is_empty()
      if edit run.told is some(told) {
        var last_minute = told.booked.last_minute()
        is_open = false
        if told.answer is :divert(journey) {
          last_minute = max(last_minute, journey.last_minute())
          is_open = not @in_the_way(journey, date).is_empty()
        }

        if @today <= date + last_minute / 1_440 {
          told.is_outdated =
            @booked(train, date) != told.booked or @in_the_way(told.booked, date) != told.works
        }

        is_open = is_open or told.is_outdated
      }

      if not is_open {
        if team == "engineers" and run.opened is some(opened) { run.let_off.push((opened, @today)) }
        run.opened = none
      } else if run.opened is none {
        run.opened = (team, @today)
      }

      @runs[(train, date)] = run
    }
  }
}

// Returns false if the change should be refused.
pub fn Model.set_train(edit self, train: Str, timetabled: Timetabled) -> Bool {
  if @runs.any(
    ((name, date), run) => name == train and run.was_announced and not timetabled.dates.has(date)
  ) {
    return false
  }

  @trains[train] = timetabled
  @update("planners")
  true
}

// Returns the status that the request should get.
pub fn Model.remove_train(edit self, train: Str) -> Int {
  if not @trains.has(train) { return 404 }
  if @runs.any(((name, _), run) => name == train and run.was_announced) { return 409 }
  _ = @trains.swap_remove(train)
  @update("planners")
  204
}

pub fn Model.has_wrong_ends(self, train: Str, dates: [Int], answer: Answer) -> Bool {
  answer is :divert(journey) and dates.any(date => @booked(train, date)?.ends() != journey.ends())
}

// The closures that the run would meet if it were given this answer.
pub fn Model.closures_met(self, train: Str, date: Int, answer: Answer) -> List<Text> {
  journey = match answer {
    :divert(diverted) => diverted
    :cancel => return []
    :restore => @booked(train, date) else return []
  }

  @in_the_way(journey, date).keys().sorted()
}

// Returns none if the announcement should be refused. Otherwise the caller numbers it, and adds it
// to `notices`.
pub fn Model.announce(edit self, train: Str, dates: [Int], answer: Answer) -> Notice? {
  if @has_wrong_ends(train, dates, answer) { return none }
  for date in dates {
    if @status(train, date) is none { return none }
    if not @closures_met(train, date, answer).is_empty() { return none }
  }

  news = dates.filter(
    date => @status(train, date) != "settled" or @run(train, date).told?.answer != answer
  )
  if news.is_empty() { return none }

  late = news.filter_map(date => (date, try @blame(train, date)))
  for date in news {
    booked = try @booked(train, date)
    told = Told { answer, notice: @notices.size, booked, works: @in_the_way(booked, date) }
    @runs[(train, date)] = ModelRun {
      told: if answer is :restore { none } else { told },
      was_announced: true,
    }
  }

  Notice { train, dates: news, answer, made_on: @today, weeks: @weeks, late }
}
