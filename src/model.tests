// A plain model of the rules. Unlike the server, it keeps each run's state and updates it after
// every change, and it finds conflicts by stepping through the minutes. Dates are days of March
// 2027, and the promise is one week.

// A trip over one section. Its minutes count from the start of the run's date.
pub data Hop { from: Text, to: Text, leaves: Int, arrives: Int }

pub data Journey { hops: List<Hop> }
pub data Timetabled { journey: Journey, dates: List<Int> }

// Each section is named by its two places. Minutes count from the start of day 0.
pub data Works { sections: List<(Text, Text)>, from: Int, until: Int }

pub type Answer = divert(Journey) | cancel | restore

// What passengers were told, and how things stood then.
data Told { answer: Answer, booked: Journey, works: Map<Text, Works>, is_outdated: Bool = false }

data ModelRun { told: Told? = none, opened: (Text, Int)? = none, was_announced: Bool = false }

pub data Model {
  today: Int = 1,
  trains: Map<Text, Timetabled> = Map(),
  works: Map<Text, Works> = Map(),
  runs: Map<(Text, Int), ModelRun> = Map(),
}

fn Hop.meets(self, date: Int, works: Works) -> Bool {
  if not works.sections.has((@from, @to)) and not works.sections.has((@to, @from)) { return false }
  for minute in @leaves..max(@arrives, @leaves + 1) {
    if works.from <= date * 1_440 + minute < works.until { return true }
  }

  false
}

fn Journey.last_minute(self) -> Int { @hops[@hops.size - 1].arrives }

fn Model.in_the_way(self, journey: Journey, date: Int) -> Map<Text, Works> {
  var found = copy @works
  found.retain((_, works) => journey.hops.any(hop => hop.meets(date, works)))
  found
}

fn Model.run(self, train: Str, date: Int) -> ModelRun { @runs.get((train, date)) else ModelRun {} }

// The hops of every booked journey and diversion.
pub fn Model.hops(self) -> List<Hop> {
  var hops = @trains.values().flat_map(it => it.journey.hops)
  for _, run in @runs {
    if run.told?.answer is some(:divert(journey)) { hops.extend(journey.hops) }
  }

  hops
}

pub fn Model.closures_of(self, train: Str, date: Int) -> List<Text> {
  timetabled = @trains.get(train) else return []
  if not timetabled.dates.has(date) { return [] }
  var names = Set.of(@in_the_way(timetabled.journey, date).keys())
  if @run(train, date).told?.answer is some(:divert(journey)) {
    names.extend(@in_the_way(journey, date).keys())
  }

  names.keys().sorted()
}

// Returns none for a run that shouldn't be listed.
pub fn Model.status(self, train: Str, date: Int) -> Text? {
  run = @run(train, date)
  if run.opened is not none {
    return if @today > date - 7 { "overdue" } else { "open" }
  }

  if run.told is not none { "settled" } else { none }
}

// Call this after each change, with the team that made it.
pub fn Model.update(edit self, team: Str) {
  for train in ["T0", "T1"] {
    for date in 1..=31 {
      var run = @run(train, date)
      var is_open = not @closures_of(train, date).is_empty()
      if edit run.told is some(told) {
        var last_minute = told.booked.last_minute()
        is_open = false
        if told.answer is :divert(journey) {
          last_minute = max(last_minute, journey.last_minute())
          is_open = not @in_the_way(journey, date).is_empty()
        }

        if @today <= date + last_minute / 1_440 {
          told.is_outdated = @trains.get(train)?.journey != told.booked
            or @in_the_way(told.booked, date) != told.works
        }

        is_open = is_open or told.is_outdated
      }

      if not is_open {
        run.opened = none
      } else if run.opened is none {
        run.opened = (team, @today)
      }

      @runs[(train, date)] = run
    }
  }
}

// Returns false if the change should be refused.
pub fn Model.set_train(edit self, train: Str, timetabled: Timetabled) -> Bool {
  if @runs.any(
    ((name, date), run) => name == train and run.was_announced and not timetabled.dates.has(date)
  ) {
    return false
  }

  @trains[train] = timetabled
  @update("planners")
  true
}

// Returns the status that the request should get.
pub fn Model.remove_train(edit self, train: Str) -> Int {
  if not @trains.has(train) { return 404 }
  if @runs.any(((name, _), run) => name == train and run.was_announced) { return 409 }
  _ = @trains.swap_remove(train)
  @update("planners")
  204
}

// Returns each late run's date and who caused it, or none if the announcement should be refused.
pub fn Model.announce(edit self, train: Str, dates: [Int], answer: Answer) -> List<(Int, Text)>? {
  booked = copy (try @trains.get(train)).journey
  for date in dates {
    if @status(train, date) is none { return none }
    if answer is :divert(journey) and not @in_the_way(journey, date).is_empty() { return none }
    if answer is :restore and not @in_the_way(booked, date).is_empty() { return none }
  }

  news = dates.filter(
    date => @status(train, date) != "settled" or @run(train, date).told?.answer != answer
  )
  if news.is_empty() { return none }

  var late = List<(Int, Text)>()
  for date in news {
    if @today > date - 7 {
      is_excused = @run(train, date).opened is some(("engineers", opened)) and opened > date - 7
      late.push((date, if is_excused { "engineers" } else { "planners" }))
    }

    told = Told { answer, booked, works: @in_the_way(booked, date) }
    @runs[(train, date)] = ModelRun {
      told: if answer is :restore { none } else { told },
      was_announced: true,
    }
  }

  late
}
