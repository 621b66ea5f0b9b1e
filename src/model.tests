// A plain model of the rules. Unlike the server, it keeps each run's state and updates it after
// every change, and it finds conflicts by stepping through the hours. Dates are days of March 2027,
// and the promise is one week.

// A journey has its places, and the hour at which it's at each.
pub data Journey { places: List<Text>, hours: List<Int> }
pub data Timetabled { journey: Journey, dates: List<Int> }

// Each section is named by its two places. Hours count from the start of day 0.
pub data Works { sections: List<(Text, Text)>, from: Int, until: Int }

pub type Answer = divert(Journey) | cancel | restore

// What passengers were told, and how things stood then.
data Told { answer: Answer, booked: Journey, works: Map<Text, Works>, is_outdated: Bool = false }

data ModelRun { told: Told? = none, opened: (Text, Int)? = none, was_announced: Bool = false }

pub data Model {
  today: Int = 1,
  trains: Map<Text, Timetabled> = Map(),
  works: Map<Text, Works> = Map(),
  runs: Map<(Text, Int), ModelRun> = Map(),
}

fn meets(journey: Journey, date: Int, works: Works) -> Bool {
  for at in 1..journey.places.size {
    (a, b) = (journey.places[at - 1], journey.places[at])
    if not works.sections.has((a, b)) and not works.sections.has((b, a)) { continue }
    for hour in journey.hours[at - 1]..journey.hours[at] {
      if works.from <= date * 24 + hour < works.until { return true }
    }
  }

  false
}

fn Model.in_the_way(self, journey: Journey, date: Int) -> Map<Text, Works> {
  var found = copy @works
  found.retain((_, works) => meets(journey, date, works))
  found
}

fn Model.run(self, train: Str, date: Int) -> ModelRun { @runs.get((train, date)) else ModelRun {} }

pub fn Model.closures_of(self, train: Str, date: Int) -> List<Text> {
  timetabled = @trains.get(train) else return []
  if not timetabled.dates.has(date) { return [] }
  var names = Set.of(@in_the_way(timetabled.journey, date).keys())
  if @run(train, date).told?.answer is some(:divert(journey)) {
    names.extend(@in_the_way(journey, date).keys())
  }

  names.keys().sorted()
}

// Returns none for a run that shouldn't be listed.
pub fn Model.status(self, train: Str, date: Int) -> Text? {
  run = @run(train, date)
  if run.opened is not none {
    return if @today > date - 7 { "overdue" } else { "open" }
  }

  if run.told is not none { "settled" } else { none }
}

// Call this after each change, with the team that made it.
pub fn Model.update(edit self, team: Str) {
  for train in ["T0", "T1"] {
    for date in 1..=31 {
      var run = @run(train, date)
      var is_open = not @closures_of(train, date).is_empty()
      if edit run.told is some(told) {
        var last_hour = told.booked.hours.max() else 0
        is_open = false
        if told.answer is :divert(journey) {
          last_hour = max(last_hour, journey.hours.max() else 0)
          is_open = not @in_the_way(journey, date).is_empty()
        }

        if @today <= date + last_hour / 24 {
          told.is_outdated = @trains.get(train)?.journey != told.booked
            or @in_the_way(told.booked, date) != told.works
        }

        is_open = is_open or told.is_outdated
      }

      if not is_open {
        run.opened = none
      } else if run.opened is none {
        run.opened = (team, @today)
      }

      @runs[(train, date)] = run
    }
  }
}

// Returns false if the change should be refused.
pub fn Model.set_train(edit self, train: Str, timetabled: Timetabled) -> Bool {
  if @runs.any(
    ((name, date), run) => name == train and run.was_announced and not timetabled.dates.has(date)
  ) {
    return false
  }

  @trains[train] = timetabled
  @update("planners")
  true
}

// Returns each late run's date and who caused it, or none if the announcement should be refused.
pub fn Model.announce(edit self, train: Str, dates: [Int], answer: Answer) -> List<(Int, Text)>? {
  booked = copy (try @trains.get(train)).journey
  for date in dates {
    if @status(train, date) is none { return none }
    if answer is :divert(journey) and not @in_the_way(journey, date).is_empty() { return none }
    if answer is :restore and not @in_the_way(booked, date).is_empty() { return none }
  }

  news = dates.filter(
    date => @status(train, date) != "settled" or @run(train, date).told?.answer != answer
  )
  if news.is_empty() { return none }

  var late = List<(Int, Text)>()
  for date in news {
    if @today > date - 7 {
      is_excused = @run(train, date).opened is some(("engineers", opened)) and opened > date - 7
      late.push((date, if is_excused { "engineers" } else { "planners" }))
    }

    told = Told { answer, booked, works: @in_the_way(booked, date) }
    @runs[(train, date)] = ModelRun {
      told: if answer is :restore { none } else { told },
      was_announced: true,
    }
  }

  late
}
