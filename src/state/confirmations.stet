// Saves a closure's confirmation for every train at once, as decisions/confirming.stet decides it.
part of state

// An announcement that confirms a plan for some of this train's runs.
pub data Confirmation { train: Name, announced: Announcement }

// Settles the reopened runs that this work touches, each with the plan that it has.
pub fn State.confirm(edit self, work: Work, tx: Tx, settings: Railway) -> List<Confirmation> {
  claim result
    == (old self).confirmations(work, (old self).next_stamp(tx, settings), settings.notice_weeks)
  claim @only_adds(old self, result)

  made = @confirmations(work, @next_stamp(tx, settings), settings.notice_weeks)
  @save_all(made)
  made
}

fn State.save_all(edit self, made: [Confirmation]) {
  proved require every at, it in made { it.announced.stamp.number == @last_change + 1 + at }
  claim @only_adds(old self, made)

  for at, it in made {
    invariant @only_adds(old self, made[..at])

    @last_change = it.announced.stamp.number
    @announcements.insert((it.train, @last_change), it.announced)
  }
}

// These announcements have been saved since `before`, and nothing else has changed.
spec fn State.only_adds(self, before: State, made: [Confirmation]) -> Bool {
  identical(self, State { ..before, announcements: @announcements, last_change: @last_change })
    and @last_change == before.last_change + made.size
    and (every key, announced in before.announcements.contents() {
      @announcements.row(key) == announced
    })
    and (every it in made {
      before.last_change < it.announced.stamp.number <= @last_change
        and @announcements.row((it.train, it.announced.stamp.number)) == it.announced
    })
    and every key, announced in @announcements.contents() {
      before.announcements.row(key) == announced or any it in made {
        it.train == key.0 and it.announced.stamp.number == key.1 and it.announced == announced
      }
    }
}

// These are in the order of the trains' names, and are numbered on from `first`.
fn State.confirmations(self, work: Work, first: Stamp, weeks: Weeks) -> List<Confirmation> {
  claim every at, it in result { confirming.is_nth(it.announced.stamp, first, at) }
  claim every it in result { @is_clear(it.train, it.announced) }
  claim every it in result {
    if @train_file(it.train, first.day) returns some(file) {
      confirming.repeats_plan(file, it.announced)
        and announcing.is_judged(file, it.announced, weeks)
        and every day in it.announced.days { confirming.is_confirmable(file, work, day) }
    }
  }

  // No run is left out.
  claim every name: Name, day: Day {
    if @train_file(name, first.day) returns some(file)
        and confirming.is_confirmable(file, work, day) {
      has_run(result, name, day)
    }
  }

  var made = List<Confirmation>()
  numbers = @trains.all_by(it => it.current).keys()
  prove every number, train in @trains.contents() {
    if train.ended is none { numbers.has(number) }
  }

  for at, number in numbers {
    invariant every done in numbers[..at] {
      every day: Day {
        if @trains.row(done) is some(train)
            and @train_file(train.name, first.day) returns some(file)
            and confirming.is_confirmable(file, work, day) {
          has_run(made, train.name, day)
        }
      }
    }

    name = (@trains.get(number) else panic("the index has just given this key")).name
    next = Stamp { ..first, number: first.number + made.size }
    made.append(@confirm_train(name, work, next, weeks)
      .map(announced => Confirmation { train: name, announced }))
  }

  made
}

spec fn has_run(made: [Confirmation], name: Name, day: Day) -> Bool {
  any it in made { it.train == name and it.announced.days.has(day) }
}

fn State.confirm_train(
  self,
  name: Name,
  work: Work,
  first: Stamp,
  weeks: Weeks,
) -> List<Announcement> {
  claim every at, it in result { confirming.is_nth(it.stamp, first, at) }
  claim every it in result { @is_clear(name, it) }
  claim if @train_file(name, first.day) returns some(file) {
    every it in result {
      confirming.repeats_plan(file, it) and announcing.is_judged(file, it, weeks)
    }
  }

  claim if @train_file(name, first.day) returns some(file) {
    every day: Day {
      result.any(it => it.days.has(day)) == confirming.is_confirmable(file, work, day)
    }
  }

  // Finding a train's closures is slow, and most trains have nothing to confirm.
  train = @train(name) else panic("the caller has found this train")
  if not confirming.touches_any(work, train, @announcements_of(name)) { return [] }

  file = @train_file(name, first.day) else panic("the caller has found this train")
  made = confirming.confirm(file, work, first, weeks)
  prove every it in made { @is_clear(name, it) } by {
    is_clear_when_confirmed(self, name, file, work, it)
  }

  made
}
