// Confirms a closure's plans for every train at once.
part of state

// An announcement that confirms a plan for some of this train's runs.
pub data Confirmation { train: Name, announced: Announcement }

// Settles the reopened runs that this work touches, each with the plan that it has.
pub fn State.confirm(edit self, work: Work, tx: Tx, settings: Railway) -> List<Confirmation> {
  made = @confirmations(work, @next_stamp(tx, settings), settings.notice_weeks)
  for it in made {
    @last_change = it.announced.stamp.number
    @announcements.insert((it.train, @last_change), it.announced)
  }

  made
}

// These are in the order of the trains' names, and are numbered on from `first`.
fn State.confirmations(self, work: Work, first: Stamp, weeks: Weeks) -> List<Confirmation> {
  var made = List<Confirmation>()
  for number in @trains.all_by(it => it.current).keys() {
    train = @trains.get(number) else panic("the index has just given this key")

    // Finding a train's closures is slow, and most trains have nothing to confirm.
    if not confirming.touches_any(work, train.value, @announcements_of(train.name)) { continue }

    file = @train_file(train.name, first.day) else panic("this train is in the timetable")
    next = Stamp { ..first, number: first.number + made.size }
    for announced in confirming.confirm(file, work, next, weeks) {
      made.push(Confirmation { train: train.name, announced })
    }
  }

  made
}
