// Saves one train's announcement, once decisions/announcing.stet has accepted it.
part of state

// Saves an announcement for a train that's in the timetable, or fails with the reason why not.
pub fn State.announce(
  edit self,
  name: Str,
  plan: Plan,
  wanted: Days,
  tx: Tx,
  settings: Railway,
) -> Announcement {
  claim if succeeds { @announcements.row((name, result.stamp.number)) == result }
  claim if succeeds and (old self).train_file(name, result.stamp.day, plan) returns some(file) {
    result == announcing.announce(file, plan, wanted, result.stamp, settings.notice_weeks)
  }

  claim if succeeds { (old self).is_clear(name, result) }

  // The runs that it names are settled.
  claim if succeeds
      and (old self).is_numbered()
      and @train_file(name, result.stamp.day) returns some(file) {
    every day in result.days { not file.is_waiting(day, history.now) }
  }

  spec before = self
  stamp = @next_stamp(tx, settings)
  announced = @consider(name, plan, wanted, stamp, settings.notice_weeks)
  @last_change = stamp.number
  @announcements.insert((name, stamp.number), announced)
  prove if before.is_numbered() { @is_numbered() }
  proof if before.is_numbered() and @train_file(name, stamp.day) returns some(file) {
    settles_its_runs(self, name, announced, file)
  }

  announced
}

fn State.consider(
  self,
  name: Str,
  plan: Plan,
  wanted: Days,
  stamp: Stamp,
  weeks: Weeks,
) -> Announcement {
  claim if succeeds {
    result.plan == plan and result.stamp == stamp and @is_clear(name, result)
  }

  file = @train_file(name, stamp.day, plan) else panic("the caller has found this train")
  announced = announcing.announce(file, plan, wanted, stamp, weeks)
  prove every route in plan.train_routes() {
    every day in file.train.days {
      file.avoids_closures(route, day) == @avoids_closures(route, day)
    }
  } by {
    sees_every_closure(self, file, route, day)
  }

  prove every day in file.train.days {
    file.avoids_closures(file.train.route_on(day), day)
      == @avoids_closures(file.train.route_on(day), day)
  } by {
    sees_every_closure(self, file, file.train.route_on(day), day)
  }

  prove every day in announced.days {
    every route in plan.train_routes() { @avoids_closures(route, day) }
  }

  announced
}

// The journeys that were announced avoid every stored closure.
pub spec fn State.is_clear(self, name: Str, announced: Announcement) -> Bool {
  every day in announced.days {
    match announced.plan {
      :divert(route) => @avoids_closures(route, day)
      :run_in_parts(all_parts) => every part in all_parts {
        part.by is :bus or @avoids_closures(part.route, day)
      }
      :cancel => true
      :restore => every train: Train {
        if @has_train(name, train) { @avoids_closures(train.route_on(day), day) }
      }
    }
  }
}

// No leg of the route is on a section that any stored closure now shuts.
pub spec fn State.avoids_closures(self, route: Route, day: Day) -> Bool {
  every _, closure in @closures.contents() {
    if closure.ended is none { not is_in_way(closure, route, day) }
  }
}

// Whether `running_days` has each day of a train's that passengers have been told something about.
pub fn State.are_announced_runs_in(self, name: Str, running_days: Days) -> Bool {
  claim result == every key, announced in @announcements.contents() {
    if key.0 == name {
      every day in announced.days { running_days.has(day) }
    }
  }

  @announcements.all()
    .under(name)
    .values()
    .all(it => it.days.all(day => days.has(running_days, day)))
}
