// The other keys by which each table's rows are found.
part of state

pub data SectionIndexes { place: store.Index<Text>, look: store.Index<Text> }

pub SectionIndexes is store.Indexes<Section, Moment> {
  fn add_keys(edit self, section: Section, _added: Moment) {
    @place.add(section.low)
    @place.add(section.high)
    @look.add(look_of(section.low))
    @look.add(look_of(section.high))
  }
}

pub data TrainIndexes { current: store.Index<Text>, name: store.Index<Text> }

pub TrainIndexes is store.Indexes<Int, Version<Train>> {
  fn add_keys(edit self, _number: Int, version: Version<Train>) {
    if version.ended is none { @current.add_unique(version.name) }
    @name.add(version.name)
  }
}

// In each of a version's periods, `place_and_time` has it under each of its sections, and
// `time_of_day` under each of its hours.
pub data ClosureIndexes {
  current: store.Index<Text>,
  place_and_time: store.Index<PlaceKey>,
  time_of_day: store.Index<HourKey>,
}

pub ClosureIndexes is store.Indexes<Int, Version<Closure>> {
  fn add_keys(edit self, _number: Int, version: Version<Closure>) {
    claim every name: Text {
      @current.has(name)
        == ((old @current).has(name) or (version.ended is none and name == version.name))
    }

    claim every key: PlaceKey {
      if has_place_key(version.value.work, key) { @place_and_time.has(key) }
    }

    claim every key: HourKey {
      if has_hour_key(version.value.work, key) { @time_of_day.has(key) }
    }

    if version.ended is none { @current.add_unique(version.name) }
    work = version.value.work
    for key in keys.keys_of(work.sections, work) { @place_and_time.add(key) }

    hours = keys.keys_of(keys.hours_of(work), work)
    for at, key in hours {
      invariant every done in hours[..at] { @time_of_day.has(done) }

      @time_of_day.add(key)
    }
  }
}

// `late` has the announcements with any late run, by number.
pub data AnnouncementIndexes { late: store.Index<Int> }

pub AnnouncementIndexes is store.Indexes<(Text, Int), Announcement> {
  fn add_keys(edit self, _key: (Text, Int), announced: Announcement) {
    claim if announced.late_by_engineers.size + announced.late_by_planners.size > 0 {
      @late.has(announced.stamp.number)
    }

    if Team.all.any(team => announced.is_late_by(team)) { @late.add(announced.stamp.number) }
  }
}
