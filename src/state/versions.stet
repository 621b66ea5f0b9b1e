// Finds, replaces and removes trains and closures, and keeps their earlier versions.
part of state

pub fn State.train(self, name: Str) -> Train? {
  claim every train: Train { (result == train) == @has_train(name, train) }

  (try @trains.find(it => it.current, name)).1.value
}

// The timetable now has this train under this name.
pub spec fn State.has_train(self, name: Str, train: Train) -> Bool {
  any _, version in @trains.contents() {
    version.name == name and version.ended is none and version.value == train
  }
}

// Replaces a train, or removes it if `train` is none.
pub fn State.set_train(edit self, name: Name, train: Train?, stamp: Stamp) {
  claim every other: Train { @has_train(name, other) == (train == other) }
  claim @train(name)?.days == train?.days
  claim every other: Stamp {
    if @has_change(other, :planners) { other == stamp or (old self).has_change(other, :planners) }
  }

  claim every number, version in @trains.contents() {
    version.name == name or (old @trains).row(number) == version
  }

  if @trains.find(it => it.current, name) is some((number, version)) {
    @trains.put(number, Version { ..version, ended: stamp })
  }

  if train is some(value) {
    @trains.insert(stamp.number, Version { name, value, entered: stamp })
  }
}

pub fn State.closure(self, name: Str) -> Closure? {
  claim if result is some(closure) {
    any _, version in @closures.contents() {
      version.name == name and version.ended is none and identical(version.value, closure)
    }
  }

  claim every _, version in @closures.contents() {
    if version.name == name and version.ended is none { identical(result, some(version.value)) }
  }

  (try @closures.find(it => it.current, name)).1.value
}

// Replaces a closure, or withdraws it if `closure` is none.
pub fn State.set_closure(edit self, name: Name, closure: Closure?, stamp: Stamp) {
  claim if closure is some(value) {
    identical(@closures.row(stamp.number), some(Version { name, value, entered: stamp }))
  }

  // The closure that had this name is ended, and no other is.
  claim every number, was in (old @closures).contents() {
    @closures.row(number) is some(now)
      and now.ended == if was.name == name and was.ended is none { some(stamp) } else { was.ended }
  }

  if @closures.find(it => it.current, name) is some((number, version)) {
    @closures.put(number, Version { ..version, ended: stamp })
  }

  if closure is some(value) {
    @closures.insert(stamp.number, Version { name, value, entered: stamp })
  }
}
