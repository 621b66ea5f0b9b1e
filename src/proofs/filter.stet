// What the lists of runs promise about all the closures that are stored.
part of filter

// With no filter, a run is listed if any closure that engineers have entered is in its way.
pub proof fn no_stopped_run_is_hidden(
  state: State,
  name: Text,
  train: Train,
  day: Day,
  promise: Promise,
) {
  require state.has_train(name, train) and train.days.has(day)
  require not state.avoids_closures(train.route_on(day), day)
  claim if state.train_file(name, promise.today) returns found {
    found is some(file) and Filter {}.lists(file, day, promise)
  }

  if state.train_file(name, promise.today) returns some(file) {
    prove state.has_all_closures(file, train.route_on(day), day)
  }
}

// A run that's listed as settled is canceled, or its diversion or each of its train parts avoids
// every closure that engineers have entered.
pub proof fn no_settled_run_meets_a_closure(state: State, name: Text, day: Day, promise: Promise) {
  claim if state.train_file(name, promise.today) is some(file)
      and Filter { status: [:settled] }.lists(file, day, promise) {
    match file.revision(day)?.plan {
      some(:divert(route)) => state.avoids_closures(route, day)
      some(:run_in_parts(all_parts)) => every part in all_parts {
        part.by is :bus or state.avoids_closures(part.route, day)
      }
      some(:cancel) => true
      some(:restore) | none => false
    }
  }

  if state.train_file(name, promise.today) is some(file)
      and Filter { status: [:settled] }.lists(file, day, promise)
      and file.revision(day) is some(announced) {
    prove every route in announced.plan.train_routes() { state.avoids_closures(route, day) } by {
      prove state.has_all_closures(file, route, day)
    }
  }
}
