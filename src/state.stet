// The stored data, and the rules that every change to it has to follow.
part finding/search
part proofs/confirmations
part proofs/state
part state/confirmations
part state/indexes
part state/network
part state/train_files
part state/versions

import server/saved_state { Tx }
import server/store
import ./announcement { Announcement, Plan }
import ./closure { Closure, Work }
import ./days { Day, Days }
import ./decisions/announcing
import ./decisions/confirming
import ./finding/journeys { Journeys }
import ./finding/keys { Hour, HourKey, PlaceKey, Slot, has_hour_key, has_place_key }
import ./history { Name, Stamp, Version }
import ./notice { Weeks }
import ./openings
import ./railway { Railway }
import ./route { Route }
import ./span { Span }
import ./team { Team }
import ./track { Place, Section, look_of }
import ./train { Train }
import ./train_file { TrainFile, is_in_way, is_numbered_by }

pub const admin_role = 1

pub type State {
  pub teams: store.Table<Text, Team> = store.Table(),  // by member id

  // Each section of the network, with the time when it was added.
  pub readonly sections: store.Table<Section, Moment, store.InMemory, SectionIndexes> =
    store.Table(),

  // Every version there has been, by the number of the change that entered it.
  pub readonly trains: store.Table<Int, Version<Train>, store.InMemory, TrainIndexes> =
    store.Table(),
  pub readonly closures: store.Table<Int, Version<Closure>, store.InMemory, ClosureIndexes> =
    store.Table(),

  // By train and number.
  pub readonly announcements: store.Table<(
    Text,
    Int,
  ), Announcement, store.InMemory, AnnouncementIndexes> = store.Table(),

  last_change: Int = 0,
}

pub State is store.Tables

pub const database = saved_state.Database<State>.new()

pub fn State.is_in_team(self, member_id: Str, team: Team) -> Bool {
  // The rules and the routes both call this, so only this claim would notice a mistake in it.
  claim result == (@teams.row(member_id) is some(own) and own == team)

  @teams.get(member_id) == team
}

pub fn State.new_stamp(edit self, tx: Tx, settings: Railway) -> Stamp {
  stamp = @next_stamp(tx, settings)
  @last_change = stamp.number
  stamp
}

fn State.next_stamp(self, tx: Tx, settings: Railway) -> Stamp {
  Stamp { number: @last_change + 1, at: tx.now, day: settings.day_at(tx.now), by: tx.user_id }
}

// Saves an announcement for a train that's in the timetable, or fails with the reason why not.
pub fn State.announce(
  edit self,
  name: Str,
  plan: Plan,
  wanted: Days,
  tx: Tx,
  settings: Railway,
) -> Announcement {
  claim if succeeds { @announcements.row((name, result.stamp.number)) == result }
  claim if succeeds and (old self).train_file(name, result.stamp.day, plan) returns some(file) {
    result == announcing.announce(file, plan, wanted, result.stamp, settings.notice_weeks)
  }

  claim if succeeds { (old self).is_clear(name, result) }

  // The runs that it names are settled.
  claim if succeeds
      and (old self).is_numbered()
      and @train_file(name, result.stamp.day) returns some(file) {
    every day in result.days { not file.is_waiting(day, history.now) }
  }

  spec before = self
  stamp = @next_stamp(tx, settings)
  announced = @consider(name, plan, wanted, stamp, settings.notice_weeks)
  @last_change = stamp.number
  @announcements.insert((name, stamp.number), announced)
  prove if before.is_numbered() { @is_numbered() }
  proof if before.is_numbered() and @train_file(name, stamp.day) returns some(file) {
    settles_its_runs(self, name, announced, file)
  }

  announced
}

fn State.consider(
  self,
  name: Str,
  plan: Plan,
  wanted: Days,
  stamp: Stamp,
  weeks: Weeks,
) -> Announcement {
  claim if succeeds {
    result.plan == plan and result.stamp == stamp and @is_clear(name, result)
  }

  file = @train_file(name, stamp.day, plan) else panic("the caller has found this train")
  announced = announcing.announce(file, plan, wanted, stamp, weeks)
  prove every route in plan.train_routes() {
    every day in file.train.days {
      file.avoids_closures(route, day) == @avoids_closures(route, day)
    }
  } by {
    sees_every_closure(self, file, route, day)
  }

  prove every day in file.train.days {
    file.avoids_closures(file.train.route_on(day), day)
      == @avoids_closures(file.train.route_on(day), day)
  } by {
    sees_every_closure(self, file, file.train.route_on(day), day)
  }

  prove every day in announced.days {
    every route in plan.train_routes() { @avoids_closures(route, day) }
  }

  announced
}

// The journeys that were announced avoid every stored closure.
pub spec fn State.is_clear(self, name: Str, announced: Announcement) -> Bool {
  every day in announced.days {
    match announced.plan {
      :divert(route) => @avoids_closures(route, day)
      :run_in_parts(all_parts) => every part in all_parts {
        part.by is :bus or @avoids_closures(part.route, day)
      }
      :cancel => true
      :restore => every train: Train {
        if @has_train(name, train) { @avoids_closures(train.route_on(day), day) }
      }
    }
  }
}

// No leg of the route is on a section that any stored closure now shuts.
pub spec fn State.avoids_closures(self, route: Route, day: Day) -> Bool {
  every _, closure in @closures.contents() {
    if closure.ended is none { not is_in_way(closure, route, day) }
  }
}

// No change has a higher number than `last_change`, so the next one will come after them all.
pub spec fn State.is_numbered(self) -> Bool {
  (every _, version in @trains.contents() { is_numbered_by(version, @last_change) })
    and (every _, version in @closures.contents() { is_numbered_by(version, @last_change) })
    and every key, announced in @announcements.contents() {
      key.1 == announced.stamp.number and key.1 <= @last_change
    }
}

// No two changes to trains or closures share a number.
pub spec fn State.has_distinct_changes(self) -> Bool {
  every one: Stamp, other: Stamp, team: Team, other_team: Team {
    if @has_change(one, team) and @has_change(other, other_team) and one.number == other.number {
      one == other and team == other_team
    }
  }
}

spec fn State.has_change(self, stamp: Stamp, team: Team) -> Bool {
  match team {
    :planners => any _, it in @trains.contents() { it.entered == stamp or it.ended == stamp }
    :engineers => any _, it in @closures.contents() { it.entered == stamp or it.ended == stamp }
  }
}

pub proof fn new_state_is_numbered() {
  claim State {}.is_numbered() and State {}.has_distinct_changes()
}

// Whether `running_days` has each day of a train's that passengers have been told something about.
pub fn State.are_announced_runs_in(self, name: Str, running_days: Days) -> Bool {
  claim result == every key, announced in @announcements.contents() {
    if key.0 == name {
      every day in announced.days { running_days.has(day) }
    }
  }

  @announcements.all()
    .under(name)
    .values()
    .all(it => it.days.all(day => days.has(running_days, day)))
}

// A version may be added, or ended once. Nothing else about it changes.
fn keeps_history<T: Equal + Copy + Owned>(was: Version<T>?, now: Version<T>?) -> Bool {
  earlier = was else return true
  now is some(later) and Version { ..later, ended: none } == earlier
}

// Whether the change that added or ended a version has a number above `after`, and up to `last`.
fn is_stamped_within<T: Copy + Owned>(
  was: Version<T>?,
  now: Version<T>?,
  after: Int,
  last: Int,
) -> Bool {
  version = now else return false
  (was is not none or after < version.entered.number <= last)
    and not (version.ended is some(end) and not (after < end.number <= last))
}

pub State is saved_state.Stored {
  keeps_members = true

  fn rules(before: State, after: State, edit tx: Tx) {
    // A new table won't compile until it's listed here.
    State { teams, sections, trains, closures, announcements, last_change } = after

    by_admin = teams.all_changes(before.teams, (_, _, _) => tx.role >= admin_role)
    kept_by_admin = tx.keeps_rule("only an admin changes the teams", by_admin)
    proved require kept_by_admin

    sections_stay = sections.all_old_rows(before.sections, _ => false)
    kept_sections = tx.keeps_rule("a section stays in the network", sections_stay)
    proved require kept_sections

    is_planner = before.is_in_team(tx.user_id, :planners)
    trains_by_planner = trains.all_changes(before.trains, (_, _, _) => is_planner)
    kept_trains_by_planner = tx.keeps_rule("only planners change trains", trains_by_planner)
    proved require kept_trains_by_planner

    train_history = trains.all_changes(before.trains, (_, was, now) => keeps_history(was, now))
    kept_train_history = tx.keeps_rule("a train's history isn't rewritten", train_history)
    proved require kept_train_history

    is_engineer = before.is_in_team(tx.user_id, :engineers)
    closures_by_engineer = closures.all_changes(before.closures, (_, _, _) => is_engineer)
    kept_closures_by_engineer =
      tx.keeps_rule("only engineers change closures", closures_by_engineer)
    proved require kept_closures_by_engineer

    closure_history =
      closures.all_changes(before.closures, (_, was, now) => keeps_history(was, now))
    kept_closure_history = tx.keeps_rule("a closure's history isn't rewritten", closure_history)
    proved require kept_closure_history

    announced_by_planner = announcements.all_changes(before.announcements, (_, _, _) => is_planner)
    kept_announced_by_planner = tx.keeps_rule("only planners announce", announced_by_planner)
    proved require kept_announced_by_planner

    announcements_stay = announcements.all_old_rows(before.announcements, _ => false)
    kept_announcements =
      tx.keeps_rule("an announcement is never changed or removed", announcements_stay)
    proved require kept_announcements

    // An announcement is only listed through its train, so it would be lost with the run.
    runs_stay = trains.all_changes(before.trains, (_, _, now) => {
      version = now else return true
      after.are_announced_runs_in(version.name, after.train(version.name)?.days else [])
    })

    kept_runs = tx.keeps_rule("an announced run stays in the timetable", runs_stay)
    proved require kept_runs

    // Runs are reopened, and teams are blamed, by the order of these numbers.
    in_order = before.last_change <= last_change
      and trains.all_changes(
        before.trains,
        (_, was, now) => is_stamped_within(was, now, before.last_change, last_change),
      )
      and closures.all_changes(
        before.closures,
        (_, was, now) => is_stamped_within(was, now, before.last_change, last_change),
      )
      and announcements.all_changes(before.announcements, (key, _, now) => {
        now?.stamp.number == key.1 and before.last_change < key.1 <= last_change
      })

    kept_in_order = tx.keeps_rule("a change is numbered after all the earlier ones", in_order)
    proved require kept_in_order

    if not tx.skips_proof {
      proved require if before.is_numbered() { after.is_numbered() }
      proved require if before.is_numbered() and before.has_distinct_changes() {
        after.has_distinct_changes()
      }
    }
  }
}
