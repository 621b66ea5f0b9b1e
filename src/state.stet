// The stored tables, and the numbering of changes. The parts in state/ read and change the tables.
part finding/search
part proofs/confirmations
part proofs/state
part state/announcements
part state/confirmations
part state/indexes
part state/network
part state/rules
part state/train_files
part state/versions

import server/saved_state { Tx }
import server/store
import ./announcement { Announcement, Plan }
import ./closure { Closure, Work }
import ./days { Day, Days }
import ./decisions/announcing
import ./decisions/confirming
import ./finding/journeys { Journeys }
import ./finding/keys { Hour, HourKey, PlaceKey, Slot, has_hour_key, has_place_key }
import ./history { Name, Stamp, Version }
import ./notice { Weeks }
import ./openings
import ./railway { Railway }
import ./route { Route }
import ./span { Span }
import ./team { Team }
import ./track { Place, Section, look_of }
import ./train { Train }
import ./train_file { TrainFile, is_in_way, is_numbered_by }

pub const admin_role = 1

pub type State {
  pub teams: store.Table<Text, Team> = store.Table(),  // by member id

  // Each section of the network, with the time when it was added.
  pub readonly sections: store.Table<Section, Moment, store.InMemory, SectionIndexes> =
    store.Table(),

  // Every version there has been, by the number of the change that entered it.
  pub readonly trains: store.Table<Int, Version<Train>, store.InMemory, TrainIndexes> =
    store.Table(),
  pub readonly closures: store.Table<Int, Version<Closure>, store.InMemory, ClosureIndexes> =
    store.Table(),

  // By train and number.
  pub readonly announcements: store.Table<(
    Text,
    Int,
  ), Announcement, store.InMemory, AnnouncementIndexes> = store.Table(),

  last_change: Int = 0,
}

pub State is store.Tables

pub const database = saved_state.Database<State>.new()

pub fn State.is_in_team(self, member_id: Str, team: Team) -> Bool {
  // The rules and the routes both call this, so only this claim would notice a mistake in it.
  claim result == (@teams.row(member_id) is some(own) and own == team)

  @teams.get(member_id) == team
}

pub fn State.new_stamp(edit self, tx: Tx, settings: Railway) -> Stamp {
  stamp = @next_stamp(tx, settings)
  @last_change = stamp.number
  stamp
}

fn State.next_stamp(self, tx: Tx, settings: Railway) -> Stamp {
  Stamp { number: @last_change + 1, at: tx.now, day: settings.day_at(tx.now), by: tx.user_id }
}

// No change has a higher number than `last_change`, so the next one will come after them all.
pub spec fn State.is_numbered(self) -> Bool {
  (every _, version in @trains.contents() { is_numbered_by(version, @last_change) })
    and (every _, version in @closures.contents() { is_numbered_by(version, @last_change) })
    and every key, announced in @announcements.contents() {
      key.1 == announced.stamp.number and key.1 <= @last_change
    }
}

// No two changes to trains or closures share a number.
pub spec fn State.has_distinct_changes(self) -> Bool {
  every one: Stamp, other: Stamp, team: Team, other_team: Team {
    if @has_change(one, team) and @has_change(other, other_team) and one.number == other.number {
      one == other and team == other_team
    }
  }
}

spec fn State.has_change(self, stamp: Stamp, team: Team) -> Bool {
  match team {
    :planners => any _, it in @trains.contents() { it.entered == stamp or it.ended == stamp }
    :engineers => any _, it in @closures.contents() { it.entered == stamp or it.ended == stamp }
  }
}

pub proof fn new_state_is_numbered() {
  claim State {}.is_numbered() and State {}.has_distinct_changes()
}
