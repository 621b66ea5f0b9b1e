// The stored data, and the rules that every change to it has to follow.
import server/saved_state { Tx }
import server/store
import ./team { Team }
import ./track { Section }

pub const admin_role = 1

pub type State {
  pub teams: store.Table<Text, Team> = store.Table(),  // by member id

  // Each section of the network, with the time when it was added.
  pub sections: store.Table<Section, Moment> = store.Table(),
}

pub State is store.Tables

pub const database = saved_state.Database<State>.new()

pub State is saved_state.Stored {
  keeps_members = true

  fn rules(before: State, after: State, edit tx: Tx) {
    State { teams, sections } = after  // A new table won't compile until it's listed here.

    by_admin = teams.all_changes(before.teams, (_, _, _) => tx.role >= admin_role)
    tx.guard_rule("only an admin changes the teams", by_admin)

    tx.guard_rule(
      "a section stays in the network",
      sections.all_old_rows(before.sections, _ => false),
    )
  }
}
