// Who may do what. Everyone who is signed in may read everything, and each team makes its own kind
// of change. The admin is in neither team.
import error
import server/saved_state { Tx }
import ../state { State }
import ../team { Team }

// Fails with 403 unless the change is made by a member of `team`.
pub fn require_team(state: State, tx: Tx, team: Team) {
  if not state.is_in_team(tx.user_id, team) {
    fail error.forbidden("only {team} may do this", code: "wrong_team")
  }
}
