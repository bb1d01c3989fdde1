// Who may do what. Handlers don't test the caller themselves.
import error
import server/saved_state { Tx }
import ./state { State }

pub fn require_agronomist(state: State, tx: Tx) {
  if state.role_of(tx.user_id) is not :agronomist {
    fail error.forbidden("only an agronomist may do that", code: "not_allowed")
  }
}
