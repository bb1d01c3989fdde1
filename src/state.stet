// The stored data, and the rules that every change to it has to pass.
import server/saved_state { Tx }
import server/store

// Everyone who joins is a farmer until the admin gives them another role.
pub type Role = farmer | clerk | agronomist

// The admin's rank in server/members. Clerks and agronomists aren't ranks, as neither may do all
// that the other may.
pub const admin_rank = 1

pub type State {
  pub roles: store.Table<Text, Role> = store.Table(),  // by member id
}

pub State is store.Tables

pub const database = saved_state.Database<State>.new()

pub fn State.role_of(self, member_id: Str) -> Role { @roles.get(member_id) else :farmer }

pub State is saved_state.Stored {
  keeps_members = true

  // This runs after every change, whichever route made it. If a rule is broken, nothing is saved.
  fn rules(before: State, after: State, edit tx: Tx) {
    // A new table won't compile until it's listed here.
    State { roles } = after

    by_admin = roles.all_changes(before.roles, (_, _, _) => tx.role >= admin_rank)
    tx.guard_rule("only the admin gives roles", by_admin)
  }
}
