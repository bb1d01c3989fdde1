// The stored data, and the rules that every change to it has to pass.
import error
import server/saved_state { Tx }
import server/store
import ./catalog { Crop, Fertilizer, Manure }
import ./units { Season }

// Everyone who joins is a farmer until the admin gives them another role.
pub type Role = farmer | clerk | agronomist

// The admin's rank in server/members. Clerks and agronomists aren't ranks, as neither may do all
// that the other may.
pub const admin_rank = 1

pub type State {
  pub roles: store.Table<Text, Role> = store.Table(),  // by member id
  pub season: Season? = none,                          // none until the first is opened
  pub crops: store.Table<Text, Crop> = store.Table(),
  pub fertilizers: store.Table<Text, Fertilizer> = store.Table(),
  pub manures: store.Table<Text, Manure> = store.Table(),
}

pub State is store.Tables

pub const database = saved_state.Database<State>.new()

pub fn State.role_of(self, member_id: Str) -> Role { @roles.get(member_id) else :farmer }

pub fn State.current_season(self) -> Season {
  @season else fail error.conflict("an agronomist has to open a season first", code: "no_season")
}

pub State is saved_state.Stored {
  keeps_members = true

  // This runs after every change, whichever route made it. If a rule is broken, nothing is saved.
  fn rules(before: State, after: State, edit tx: Tx) {
    // A new table won't compile until it's listed here.
    State { roles, season, crops, fertilizers, manures } = after
    is_agronomist = before.role_of(tx.user_id) is :agronomist

    by_admin = roles.all_changes(before.roles, (_, _, _) => tx.role >= admin_rank)
    tx.guard_rule("only the admin gives roles", by_admin)

    agronomy_is_unchanged = season == before.season
      and crops.all_changes(before.crops, (_, _, _) => false)
      and fertilizers.all_changes(before.fertilizers, (_, _, _) => false)
      and manures.all_changes(before.manures, (_, _, _) => false)
    tx.guard_rule(
      "only an agronomist changes the catalog or the season",
      is_agronomist or agronomy_is_unchanged,
    )

    // Skipping a season would lose what manure releases in it.
    in_order = if before.season is some(last) {
      season is some(next) and 0 <= next - last <= 1
    } else {
      true
    }

    tx.guard_rule("seasons are opened one after another", in_order)

    tx.guard_rule(
      "the catalog has at most 1,000 of each kind",
      crops.size() <= 1_000 and fertilizers.size() <= 1_000 and manures.size() <= 1_000,
      message: "The catalog is full.",
    )
  }
}
