// The stored data. Every change to it has to pass `State.rules`, in rules.stet.
part rules, quota

import error
import server/private_rows { Private }
import server/saved_state { Tx }
import server/store
import ./catalog { Crop, Fertilizer, Manure }
import ./events { Entry, Event }
import ./farm { Farm }
import ./field { Needs }
import ./indexes { HistoryIndexes }
import ./units { Season }

// Everyone who joins is a farmer until the admin gives them another role.
pub type Role = farmer | clerk | agronomist

// The admin's rank in server/members. Clerks and agronomists aren't ranks, as neither may do all
// that the other may.
pub const admin_rank = 1

pub type State {
  pub roles: store.Table<Text, Role> = store.Table(),  // by member id
  pub season: Season? = none,                          // none until the first is opened
  pub crops: store.Table<Text, Crop> = store.Table(),
  pub fertilizers: store.Table<Text, Fertilizer> = store.Table(),
  pub manures: store.Table<Text, Manure> = store.Table(),
  // By farmer id. A farm can be large, so it's frozen, and reads and rules don't copy it.
  pub farms: store.Table<Text, Private<Frozen<Farm>>> = store.Table(),
  // By farmer id and entry id.
  pub history: store.Table<(Text, Text), Private<Entry>, store.InMemory, HistoryIndexes> =
    store.Table(),
}

pub State is store.Tables

pub const database = saved_state.Database<State>.new()

pub fn State.role_of(self, member_id: Str) -> Role { @roles.get(member_id) else :farmer }

// Returns none for another farmer. Staff who farm are only farmers on their own land.
pub fn State.role_on(self, farmer_id: Str, member_id: Str) -> Role? {
  if member_id == farmer_id { return :farmer }
  role = @role_of(member_id)
  if role is :farmer { none } else { role }
}

// These three take a name from a request's body, and fail with 400 if the catalog doesn't have it.
pub fn State.crop(self, name: Str) -> Crop { in_catalog("crop", @crops.get(name)) }

pub fn State.fertilizer(self, name: Str) -> Fertilizer {
  in_catalog("product", @fertilizers.get(name))
}

pub fn State.manure(self, name: Str) -> Manure { in_catalog("product", @manures.get(name)) }

fn in_catalog<T>(body_field: Str, take found: T?) -> T {
  error.check_field(body_field, found, "isn't in the catalog")
}

pub fn State.current_season(self) -> Season {
  @season else fail error.conflict("an agronomist has to open a season first", code: "no_season")
}

pub fn State.needs(self) -> Needs {
  by_crop = Map.of(@crops.all().to_list(), ((name, crop)) => (name, crop.need_kg_per_ha))
  Needs { season: @current_season(), by_crop }
}
