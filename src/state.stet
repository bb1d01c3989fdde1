// The stored data, and the rules that every change to it has to pass.
import error
import server/private_rows { Private }
import server/saved_state { Tx }
import server/store
import ./catalog { Crop, Fertilizer, Manure }
import ./events { Entry, Event }
import ./farm { Farm }
import ./field { Needs }
import ./indexes { HistoryIndexes }
import ./units { Season }

// Everyone who joins is a farmer until the admin gives them another role.
pub type Role = farmer | clerk | agronomist

// The admin's rank in server/members. Clerks and agronomists aren't ranks, as neither may do all
// that the other may.
pub const admin_rank = 1

pub type State {
  pub roles: store.Table<Text, Role> = store.Table(),  // by member id
  pub season: Season? = none,                          // none until the first is opened
  pub crops: store.Table<Text, Crop> = store.Table(),
  pub fertilizers: store.Table<Text, Fertilizer> = store.Table(),
  pub manures: store.Table<Text, Manure> = store.Table(),
  // By farmer id. A farm can be large, so it's frozen, and reads and rules don't copy it.
  pub farms: store.Table<Text, Private<Frozen<Farm>>> = store.Table(),
  // By farmer id and entry id.
  pub history: store.Table<(Text, Text), Private<Entry>, store.InMemory, HistoryIndexes> =
    store.Table(),
}

pub State is store.Tables

pub const database = saved_state.Database<State>.new()

pub fn State.role_of(self, member_id: Str) -> Role { @roles.get(member_id) else :farmer }

// Returns none for another farmer. Staff who farm are only farmers on their own land.
pub fn State.role_on(self, farmer_id: Str, member_id: Str) -> Role? {
  if member_id == farmer_id { return :farmer }
  role = @role_of(member_id)
  if role is :farmer { none } else { role }
}

pub fn State.current_season(self) -> Season {
  @season else fail error.conflict("an agronomist has to open a season first", code: "no_season")
}

pub fn State.needs(self) -> Needs {
  by_crop = Map.of(@crops.all().to_list(), ((name, crop)) => (name, crop.need_kg_per_ha))
  Needs { season: @current_season(), by_crop }
}

pub State is saved_state.Stored {
  keeps_members = true

  // This runs after every change, whichever route made it. If a rule is broken, nothing is saved.
  fn rules(before: State, after: State, edit tx: Tx) {
    // A new table won't compile until it's listed here.
    State { roles, season, crops, fertilizers, manures, farms, history } = after
    is_agronomist = before.role_of(tx.user_id) is :agronomist

    by_admin = roles.all_changes(before.roles, (_, _, _) => tx.role >= admin_rank)
    kept_by_admin = tx.keeps_rule("only the admin gives roles", by_admin)
    proved require kept_by_admin

    catalog_is_unchanged = crops.all_changes(before.crops, (_, _, _) => false)
      and fertilizers.all_changes(before.fertilizers, (_, _, _) => false)
      and manures.all_changes(before.manures, (_, _, _) => false)
    kept_by_agronomist = tx.keeps_rule(
      "only an agronomist changes the catalog or the season",
      is_agronomist or (catalog_is_unchanged and season == before.season),
    )
    proved require kept_by_agronomist

    // Their own allowance depends on it. A withdrawn field is on nobody's farm.
    has_land = before.farms.get(tx.user_id) is some(own)
      and not contents(own, private_rows.read_as(own.owner)).fields.is_empty()
    kept_by_landless =
      tx.keeps_rule("nobody who has land changes the catalog", catalog_is_unchanged or not has_land)
    proved require kept_by_landless

    // Skipping a season would lose what manure releases in it.
    in_order = if before.season is some(last) {
      season is some(next) and 0 <= next - last <= 1
    } else {
      true
    }

    kept_in_order = tx.keeps_rule("seasons are opened one after another", in_order)
    proved require kept_in_order

    tx.guard_rule(
      "the catalog has at most 1,000 of each kind",
      crops.size() <= 1_000 and fertilizers.size() <= 1_000 and manures.size() <= 1_000,
      message: "The catalog is full.",
    )

    only_added = history.all_changes(before.history, ((farmer, _), old_entry, new_entry) => {
      old_entry is none and new_entry?.owner == farmer
    })

    kept_only_added = tx.keeps_rule("a history is only added to", only_added)
    proved require kept_only_added

    is_recorded = farms.all_changes(before.farms, (farmer, _, new_farm) => {
      new_farm?.owner == farmer and history.count_under(farmer) > before.history.count_under(farmer)
    })

    kept_is_recorded = tx.keeps_rule("each change to a farm is in its history", is_recorded)
    proved require kept_is_recorded

    by_insider = history.all_changes(before.history, ((farmer, _), _, _) => {
      before.role_on(farmer, tx.user_id) is not none
    })

    kept_by_insider = tx.keeps_rule("only its farmer or the staff change a farm", by_insider)
    proved require kept_by_insider

    // Work from any longer ago could give a crop nothing now, so its season must be a slip.
    is_recent = history.all_changes(before.history, (_, _, new_entry) => {
      if season is some(current) and new_entry is some(row) {
        0 <= current - contents(row, private_rows.read_as(row.owner)).season <= 20
      } else {
        true
      }
    })

    kept_is_recent = tx.keeps_rule("a new entry is for this season or the 20 before", is_recent)
    proved require kept_is_recent

    nitrogen_adds_up = history.totals_match(
      before.history,
      key: row => row.owner,
      amount: row => contents(row, private_rows.read_as(row.owner)).event.nitrogen_change(),
      totals: farms,
      totals_before: before.farms,
      total: row => contents(row, private_rows.read_as(row.owner)).total_nitrogen(),
    )
    tx.guard_rule("a farm's nitrogen is what its history adds up to", nitrogen_adds_up)

    land_adds_up = history.totals_match(
      before.history,
      key: row => row.owner,
      amount: row => contents(row, private_rows.read_as(row.owner)).event.area_change(),
      totals: farms,
      totals_before: before.farms,
      total: row => contents(row, private_rows.read_as(row.owner)).total_area(),
    )
    tx.guard_rule("a farm's land is what its history adds up to", land_adds_up)

    transfers_balance = net_transfer(before, after, event => event.nitrogen_change()) == 0
      and net_transfer(before, after, event => event.area_change()) == 0
    tx.guard_rule("what one farm passes on, another receives", transfers_balance)

    // This comes first, so that it's still the farmer's answer when the whole quota is used.
    tx.guard_rule(
      "a farmer leaves room for the staff",
      Quota {}.leaves_room_for_staff(before, after, tx.user_id),
      message: "A farmer may take their farm to 90,000 entries and 9,000 parts, so ask the staff.",
    )

    tx.guard_rule(
      "a farm stays within its quota",
      Quota {}.allows(before, after),
      message: "A farm may have 500 fields, 100,000 entries and 10,000 parts in all its divisions.",
    )
  }
}

// Adds up an amount over the entries of the transfers that a change makes.
fn net_transfer(before: State, after: State, amount: fn(Event) -> Int) -> i128 {
  after.history.total_change(before.history, row => {
    event = contents(row, private_rows.read_as(row.owner)).event
    if event is :transferred_out(_) | :transferred_in(_) { amount(event) } else { 0 }
  })
}

// The most that one farm may have. `parts` counts those of every division in its history, since
// each takes memory for good, and a cancel may have to follow them all.
data Quota {
  fields: Int = 500,
  entries: Int = 100_000,
  parts: Int = 10_000,
  // How far its own farmer may take those counts. The rest is kept for the staff.
  farmers_entries: Int = 90_000,
  farmers_parts: Int = 9_000,
}

fn Quota.allows(self, before: State, after: State) -> Bool {
  fields_fit = after.farms.all_changes(before.farms, (_, _, new_farm) => {
    new_farm is some(row) and contents(row, private_rows.read_as(row.owner)).fields.size <= @fields
  })

  // An entry needn't change its farm, so this goes by the history's own rows.
  entries_fit = after.history.all_changes(before.history, ((farmer, _), _, _) => {
    after.history.count_under(farmer) <= @entries
  })

  // A farm that was saved with more parts can still do everything but divide.
  parts_fit = after.history.all_changes(before.history, ((farmer, _), _, _) => {
    had = indexes.part_count(before, farmer)
    indexes.part_count(after, farmer) <= max(had, @parts)
  })

  fields_fit and entries_fit and parts_fit
}

// This looks only at the author's own farm, so their role makes no difference.
fn Quota.leaves_room_for_staff(self, before: State, after: State, author: Text) -> Bool {
  had_entries = before.history.count_under(author)
  had_parts = indexes.part_count(before, author)
  after.history.count_under(author) <= max(had_entries, @farmers_entries)
    and indexes.part_count(after, author) <= max(had_parts, @farmers_parts)
}

fn contents<T>(row: Private<T>, reader: private_rows.Reader) -> read T {
  row.read(reader) else panic("the rules read each row as its owner")
}
