// The rules that every change to the stored data has to pass, with a function for each.
part of state

pub State is saved_state.Stored {
  keeps_members = true

  // This runs after every change, whichever route made it. If a rule is broken, nothing is saved.
  fn rules(before: State, after: State, edit tx: Tx) {
    // A new table won't compile until it's listed here, so that it isn't left without a rule.
    State { roles: _, season: _, crops: _, fertilizers: _, manures: _, farms: _, history: _ } =
      after

    // These are proved for every route, which only works for a rule that's listed right here.
    by_admin = tx.keeps_rule("only the admin gives roles", admin_gives_roles(before, after, tx))
    proved require by_admin

    by_agronomist = tx.keeps_rule(
      "only an agronomist changes the catalog or the season",
      agronomist_sets_catalog_and_season(before, after, tx),
    )
    proved require by_agronomist

    by_landless = tx.keeps_rule(
      "nobody who has land changes the catalog",
      landless_member_sets_catalog(before, after, tx),
    )
    proved require by_landless

    in_order = tx.keeps_rule("seasons are opened one after another", seasons_follow(before, after))
    proved require in_order

    only_added = tx.keeps_rule("a history is only added to", history_only_grows(before, after))
    proved require only_added

    recorded =
      tx.keeps_rule("each change to a farm is in its history", changes_are_recorded(before, after))
    proved require recorded

    by_insider = tx.keeps_rule(
      "only its farmer or the staff change a farm",
      insiders_change_farms(before, after, tx),
    )
    proved require by_insider

    recent = tx.keeps_rule(
      "a new entry is for this season or the 20 before",
      new_entries_are_recent(before, after),
    )
    proved require recent

    apply_checked_rules(before, after, edit tx)
  }
}

// These aren't proved. The ones with a message are limits, which a request can reach and get 409.
fn apply_checked_rules(before: State, after: State, edit tx: Tx) {
  tx.guard_rule("a farm's nitrogen is what its history adds up to", nitrogen_adds_up(before, after))
  tx.guard_rule("a farm's land is what its history adds up to", land_adds_up(before, after))
  tx.guard_rule("what one farm passes on, another receives", transfers_balance(before, after))

  tx.guard_rule(
    "the catalog has at most 1,000 of each kind",
    catalog_fits(after),
    message: "The catalog is full.",
  )

  // This comes before the quota, so that it's still the farmer's answer when all of that is used.
  tx.guard_rule(
    "a farmer leaves room for the staff",
    Quota {}.leaves_room_for_staff(before, after, tx.user_id),
    message: "A farmer may take their farm to 90,000 entries and 9,000 parts, so ask the staff.",
  )

  tx.guard_rule(
    "a farm stays within its quota",
    Quota {}.allows(before, after),
    message: "A farm may have 500 fields, 100,000 entries and 10,000 parts in all its divisions.",
  )
}

// The proved rules.

fn admin_gives_roles(before: State, after: State, tx: Tx) -> Bool {
  after.roles.all_changes(before.roles, (_, _, _) => tx.role >= admin_rank)
}

fn agronomist_sets_catalog_and_season(before: State, after: State, tx: Tx) -> Bool {
  before.role_of(tx.user_id) is :agronomist
    or (catalog_is_unchanged(before, after) and after.season == before.season)
}

// A farmer's allowance depends on the catalog. A withdrawn field is on nobody's farm.
fn landless_member_sets_catalog(before: State, after: State, tx: Tx) -> Bool {
  if catalog_is_unchanged(before, after) { return true }
  own = before.farms.get(tx.user_id) else return true
  opened(own).fields.is_empty()
}

fn catalog_is_unchanged(before: State, after: State) -> Bool {
  after.crops.all_changes(before.crops, (_, _, _) => false)
    and after.fertilizers.all_changes(before.fertilizers, (_, _, _) => false)
    and after.manures.all_changes(before.manures, (_, _, _) => false)
}

// Skipping a season would lose what manure releases in it.
fn seasons_follow(before: State, after: State) -> Bool {
  last = before.season else return true
  after.season is some(next) and 0 <= next - last <= 1
}

fn history_only_grows(before: State, after: State) -> Bool {
  after.history.all_changes(before.history, ((farmer, _), old_entry, new_entry) => {
    old_entry is none and new_entry?.owner == farmer
  })
}

fn changes_are_recorded(before: State, after: State) -> Bool {
  after.farms.all_changes(before.farms, (farmer, _, new_farm) => {
    new_farm?.owner == farmer
      and after.history.count_under(farmer) > before.history.count_under(farmer)
  })
}

fn insiders_change_farms(before: State, after: State, tx: Tx) -> Bool {
  after.history.all_changes(before.history, ((farmer, _), _, _) => {
    before.role_on(farmer, tx.user_id) is not none
  })
}

// Work from any longer ago could give a crop nothing now, so its season must be a slip.
fn new_entries_are_recent(before: State, after: State) -> Bool {
  after.history.all_changes(before.history, (_, _, new_entry) => {
    if after.season is some(current) and new_entry is some(row) {
      0 <= current - opened(row).season <= 20
    } else {
      true
    }
  })
}

// The rules that are only checked. The last two are in quota.stet.

fn nitrogen_adds_up(before: State, after: State) -> Bool {
  after.history.totals_match(
    before.history,
    key: row => row.owner,
    amount: row => opened(row).event.nitrogen_change(),
    totals: after.farms,
    totals_before: before.farms,
    total: row => opened(row).total_nitrogen(),
  )
}

fn land_adds_up(before: State, after: State) -> Bool {
  after.history.totals_match(
    before.history,
    key: row => row.owner,
    amount: row => opened(row).event.area_change(),
    totals: after.farms,
    totals_before: before.farms,
    total: row => opened(row).total_area(),
  )
}

fn transfers_balance(before: State, after: State) -> Bool {
  net_transfer(before, after, event => event.nitrogen_change()) == 0
    and net_transfer(before, after, event => event.area_change()) == 0
}

// Adds up an amount over the entries of the transfers that a change makes.
fn net_transfer(before: State, after: State, amount: fn(Event) -> Int) -> i128 {
  after.history.total_change(before.history, row => {
    event = opened(row).event
    if event is :transferred_out(_) | :transferred_in(_) { amount(event) } else { 0 }
  })
}

fn catalog_fits(state: State) -> Bool {
  state.crops.size() <= 1_000
    and state.fertilizers.size() <= 1_000
    and state.manures.size() <= 1_000
}

// Reads a row as its owner, whoever made the change. A claim in main.stet keeps this to the rules.
fn opened<T>(row: Private<T>) -> read T {
  row.read(private_rows.read_as(row.owner)) else panic("an owner can read their own row")
}
