// These tests break each rule in `State.rules` on purpose. The routes never do, so nothing else
// would notice if a rule were weakened or removed.
import ./field { Field, Plot }
import ./ledger

// Returns the name of the rule that refuses this edit by `user_id`, or "" if it's allowed.
fn refusal(user_id: Str, make_edit: fn(edit State)) -> Text {
  var before = State { season: 2027 }
  before.roles.put("agnes", :agronomist)
  before.roles.put("clem", :clerk)
  refusal_in(before, user_id, make_edit)
}

fn refusal_in(before: State, user_id: Str, make_edit: fn(edit State)) -> Text {
  rank = if user_id == "admin" { admin_rank } else { 0 }
  var after = copy before, tx = saved_state.fake_tx(user_id, Moment.epoch(), rank)
  make_edit(edit after)
  saved_state.run_rules(before, after, edit tx)
  if tx.broken_rule is some(rule) { "{rule.text()}" } else { "" }
}

test "only the admin gives roles" {
  expect refusal("admin", state => state.roles.put("ann", :clerk)) == ""
  expect refusal(each("ann", "agnes"), state => state.roles.put("ann", :clerk))
    == "only the admin gives roles"
}

test "only an agronomist changes the catalog or the season" {
  user = each("agnes", "clem", "ann", "admin")
  expected = if user == "agnes" {
    ""
  } else {
    "only an agronomist changes the catalog or the season"
  }

  expect refusal(user, state => state.season = 2028) == expected
  expect refusal(user, state => state.crops.put("rice", Crop { need_kg_per_ha: 90 })) == expected

  urea = Fertilizer { nitrogen_percent: 46, bag_kg: 50 }
  expect refusal(user, state => state.fertilizers.put("urea", urea)) == expected

  goat = Manure { nitrogen_percent: 1, release_percent: [50] }
  expect refusal(user, state => state.manures.put("goat", goat)) == expected
}

test "seasons are opened one after another" {
  season: Season? = each(some(2026), some(2029), none)
  expect refusal("agnes", state => state.season = season) == "seasons are opened one after another"
}

test "the catalog has at most 1,000 of each kind" {
  (count, expected) = each((1_000, ""), (1_001, "The catalog is full."))
  crop = Crop { need_kg_per_ha: 90 }
  urea = Fertilizer { nitrogen_percent: 46, bag_kg: 50 }
  goat = Manure { nitrogen_percent: 1, release_percent: [50] }
  expect refusal("agnes", state => for i in 0..count { state.crops.put("{i}", crop) }) == expected
  expect refusal("agnes", state => for i in 0..count { state.fertilizers.put("{i}", urea) })
    == expected
  expect refusal("agnes", state => for i in 0..count { state.manures.put("{i}", goat) }) == expected
}

// Gives Ann a new farm with this field, and an entry which says that its area is 100.
fn register(edit state: State, take new: Field) {
  var land = Farm.new()
  land.register("hill", new)
  state.farms.put("ann", Private("ann", Frozen.of(land)))
  state.history.put(("ann", "1"), registration())
}

fn registration() -> Private<Entry> {
  plot = Plot { field: "hill", name: "Hill", area_m2: 100 }
  Private("ann", Entry { at: Moment.epoch(), by: "agnes", season: 2027, event: :registered(plot) })
}

fn hill() -> Field { Field { name: "Hill", area: 100 } }

test "nobody who has land changes the catalog" {
  user = each("ann", "bob", "agnes")  // Bob's farm is empty, and Agnes has never had one.
  var before = State { season: 2027 }
  before.roles.put(user, :agronomist)
  before.crops.put("maize", Crop { need_kg_per_ha: 120 })
  before.farms.put("bob", Private("bob", Frozen.of(Farm.new())))
  register(edit before, hill())

  expected = if user == "ann" { "nobody who has land changes the catalog" } else { "" }
  for name in ["maize", "rice"] {
    expect refusal_in(before, user, state => state.crops.put(name, Crop { need_kg_per_ha: 90 }))
      == expected
  }

  urea = Fertilizer { nitrogen_percent: 46, bag_kg: 50 }
  expect refusal_in(before, user, state => state.fertilizers.put("urea", urea)) == expected

  goat = Manure { nitrogen_percent: 1, release_percent: [50] }
  expect refusal_in(before, user, state => state.manures.put("goat", goat)) == expected
  expect refusal_in(before, user, state => state.season = 2028) == ""
}

test "only its farmer or the staff change a farm" {
  expect refusal("agnes", state => register(edit state, hill())) == ""
  expect refusal(each("bob", "admin", ""), state => register(edit state, hill()))
    == "only its farmer or the staff change a farm"
}

test "each change to a farm is in its history" {
  expect refusal("ann", state => state.farms.put("ann", Private("ann", Frozen.of(Farm.new()))))
    == "each change to a farm is in its history"
}

test "a history is only added to" {
  var before = State {}, tx = saved_state.fake_tx("ann", Moment.epoch())
  register(edit before, hill())
  var after = copy before
  after.history.remove(("ann", "1"))
  saved_state.run_rules(before, after, edit tx)
  expect tx.broken_rule is some(rule) and "{rule.text()}" == "a history is only added to"
}

test "a farm's land and nitrogen are what its history adds up to" {
  expect refusal("agnes", state => register(edit state, Field { ..hill(), area: 101 }))
    == "a farm's land is what its history adds up to"

  var manured = hill()
  manured.nitrogen.add(ledger.Batch { source: :manure, season: 2027, releases: [1] })
  expect refusal("agnes", state => register(edit state, manured))
    == "a farm's nitrogen is what its history adds up to"
}

test "what one farm passes on, another receives" {
  var before = State {}
  before.roles.put("agnes", :agronomist)
  register(edit before, hill())

  (area, grams) = each((100, 0), (101, 0), (100, 1))
  var arrived = Field { name: "Hill", area }, his = Farm.new()
  arrived.nitrogen.add(ledger.Batch { source: :manure, season: 2027, releases: [grams] })
  his.register("hill", arrived)
  sent = events.TransferredOut { to: "bob", fields: [hill().plot("hill")], nitrogen_g: 0 }
  received = events.TransferredIn { from: "ann", fields: [arrived.plot("hill")], nitrogen_g: grams }
  refused = refusal_in(before, "agnes", state => {
    state.farms.put("ann", Private("ann", Frozen.of(Farm.new())))
    state.history.put(("ann", "2"), entry_of("ann", :transferred_out(sent)))
    state.farms.put("bob", Private("bob", Frozen.of(his)))
    state.history.put(("bob", "3"), entry_of("bob", :transferred_in(received)))
  })

  expect refused
    == if (area, grams) == (100, 0) { "" } else { "what one farm passes on, another receives" }
}

fn cancellation(id: Str) -> Private<Entry> {
  canceled = events.Canceled { entry: id, removed_g: 0 }
  Private("ann", Entry {
    at: Moment.epoch(),
    by: "agnes",
    season: 2027,
    event: :canceled(canceled),
  })
}

test "no entry is canceled twice" {
  var state = State {}
  state.history.put(("ann", "3"), cancellation("1"))
  expect state.history.has_conflict(("ann", "4"), cancellation("1"))
  expect not state.history.has_conflict(("ann", "4"), cancellation("2"))
}

fn entry_of(farmer: Str, event: Event) -> Private<Entry> {
  Private(farmer, Entry { at: Moment.epoch(), by: "agnes", season: 2027, event })
}

test "a new entry is for this season or the 20 before" {
  (current, is_allowed) = each((2026, false), (2027, true), (2047, true), (2048, false))
  var before = State { season: Season(current) }
  before.roles.put("agnes", :agronomist)
  before.history.put(("ann", "old"), registration())  // Stored entries stay, whatever their age.
  expect refusal_in(before, "agnes", state => state.crops.put("rice", Crop { need_kg_per_ha: 90 }))
    == ""
  expect refusal_in(before, "agnes", state => register(edit state, hill()))
    == if is_allowed { "" } else { "a new entry is for this season or the 20 before" }
}

test "a full history takes no more entries, even if they leave the farm as it is" {
  set_time_limit(120s)
  same = events.Amended { field: "hill", name: "Hill", area_m2: 100, was_area_m2: 100 }
  entry = entry_of("ann", :amended(same))
  var before = State {}
  before.roles.put("agnes", :agronomist)
  register(edit before, hill())
  for i in 2..100_000 { before.history.put(("ann", "{i}"), entry) }
  expect refusal_in(before, "agnes", state => state.history.put(("ann", "last"), entry)) == ""

  before.history.put(("ann", "last"), entry)
  expect refusal_in(before, "agnes", state => state.history.put(("ann", "extra"), entry))
    .contains("100,000 entries")
}

type Few = Int where 0 <= it <= 3

test "an entry of any kind is allowed exactly when its own farm's history has room" (
  event: Event,
  hers: Few,
  his: Few,
  changes_farm: Bool,
) {
  var before = State {}
  for i in 0..hers { before.history.put(("ann", "{i}"), entry_of("ann", event)) }
  for i in 0..his { before.history.put(("bob", "{i}"), entry_of("bob", event)) }

  var after = copy before
  after.history.put(("ann", "new"), entry_of("ann", event))
  if changes_farm {
    after.farms.put("ann", Private("ann", Frozen.of(Farm.new())))
  }

  expect Quota { entries: 2 }.allows(before, after) == (hers < 2)

  // Bob, as staff on her farm, is held back neither by her limit nor by his own.
  quota = Quota { farmers_entries: 2 }
  expect quota.leaves_room_for_staff(before, after, "ann") == (hers < 2)
  expect quota.leaves_room_for_staff(before, after, "bob")
}

fn division(farmer: Str, count: Size) -> Private<Entry> {
  parts = List.filled(count, Plot { field: "part", name: "Part", area_m2: 1 })
  entry_of(farmer, :divided(events.Divided { field: "hill", parts }))
}

test "a farm's own earlier divisions limit its next one, and nothing else" (hers: Few, his: Few) {
  var before = State {}
  for id in ["1", "2"] {
    before.history.put(("ann", id), division("ann", hers))
    before.history.put(("bob", id), division("bob", his))
  }

  count = each(2, 3)
  var divided = copy before, registered = copy before
  divided.history.put(("ann", "3"), division("ann", count))
  registered.history.put(("ann", "3"), registration())
  expect Quota { parts: 4 }.allows(before, divided) == (2 * hers + count <= 4)
  expect Quota { parts: 4 }.allows(before, registered)
}

// Returns what the real rules say to `author`'s adding an entry to Ann's history.
fn answer_to(before: State, author: Str, entry: Private<Entry>) -> Text {
  refused = refusal_in(before, author, state => state.history.put(("ann", "new"), entry))
  if refused.contains("ask the staff") { return "kept" }
  if refused.contains("100,000 entries and 10,000 parts") { "full" } else { refused }
}

test "the last 10,000 entries are for the staff, whatever the farmer's role" {
  set_time_limit(120s)
  var before = State {}
  before.roles.put("clem", :clerk)
  for count in [89_999, 90_000, 100_000] {
    for i in before.history.count_under("ann")..count {
      before.history.put(("ann", "{i}"), registration())
    }

    entry = cancellation("1")
    expect answer_to(before, "clem", entry) == if count < 100_000 { "" } else { "full" }
    for role in Role.all {
      before.roles.put("ann", role)
      expect answer_to(before, "ann", entry) == if count < 90_000 { "" } else { "kept" }
    }
  }
}

type PartCount = Int where 2 <= it <= 100

test "the last 1,000 parts are for the staff, and only a division is refused for them" (
  count: PartCount,
  role: Role,
) {
  set_time_limit(5m)
  total = each(9_000, 9_001, 9_500, 10_000, 10_001)
  var before = State {}
  before.roles.put("agnes", :agronomist)
  before.roles.put("ann", role)
  before.history.put(("ann", "1"), division("ann", total - count))
  before.history.put(("bob", "1"), division("bob", count))

  divided = division("ann", count)
  expect answer_to(before, "ann", divided) == if total <= 9_000 { "" } else { "kept" }
  expect answer_to(before, "agnes", divided) == if total <= 10_000 { "" } else { "full" }
  expect answer_to(before, "ann", cancellation("1")) == ""
}
