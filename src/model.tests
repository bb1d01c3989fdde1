// Takes the same steps on the server and on the model in plain_farm.tests, and compares them to the
// gram after each one. The quantities are uneven, so nearly every step has to round.
import json
import random
import server/scenarios { Reply, TestClient, kill, start }
import ./coop { People, part_ids, path, refusal, with_people }
import ./plain_farm { Crop, Dose, Fertilizer, Line, Manure, Model, Sack }

with scenarios

type Pick = Int where 0 <= it <= 5

// `is_late` has an agronomist record it for an earlier season, which `lateness` picks. `insists`
// sends `over_allowance` with a spreading, and `replace` with a planting.
data Work {
  field: Pick,
  product: Pick,
  amount: Pick,
  is_late: Bool,
  insists: Bool,
  lateness: Pick = 0,
}

type Step =
  | plant(Work)
  | replant(Work)
  | manure(Work)
  | buy_and_spread(Work)
  | spread_bags(Work)
  | collect(field: Pick, product: Pick, amount: Pick)
  | divide(field: Pick, shape: Pick)
  | combine(field: Pick, count: Pick)
  | amend(field: Pick, area: Pick)
  | transfer(field: Pick, count: Pick, to: Pick, with_shed: Bool)
  | withdraw(Pick)
  | cancel_withdrawal(Pick)
  | cancel_spreading(Pick)
  | cancel_collection(Pick)
  | revise_catalog(Pick)
  | revise_need(crop: Pick, need: Pick)
  | next_season
  | crash

type Steps = List<Step> where it.size <= 30

const areas = [10_007, 9_001, 23_456, 7, 313, 5_120_000]
const manure_weights = [777, 10_001, 333_333, 1_000_001, 12_345_678, 8_192_000_001]
const fertilizer_weights = [3, 1_001, 7_777, 25_000, 50_003, 12_800_001]
const seasons_late = [1, 1, 1, 1, 20, 21]
const crop_names: List<Text> = ["maize", "beans"]
const fertilizer_names: List<Text> = ["urea", "npk"]
const farmer_names: List<Text> = ["ann", "bob", "cy"]

data Spreading { farmer: Text, reply: Reply, sacks: List<Sack> }

// The lists have what can still be canceled, each with the farmer whose entry it is.
data Trial {
  people: People,
  model: Model = Model {},
  spreadings: List<Spreading> = [],
  collections: List<(Text, Reply, Sack)> = [],
  withdrawals: List<(Text, Reply)> = [],
}

fn decimal(thousandths: Int) -> Text { "{thousandths / 1_000}.{(thousandths % 1_000).zero_pad(3)}" }

fn decimals(thousandths: [Int]) -> Text { "[{thousandths.map(n => decimal(n)).join(",")}]" }

fn Trial.revise_catalog(edit self, n: Pick) {
  @model.crops["maize"] = Crop { need: 120_001 - 9_973 * n }
  @model.crops["beans"] = Crop {
    need: 20_003 + n,
    residues: List.filled_by(2 + n % 2, i => 30_011 / (i + 1) + n),
  }

  @model.fertilizers["urea"] = Fertilizer { strength: 46_001 - 1_009 * n, bag: 50_000 - 7 * n }
  @model.fertilizers["npk"] = Fertilizer { strength: 10_333 + 501 * n, bag: 25_001 + 4_999 * n }
  @model.manures["cattle"] = Manure {
    strength: 503 + 97 * n,
    shares: [40_001 - 8_000 * n, 20_003, 9_997 + 14_000 * n - n],
  }

  for name, it in @model.crops {
    @enter(
      "/crops/{name}",
      ("need_kg_per_ha", decimal(it.need)),
      ("residue_kg_per_ha", decimals(it.residues)),
    )
  }

  for name, it in @model.fertilizers {
    @enter(
      "/fertilizers/{name}",
      ("nitrogen_percent", decimal(it.strength)),
      ("bag_kg", decimal(it.bag)),
    )
  }

  for name, it in @model.manures {
    @enter(
      "/manures/{name}",
      ("nitrogen_percent", decimal(it.strength)),
      ("release_percent", decimals(it.shares)),
    )
  }
}

// Sends just the need, so the crop keeps its residue.
fn Trial.revise_need(edit self, crop: Str, need: Int) {
  @model.crops[crop].need = need
  reply = @people.agnes.put("/crops/{crop}", "\{\"need_kg_per_ha\":{decimal(need)}}")
  expect reply.json_at("residue_kg_per_ha") == decimals(@model.crops[crop].residues)
}

fn Trial.enter(self, route: Str, a: (Str, Text), b: (Str, Text)) {
  expect @people.agnes.put(route, "\{\"{a.0}\":{a.1},\"{b.0}\":{b.1}}").status() == 200
}

// Counts back from the newest field that anyone farms.
fn Trial.field_id(self, pick: Int) -> Text {
  ids = @farmed_ids()
  ids[pick % ids.size]
}

fn Trial.farmed_ids(self) -> List<Text> {
  @model.patches().filter((_, patch) => patch.farmer is not none).keys().sorted().reversed()
}

fn Trial.farmer_of(self, pick: Int) -> Text {
  @model.patches()[@field_id(pick)].farmer else panic("a withdrawn field isn't picked")
}

// Returns the ids of all of one farmer's fields, starting with the one that's picked.
fn Trial.farm_from(self, pick: Int) -> List<Text> {
  ids = @model.patches_of(@farmer_of(pick)).keys().sorted().reversed()
  first = ids.find(@field_id(pick)) else panic("a field is on its farmer's farm")
  List.filled_by(ids.size, i => ids[(first + i) % ids.size])
}

fn Trial.season_of(self, work: Work) -> Int {
  @model.season - if work.is_late { seasons_late[work.lateness] } else { 0 }
}

// Returns true if the work has to be refused for its season.
fn Trial.is_distant(self, work: Work, reply: Reply) -> Bool {
  if @model.season - @season_of(work) <= 20 { return false }
  expect refusal(reply) == "409 distant_season"
  expect reply.text_at("message").contains("{@model.season}")
  true
}

fn Trial.plant(edit self, work: Work, by_agronomist: Bool) {
  (id, season, crop) = (@field_id(work.field), @season_of(work), crop_names[work.product % 2])
  (patch, farmer) = (@model.patches()[id], @farmer_of(work.field))
  sender = if by_agronomist { @people.agnes } else { @people.client(farmer) }
  reply = sender.post(
    path(id, "plantings", farmer),
    json.object().put("crop", crop).put("season", season).put("replace", work.insists).finish(),
  )
  if not by_agronomist and (work.is_late or patch.crops.has(season)) {
    expect refusal(reply) == "403 not_allowed"
    return
  }

  if @is_distant(work, reply) { return }
  lost = patch.residue_of(season)
  if work.is_late and lost > 0 and not work.insists {
    expect refusal(reply) == "409 would_replace"
    expect reply.text_at("message").words().has("{lost}")
    return
  }

  expect reply.status() == 201 and reply.int_at("event.replaced_g") == lost
  var releases: List<Int> = [0]
  for rate in @model.crops[crop].residues { releases.push(patch.area * rate / 10_000) }
  @model.deeds.push(:planted(crop, Dose { field: id, source: "beans", season, releases }))
}

fn Trial.send(self, work: Work, action: Str, product: Str, weight: Int) -> Reply {
  farmer = @farmer_of(work.field)
  sender = if work.is_late { @people.agnes } else { @people.client(farmer) }
  options = "\"season\":{@season_of(work)},\"over_allowance\":{work.insists}"
  sender.post(
    path(@field_id(work.field), action, farmer),
    "\{\"product\":\"{product}\",\"kg\":{decimal(weight)},{options}}",
  )
}

// Returns false if the spreading has to be refused.
fn Trial.record(
  edit self,
  work: Work,
  source: Str,
  releases: [Int],
  reply: Reply,
  sacks: List<Sack> = [],
) -> Bool {
  if @is_distant(work, reply) { return false }
  id = @field_id(work.field)
  if not work.is_late
      and not work.insists
      and releases[0] > max(@model.room(@model.patches()[id]), 0) {
    expect refusal(reply) == "409 over_allowance"
    return false
  }

  dose = Dose { field: id, source, season: @season_of(work), releases }
  @model.deeds.push(:spread(reply.text_at("id"), dose))
  @spreadings.push(Spreading { farmer: @farmer_of(work.field), reply, sacks })
  true
}

fn Trial.spread_bags(edit self, work: Work) {
  (product, weight) = (fertilizer_names[work.product % 2], fertilizer_weights[work.amount])
  reply = @send(work, "depot-fertilizer", product, weight)
  if @is_distant(work, reply) { return }
  farmer = @farmer_of(work.field)
  (sacks, left) = @model.draw(farmer, product, weight, @season_of(work)) else {
    expect refusal(reply) == "409 not_collected"
    return
  }

  grams = sacks.sum(it => it.grams)
  if @record(work, "fertilizer", [grams], reply, sacks) { @model.sheds[farmer] = left }
}

fn Trial.collect(edit self, farmer: Str, product: Str, amount: Pick) {
  fertilizer = @model.fertilizers[product]
  per_bag = fertilizer.grams_in(fertilizer.bag)
  most = max(@model.remaining(farmer) / per_bag, 1)
  bags = [1, 1, 2, 3, most, most + 1][amount]
  reply = @people.collect(product, bags, farmer)
  if bags * per_bag > @model.remaining(farmer) {
    expect refusal(reply) == "409 over_allowance"
    return
  }

  sack = Sack {
    entry: reply.text_at("id"),
    product,
    season: @model.season,
    weight: bags * fertilizer.bag,
    grams: bags * per_bag,
  }

  @model.sheds[farmer].push(sack)
  @collections.push((farmer, reply, sack))
}

fn Trial.divide(edit self, field: Pick, shape: Pick) {
  (id, farmer) = (@field_id(field), @farmer_of(field))
  area = @model.patches()[id].area
  if area < 7 { return }
  var sizes: List<Int> = [[area / 2, area / 3, 1][shape % 3]]
  if shape >= 3 { sizes.push(area / 7) }
  sizes.push(area - sizes.sum())
  ids = part_ids(@people.divide(id, sizes, farmer))
  parts = List.filled_by(sizes.size, i => (ids[i], sizes[i]))
  @model.deeds.push(:divided(id, parts))
}

fn Trial.combine(edit self, first: Pick, count: Size) {
  (patches, farmer) = (@model.patches(), @farmer_of(first))
  ids = copy @farm_from(first).first_items(count)
  if ids.size < count { return }
  reply = @people.combine(ids, farmer)
  crop = patches[ids[0]].crops.get(@model.season)
  if ids.any(id => patches[id].crops.get(@model.season) != crop) {
    expect refusal(reply) == "409 different_crops"
    return
  }

  @model.deeds.push(:combined(ids, reply.text_at("event.into.field")))
}

// Takes on the `proposed` model, unless it would let the farmers collect more.
fn Trial.move_land(edit self, take proposed: Model, reply: Reply) -> Bool {
  gain = farmer_names.sum(name => max(proposed.remaining(name), 0) - max(@model.remaining(name), 0))
  if gain > 0 {
    expect refusal(reply) == "409 extra_allowance"
    return false
  }

  lost = farmer_names.sum(name => max(@model.nitrogen(name) - proposed.nitrogen(name), 0))
  expect reply.int_at("event.nitrogen_g") == lost
  @model = proposed
  true
}

fn Trial.transfer(edit self, first: Pick, count: Size, receiver: Pick, with_shed: Bool) {
  (from, ids) = (@farmer_of(first), copy @farm_from(first).first_items(count))
  to = farmer_names.filter(name => name != from)[receiver % 2]
  var proposed = copy @model
  for id in ids { proposed.deeds.push(:moved(id, to)) }
  if with_shed {
    proposed.stock(to, @model.sheds[from])
    proposed.sheds[from] = []
  }

  _ = @move_land(proposed, @people.transfer(from, to, ids, with_shed))
}

fn Trial.withdraw(edit self, field: Pick) {
  if @farmed_ids().size == 1 { return }  // The other steps need a field.
  (id, farmer) = (@field_id(field), @farmer_of(field))
  var proposed = copy @model
  proposed.deeds.push(:moved(id, none))
  reply = @people.withdraw(id, farmer)
  if @move_land(proposed, reply) { @withdrawals.push((farmer, reply)) }
}

fn Trial.cancel_withdrawal(edit self, pick: Pick) {
  if @withdrawals.is_empty() { return }
  (farmer, withdrawn) = @withdrawals.remove((@withdrawals.size - 1) * pick / 5)
  before = copy @model
  @model.deeds.push(:moved(withdrawn.text_at("event.field"), farmer))
  @cancel(farmer, withdrawn, before)
}

// The entry's own farm, and just those others that lose nitrogen, have to record what they lost.
fn Trial.cancel(self, farmer: Str, mistake: Reply, before: Model) {
  expect coop.cancel(@people.agnes, mistake, farmer).status() == 201
  for name in farmer_names {
    lost = before.nitrogen(name) - @model.nitrogen(name)
    history = json.parse(@people.client(name).get("/farmers/{name}/history?limit=1").body)
    event = history.at("entries").item(0).at("event")
    is_recorded = event.at("entry").as_text() == mistake.text_at("id")
    expect is_recorded == (name == farmer or lost != 0)
    if is_recorded { expect event.at("removed_g").int() == lost }
  }
}

fn Trial.cancel_spreading(edit self, pick: Pick) {
  if @spreadings.is_empty() { return }
  at = (@spreadings.size - 1) * pick / 5
  mistake = @spreadings[at]
  if @model.patches()
      .any((_, it) => it.farmer is none and it.spreadings.has(mistake.reply.text_at("id"))) {
    expect refusal(coop.cancel(@people.agnes, mistake.reply, mistake.farmer))
      == "409 land_withdrawn"
    return
  }

  @spreadings.remove(at)
  before = copy @model
  @model.deeds.retain(
    deed => not (deed is :spread(entry, _) and entry == mistake.reply.text_at("id"))
  )
  @model.stock(mistake.farmer, mistake.sacks)
  @cancel(mistake.farmer, mistake.reply, before)
}

fn Trial.cancel_collection(edit self, pick: Pick) {
  if @collections.is_empty() { return }
  at = (@collections.size - 1) * pick / 5
  (farmer, mistake, sack) = @collections[at]
  reply = coop.cancel(@people.clem, mistake, farmer)
  is_passed_on =
    @model.sheds.any((name, shed) => name != farmer and shed.any(it => it.entry == sack.entry))
  if is_passed_on or @spreadings.any(it => it.sacks.any(used => used.entry == sack.entry)) {
    expect refusal(reply) == "409 already_spread"
    return
  }

  expect reply.status() == 201
  @model.sheds[farmer].retain(it => it.entry != sack.entry)
  @collections.remove(at)
}

fn Trial.take_step(edit self, step: Step) {
  match step {
    :plant(work) => @plant(work, false)
    :replant(work) => @plant(work, true)
    :manure(work) => {
      weight = manure_weights[work.amount]
      reply = @send(work, "manure", "cattle", weight)
      _ = @record(work, "manure", @model.manures["cattle"].releases(weight), reply)
    }
    :buy_and_spread(work) => {
      (product, weight) = (fertilizer_names[work.product % 2], fertilizer_weights[work.amount])
      reply = @send(work, "other-fertilizer", product, weight)
      grams = @model.fertilizers[product].grams_in(weight)
      _ = @record(work, "fertilizer", [grams], reply)
    }
    :spread_bags(work) => @spread_bags(work)
    :collect(field, product, amount) =>
      @collect(@farmer_of(field), fertilizer_names[product % 2], amount)
    :divide(field, shape) => @divide(field, shape)
    :combine(field, count) => @combine(field, 2 + count / 4)
    :amend(field, area) => {
      id = @field_id(field)
      plot = coop.plot(areas[area])
      expect @people.agnes.put("/farmers/{@farmer_of(field)}/fields/{id}", plot).status() == 201
      @model.deeds.push(:measured(id, areas[area]))
    }
    :transfer(field, count, to, with_shed) => @transfer(field, 1 + count / 2, to, with_shed)
    :withdraw(field) => @withdraw(field)
    :cancel_withdrawal(pick) => @cancel_withdrawal(pick)
    :cancel_spreading(pick) => @cancel_spreading(pick)
    :cancel_collection(pick) => @cancel_collection(pick)
    :revise_catalog(edition) => @revise_catalog(edition)
    :revise_need(crop, need) => @revise_need(crop_names[crop % 2], 25_007 + 19_001 * need)
    :next_season => {
      @people.next_season()
      @model.season += 1
    }
    :crash => {
      kill()
      start([])
    }
  }
}

fn Trial.compare(self) {
  for farmer in farmer_names { @compare_farm(farmer) }
}

fn Trial.compare_farm(self, farmer: Str) {
  allowance = @people.allowance(farmer)
  (remaining, season) = (@model.remaining(farmer), @model.season)
  expect allowance.int_at("remaining_g") == max(remaining, 0)
  expect allowance.int_at("overdrawn_g") == max(-remaining, 0)
  expect allowance.int_at("unspread_g") == @model.sheds[farmer].sum(it => it.grams)
  for name, it in @model.fertilizers {
    expect allowance.int_at("bags.{name}") == max(remaining, 0) / it.grams_in(it.bag)
  }

  listed = json.parse(@people.client(farmer).get("/farmers/{farmer}/fields").body)
  patches = @model.patches_of(farmer)
  expect listed.at("fields").items().map(it => it.at("id").text()) == patches.keys().sorted()
  for shown in listed.at("fields").items() {
    patch = patches[shown.at("id").text()]
    expect shown.at("area_m2").int() == patch.area
    expect shown.at("crop").opt_text() == patch.crops.get(season)
    expect shown.at("need_g").int() == @model.need(patch)
    expect shown.at("allowance_g").int() == max(@model.room(patch), 0)
    expect shown.at("excess_g").int() == max(-@model.room(patch), 0)
    expect shown.at("recorded_g").int() == patch.grams.values().sum()
    for source in ["manure", "beans", "fertilizer"] {
      expect shown.at("{source}_g").int() == patch.released(season, [source])
    }

    var later = List.filled_by(4, i => patch.released(season + 1 + i))
    while later.last() == 0 { later.pop() }
    expect shown.at("later_seasons_g").items().map(it => it.int()) == later
  }
}

// Returns the JSON of each entry, from every page.
fn read_pages(reader: TestClient, route: Str, limit: Int) -> List<Text> {
  var entries = List<Text>(), from = ""
  loop {
    page = json.parse(reader.get("{route}?limit={limit}&from={from}").body)
    listed = page.at("entries").items().map(it => it.json())
    entries.append(listed)
    from = page.at("next").opt_text() else {
      expect listed.size <= limit and (from == "" or not listed.is_empty())
      return entries
    }

    expect listed.size == limit
  }
}

// Each field's history is read in pages of a different size.
fn Trial.compare_histories(self) {
  var lines = List<Line>()
  for farmer in farmer_names {
    for entry in read_pages(@people.clem, "/farmers/{farmer}/history", 200) {
      lines.push(Line { farmer, id: json.parse(entry).at("id").text(), json: entry })
    }
  }

  patches = @model.patches()
  for i, id in @farmed_ids() {
    farmer = patches[id].farmer else panic("the field is farmed")
    (route, listed) = (path(id, "history", farmer), @model.history_of(id, lines))
    expect read_pages(@people.clem, route, 2 + 3 * i) == listed.map(it => it.json)
    expect read_pages(@people.client(farmer), route, 1 + i)
      == listed.filter(it => it.farmer == farmer).map(it => it.json)
  }
}

fn run(steps: [Step]) {
  with_people(people => {
    var trial = Trial { people: People { ..people, others: [coop.sign_up("cy")] } }
    for name in farmer_names { trial.model.sheds[name] = [] }
    trial.revise_catalog(0)
    for area in areas[..3] {
      trial.model.deeds.push(:measured(people.register(area), area))
    }

    trial.plant(Work { field: 0, product: 0, amount: 0, is_late: false, insists: false }, false)
    for step in steps {
      trial.take_step(step)
      trial.compare()
    }

    trial.compare_histories()

    // A gram that's astray shows once the spreadings around it are gone.
    while not trial.withdrawals.is_empty() { trial.cancel_withdrawal(0) }
    while not trial.spreadings.is_empty() {
      trial.cancel_spreading(Pick(trial.spreadings.size % 6))
      trial.compare()
    }

    trial.compare_histories()
  })
}

test "the server agrees with a plain model of three farms" (steps: Steps) {
  set_time_limit(5m)
  run(steps)
}

// Generated runs are short, and seldom take one load through several divisions and seasons.
test "they still agree after many seasons" {
  set_time_limit(5m)
  moves_land = each(false, true)
  var rng = random.new(each(0..8)), steps = List<Step>()
  for _ in 0..200 {
    (field, product, amount) = (Pick(rng.below(6)), Pick(rng.below(6)), Pick(rng.below(6)))
    (is_late, insists) = (rng.below(5) == 0, rng.below(2) == 0)
    work = Work { field, product, amount, is_late, insists, lateness: Pick(rng.below(6)) }

    var choices: List<Step> = [
      :plant(work),
      :plant(work),
      :replant(work),
      :manure(work),
      :manure(work),
      :buy_and_spread(work),
      :spread_bags(work),
      :spread_bags(work),
      :collect(field, product, amount),
      :collect(field, product, amount),
      :divide(field, amount),
      :combine(field, amount),
      :amend(field, amount),
      :cancel_spreading(amount),
      :cancel_collection(amount),
      :revise_catalog(amount),
      :revise_need(product, amount),
      :next_season,
    ]
    if moves_land {
      choices.append([
        :transfer(field, amount, product, work.insists),
        :transfer(field, 0, product, work.insists),
        :transfer(field, 0, product, false),
        :divide(field, amount),
        :combine(field, amount),
        :withdraw(field),
        :cancel_withdrawal(amount),
      ])
    }

    steps.push(choices[rng.below(choices.size)])
  }

  steps.push(:crash)
  run(steps)
}

// Within one season, loads from all three farms end up in the same fields and are rounded together.
test "they agree when loads from several farms are mixed" {
  set_time_limit(5m)
  var rng = random.new(each(0..4)), steps: List<Step> = [:next_season]
  for _ in 0..100 {
    (field, product, amount) = (Pick(rng.below(6)), Pick(rng.below(6)), Pick(rng.below(6)))
    choices: List<Step> = [
      :manure(Work { field, product, amount, is_late: product == 0, insists: true }),
      :transfer(field, 0, product, false),
      :divide(field, amount),
      :combine(field, amount),
    ]
    steps.push(choices[rng.below(choices.size)])
  }

  run(steps)
}
