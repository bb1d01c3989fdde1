// A plain model of the farms, which shares no code with the server. It keeps a list of deeds, and
// works the fields out afresh from that, so to cancel a spreading is just to forget it.

// Every number is in thousandths of what an agronomist enters.
pub data Crop { need: Int, residues: List<Int> = [] }
pub data Fertilizer { strength: Int, bag: Int }
pub data Manure { strength: Int, shares: List<Int> }

pub fn Fertilizer.grams_in(self, weight: Int) -> Int { (weight * @strength + 99_999) / 100_000 }

pub fn Manure.releases(self, weight: Int) -> List<Int> {
  grams = weight * @strength / 100_000
  so_far = List.filled_by(@shares.size + 1, n => grams * @shares[..n].sum() / 100_000)
  List.filled_by(@shares.size, n => so_far[n + 1] - so_far[n])
}

// Some or all of one collection.
pub data Sack { entry: Text, product: Text, season: Int, weight: Int, grams: Int }

pub data Dose { field: Text, source: Text, season: Int, releases: List<Int> }

pub type Deed =
  | measured(id: Text, area: Int)
  | planted(crop: Text, dose: Dose)
  | spread(entry: Text, dose: Dose)
  | divided(id: Text, parts: List<(Text, Int)>)
  | combined(ids: List<Text>, into: Text)
  | moved(id: Text, farmer: Text?)

pub data Patch {
  area: Int = 0,
  farmer: Text? = "ann",          // none while it's withdrawn
  crops: Map<Int, Text> = Map(),  // by season
  spreadings: Set<Text> = Set(),  // the ids of the entries that went on any of its land
  // by source, season of the work, and season of release
  grams: Map<(Text, Int, Int), Int> = Map(),
}

pub fn Patch.released(
  self,
  season: Int,
  sources: [Str] = ["manure", "beans", "fertilizer"],
) -> Int {
  @grams.entry_list().filter(it => sources.has(it.key.0) and it.key.2 == season).sum(it => it.value)
}

// All that one season's crop left, whether or not it's been released.
pub fn Patch.residue_of(self, season: Int) -> Int {
  @grams.entry_list().filter(it => it.key.0 == "beans" and it.key.1 == season).sum(it => it.value)
}

fn Patch.add(edit self, dose: Dose) {
  for age, grams in dose.releases {
    @grams.get_or_insert((dose.source, dose.season, dose.season + age), 0) += grams
  }
}

fn Patch.cut_off(edit self, area: Int) -> Patch {
  var part = Patch { area, farmer: @farmer, crops: @crops, spreadings: @spreadings }
  for key in @grams.keys() {
    part.grams[key] = @grams[key] * area / @area
    @grams[key] -= part.grams[key]
  }

  @area -= area
  part
}

pub data Model {
  season: Int = 2027,
  crops: Map<Text, Crop> = Map(),
  fertilizers: Map<Text, Fertilizer> = Map(),
  manures: Map<Text, Manure> = Map(),
  deeds: List<Deed> = [],
  sheds: Map<Text, List<Sack>> = Map(),  // by farmer
}

pub fn Model.patches(self) -> Map<Text, Patch> {
  var patches = Map<Text, Patch>()
  for deed in @deeds {
    match deed {
      :measured(id, area) => patches.get_or_insert(id, Patch {}).area = area
      :planted(crop, dose) => {
        edit patch = patches[dose.field]
        patch.crops[dose.season] = crop
        patch.grams.retain((key, _) => key.0 != "beans" or key.1 != dose.season)
        patch.add(dose)
      }
      :spread(entry, dose) => {
        patches[dose.field].add(dose)
        patches[dose.field].spreadings.add(entry)
      }
      :moved(id, farmer) => patches[id].farmer = farmer
      :divided(id, parts) => {
        for (part_id, area) in parts { patches[part_id] = patches[id].cut_off(area) }
        patches.swap_remove(id)
      }
      :combined(ids, into) => {
        var whole = Patch { farmer: patches[ids[0]].farmer, crops: patches[ids[0]].crops }
        for id in ids {
          whole.area += patches[id].area
          whole.spreadings.add_all(patches[id].spreadings)
          for key, grams in patches[id].grams { whole.grams.get_or_insert(key, 0) += grams }
          patches.swap_remove(id)
        }

        patches[into] = whole
      }
    }
  }

  patches
}

// An entry in a farm's history, with the JSON that it has there.
pub data Line { farmer: Text, id: Text, json: Text }

// Picks a field's history out of all the farms' entries, newest first.
pub fn Model.history_of(self, id: Str, lines: [Line]) -> List<Line> {
  var ids: List<Text> = [id]
  for deed in reverse @deeds {
    if deed is :divided(whole, parts) and parts.any(part => ids.has(part.0)) { ids.push(whole) }
    if deed is :combined(pieces, into) and ids.has(into) { ids.append(pieces) }
  }

  // A cancel names the entry that it cancels, which is older.
  var listed = List<Line>()
  for line in lines.sorted_by(line => line.id[..]) {
    if ids.any(it => line.json.contains(it)) {
      listed.push(line)
      ids.push(line.id)
    }
  }

  listed.reversed()
}

pub fn Model.patches_of(self, farmer: Str) -> Map<Text, Patch> {
  @patches().filter((_, patch) => patch.farmer == farmer)
}

// All that a farmer has, on the land and in the shed.
pub fn Model.nitrogen(self, farmer: Str) -> Int {
  @patches_of(farmer).values().sum(it => it.grams.values().sum())
    + @sheds[farmer].sum(it => it.grams)
}

pub fn Model.stock(edit self, farmer: Str, sacks: List<Sack>) {
  @sheds[farmer] = (@sheds[farmer] + sacks).sorted_by(sack => sack.entry[..])
}

pub fn Model.need(self, patch: Patch) -> Int {
  crop = patch.crops.get(@season) else return 0
  patch.area * @crops[crop].need / 10_000
}

pub fn Model.room(self, patch: Patch) -> Int { @need(patch) - patch.released(@season) }

pub fn Model.remaining(self, farmer: Str) -> Int {
  patches = @patches_of(farmer).values()
  wanted = patches.sum(it => max(@need(it) - it.released(@season, ["manure", "beans"]), 0))
  wanted
    - patches.sum(it => it.released(@season, ["fertilizer"]))
    - @sheds[farmer].sum(it => it.grams)
}

// Returns what would be taken from the shed and what would be left, or none if there's too little.
pub fn Model.draw(
  self,
  farmer: Str,
  product: Str,
  weight: Int,
  season: Int,
) -> (List<Sack>, List<Sack>)? {
  var taken = List<Sack>(), left = copy @sheds[farmer], wanted = weight
  for edit sack in left {
    if wanted == 0 or sack.product != product or sack.season > season { continue }
    used = min(wanted, sack.weight)
    grams = sack.grams * used / sack.weight
    taken.push(Sack { ..sack, weight: used, grams })
    sack.weight -= used
    sack.grams -= grams
    wanted -= used
  }

  if wanted > 0 { none } else { (taken, left.filter(sack => sack.weight > 0)) }
}
