// One farmer's fields and shed. Every change to them is a method here, and none uses the store or a
// request. A method that fails may leave the farm half changed, so its caller mustn't save it.
import error
import server/store
import ./catalog { Fertilizer }
import ./field { Field, Needs, Planting, Plot }
import ./ledger { Batch, Ledger, Release, grams_in, grams_in_all }
import ./rounding { share_of }
import ./shed { Draw, Lot, Shed, grams_drawn, is_drawn, usable_weight, weight_from }
import ./units { Bags, Grams, Name, Season, SquareMeters }

pub type Farm {
  pub readonly fields: Map<Text, Field> = Map(),  // by id
  pub readonly shed: Shed = Shed.new(),
}

pub Farm is store.Row, Equal

pub fn Farm.new() -> Farm { Farm {} }

pub spec fn Farm.total_nitrogen_spec(self) -> Int {
  @fields.values().sum(it => it.nitrogen.total_spec()) + @shed.nitrogen_spec()
}

pub fn Farm.total_nitrogen(self) -> Grams {
  claim result == @total_nitrogen_spec()

  var total = 0
  for _, it in @fields { total += it.nitrogen.total() }
  total + @shed.nitrogen()
}

pub spec fn Farm.total_area_spec(self) -> Int { @fields.values().sum(it => it.area) }

pub fn Farm.total_area(self) -> Int {
  claim result == @total_area_spec()

  var total = 0
  for _, it in @fields { total += it.area }
  total
}

// **Bags in the shed count against the allowance.**
pub spec fn Farm.remaining_spec(self, needs: Needs) -> Int {
  @fields.values().sum(it => it.left_to_supply_spec(needs)) - @shed.nitrogen_spec()
}

// Returns the nitrogen that the farmer may still collect. It's negative if they've had too much.
pub fn Farm.remaining(self, needs: Needs) -> Int {
  claim result == @remaining_spec(needs)

  var total = 0
  for _, it in @fields { total += it.left_to_supply(needs) }
  total - @shed.nitrogen()
}

pub fn Farm.field(self, id: Str) -> read Field {
  @fields.get(id) else fail error.not_found("the farmer has no such field")
}

pub fn Farm.register(edit self, id: Str, take new: Field) {
  require not @fields.has(id)
  claim identical(@fields[id], new) and differs_only_at(old self, self, id)

  @fields[id] = new
}

// Corrects a field's name and area. Its nitrogen stays as it was recorded.
pub fn Farm.amend(edit self, id: Str, name: Name, area: SquareMeters) {
  claim succeeds == (old @fields).has(id)
  claim if succeeds {
    identical(@fields[id], Field { ..(old @fields)[id], name, area })
  }

  claim differs_only_at(old self, self, id)

  @fields[id] = Field { ..@field(id), name, area }
}

// Records a field's crop for a season, and what that releases from then on. It replaces any other
// crop of that season, and returns the grams that went with that one.
pub fn Farm.plant(
  edit self,
  id: Str,
  season: Season,
  crop: Str,
  releases: [Grams],
  current: Season,
  may_replace: Bool,
) -> Grams {
  claim differs_only_at(old self, self, id)

  // **A late record never removes nitrogen, unless it says to replace it.**
  claim if season < current and not may_replace { loses_nothing(old self, self) }

  // Nothing else is refused, unless there's no such field.
  claim succeeds
    == ((old @fields).get(id) is some(it)
      and (season >= current or may_replace or not it.nitrogen.has_residue(season)))

  // **What beans leave behind is counted once,** however often they're recorded, and a planting
  // never touches manure, fertilizer or another season's beans.
  claim if succeeds {
    every release: Release {
      @grams_on(id, release)
        == if release.source is :beans and release.applied == season {
          if 0 <= release.due - season < releases.size { releases[release.due - season] } else { 0 }
        } else {
          (old self).grams_on(id, release)
        }
    }
  }

  claim if succeeds {
    @total_nitrogen_spec() == (old self).total_nitrogen_spec() + releases.sum() - result
  }

  claim @total_area_spec() == (old self).total_area_spec()

  // It's the field's crop now, unless a later season has one, and that's never lost.
  claim if succeeds {
    had = (old @fields)[id].planting
    @fields[id].planting
      == if (had?.season else 0) > season { had } else { Planting { season, crop } }
  }

  var planted = copy @field(id)
  replaced = planted.nitrogen.remove_residue(season)
  if replaced > 0 and season < current and not may_replace {
    fail error.conflict(
      "this would remove {replaced} g of recorded nitrogen, so it has to say to replace that",
      code: "would_replace",
    )
  }

  planted.nitrogen.add(Batch { source: :beans, season, releases })
  has_later_crop = planted.planting is some(latest) and latest.season > season
  if not has_later_crop { planted.planting = Planting { season, crop } }
  @fields[id] = planted
  replaced
}

// The shed and every field but this one are as they were.
spec fn differs_only_at(before: Farm, after: Farm, id: Str) -> Bool {
  after.shed == before.shed and every other: Text {
    other == id or identical(after.fields.get(other), before.fields.get(other))
  }
}

// Every field still has each gram that it had.
spec fn loses_nothing(before: Farm, after: Farm) -> Bool {
  every id: Text, release: Release { after.grams_on(id, release) >= before.grams_on(id, release) }
}

// A spreading in `season` may give the field's crop `dose` grams more.
spec fn Farm.accepts(
  self,
  id: Str,
  season: Season,
  dose: Int,
  needs: Needs,
  may_exceed: Bool,
) -> Bool {
  @fields.get(id) is some(it)
    and (may_exceed or season != needs.season or dose <= max(it.room_spec(needs), 0))
}

// No field has gone beyond its crop's need, or further beyond it than it was.
spec fn overfeeds_no_field(before: Farm, after: Farm, needs: Needs) -> Bool {
  every id, it in after.fields {
    before.fields.get(id) is some(was) and it.room_spec(needs) >= min(was.room_spec(needs), 0)
  }
}

// Records manure, or fertilizer that didn't come from the depot.
pub fn Farm.spread(edit self, id: Str, batch: Batch, needs: Needs, may_exceed: Bool) {
  claim if succeeds {
    @total_nitrogen_spec() == (old self).total_nitrogen_spec() + batch.releases.sum()
  }

  // **It's refused exactly when it's more than the crop can use,** or there's no such field.
  spec dose = batch.grams_due(batch.source, needs.season)
  claim succeeds == (old self).accepts(id, batch.season, dose, needs, may_exceed)
  claim if not may_exceed and batch.season == needs.season {
    overfeeds_no_field(old self, self, needs)
  }

  // It all goes on the field that was named.
  claim if succeeds { @fields[id].has_gained((old @fields)[id], batch) }
  claim differs_only_at(old self, self, id)
  claim loses_nothing(old self, self)

  var target = copy @field(id)
  target.spread(batch, needs, may_exceed)
  @fields[id] = target
}

pub data Order { id: Text, product: Text, fertilizer: Fertilizer, bags: Bags }

// Hands over an order, and returns it as it's stored in the shed.
pub fn Farm.collect(edit self, order: Order, needs: Needs) -> Lot {
  spec grams = order.bags * order.fertilizer.nitrogen_in(order.fertilizer.bag_kg)

  // **Bags are handed over exactly when they fit in the allowance,** and then they use it up.
  claim fails == (grams > (old self).remaining_spec(needs))
  claim if succeeds {
    @remaining_spec(needs) == (old self).remaining_spec(needs) - grams
  }

  // The shed is never filled with more than the crops can still use.
  claim if succeeds {
    @shed.nitrogen_spec() <= @fields.values().sum(it => max(it.room_spec(needs), 0))
  }

  // The bags go in the shed, behind those that are there, and no field changes.
  claim if succeeds {
    @shed.lots == (old @shed).lots + [result]
      and (result.collection, result.product, result.season)
        == (order.id, order.product, needs.season)
      and result.weight_g == order.bags * order.fertilizer.bag_kg.units
      and result.nitrogen_g == grams
  }

  claim identical(@fields, old @fields)

  allowed = order.fertilizer.bags_within(@remaining(needs))
  if order.bags > allowed {
    fail error.conflict(
      "the most bags that the farmer may collect is {allowed}",
      code: "over_allowance",
    )
  }

  lot = Lot {
    collection: order.id,
    season: needs.season,
    product: order.product,
    weight_g: order.bags * order.fertilizer.bag_kg.units,
    nitrogen_g: order.bags * order.fertilizer.nitrogen_in(order.fertilizer.bag_kg),
  }

  @shed.add(lot)
  lot
}

// Moves fertilizer from the shed to a field, and returns the lots that it came from.
pub fn Farm.spread_from_shed(
  edit self,
  id: Str,
  wanted: Draw,
  needs: Needs,
  may_exceed: Bool,
) -> List<Lot> {
  // **Bags aren't counted again when they're spread,** and spreading them earns no more.
  claim if succeeds and wanted.season == needs.season {
    @remaining_spec(needs) == (old self).remaining_spec(needs)
  }

  claim if succeeds { @total_nitrogen_spec() == (old self).total_nitrogen_spec() }
  claim if succeeds {
    @shed.nitrogen_spec() == (old self).shed.nitrogen_spec() - result.sum(lot => lot.nitrogen_g)
  }

  claim if succeeds { is_drawn((old @shed).lots, @shed.lots, wanted, result) }

  // **It's refused exactly when it's more than the crop can use,** or than the shed has, or there's
  // no such field.
  spec dose = grams_drawn((old @shed).lots, wanted)
  claim succeeds
    == (usable_weight((old @shed).lots, wanted) >= wanted.weight_g
      and (old self).accepts(id, wanted.season, dose, needs, may_exceed))
  claim if not may_exceed { overfeeds_no_field(old self, self, needs) }

  // It all goes on the field that was named.
  claim if succeeds {
    every release: Release {
      is_dose = release
        == Release { source: :fertilizer, applied: wanted.season, due: wanted.season }
      @grams_on(id, release) == (old self).grams_on(id, release) + if is_dose { dose } else { 0 }
    }
  }

  claim differs_only_at(Farm { ..old self, shed: @shed }, self, id)
  claim differs_only_in_ledgers(Farm { ..old self, shed: @shed }, self)
  claim loses_nothing(old self, self)

  var target = copy @field(id), rest = copy @shed
  lots = rest.draw(wanted)
  grams = lots.sum(lot => lot.nitrogen_g)
  target.spread(
    Batch { source: :fertilizer, season: wanted.season, releases: [grams] },
    needs,
    may_exceed,
  )
  @fields[id] = target
  @shed = rest
  lots
}

pub spec fn Farm.at(self, release: Release) -> Int {
  @fields.values().sum(it => it.nitrogen.at(release))
}

spec fn Farm.grams_on(self, id: Str, release: Release) -> Int {
  if @fields.get(id) is some(it) { it.nitrogen.at(release) } else { 0 }
}

// **Dividing or combining never creates or loses a gram,** in all, or of what one source releases
// in one season. Nor does it change the shed, or how much land there is.
spec fn is_conserved(before: Farm, after: Farm) -> Bool {
  after.total_nitrogen_spec() == before.total_nitrogen_spec()
    and after.shed == before.shed
    and after.total_area_spec() == before.total_area_spec()
    and every release: Release { after.at(release) == before.at(release) }
}

// The same partway through, while some land and its nitrogen aren't in any field.
spec fn is_conserved_with(before: Farm, after: Farm, loose: Ledger, loose_area: Int) -> Bool {
  after.total_nitrogen_spec() + loose.total_spec() == before.total_nitrogen_spec()
    and after.total_area_spec() + loose_area == before.total_area_spec()
    and every release: Release { after.at(release) + loose.at(release) == before.at(release) }
}

// The fields in `gone` have been removed and those in `added` added, and the rest are as they were.
spec fn is_replaced(before: Farm, after: Farm, gone: [Text], added: [Text]) -> Bool {
  every id: Text {
    if before.fields.has(id) and not gone.has(id) {
      identical(after.fields.get(id), before.fields.get(id))
    } else {
      after.fields.has(id) == added.has(id)
    }
  }
}

spec fn is_part(part: Field, whole: Field, parts: [Plot], at: Int) -> Bool {
  plot = parts.get(at) else return false
  areas = parts.map(it => it.area_m2)
  part.name == plot.name
    and part.area == plot.area_m2
    and part.planting == whole.planting
    and every release: Release {
      part.nitrogen.at(release) == share_of(whole.nitrogen.at(release), areas, at)
    }
}

// Replaces a field with its parts. Each keeps the crop, and gets a share of the nitrogen by area.
pub fn Farm.divide(edit self, id: Str, parts: [Plot]) {
  claim is_conserved(old self, self)
  claim succeeds
    == ((old @fields).get(id) is some(it) and it.area == parts.sum(part => part.area_m2))
  claim if succeeds {
    every i, part in parts {
      @fields.get(part.field) is some(it) and is_part(it, (old @fields)[id], parts, i)
    }
  }

  // The field makes way for its parts, and no other field changes.
  claim if succeeds {
    is_replaced(old self, self, [id], parts.map(part => part.field))
  }

  whole = copy @field(id)
  if parts.sum(part => part.area_m2) != whole.area {
    fail error.conflict(
      "the parts have to add up to {whole.area} square meters",
      code: "wrong_area",
    )
  }

  @fields.swap_remove(id)
  shares = whole.nitrogen.split(parts.map(part => part.area_m2))
  for at, part in parts {
    invariant @total_nitrogen_spec() + shares[at..].sum(it => it.total_spec())
      == (old self).total_nitrogen_spec()
    invariant @total_area_spec() + parts[at..].sum(it => it.area_m2) == (old self).total_area_spec()
    invariant every release: Release {
      @at(release) + shares[at..].sum(it => it.at(release)) == (old self).at(release)
    }

    invariant is_replaced(old self, self, [id], parts[..at].map(it => it.field))
    invariant every i in 0..at {
      @fields.get(parts[i].field) is some(it) and is_part(it, whole, parts, i)
    }

    @register(part.field, Field {
      name: part.name,
      area: part.area_m2,
      planting: whole.planting,
      nitrogen: shares[at],
    })
  }
}

spec fn Farm.land_of(self, ids: [Text]) -> Int { ids.sum(id => @fields.get(id)?.area else 0) }

spec fn Farm.grams_of(self, ids: [Text], release: Release) -> Int {
  ids.sum(id => @grams_on(id, release))
}

spec fn Farm.can_combine(self, ids: [Text], season: Season) -> Bool {
  first_id = ids.first() else return false
  first = @fields.get(first_id) else return false
  @land_of(ids) <= 1_000_000_000 and every id in ids {
    @fields.get(id) is some(it) and it.crop_in_spec(season) == first.crop_in_spec(season)
  }
}

// Replaces several fields with one, which has all of their nitrogen.
pub fn Farm.combine(edit self, ids: [Text], new_id: Str, name: Name, season: Season) -> Plot {
  require not ids.is_empty()
  claim if succeeds { is_conserved(old self, self) }
  claim succeeds == (old self).can_combine(ids, season)
  claim if succeeds {
    @fields.get(new_id) is some(it)
      and it.name == name
      and result == Plot { field: new_id, name, area_m2: it.area }
      and it.area == (old self).land_of(ids)
      and it.crop_in_spec(season) == (old @fields)[ids[0]].crop_in_spec(season)
      and every release: Release { it.nitrogen.at(release) == (old self).grams_of(ids, release) }
  }

  // The fields make way for the new one, and no other field changes.
  claim if succeeds { is_replaced(old self, self, ids, [new_id]) }

  crop = @field(ids[0]).crop_in(season)
  if ids.any(id => @field(id).crop_in(season) != crop) {
    fail error.conflict(
      "the fields need the same crop this season, or none",
      code: "different_crops",
    )
  }

  prove every id in ids {
    @fields.get(id) is some(it) and it.crop_in_spec(season) == crop
  }

  var nitrogen = Ledger.new(), total_area = 0
  for at, id in ids {
    invariant is_conserved_with(old self, self, nitrogen, total_area)
    invariant is_replaced(old self, self, ids[..at], [])
    invariant total_area == (old self).land_of(ids[..at])
    invariant every release: Release {
      nitrogen.at(release) == (old self).grams_of(ids[..at], release)
    }

    part = @fields.swap_remove(id) else panic("no field is listed twice")
    nitrogen.absorb(part.nitrogen)
    total_area += part.area
  }

  area = SquareMeters.of(total_area)
    else fail error.conflict("the field would be too large", code: "too_large")

  @register(new_id, Field {
    name,
    area,
    planting: crop.map(it => Planting { season, crop: it }),
    nitrogen,
  })

  Plot { field: new_id, name, area_m2: area }
}

// What the depot would still hand over.
spec fn Farm.collectable_spec(self, needs: Needs) -> Int { max(@remaining_spec(needs), 0) }

fn Farm.collectable(self, needs: Needs) -> Grams {
  claim result == @collectable_spec(needs)

  max(@remaining(needs), 0)
}

fn refuse_extra_allowance(before: Grams, after: Grams) {
  if after > before {
    fail error.conflict(
      "this would raise what may be collected from {before} g to {after} g",
      code: "extra_allowance",
    )
  }
}

// Passes some fields to another farm, and the whole shed too if `with_shed` is set. Returns the
// grams that moved.
pub fn Farm.transfer(
  edit self,
  edit to: Farm,
  ids: [Text],
  with_shed: Bool,
  needs: Needs,
) -> Grams {
  // **Passing land on never creates or loses a gram or a square meter.**
  claim if succeeds {
    @total_nitrogen_spec() == (old self).total_nitrogen_spec() - result
      and to.total_nitrogen_spec() == (old to).total_nitrogen_spec() + result
      and @total_area_spec() + to.total_area_spec()
        == (old self).total_area_spec() + (old to).total_area_spec()
  }

  // **It never adds to what the two farmers may collect between them.**
  claim if succeeds {
    @collectable_spec(needs) + to.collectable_spec(needs)
      <= (old self).collectable_spec(needs) + (old to).collectable_spec(needs)
  }

  // Nothing else is refused, unless a field is missing.
  spec has_fields = every id in ids { (old @fields).has(id) }
  claim succeeds
    == (has_fields
      and @collectable_spec(needs) + to.collectable_spec(needs)
        <= (old self).collectable_spec(needs) + (old to).collectable_spec(needs))

  // Each field arrives just as it left, no other field changes, and bags move only if asked.
  claim if has_fields {
    is_replaced(old self, self, ids, [])
      and is_replaced(old to, to, [], ids)
      and every id in ids { identical(to.fields.get(id), (old @fields).get(id)) }
  }

  claim if has_fields and with_shed {
    @shed.lots.is_empty()
      and is_permutation(to.shed.lots, (old to).shed.lots + (old @shed).lots)
      and every i in 1..to.shed.lots.size {
        to.shed.lots[i - 1].collection <= to.shed.lots[i].collection
      }
  }

  claim if not with_shed { @shed == old @shed and to.shed == (old to).shed }

  for id in ids { _ = @field(id) }  // This fails if one is missing.

  before = @collectable(needs) + to.collectable(needs)
  var moved: Grams = 0
  for at, id in ids {
    invariant is_replaced(old self, self, ids[..at], []) and is_replaced(old to, to, [], ids[..at])
    invariant every done in ids[..at] { identical(to.fields.get(done), (old @fields).get(done)) }

    gone = @fields.swap_remove(id) else panic("no field is listed twice")
    moved += gone.nitrogen.total()
    to.register(id, gone)
  }

  if with_shed {
    moved += @shed.nitrogen()
    to.restock(@shed.lots)
    @shed = Shed.new()
  }

  refuse_extra_allowance(before, @collectable(needs) + to.collectable(needs))
  moved
}

// Takes a field out of the cooperative, and returns it.
pub fn Farm.withdraw(edit self, id: Str, needs: Needs) -> Field {
  // **It never adds to what the farmer may collect.** Nothing else is refused, unless there's no
  // such field.
  spec had = (old @fields).get(id)
  claim succeeds
    == (had is not none and @collectable_spec(needs) <= (old self).collectable_spec(needs))

  // **The field leaves whole,** and nothing else does.
  claim if succeeds { had is some(it) and identical(result, it) }
  claim not @fields.has(id) and differs_only_at(old self, self, id)
  claim if succeeds {
    is_conserved_with(old self, self, result.nitrogen, result.area)
  }

  before = @collectable(needs)
  gone = copy @field(id)
  @fields.swap_remove(id)
  refuse_extra_allowance(before, @collectable(needs))
  gone
}

// Each share's field exists, and has all of that share.
spec fn Farm.holds(self, shares: Map<Text, Ledger>) -> Bool {
  every id, share in shares {
    @fields.get(id) is some(it) and it.nitrogen.has_all_spec(share)
  }
}

// The fields have the same ids, names, areas and crops, and the shed is the same.
spec fn differs_only_in_ledgers(before: Farm, after: Farm) -> Bool {
  after.shed == before.shed and every id: Text {
    after.fields.get(id)?.name == before.fields.get(id)?.name
      and after.fields.get(id)?.area == before.fields.get(id)?.area
      and after.fields.get(id)?.planting == before.fields.get(id)?.planting
  }
}

// Takes a canceled spreading off the fields, given each one's share of it by id.
pub fn Farm.take_off_shares(edit self, shares: Map<Text, Ledger>) {
  // **A share that its field doesn't hold is refused,** and then nothing changes.
  claim succeeds == (old self).holds(shares)
  claim if fails { identical(self, old self) }
  claim if succeeds {
    every release: Release {
      @at(release) == (old self).at(release) - grams_in_all(shares, release)
    }
  }

  claim differs_only_in_ledgers(old self, self)

  // **Each field loses just its own share, so other land is left alone,** whatever the shares are.
  claim if succeeds {
    every id: Text, release: Release {
      @grams_on(id, release) == (old self).grams_on(id, release) - grams_in(shares, id, release)
    }
  }

  claim every id: Text {
    shares.has(id) or identical(@fields.get(id), (old @fields).get(id))
  }

  for id, share in shares {
    is_held = @fields.get(id) is some(it) and it.nitrogen.has_all(share)
    if not is_held {
      fail error.other("a field doesn't hold the share that was traced to it")
    }
  }

  prove @holds(shares)
  spec var done: Int = 0
  for id, share in shares {
    invariant every release: Release {
      @at(release) == (old self).at(release) - shares.values()[..done].sum(it => it.at(release))
    }

    invariant every other: Text, release: Release {
      taken = if _rest.has(other) { 0 } else { grams_in(shares, other, release) }
      @grams_on(other, release) == (old self).grams_on(other, release) - taken
    }

    invariant every other: Text {
      (shares.has(other) and not _rest.has(other))
        or identical(@fields.get(other), (old @fields).get(other))
    }

    prove (old @fields).get(id) is some(it) and it.nitrogen.has_all_spec(share)
    @fields[id].nitrogen.subtract(share)
    spec done += 1
  }
}

// Returns the bags of a canceled spreading to the shed, where they count again.
pub fn Farm.restock(edit self, lots: List<Lot>) {
  claim is_permutation(@shed.lots, (old @shed).lots + lots)
  claim every i in 1..@shed.lots.size { @shed.lots[i - 1].collection <= @shed.lots[i].collection }
  claim identical(@fields, old @fields)

  @shed.put_back(lots)
}

// Cancels a collection of `weight_g`.
pub fn Farm.hand_back(edit self, collection: Str, weight_g: Grams) {
  // **Bags that have been spread can't be handed back,** and no others leave the shed.
  claim succeeds == (weight_from((old @shed).lots, collection) == weight_g)
  claim if succeeds {
    @shed.lots == (old @shed).lots.filter(lot => lot.collection != collection)
  }

  claim identical(@fields, old @fields)

  @shed.hand_back(collection, weight_g)
}
