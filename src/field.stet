// One field, and how its nitrogen compares with what its crop needs.
import error
import json { Json }
import ./catalog
import ./ledger { Batch, Ledger, Release }
import ./units { Grams, KgPerHectare, Name, Season, SquareMeters }

pub data Planting { season: Season, crop: Text }

pub data Field {
  name: Name,
  area: SquareMeters,
  planting: Planting? = none,  // the latest
  nitrogen: Ledger = Ledger.new(),
}

// A field's id, with what people say about it.
pub data Plot is Json { field: Text, name: Name, area_m2: SquareMeters }

pub fn Field.plot(self, id: Str) -> Plot { Plot { field: id, name: @name, area_m2: @area } }

// The current season, and what each crop in the catalog needs.
pub data Needs { season: Season, by_crop: Map<Text, KgPerHectare> }

pub spec fn Field.crop_in_spec(self, season: Season) -> Text? {
  if @planting?.season == season { @planting?.crop } else { none }
}

pub fn Field.crop_in(self, season: Season) -> Text? {
  claim result == @crop_in_spec(season)

  if @planting is some(planting) and planting.season == season { planting.crop } else { none }
}

// A field with no crop this season needs nothing.
pub spec fn Field.need_spec(self, needs: Needs) -> Int {
  planting = @planting else return 0
  rate = needs.by_crop.get(planting.crop) else return 0
  if planting.season == needs.season { @area * rate.units / 10_000 } else { 0 }
}

pub fn Field.need(self, needs: Needs) -> Grams {
  claim result == @need_spec(needs)

  crop = @crop_in(needs.season) else return 0
  catalog.grams_on(@area, needs.by_crop.get(crop) else panic("crops are never removed"))
}

// What the crop can still use. It's negative if the field has had too much.
pub spec fn Field.room_spec(self, needs: Needs) -> Int {
  @need_spec(needs)
    - @nitrogen.due_spec(:manure, needs.season)
    - @nitrogen.due_spec(:beans, needs.season)
    - @nitrogen.due_spec(:fertilizer, needs.season)
}

pub fn Field.room(self, needs: Needs) -> Int {
  claim result == @room_spec(needs)

  @shortfall(needs) - @nitrogen.due(:fertilizer, needs.season)
}

// What the field adds to its farmer's allowance at the depot. Too much manure only brings that to
// 0, since it doesn't feed the other fields. Too much fertilizer takes it below 0, or a farmer
// could empty the shed on one field and collect again for the others.
pub spec fn Field.left_to_supply_spec(self, needs: Needs) -> Int {
  fertilizer = @nitrogen.due_spec(:fertilizer, needs.season)
  max(@room_spec(needs), -fertilizer)
}

pub fn Field.left_to_supply(self, needs: Needs) -> Int {
  claim result == @left_to_supply_spec(needs)

  max(@shortfall(needs), 0) - @nitrogen.due(:fertilizer, needs.season)
}

// Returns the part of the crop's need that manure and beans don't meet, or minus their surplus.
fn Field.shortfall(self, needs: Needs) -> Int {
  @need(needs) - @nitrogen.due(:manure, needs.season) - @nitrogen.due(:beans, needs.season)
}

// This is the field `before`, with the batch added and nothing else changed.
pub spec fn Field.has_gained(self, before: Field, batch: Batch) -> Bool {
  @name == before.name
    and @area == before.area
    and @planting == before.planting
    and every release: Release {
      @nitrogen.at(release) == before.nitrogen.at(release) + batch.at(release)
    }
}

// Fails if the batch is more than this season's crop can use, unless `may_exceed` is set. One from
// an earlier season is never refused, since it's too late to spread less.
pub fn Field.spread(edit self, batch: Batch, needs: Needs, may_exceed: Bool) {
  spec dose = batch.grams_due(batch.source, needs.season)
  claim fails
    == (not may_exceed
      and batch.season == needs.season
      and dose > max((old self).room_spec(needs), 0))
  claim if succeeds { @room_spec(needs) == (old self).room_spec(needs) - dose }

  claim if succeeds {
    @nitrogen.total_spec() == (old self).nitrogen.total_spec() + batch.releases.sum()
  }

  claim if succeeds { @has_gained(old self, batch) }

  allowance = max(@room(needs), 0)
  is_too_much =
    batch.season == needs.season and batch.releases.first() is some(grams) and grams > allowance
  if is_too_much and not may_exceed {
    fail error.conflict("the crop can use only {allowance} g more nitrogen", code: "over_allowance")
  }

  @nitrogen.add(batch)
}
