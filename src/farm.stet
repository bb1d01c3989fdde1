// One farmer's fields. Every change to them is a method here, and none uses the store or a request.
import error
import server/store
import ./field { Field, Needs, Planting }
import ./ledger { Batch }
import ./units { Grams, Season }

pub type Farm { pub readonly fields: Map<Text, Field> = Map() }  // by id
pub Farm is store.Row, Equal

pub spec fn Farm.all_grams(self) -> Int { @fields.values().sum(it => it.nitrogen.all_grams()) }

pub spec fn Farm.all_land(self) -> Int { @fields.values().sum(it => it.area) }

pub fn Farm.new() -> Farm { Farm {} }

pub fn Farm.total_nitrogen(self) -> Grams {
  claim result == @all_grams()

  var total = 0
  for _, it in @fields { total += it.nitrogen.total() }
  total
}

pub fn Farm.total_area(self) -> Int {
  claim result == @all_land()

  var total = 0
  for _, it in @fields { total += it.area }
  total
}

pub fn Farm.field(self, id: Str) -> read Field {
  @fields.get(id) else fail error.not_found("the farmer has no such field")
}

pub fn Farm.register(edit self, id: Str, take new: Field) {
  require not @fields.has(id)

  @fields[id] = new
}

// Records a field's crop for a season, and what that releases from then on. It replaces any other
// crop of that season, and returns the grams that went with that one.
pub fn Farm.plant(edit self, id: Str, season: Season, crop: Str, releases: [Grams]) -> Grams {
  var planted = copy @field(id)
  replaced = planted.nitrogen.remove_residue(season)
  planted.nitrogen.add(Batch { source: :beans, season, releases })
  has_later_crop = planted.planting is some(latest) and latest.season > season
  if not has_later_crop { planted.planting = Planting { season, crop } }
  @fields[id] = planted
  replaced
}

// Records manure, or fertilizer that didn't come from the depot.
pub fn Farm.spread(edit self, id: Str, batch: Batch, needs: Needs, may_exceed: Bool) {
  claim if succeeds {
    @all_grams() == (old self).all_grams() + batch.releases.sum()
  }

  var target = copy @field(id)
  target.spread(batch, needs, may_exceed)
  @fields[id] = target
}
