// One farmer's fields and shed. Every change to them is a method here or in a part, and none uses
// the store or a request. A method that fails may leave the farm half changed, so its caller
// mustn't save it.
part farm/planting, farm/spreading, farm/collecting, farm/recutting, farm/moving, farm/canceling
part farm/shared_specs

import error
import server/store
import ./catalog { Fertilizer }
import ./field { Field, Needs, Planting, Plot }
import ./ledger { Batch, Ledger, Release, grams_in, grams_in_all }
import ./rounding { share_of }
import ./shed { Draw, Lot, Shed, grams_drawn, is_drawn, usable_weight, weight_from }
import ./units { Bags, Grams, Name, Season, SquareMeters }

pub type Farm {
  pub readonly fields: Map<Text, Field> = Map(),  // by id
  pub readonly shed: Shed = Shed.new(),
}

pub Farm is store.Row, Equal

pub fn Farm.new() -> Farm { Farm {} }

pub spec fn Farm.total_nitrogen_spec(self) -> Int {
  @fields.values().sum(it => it.nitrogen.total_spec()) + @shed.nitrogen_spec()
}

pub fn Farm.total_nitrogen(self) -> Grams {
  claim result == @total_nitrogen_spec()

  var total = 0
  for _, it in @fields { total += it.nitrogen.total() }
  total + @shed.nitrogen()
}

pub spec fn Farm.total_area_spec(self) -> Int { @fields.values().sum(it => it.area) }

pub fn Farm.total_area(self) -> Int {
  claim result == @total_area_spec()

  var total = 0
  for _, it in @fields { total += it.area }
  total
}

// **Bags in the shed count against the allowance.**
pub spec fn Farm.remaining_spec(self, needs: Needs) -> Int {
  @fields.values().sum(it => it.left_to_supply_spec(needs)) - @shed.nitrogen_spec()
}

// Returns the nitrogen that the farmer may still collect. It's negative if they've had too much.
pub fn Farm.remaining(self, needs: Needs) -> Int {
  claim result == @remaining_spec(needs)

  var total = 0
  for _, it in @fields { total += it.left_to_supply(needs) }
  total - @shed.nitrogen()
}

pub fn Farm.field(self, id: Str) -> read Field {
  @fields.get(id) else fail error.not_found("the farmer has no such field")
}

pub fn Farm.register(edit self, id: Str, take new: Field) {
  require not @fields.has(id)
  claim identical(@fields[id], new) and differs_only_at(old self, self, id)

  @fields[id] = new
}

// Corrects a field's name and area. Its nitrogen stays as it was recorded.
pub fn Farm.amend(edit self, id: Str, name: Name, area: SquareMeters) {
  claim succeeds == (old @fields).has(id)
  claim if succeeds {
    identical(@fields[id], Field { ..(old @fields)[id], name, area })
  }

  claim differs_only_at(old self, self, id)

  @fields[id] = Field { ..@field(id), name, area }
}
