// The fertilizer that a farmer has collected and not yet spread.
import json { Json }
import server/store
import ./units { Grams, Season }

pub type LotWeight = Grams where it >= 1

// Some or all of one collection. It keeps the nitrogen that it was handed over with, whatever the
// catalog says later.
pub data Lot is Json {
  collection: Text,
  season: Season,
  product: Text,
  weight_g: LotWeight,
  nitrogen_g: Grams,
}

pub type Shed { pub readonly lots: List<Lot> = [] }  // oldest first
pub Shed is store.Row, Equal

pub fn Shed.new() -> Shed { Shed {} }

pub spec fn Shed.all_grams(self) -> Int { @lots.sum(lot => lot.nitrogen_g) }

pub fn Shed.nitrogen(self) -> Grams {
  claim result == @all_grams()

  @lots.sum(lot => lot.nitrogen_g)
}

pub fn Shed.add(edit self, take lot: Lot) { @lots.push(lot) }
