// The fertilizer that a farmer has collected and not yet spread.
import error
import json { Json }
import server/store
import ./units { Grams, Season }

pub type LotWeight = Grams where it >= 1

// Some or all of one collection. It keeps the nitrogen that it was handed over with, whatever the
// catalog says later.
pub data Lot is Json {
  collection: Text,
  season: Season,
  product: Text,
  weight_g: LotWeight,
  nitrogen_g: Grams,
}

pub type Shed { pub readonly lots: List<Lot> = [] }  // oldest first
pub Shed is store.Row, Equal

pub fn Shed.new() -> Shed { Shed {} }

pub spec fn Shed.nitrogen_spec(self) -> Int { @lots.sum(lot => lot.nitrogen_g) }

pub fn Shed.nitrogen(self) -> Grams {
  claim result == @nitrogen_spec()

  @lots.sum(lot => lot.nitrogen_g)
}

pub fn Shed.add(edit self, take lot: Lot) { @lots.push(lot) }

// What to take from a shed. Bags that were collected after `season` can't have been spread in it.
pub data Draw { product: Text, weight_g: LotWeight, season: Season }

fn Draw.can_use(self, lot: Lot) -> Bool { lot.product == @product and lot.season <= @season }

pub spec fn usable_weight(lots: [Lot], wanted: Draw) -> Int {
  lots.sum(lot => if lot.product == wanted.product and lot.season <= wanted.season {
    lot.weight_g
  } else {
    0
  })
}

// Each lot gives what the older ones couldn't, at its own strength.
pub spec fn grams_drawn(lots: [Lot], wanted: Draw) -> Int {
  last = lots.last() else return 0
  older = lots[..lots.size - 1]
  weight = min(usable_weight(lots, wanted), wanted.weight_g)
    - min(usable_weight(older, wanted), wanted.weight_g)
  grams_drawn(older, wanted) + last.nitrogen_g * weight / last.weight_g
}

pub spec fn weight_from(lots: [Lot], collection: Str) -> Int {
  lots.sum(lot => if lot.collection == collection { lot.weight_g } else { 0 })
}

// `drawn` is the product and the weight that were wanted, and the shed has lost just that, whether
// it's counted by collection or by what a later draw could use.
pub spec fn is_drawn(before: [Lot], after: [Lot], wanted: Draw, drawn: [Lot]) -> Bool {
  drawn.sum(lot => lot.weight_g) == usable_weight(drawn, wanted) == wanted.weight_g
    and (every id: Text {
      weight_from(drawn, id) + weight_from(after, id) == weight_from(before, id)
    })
    and every later: Draw {
      usable_weight(drawn, later) + usable_weight(after, later) == usable_weight(before, later)
    }
}

// Takes fertilizer from the oldest lots first, and returns the pieces that it took.
pub fn Shed.draw(edit self, wanted: Draw) -> List<Lot> {
  claim fails == (usable_weight(old @lots, wanted) < wanted.weight_g)
  claim if succeeds {
    result.sum(lot => lot.nitrogen_g) + @nitrogen_spec() == (old self).nitrogen_spec()
  }

  claim if succeeds {
    result.sum(lot => lot.nitrogen_g) == grams_drawn(old @lots, wanted)
  }

  // What's drawn leaves the shed, so no bag can be spread twice.
  claim if succeeds { is_drawn(old @lots, @lots, wanted, result) }

  var drawn = List<Lot>(), kept = List<Lot>(), missing: Grams = wanted.weight_g
  for at, lot in @lots {
    invariant missing == max(wanted.weight_g - usable_weight(@lots[..at], wanted), 0)
    invariant drawn.sum(it => it.weight_g) + missing == wanted.weight_g
    invariant drawn.sum(it => it.nitrogen_g) + kept.sum(it => it.nitrogen_g)
      == @lots[..at].sum(it => it.nitrogen_g)
    invariant drawn.sum(it => it.nitrogen_g) == grams_drawn(@lots[..at], wanted)
    invariant every id: Text {
      weight_from(drawn, id) + weight_from(kept, id) == weight_from(@lots[..at], id)
    }

    invariant usable_weight(drawn, wanted) + missing == wanted.weight_g
    invariant every later: Draw {
      usable_weight(drawn, later) + usable_weight(kept, later) == usable_weight(@lots[..at], later)
    }

    if missing == 0 or not wanted.can_use(lot) {
      kept.push(lot)
    } else if lot.weight_g <= missing {
      drawn.push(lot)
      missing -= lot.weight_g
    } else {
      share = lot.nitrogen_g.mul_div(missing, lot.weight_g, :floor) else never
      drawn.push(Lot { ..lot, weight_g: missing, nitrogen_g: share })
      kept.push(Lot { ..lot, weight_g: lot.weight_g - missing, nitrogen_g: lot.nitrogen_g - share })
      missing = 0
    }
  }

  if missing > 0 {
    fail error.conflict(
      "the farmer has only {wanted.weight_g - missing} g of that to spread",
      code: "not_collected",
    )
  }

  @lots = kept
  drawn
}

// Undoes a draw.
pub fn Shed.put_back(edit self, drawn: List<Lot>) {
  @lots.append(drawn)
  @lots.sort_by(lot => lot.collection[..])  // Ids sort in the order that they were made.
}

// Undoes a collection of `weight_g`, which all has to be here still.
pub fn Shed.hand_back(edit self, collection: Str, weight_g: Grams) {
  if @lots.sum(lot => if lot.collection == collection { lot.weight_g } else { 0 }) != weight_g {
    fail error.conflict("some of those bags have been spread or passed on", code: "already_spread")
  }

  @lots.retain(lot => lot.collection != collection)
}
