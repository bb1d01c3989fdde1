// Collecting bags from the depot.
part of farm

pub data Order { id: Text, product: Text, fertilizer: Fertilizer, bags: Bags }

// Hands over an order, and returns it as it's stored in the shed.
pub fn Farm.collect(edit self, order: Order, needs: Needs) -> Lot {
  spec grams = order.bags * order.fertilizer.nitrogen_in(order.fertilizer.bag_kg)

  // **Bags are handed over exactly when they fit in the allowance,** and then they use it up.
  claim fails == (grams > (old self).remaining_spec(needs))
  claim if succeeds {
    @remaining_spec(needs) == (old self).remaining_spec(needs) - grams
  }

  // The shed is never filled with more than the crops can still use.
  claim if succeeds {
    @shed.nitrogen_spec() <= @fields.values().sum(it => max(it.room_spec(needs), 0))
  }

  // The bags go in the shed, behind those that are there, and no field changes.
  claim if succeeds {
    @shed.lots == (old @shed).lots + [result]
      and (result.collection, result.product, result.season)
        == (order.id, order.product, needs.season)
      and result.weight_g == order.bags * order.fertilizer.bag_kg.units
      and result.nitrogen_g == grams
  }

  claim identical(@fields, old @fields)

  allowed = order.fertilizer.bags_within(@remaining(needs))
  if order.bags > allowed {
    fail error.conflict(
      "the most bags that the farmer may collect is {allowed}",
      code: "over_allowance",
    )
  }

  lot = Lot {
    collection: order.id,
    season: needs.season,
    product: order.product,
    weight_g: order.bags * order.fertilizer.bag_kg.units,
    nitrogen_g: order.bags * order.fertilizer.nitrogen_in(order.fertilizer.bag_kg),
  }

  @shed.add(lot)
  lot
}
