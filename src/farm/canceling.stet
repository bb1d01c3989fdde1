// Undoing a spreading or a collection. A withdrawn field comes back by `Farm.register`.
part of farm

// Each share's field exists, and has all of that share.
spec fn Farm.holds(self, shares: Map<Text, Ledger>) -> Bool {
  every id, share in shares {
    @fields.get(id) is some(it) and it.nitrogen.has_all_spec(share)
  }
}

// Takes a canceled spreading off the fields, given each one's share of it by id.
pub fn Farm.take_off_shares(edit self, shares: Map<Text, Ledger>) {
  // **A share that its field doesn't hold is refused,** and then nothing changes.
  claim succeeds == (old self).holds(shares)
  claim if fails { identical(self, old self) }
  claim if succeeds {
    every release: Release {
      @at(release) == (old self).at(release) - grams_in_all(shares, release)
    }
  }

  claim differs_only_in_ledgers(old self, self)

  // **Each field loses just its own share, so other land is left alone,** whatever the shares are.
  claim if succeeds {
    every id: Text, release: Release {
      @grams_on(id, release) == (old self).grams_on(id, release) - grams_in(shares, id, release)
    }
  }

  claim every id: Text {
    shares.has(id) or identical(@fields.get(id), (old @fields).get(id))
  }

  for id, share in shares {
    is_held = @fields.get(id) is some(it) and it.nitrogen.has_all(share)
    if not is_held {
      fail error.other("a field doesn't hold the share that was traced to it")
    }
  }

  prove @holds(shares)
  spec var done: Int = 0
  for id, share in shares {
    invariant every release: Release {
      @at(release) == (old self).at(release) - shares.values()[..done].sum(it => it.at(release))
    }

    invariant every other: Text, release: Release {
      taken = if _rest.has(other) { 0 } else { grams_in(shares, other, release) }
      @grams_on(other, release) == (old self).grams_on(other, release) - taken
    }

    invariant every other: Text {
      (shares.has(other) and not _rest.has(other))
        or identical(@fields.get(other), (old @fields).get(other))
    }

    prove (old @fields).get(id) is some(it) and it.nitrogen.has_all_spec(share)
    @fields[id].nitrogen.subtract(share)
    spec done += 1
  }
}

// Returns the bags of a canceled spreading to the shed, where they count again.
pub fn Farm.restock(edit self, lots: List<Lot>) {
  claim is_permutation(@shed.lots, (old @shed).lots + lots)
  claim every i in 1..@shed.lots.size { @shed.lots[i - 1].collection <= @shed.lots[i].collection }
  claim identical(@fields, old @fields)

  @shed.put_back(lots)
}

// Cancels a collection of `weight_g`.
pub fn Farm.hand_back(edit self, collection: Str, weight_g: Grams) {
  // **Bags that have been spread can't be handed back,** and no others leave the shed.
  claim succeeds == (weight_from((old @shed).lots, collection) == weight_g)
  claim if succeeds {
    @shed.lots == (old @shed).lots.filter(lot => lot.collection != collection)
  }

  claim identical(@fields, old @fields)

  @shed.hand_back(collection, weight_g)
}
