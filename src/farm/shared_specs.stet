// The spec functions that several parts' claims use. One that a single part uses is in that part.
part of farm

pub spec fn Farm.at(self, release: Release) -> Int {
  @fields.values().sum(it => it.nitrogen.at(release))
}

spec fn Farm.grams_on(self, id: Str, release: Release) -> Int {
  if @fields.get(id) is some(it) { it.nitrogen.at(release) } else { 0 }
}

// The shed and every field but this one are as they were.
spec fn differs_only_at(before: Farm, after: Farm, id: Str) -> Bool {
  after.shed == before.shed and every other: Text {
    other == id or identical(after.fields.get(other), before.fields.get(other))
  }
}

// The fields have the same ids, names, areas and crops, and the shed is the same.
spec fn differs_only_in_ledgers(before: Farm, after: Farm) -> Bool {
  after.shed == before.shed and every id: Text {
    after.fields.get(id)?.name == before.fields.get(id)?.name
      and after.fields.get(id)?.area == before.fields.get(id)?.area
      and after.fields.get(id)?.planting == before.fields.get(id)?.planting
  }
}

// Every field still has each gram that it had.
spec fn loses_nothing(before: Farm, after: Farm) -> Bool {
  every id: Text, release: Release { after.grams_on(id, release) >= before.grams_on(id, release) }
}

// The fields in `gone` have been removed and those in `added` added, and the rest are as they were.
spec fn is_replaced(before: Farm, after: Farm, gone: [Text], added: [Text]) -> Bool {
  every id: Text {
    if before.fields.has(id) and not gone.has(id) {
      identical(after.fields.get(id), before.fields.get(id))
    } else {
      after.fields.has(id) == added.has(id)
    }
  }
}

// No gram or square meter has been made or lost, counting some that are now in none of the fields.
spec fn is_conserved_with(before: Farm, after: Farm, loose: Ledger, loose_area: Int) -> Bool {
  after.total_nitrogen_spec() + loose.total_spec() == before.total_nitrogen_spec()
    and after.total_area_spec() + loose_area == before.total_area_spec()
    and every release: Release { after.at(release) + loose.at(release) == before.at(release) }
}
