fn manure(grams: Grams) -> Ledger {
  var ledger = Ledger.new()
  ledger.add(Batch { source: :manure, season: 1, releases: [grams] })
  ledger
}

// No request can make such a farm now, but one may have been saved.
test "a gram that an earlier version misplaced is looked for on the same land first" {
  var farm = Farm.new()
  for id in ["other", "left", "right"] {
    farm.register(id, Field { name: "Hill", area: 1, nitrogen: manure(1) })
  }

  farm.remove(Map.of_pairs([("left", manure(0)), ("right", manure(2))]))
  expect farm.fields.values().map(it => it.nitrogen.total()) == [1, 0, 0]

  farm.remove(Map.of_pairs([("right", manure(1))]))
  expect farm.total_nitrogen() == 0
}

test "a share that's more than its field holds is refused, and comes off no other field" {
  var farm = Farm.new()
  for id in ["first", "second"] {
    farm.register(id, Field { name: "Hill", area: 1, nitrogen: manure(10) })
  }

  farm.remove(Map.of_pairs([("first", manure(11))]))
  expect farm.fields.values().map(it => it.nitrogen.total()) == [10, 10]
}
