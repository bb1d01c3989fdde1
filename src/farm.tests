fn manure(grams: Grams) -> Ledger {
  var ledger = Ledger.new()
  ledger.add(Batch { source: :manure, season: 1, releases: [grams] })
  ledger
}

test "a share that's more than its field holds is refused, and comes off no other field" {
  var farm = Farm.new()
  for id in ["first", "second"] {
    farm.register(id, Field { name: "Hill", area: 1, nitrogen: manure(10) })
  }

  expect farm.take_off_shares(Map.of_pairs([("first", manure(11))])) fails error.Error {
    status: 500,
    ..,
  }

  expect farm.fields.values().map(it => it.nitrogen.total()) == [10, 10]
}
