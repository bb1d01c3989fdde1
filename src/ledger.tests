fn two_years_of_manure() -> Ledger {
  var ledger = Ledger {}
  ledger.add(Batch { source: :manure, season: 1, releases: [40, 20, 10] })
  ledger.add(Batch { source: :manure, season: 2, releases: [4, 2, 1] })
  ledger.add(Batch { source: :fertilizer, season: 2, releases: [100] })
  ledger
}

fn manure_by_season(ledger: Ledger) -> List<Int> {
  List.filled_by(6, season => ledger.due(:manure, season))
}

test "each season gets what every earlier batch releases in it" {
  ledger = two_years_of_manure()
  expect manure_by_season(ledger) == [0, 40, 24, 12, 1, 0]
  expect ledger.due(:fertilizer, 2) == 100 and ledger.due(:fertilizer, 3) == 0
  expect ledger.due_after(2) == [12, 1] and ledger.due_after(4).is_empty()
  expect ledger.total() == 177
}

test "the grams that don't divide evenly stay behind" {
  var rest = two_years_of_manure()
  third = rest.split_off(1, 3)
  expect manure_by_season(third) == [0, 13, 7, 3, 0, 0]
  expect manure_by_season(rest) == [0, 27, 17, 9, 1, 0]
}

test "a share that's put back restores the ledger" (a: SquareMeters, b: SquareMeters) {
  var ledger = two_years_of_manure()
  ledger.add(Batch { source: :beans, season: 1, releases: [0, 1_000_000_000_000_000] })
  before = copy ledger
  ledger.absorb(ledger.split_off(min(a, b), max(a, b)))
  expect ledger == before
}
