fn cattle_manure() -> Manure {
  Manure { nitrogen_percent: 0.5, release_percent: [40, 20, 10] }
}

expect grams_on(2_500, 120) == 30_000
expect grams_on(1, 9.999) == 0

expect Crop { need_kg_per_ha: 20, residue_kg_per_ha: [30, 10] }.releases(5_000)
  == [0, 15_000, 5_000]

expect Fertilizer { nitrogen_percent: 46, bag_kg: 50 }.nitrogen_in(50) == 23_000
expect Fertilizer { nitrogen_percent: 46, bag_kg: 50 }.nitrogen_in(0.001) == 1

expect cattle_manure().nitrogen_in(10_000) == 50_000
expect cattle_manure().releases(10_000) == [20_000, 10_000, 5_000]

test "a table of 100% releases every gram, and no more" {
  manure = Manure { nitrogen_percent: 1, release_percent: [33.333, 33.333, 33.334] }
  expect manure.releases(1) == [3, 3, 4]
}

test "the heaviest and strongest load is still counted exactly" {
  manure = Manure { nitrogen_percent: 100, release_percent: [99.999, 0.001] }
  expect manure.releases(10_000_000) == [9_999_900_000, 100_000]
}

test "a table that adds up to more than 100% can't be read" {
  expect json.decode<Manure>(
    `{"nitrogen_percent":1,"release_percent":[60,40.001]}`
  ) fails json.Error { .. }
  expect json.decode<Manure>(
    `{"nitrogen_percent":1,"release_percent":[110,-10]}`
  ) fails json.Error { .. }
}

test "only whole bags are counted" {
  urea = Fertilizer { nitrogen_percent: 46, bag_kg: 50 }
  expect [-23_000, 0, 22_999, 23_000, 45_999].map(grams => urea.bags_within(grams))
    == [0, 0, 0, 1, 1]
}
