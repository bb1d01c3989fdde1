fn lot(collection: Str, product: Str, weight_g: LotWeight, nitrogen_g: Grams) -> Lot {
  Lot { collection, season: 1, product, weight_g, nitrogen_g }
}

test "the oldest lots of a product are used first, each at its own strength" {
  var shed = Shed {
    lots: [lot("a", "urea", 100, 46), lot("b", "npk", 100, 10), lot("c", "urea", 100, 40)],
  }

  expect shed.draw(Draw { product: "urea", weight_g: 150, season: 1 })
    == [lot("a", "urea", 100, 46), lot("c", "urea", 50, 20)]
  expect shed.lots == [lot("b", "npk", 100, 10), lot("c", "urea", 50, 20)]
}

test "a lot that's used a gram at a time gives up all of its nitrogen" {
  var shed = Shed { lots: [lot("a", "urea", 100, 46)] }, total = 0
  for _ in 0..100 {
    total += shed.draw(Draw { product: "urea", weight_g: 1, season: 1 })[0].nitrogen_g
  }

  expect total == 46 and shed.lots.is_empty()
}
