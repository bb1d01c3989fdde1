// How a division shares out a number of grams, and what follows from that. Only claims use this.
import ./units { SquareMeters }

// What's left once the first `count` parts have had their shares. Each takes from what's left by
// area, rounded down.
pub spec fn grams_after(grams: Int, areas: [SquareMeters], count: Int) -> Int {
  if not 1 <= count <= areas.size { return grams }
  left = grams_after(grams, areas, count - 1)
  left - left * areas[count - 1] / areas[count - 1..].sum()
}

pub spec fn share_of(grams: Int, areas: [SquareMeters], at: Int) -> Int {
  grams_after(grams, areas, at) - grams_after(grams, areas, at + 1)
}

// **Nitrogen goes with the land.** A part gets its share by area, rounded down, and at most one odd
// gram from each part before it.
pub proof fn share_is_by_area(grams: Int, areas: [SquareMeters], at: Int) {
  require grams >= 0 and 0 <= at < areas.size
  claim 0 <= share_of(grams, areas, at) - grams * areas[at] / areas.sum() <= at

  rest_is_by_area(grams, areas, at)
  one_part(grams, areas.sum(), grams_after(grams, areas, at), areas[at..].sum(), areas[at], at)
}

// More nitrogen on a field never leaves one of its parts with less. So a cancel only takes away.
pub proof fn more_never_gives_less(less: Int, more: Int, areas: [SquareMeters], at: Int) {
  require 0 <= less <= more and 0 <= at < areas.size
  claim share_of(less, areas, at) <= share_of(more, areas, at)
  claim 0 <= grams_after(less, areas, at + 1) <= grams_after(more, areas, at + 1)

  if at > 0 { more_never_gives_less(less, more, areas, at - 1) }
  one_part_of_more(
    grams_after(less, areas, at),
    grams_after(more, areas, at),
    areas[at],
    areas[at..].sum(),
  )
}

proof fn one_part_of_more(less: Int, more: Int, part: Int, area: Int) {
  require 0 <= less <= more and 1 <= part <= area
  claim less * part / area <= less
  claim 0 <= more * part / area - less * part / area <= more - less
}

proof fn rest_is_by_area(grams: Int, areas: [SquareMeters], count: Int) {
  require grams >= 0 and 0 <= count < areas.size
  claim 0
    <= grams_after(grams, areas, count) * areas.sum() - grams * areas[count..].sum()
    <= count * areas.sum()

  if count > 0 {
    at = count - 1
    rest_is_by_area(grams, areas, at)
    one_part(grams, areas.sum(), grams_after(grams, areas, at), areas[at..].sum(), areas[at], at)
  }
}

// `part` is taken from `area_left`, whose `left` grams are at most `odd` more than its exact share.
proof fn one_part(grams: Int, area: Int, left: Int, area_left: Int, part: Int, odd: Int) {
  require grams >= 0 and area >= 1 and 1 <= part <= area_left and odd >= 0
  require 0 <= left * area - grams * area_left <= odd * area

  spec share = left * part / area_left
  claim 0 <= share - grams * part / area <= odd
  claim 0 <= (left - share) * area - grams * (area_left - part) <= (odd + 1) * area

  excess = left * area - grams * area_left
  prove 0 <= excess * part <= odd * area * area_left
  prove 0 <= (left * part - share * area_left) * area < area_left * area
}
