// What agronomists enter about crops and products, and the grams of nitrogen that follow from it.
// Each rounding is in the direction that can't give a crop too much, apart from manure's, which
// can't release too much.
import json { Json }
import ./units { Grams, KgPerHectare, Percent, SquareMeters, Weight, longest_table }

const square_meters_per_hectare = 10_000
const whole = 100_000  // 100%, in a Percent's units

pub type Residues = List<KgPerHectare> where it.size <= longest_table

pub data Crop is Json {
  need_kg_per_ha: KgPerHectare,
  // What a bean crop releases in each of the seasons after its own.
  residue_kg_per_ha: Residues = [],
}

pub fn grams_on(area: SquareMeters, rate: KgPerHectare) -> Grams {
  claim result * 10_000 <= area * rate.units < (result + 1) * 10_000

  area * rate.units / square_meters_per_hectare
}

// Returns what the crop releases in each season, starting with nothing in its own.
pub fn Crop.releases(self, area: SquareMeters) -> List<Grams> {
  claim result.size == @residue_kg_per_ha.size + 1 and result[0] == 0
  claim every i in 0..@residue_kg_per_ha.size {
    result[i + 1] == area * @residue_kg_per_ha[i].units / 10_000
  }

  var releases: List<Grams> = [0]
  for rate in @residue_kg_per_ha { releases.push(grams_on(area, rate)) }
  releases
}

pub type Strength = Percent where it > 0

pub data Fertilizer is Json { nitrogen_percent: Strength, bag_kg: Weight }

pub fn Fertilizer.nitrogen_in(self, weight: Weight) -> Grams {
  claim (result - 1) * 100_000 < weight.units * @nitrogen_percent.units <= result * 100_000
  claim result >= 1

  (weight.units * @nitrogen_percent.units).ceil_div(whole)
}

// Returns how many whole bags fit in an allowance, which may be overdrawn.
pub fn Fertilizer.bags_within(self, grams: Int) -> Int {
  claim result >= 0 and (result + 1) * @nitrogen_in(@bag_kg) > grams
  claim result == 0 or result * @nitrogen_in(@bag_kg) <= grams

  max(grams, 0) / @nitrogen_in(@bag_kg)
}

pub type ReleaseTable = List<Percent>
  where 1 <= it.size <= longest_table and it.sum(share => share.units) <= whole,
    "must list 1 to 20 seasons, which add up to at most 100"

pub data Manure is Json {
  nitrogen_percent: Strength,
  // The share of its nitrogen that's released in each season, starting with the one that it's
  // spread in. The rest never reaches a crop.
  release_percent: ReleaseTable,
}

pub fn Manure.nitrogen_in(self, weight: Weight) -> Grams {
  claim result * 100_000 <= weight.units * @nitrogen_percent.units < (result + 1) * 100_000

  weight.units * @nitrogen_percent.units / whole
}

// Returns what the manure releases in each season. It's the running total that's rounded, so the
// errors don't add up, and a table of 100% releases every gram.
pub fn Manure.releases(self, weight: Weight) -> List<Grams> {
  // **Manure never releases more over the years than it contained.**
  claim result.sum() * 100_000 <= weight.units * @nitrogen_percent.units

  // By the end of each season, it has released what the table says.
  claim result.size == @release_percent.size
  claim every n in 0..=result.size {
    result[..n].sum()
      == @nitrogen_in(weight) * @release_percent[..n].sum(share => share.units) / 100_000
  }

  nitrogen = @nitrogen_in(weight)
  var releases = List<Grams>(), share_so_far = 0, released = 0
  for at, share in @release_percent {
    invariant share_so_far == @release_percent[..at].sum(each => each.units)
    invariant releases.sum() == released == nitrogen * share_so_far / whole

    share_so_far += share.units
    due = nitrogen * share_so_far / whole
    releases.push(due - released)
    released = due
  }

  releases
}
