// The nitrogen that's been recorded for one piece of land, by where it came from and when it
// reaches a crop. Grams are fixed as they're recorded, and after that are only moved.
import server/store
import ./rounding { grams_after, share_of }
import ./units { Grams, Season, SquareMeters }

pub type Source = fertilizer | manure | beans

// What one spreading or planting releases in its own season, and in each that follows.
pub data Batch { source: Source, season: Season, releases: List<Grams> }

// Nitrogen that went on the land in the season `applied`, and reaches a crop in the season `due`.
pub data Release { source: Source, applied: Season, due: Int }

pub type Ledger { grams: Map<Release, Grams> = Map() }
pub Ledger is store.Row, Equal

pub fn Ledger.new() -> Ledger { Ledger {} }

pub fn Ledger.of_amounts(amounts: [(Release, Grams)]) -> Ledger {
  Ledger { grams: Map.of_pairs(amounts) }
}

pub fn Ledger.amounts(self) -> List<(Release, Grams)> {
  @grams.entry_list().map(it => (it.key, it.value))
}

pub spec fn Ledger.at(self, release: Release) -> Int { @grams.get(release) else 0 }

spec fn Ledger.all_due(self, season: Int) -> Int {
  @grams.entry_list().sum(it => if it.key.due == season { it.value } else { 0 })
}

pub spec fn Ledger.has_residue(self, season: Season) -> Bool {
  any release: Release {
    release.source is :beans and release.applied == season and @at(release) > 0
  }
}

pub spec fn Batch.grams_due(self, source: Source, season: Int) -> Int {
  if source == @source and 0 <= season - @season < @releases.size {
    @releases[season - @season]
  } else {
    0
  }
}

pub spec fn Batch.at(self, release: Release) -> Int {
  if release.applied == @season { @grams_due(release.source, release.due) } else { 0 }
}

// The grams of one release on one field, given each field's ledger by id.
pub spec fn grams_in(held: Map<Text, Ledger>, id: Str, release: Release) -> Int {
  if held.get(id) is some(it) { it.at(release) } else { 0 }
}

// The same on all of the fields together.
pub spec fn grams_in_all(held: Map<Text, Ledger>, release: Release) -> Int {
  held.values().sum(it => it.at(release))
}

pub spec fn Ledger.total_spec(self) -> Int { @grams.values().sum() }

// Returns all of the nitrogen, whether it's been released or is still to come.
pub fn Ledger.total(self) -> Grams {
  claim result == @total_spec()

  var total = 0
  for _, grams in @grams { total += grams }
  total
}

pub spec fn Ledger.due_spec(self, source: Source, season: Int) -> Int {
  @grams.entry_list()
    .sum(it => if it.key.source == source and it.key.due == season { it.value } else { 0 })
}

// Returns what one source releases in a season, whenever it was applied.
pub fn Ledger.due(self, source: Source, season: Season) -> Grams {
  claim result == @due_spec(source, season)

  var total = 0
  for release, grams in @grams {
    if release.source == source and release.due == season { total += grams }
  }

  total
}

// Returns what's released in each season after this one, up to the last that has any.
pub fn Ledger.due_after(self, season: Season) -> List<Grams> {
  claim every i: Size { (result.get(i) else 0) == @all_due(season + 1 + i) }
  claim result.last() != 0

  var later = List<Grams>()
  for release, grams in @grams {
    if release.due <= season or grams == 0 { continue }
    later.grow_to(release.due - season, 0)
    later[release.due - season - 1] += grams
  }

  later
}

pub fn Ledger.add(edit self, batch: Batch) {
  claim @total_spec() == (old self).total_spec() + batch.releases.sum()
  claim every release: Release { @at(release) == (old self).at(release) + batch.at(release) }
  claim every source: Source, season: Int {
    @due_spec(source, season)
      == (old self).due_spec(source, season) + batch.grams_due(source, season)
  }

  for age, grams in batch.releases {
    invariant every source: Source, season: Int {
      @due_spec(source, season)
        == (old self).due_spec(source, season)
          + if season < batch.season + age { batch.grams_due(source, season) } else { 0 }
    }

    invariant every release: Release {
      @at(release)
        == (old self).at(release)
          + if release.due < batch.season + age { batch.at(release) } else { 0 }
    }

    @grams.get_or_insert(batch.release(age), 0) += grams
  }
}

fn Batch.release(self, age: Size) -> Release {
  Release { source: @source, applied: @season, due: @season + age }
}

// Removes what the crop of one season would have left behind, and returns how much that was.
pub fn Ledger.remove_residue(edit self, season: Season) -> Grams {
  claim result == (old self).total_spec() - @total_spec()
  claim (result > 0) == (old self).has_residue(season)
  claim every release: Release {
    is_residue = release.source is :beans and release.applied == season
    @at(release) == if is_residue { 0 } else { (old self).at(release) }
  }

  before = @total()
  @grams.retain((release, _) => release.source is not :beans or release.applied != season)
  before - @total()
}

// Takes out the share that goes with `part` of an area of `whole`. What rounding leaves stays here.
fn Ledger.split_off(edit self, part: SquareMeters, whole: SquareMeters) -> Ledger {
  require part <= whole
  claim result.total_spec() + @total_spec() == (old self).total_spec()
  claim every release: Release { result.at(release) + @at(release) == (old self).at(release) }
  claim every release: Release { result.at(release) == (old self).at(release) * part / whole }
  claim if part == whole { @total_spec() == 0 }

  var taken = Map<Release, Grams>()
  for release, grams in copy @grams {
    share = grams.mul_div(part, whole, :floor) else never
    @grams[release] -= share
    taken.get_or_insert(release, 0) += share
  }

  Ledger { grams: taken }
}

// Returns the share of each part of the land, given the parts' areas.
pub fn Ledger.split(self, areas: [SquareMeters]) -> List<Ledger> {
  require not areas.is_empty()
  claim result.size == areas.size
  claim result.sum(it => it.total_spec()) == @total_spec()
  claim every release: Release { result.sum(it => it.at(release)) == @at(release) }
  claim every i in 0..areas.size {
    every release: Release { result[i].at(release) == share_of(@at(release), areas, i) }
  }

  var shares = List<Ledger>(), rest = copy self, area_left: Int = areas.sum()
  for at, area in areas {
    invariant shares.size == at and area_left == areas[at..].sum()
    invariant if area_left == 0 {
      rest.total_spec() == 0 and every release: Release { rest.at(release) == 0 }
    }

    invariant shares.sum(it => it.total_spec()) + rest.total_spec() == @total_spec()
    invariant every release: Release {
      shares.sum(it => it.at(release)) + rest.at(release) == @at(release)
    }

    invariant every release: Release { rest.at(release) == grams_after(@at(release), areas, at) }
    invariant every i in 0..at {
      every release: Release { shares[i].at(release) == share_of(@at(release), areas, i) }
    }

    shares.push(rest.split_off(area, area_left))
    area_left -= area
  }

  shares
}

// Returns how much more each part gets when this is split along with `others`, than when they're
// split alone.
pub fn Ledger.split_beside(self, others: Ledger, areas: [SquareMeters]) -> List<Ledger> {
  require not areas.is_empty()
  claim result.size == areas.size
  claim every release: Release { result.sum(it => it.at(release)) == @at(release) }
  claim every i in 0..areas.size {
    every release: Release {
      result[i].at(release)
        == share_of(others.at(release) + @at(release), areas, i)
          - share_of(others.at(release), areas, i)
    }
  }

  var both = copy others
  both.absorb(self)
  (together, alone) = (both.split(areas), others.split(areas))
  var shares = List<Ledger>()
  for at in 0..areas.size {
    invariant shares.size == at
    invariant every release: Release {
      shares.sum(it => it.at(release))
        == together[..at].sum(it => it.at(release)) - alone[..at].sum(it => it.at(release))
    }

    prove every release: Release { alone[at].at(release) <= together[at].at(release) } by {
      rounding.more_never_gives_less(others.at(release), both.at(release), areas, at)
    }

    var share = copy together[at]
    share.subtract(alone[at])
    shares.push(share)
  }

  shares
}

pub fn Ledger.absorb(edit self, other: Ledger) {
  claim @total_spec() == (old self).total_spec() + other.total_spec()
  claim every release: Release { @at(release) == (old self).at(release) + other.at(release) }

  for release, grams in other.grams { @grams.get_or_insert(release, 0) += grams }
}

pub spec fn Ledger.has_all_spec(self, part: Ledger) -> Bool {
  every release: Release { part.at(release) <= @at(release) }
}

pub fn Ledger.has_all(self, part: Ledger) -> Bool {
  claim result == @has_all_spec(part)

  part.grams.all((release, grams) => grams <= (@grams.get(release) else 0))
}

pub fn Ledger.subtract(edit self, part: Ledger) {
  proved require @has_all_spec(part)
  claim every release: Release { @at(release) == (old self).at(release) - part.at(release) }

  for release, grams in part.grams {
    if grams > 0 { @grams[release] -= grams }
  }
}
