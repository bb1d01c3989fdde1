// Putting manure or fertilizer on a field.
part of farm

// A spreading in `season` may give the field's crop `dose` grams more.
spec fn Farm.accepts(
  self,
  id: Str,
  season: Season,
  dose: Int,
  needs: Needs,
  may_exceed: Bool,
) -> Bool {
  @fields.get(id) is some(it)
    and (may_exceed or season != needs.season or dose <= max(it.room_spec(needs), 0))
}

// No field has gone beyond its crop's need, or further beyond it than it was.
spec fn overfeeds_no_field(before: Farm, after: Farm, needs: Needs) -> Bool {
  every id, it in after.fields {
    before.fields.get(id) is some(was) and it.room_spec(needs) >= min(was.room_spec(needs), 0)
  }
}

// Records manure, or fertilizer that didn't come from the depot.
pub fn Farm.spread(edit self, id: Str, batch: Batch, needs: Needs, may_exceed: Bool) {
  claim if succeeds {
    @total_nitrogen_spec() == (old self).total_nitrogen_spec() + batch.releases.sum()
  }

  // **It's refused exactly when it's more than the crop can use,** or there's no such field.
  spec dose = batch.grams_due(batch.source, needs.season)
  claim succeeds == (old self).accepts(id, batch.season, dose, needs, may_exceed)
  claim if not may_exceed and batch.season == needs.season {
    overfeeds_no_field(old self, self, needs)
  }

  // It all goes on the field that was named.
  claim if succeeds { @fields[id].has_gained((old @fields)[id], batch) }
  claim differs_only_at(old self, self, id)
  claim loses_nothing(old self, self)

  var target = copy @field(id)
  target.spread(batch, needs, may_exceed)
  @fields[id] = target
}

// Moves fertilizer from the shed to a field, and returns the lots that it came from.
pub fn Farm.spread_from_shed(
  edit self,
  id: Str,
  wanted: Draw,
  needs: Needs,
  may_exceed: Bool,
) -> List<Lot> {
  // **Bags aren't counted again when they're spread,** and spreading them earns no more.
  claim if succeeds and wanted.season == needs.season {
    @remaining_spec(needs) == (old self).remaining_spec(needs)
  }

  claim if succeeds { @total_nitrogen_spec() == (old self).total_nitrogen_spec() }
  claim if succeeds {
    @shed.nitrogen_spec() == (old self).shed.nitrogen_spec() - result.sum(lot => lot.nitrogen_g)
  }

  claim if succeeds { is_drawn((old @shed).lots, @shed.lots, wanted, result) }

  // **It's refused exactly when it's more than the crop can use,** or than the shed has, or there's
  // no such field.
  spec dose = grams_drawn((old @shed).lots, wanted)
  claim succeeds
    == (usable_weight((old @shed).lots, wanted) >= wanted.weight_g
      and (old self).accepts(id, wanted.season, dose, needs, may_exceed))
  claim if not may_exceed { overfeeds_no_field(old self, self, needs) }

  // It all goes on the field that was named.
  claim if succeeds {
    every release: Release {
      is_dose = release
        == Release { source: :fertilizer, applied: wanted.season, due: wanted.season }
      @grams_on(id, release) == (old self).grams_on(id, release) + if is_dose { dose } else { 0 }
    }
  }

  claim differs_only_at(Farm { ..old self, shed: @shed }, self, id)
  claim differs_only_in_ledgers(Farm { ..old self, shed: @shed }, self)
  claim loses_nothing(old self, self)

  var target = copy @field(id), rest = copy @shed
  lots = rest.draw(wanted)
  grams = lots.sum(lot => lot.nitrogen_g)
  target.spread(
    Batch { source: :fertilizer, season: wanted.season, releases: [grams] },
    needs,
    may_exceed,
  )
  @fields[id] = target
  @shed = rest
  lots
}
