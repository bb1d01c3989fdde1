// Dividing and combining fields.
part of farm

// **Dividing or combining never creates or loses a gram,** in all, or of what one source releases
// in one season. Nor does it change the shed, or how much land there is.
spec fn is_conserved(before: Farm, after: Farm) -> Bool {
  after.total_nitrogen_spec() == before.total_nitrogen_spec()
    and after.shed == before.shed
    and after.total_area_spec() == before.total_area_spec()
    and every release: Release { after.at(release) == before.at(release) }
}

spec fn is_part(part: Field, whole: Field, parts: [Plot], at: Int) -> Bool {
  plot = parts.get(at) else return false
  areas = parts.map(it => it.area_m2)
  part.name == plot.name
    and part.area == plot.area_m2
    and part.planting == whole.planting
    and every release: Release {
      part.nitrogen.at(release) == share_of(whole.nitrogen.at(release), areas, at)
    }
}

// Replaces a field with its parts. Each keeps the crop, and gets a share of the nitrogen by area.
pub fn Farm.divide(edit self, id: Str, parts: [Plot]) {
  claim is_conserved(old self, self)
  claim succeeds
    == ((old @fields).get(id) is some(it) and it.area == parts.sum(part => part.area_m2))
  claim if succeeds {
    every i, part in parts {
      @fields.get(part.field) is some(it) and is_part(it, (old @fields)[id], parts, i)
    }
  }

  // The field makes way for its parts, and no other field changes.
  claim if succeeds {
    is_replaced(old self, self, [id], parts.map(part => part.field))
  }

  whole = copy @field(id)
  if parts.sum(part => part.area_m2) != whole.area {
    fail error.conflict(
      "the parts have to add up to {whole.area} square meters",
      code: "wrong_area",
    )
  }

  @fields.swap_remove(id)
  shares = whole.nitrogen.split(parts.map(part => part.area_m2))
  for at, part in parts {
    invariant @total_nitrogen_spec() + shares[at..].sum(it => it.total_spec())
      == (old self).total_nitrogen_spec()
    invariant @total_area_spec() + parts[at..].sum(it => it.area_m2) == (old self).total_area_spec()
    invariant every release: Release {
      @at(release) + shares[at..].sum(it => it.at(release)) == (old self).at(release)
    }

    invariant is_replaced(old self, self, [id], parts[..at].map(it => it.field))
    invariant every i in 0..at {
      @fields.get(parts[i].field) is some(it) and is_part(it, whole, parts, i)
    }

    @register(part.field, Field {
      name: part.name,
      area: part.area_m2,
      planting: whole.planting,
      nitrogen: shares[at],
    })
  }
}

spec fn Farm.land_of(self, ids: [Text]) -> Int { ids.sum(id => @fields.get(id)?.area else 0) }

spec fn Farm.grams_of(self, ids: [Text], release: Release) -> Int {
  ids.sum(id => @grams_on(id, release))
}

spec fn Farm.can_combine(self, ids: [Text], season: Season) -> Bool {
  first_id = ids.first() else return false
  first = @fields.get(first_id) else return false
  @land_of(ids) <= 1_000_000_000 and every id in ids {
    @fields.get(id) is some(it) and it.crop_in_spec(season) == first.crop_in_spec(season)
  }
}

// Replaces several fields with one, which has all of their nitrogen.
pub fn Farm.combine(edit self, ids: [Text], new_id: Str, name: Name, season: Season) -> Plot {
  require not ids.is_empty()
  claim if succeeds { is_conserved(old self, self) }
  claim succeeds == (old self).can_combine(ids, season)
  claim if succeeds {
    @fields.get(new_id) is some(it)
      and it.name == name
      and result == Plot { field: new_id, name, area_m2: it.area }
      and it.area == (old self).land_of(ids)
      and it.crop_in_spec(season) == (old @fields)[ids[0]].crop_in_spec(season)
      and every release: Release { it.nitrogen.at(release) == (old self).grams_of(ids, release) }
  }

  // The fields make way for the new one, and no other field changes.
  claim if succeeds { is_replaced(old self, self, ids, [new_id]) }

  crop = @field(ids[0]).crop_in(season)
  if ids.any(id => @field(id).crop_in(season) != crop) {
    fail error.conflict(
      "the fields need the same crop this season, or none",
      code: "different_crops",
    )
  }

  prove every id in ids {
    @fields.get(id) is some(it) and it.crop_in_spec(season) == crop
  }

  var nitrogen = Ledger.new(), total_area = 0
  for at, id in ids {
    invariant is_conserved_with(old self, self, nitrogen, total_area)
    invariant is_replaced(old self, self, ids[..at], [])
    invariant total_area == (old self).land_of(ids[..at])
    invariant every release: Release {
      nitrogen.at(release) == (old self).grams_of(ids[..at], release)
    }

    part = @fields.swap_remove(id) else panic("no field is listed twice")
    nitrogen.absorb(part.nitrogen)
    total_area += part.area
  }

  area = SquareMeters.of(total_area)
    else fail error.conflict("the field would be too large", code: "too_large")

  @register(new_id, Field {
    name,
    area,
    planting: crop.map(it => Planting { season, crop: it }),
    nitrogen,
  })

  Plot { field: new_id, name, area_m2: area }
}
