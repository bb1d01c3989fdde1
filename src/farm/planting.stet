// Recording a field's crop.
part of farm

// Records a field's crop for a season, and what that releases from then on. It replaces any other
// crop of that season, and returns the grams that went with that one.
pub fn Farm.plant(
  edit self,
  id: Str,
  season: Season,
  crop: Str,
  releases: [Grams],
  current: Season,
  may_replace: Bool,
) -> Grams {
  claim differs_only_at(old self, self, id)

  // **A late record never removes nitrogen, unless it says to replace it.**
  claim if season < current and not may_replace { loses_nothing(old self, self) }

  // Nothing else is refused, unless there's no such field.
  claim succeeds
    == ((old @fields).get(id) is some(it)
      and (season >= current or may_replace or not it.nitrogen.has_residue(season)))

  // **What beans leave behind is counted once,** however often they're recorded, and a planting
  // never touches manure, fertilizer or another season's beans.
  claim if succeeds {
    every release: Release {
      @grams_on(id, release)
        == if release.source is :beans and release.applied == season {
          if 0 <= release.due - season < releases.size { releases[release.due - season] } else { 0 }
        } else {
          (old self).grams_on(id, release)
        }
    }
  }

  claim if succeeds {
    @total_nitrogen_spec() == (old self).total_nitrogen_spec() + releases.sum() - result
  }

  claim @total_area_spec() == (old self).total_area_spec()

  // It's the field's crop now, unless a later season has one, and that's never lost.
  claim if succeeds {
    had = (old @fields)[id].planting
    @fields[id].planting
      == if (had?.season else 0) > season { had } else { Planting { season, crop } }
  }

  var planted = copy @field(id)
  replaced = planted.nitrogen.remove_residue(season)
  if replaced > 0 and season < current and not may_replace {
    fail error.conflict(
      "this would remove {replaced} g of recorded nitrogen, so it has to say to replace that",
      code: "would_replace",
    )
  }

  planted.nitrogen.add(Batch { source: :beans, season, releases })
  has_later_crop = planted.planting is some(latest) and latest.season > season
  if not has_later_crop { planted.planting = Planting { season, crop } }
  @fields[id] = planted
  replaced
}
