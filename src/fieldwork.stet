// The routes on which farmers record what they've planted and spread.
import json { Json }
import server/http { Request, Response, SignedIn }
import server/verbs { Verbs }
import ./events { Planted, Spread, SpreadFromShed }
import ./history
import ./ledger { Batch }
import ./shed { Draw }
import ./state { database }
import ./units { Name, Season, Weight }

pub fn add_routes(edit router: http.Router<Text>) {
  router.write("POST /farmers/:farmer/fields/:id/plantings", plant)
  router.write("POST /farmers/:farmer/fields/:id/manure", spread_manure)
  router.write("POST /farmers/:farmer/fields/:id/depot-fertilizer", spread_depot_fertilizer)
  router.write("POST /farmers/:farmer/fields/:id/other-fertilizer", spread_other_fertilizer)
}

// `replace` says to record an earlier season's crop even if that removes nitrogen.
data NewPlanting is Json { crop: Name, season: Season?, replace: Bool = false }

fn plant(
  caller: SignedIn<Text>,
  request: Request,
  farmer: Str,
  id: Str,
  new: NewPlanting,
) -> Response {
  database.write(request, caller, (state, tx) => {
    var change = history.begin(state, edit tx, farmer, :record_work, new.season)

    // Otherwise a farmer could erase a bean crop's nitrogen at the end of its season.
    if change.farm.field(id).crop_in(change.season) is not none { change.permit(:correct) }

    crop = state.crop(new.crop)
    releases_g = crop.releases(change.farm.field(id).area)
    replaced_g = change.farm.plant(
      id,
      change.season,
      new.crop,
      releases_g,
      state.current_season(),
      new.replace,
    )
    change.save(edit state, tx, :planted(Planted {
      field: id,
      crop: new.crop,
      releases_g,
      replaced_g,
    }))
  })
}

// `over_allowance` says to record it even if it's more than the crop can use.
data Spreading is Json { product: Name, kg: Weight, season: Season?, over_allowance: Bool = false }

fn spread_manure(
  caller: SignedIn<Text>,
  request: Request,
  farmer: Str,
  id: Str,
  new: Spreading,
) -> Response {
  database.write(request, caller, (state, tx) => {
    var change = history.begin(state, edit tx, farmer, :record_work, new.season)
    manure = state.manure(new.product)
    batch = Batch { source: :manure, season: change.season, releases: manure.releases(new.kg) }
    change.farm.spread(id, batch, state.needs(), new.over_allowance)
    change.save(edit state, tx, :spread(new.record(id, batch)))
  })
}

fn spread_depot_fertilizer(
  caller: SignedIn<Text>,
  request: Request,
  farmer: Str,
  id: Str,
  new: Spreading,
) -> Response {
  database.write(request, caller, (state, tx) => {
    var change = history.begin(state, edit tx, farmer, :record_work, new.season)
    wanted = Draw { product: new.product, weight_g: new.kg.units, season: change.season }
    lots = change.farm.spread_from_shed(id, wanted, state.needs(), new.over_allowance)
    spread = SpreadFromShed { field: id, product: new.product, kg: new.kg, lots }
    change.save(edit state, tx, :spread_from_shed(spread))
  })
}

// This is for fertilizer that the farmer got somewhere other than the depot.
fn spread_other_fertilizer(
  caller: SignedIn<Text>,
  request: Request,
  farmer: Str,
  id: Str,
  new: Spreading,
) -> Response {
  database.write(request, caller, (state, tx) => {
    var change = history.begin(state, edit tx, farmer, :record_work, new.season)
    fertilizer = state.fertilizer(new.product)
    batch = Batch {
      source: :fertilizer,
      season: change.season,
      releases: [fertilizer.nitrogen_in(new.kg)],
    }

    change.farm.spread(id, batch, state.needs(), new.over_allowance)
    change.save(edit state, tx, :spread(new.record(id, batch)))
  })
}

fn Spreading.record(self, id: Str, batch: Batch) -> Spread {
  Spread { field: id, kind: batch.source, product: @product, kg: @kg, releases_g: batch.releases }
}
