// The routes for the catalog and the season. Any member may read them, and agronomists set them.
import error
import json { Json }
import server/http { Request, Response, SignedIn }
import server/verbs { Verbs }
import ./access
import ./catalog { Crop, Fertilizer, Manure, Residues }
import ./state { database }
import ./units { KgPerHectare, Name, Season }

pub fn add_routes(edit router: http.Router<Text>) {
  router.read("GET /catalog", show_catalog)
  router.write("PUT /crops/:name", set_crop)

  // allow(mass-assignment): an agronomist sets every field
  router.write("PUT /fertilizers/:name", set_fertilizer)

  // allow(mass-assignment): an agronomist sets every field
  router.write("PUT /manures/:name", set_manure)
  router.write("PUT /season", open_season)
}

data Catalog {
  season: Season?,
  crops: Map<Text, Crop>,
  fertilizers: Map<Text, Fertilizer>,
  manures: Map<Text, Manure>,
}

Catalog is Json { writes_null = true }

fn show_catalog(_: SignedIn<Text>, request: Request) -> Catalog {
  database.read(request, state => Catalog {
    season: state.season,
    crops: state.crops.all().to_map(),
    fertilizers: state.fertilizers.all().to_map(),
    manures: state.manures.all().to_map(),
  })
}

// If the residue is left out, the crop keeps the one that it has.
data CropChange { need_kg_per_ha: KgPerHectare, residue_kg_per_ha: Residues? }
CropChange is Json { null_is_none = false }

fn set_crop(caller: SignedIn<Text>, request: Request, name: Name, new: CropChange) -> Response {
  database.write(request, caller, (state, tx) => {
    access.require_landless_agronomist(state, tx)
    had = state.crops.get(name)?.residue_kg_per_ha else []
    crop = Crop {
      need_kg_per_ha: new.need_kg_per_ha,
      residue_kg_per_ha: new.residue_kg_per_ha else had,
    }

    state.crops.put(name, crop)
    http.json_of(200, crop)
  })
}

fn set_fertilizer(
  caller: SignedIn<Text>,
  request: Request,
  name: Name,
  fertilizer: Fertilizer,
) -> Response {
  database.write(request, caller, (state, tx) => {
    access.require_landless_agronomist(state, tx)
    state.fertilizers.put(name, fertilizer)
    http.json_of(200, fertilizer)
  })
}

fn set_manure(caller: SignedIn<Text>, request: Request, name: Name, manure: Manure) -> Response {
  database.write(request, caller, (state, tx) => {
    access.require_landless_agronomist(state, tx)
    state.manures.put(name, manure)
    http.json_of(200, manure)
  })
}

// The request names the season, so that sending it twice doesn't skip one.
data Opening is Json { season: Season }

fn open_season(caller: SignedIn<Text>, request: Request, opening: Opening) -> Response {
  database.write(request, caller, (state, tx) => {
    access.require_agronomist(state, tx)
    if state.season is some(current)
        and opening.season != current
        and opening.season != current + 1 {
      fail error.conflict("the next season is {current + 1}", code: "not_next_season")
    }

    state.season = opening.season
    http.json_of(200, opening)
  })
}
