// The routes on which farmers record what they've planted and spread.
import error
import json { Json }
import server/http { Request, Response, SignedIn }
import server/verbs { Verbs }
import ./events { Planted }
import ./history
import ./state { database }
import ./units { Name, Season }

pub fn add_routes(edit router: http.Router<Text>) {
  router.write("POST /farmers/:farmer/fields/:id/plantings", plant)
}

data NewPlanting is Json { crop: Name, season: Season? }

fn plant(
  caller: SignedIn<Text>,
  request: Request,
  farmer: Str,
  id: Str,
  new: NewPlanting,
) -> Response {
  database.write(request, caller, (state, tx) => {
    var change = history.begin(state, edit tx, farmer, :record_work, new.season)

    // Otherwise a farmer could erase a bean crop's nitrogen at the end of its season.
    if change.farm.field(id).crop_in(change.season) is not none { change.permit(:correct) }

    crop = error.check_field("crop", state.crops.get(new.crop), "isn't in the catalog")
    releases_g = crop.releases(change.farm.field(id).area)
    replaced_g = change.farm.plant(id, change.season, new.crop, releases_g)
    change.save(edit state, tx, :planted(Planted {
      field: id,
      crop: new.crop,
      releases_g,
      replaced_g,
    }))
  })
}
