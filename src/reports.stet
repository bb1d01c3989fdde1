// The routes that show where each field stands.
import json { Json }
import server/http { Request, SignedIn }
import server/verbs { Verbs }
import ./access
import ./field { Field, Needs }
import ./state { database }
import ./units { Grams, Season }

pub fn add_routes(edit router: http.Router<Text>) {
  router.read("GET /farmers/:farmer/fields", list_fields)
  router.read("GET /farmers/:farmer/fields/:id", show_field)
}

data FieldView {
  id: Text,
  name: Text,
  area_m2: Int,
  season: Season,
  crop: Text?,
  need_g: Grams,
  manure_g: Grams,
  beans_g: Grams,
  fertilizer_g: Grams,
  allowance_g: Grams,
  excess_g: Grams,
  later_seasons_g: List<Grams>,
  recorded_g: Grams,
}

FieldView is Json { writes_null = true }

fn view(id: Str, shown: Field, needs: Needs) -> FieldView {
  room = shown.room(needs)
  FieldView {
    id,
    name: shown.name,
    area_m2: shown.area,
    season: needs.season,
    crop: shown.crop_in(needs.season),
    need_g: shown.need(needs),
    manure_g: shown.nitrogen.due(:manure, needs.season),
    beans_g: shown.nitrogen.due(:beans, needs.season),
    fertilizer_g: shown.nitrogen.due(:fertilizer, needs.season),
    allowance_g: max(room, 0),
    excess_g: max(-room, 0),
    later_seasons_g: shown.nitrogen.due_after(needs.season),
    recorded_g: shown.nitrogen.total(),
  }
}

data FieldList is Json { fields: List<FieldView> }

// Lists the oldest first.
fn list_fields(caller: SignedIn<Text>, request: Request, farmer: Str) -> FieldList {
  member = database.members().by_name(farmer)
  database.read(request, state => {
    farm = access.viewer_for(state, caller, member).farm(state)
    needs = state.needs()
    FieldList { fields: farm.fields.keys().sorted().map(id => view(id, farm.fields[id], needs)) }
  })
}

fn show_field(caller: SignedIn<Text>, request: Request, farmer: Str, id: Str) -> FieldView {
  member = database.members().by_name(farmer)
  database.read(request, state => {
    farm = access.viewer_for(state, caller, member).farm(state)
    view(id, farm.field(id), state.needs())
  })
}
