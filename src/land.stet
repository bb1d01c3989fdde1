// The routes that change which fields a farmer has.
import json { Json }
import server/http { Request, Response, SignedIn }
import server/verbs { Verbs }
import ./events { Plot }
import ./field { Field }
import ./history
import ./state { database }
import ./units { Name, SquareMeters }

pub fn add_routes(edit router: http.Router<Text>) {
  router.write("POST /farmers/:farmer/fields", register)
}

data NewField is Json { name: Name, area_m2: SquareMeters }

fn register(caller: SignedIn<Text>, request: Request, farmer: Str, new: NewField) -> Response {
  database.write(request, caller, (state, tx) => {
    var change = history.begin(state, edit tx, farmer, :register_land)
    plot = Plot { field: tx.new_id(), name: new.name, area_m2: new.area_m2 }
    change.farm.register(plot.field, Field { name: new.name, area: new.area_m2 })
    change.save(edit state, tx, :registered(plot))
  })
}
