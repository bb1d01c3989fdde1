// The routes that change which fields a farmer has.
import error
import json { Json }
import server/http { Request, Response, SignedIn }
import server/verbs { Verbs }
import ./bodies { NoFields }
import ./events { Amended, Combined, Divided, TransferredIn, TransferredOut, Withdrawn }
import ./field { Field, Plot }
import ./history
import ./state { database }
import ./units { Name, SquareMeters }

pub fn add_routes(edit router: http.Router<Text>) {
  router.write("POST /farmers/:farmer/fields", register)
  router.write("PUT /farmers/:farmer/fields/:id", amend)
  router.write("POST /farmers/:farmer/fields/:id/divide", divide)
  router.write("POST /farmers/:farmer/fields/combine", combine)
  router.write("POST /farmers/:farmer/fields/:id/withdraw", withdraw)
  router.with(history.several_farms, group => {
    group.write("POST /farmers/:farmer/transfers", transfer)
  })
}

data NewField is Json { name: Name, area_m2: SquareMeters }

fn register(caller: SignedIn<Text>, request: Request, farmer: Str, new: NewField) -> Response {
  database.write(request, caller, (state, tx) => {
    var change = history.begin(state, edit tx, farmer, :register_land)
    plot = Plot { field: tx.new_id(), name: new.name, area_m2: new.area_m2 }
    change.farm.register(plot.field, Field { name: new.name, area: new.area_m2 })
    change.save(edit state, tx, :registered(plot))
  })
}

fn amend(
  caller: SignedIn<Text>,
  request: Request,
  farmer: Str,
  id: Str,
  new: NewField,
) -> Response {
  database.write(request, caller, (state, tx) => {
    var change = history.begin(state, edit tx, farmer, :register_land)
    was_area_m2 = change.farm.field(id).area
    change.farm.amend(id, new.name, new.area_m2)
    change.save(edit state, tx, :amended(Amended {
      field: id,
      name: new.name,
      area_m2: new.area_m2,
      was_area_m2,
    }))
  })
}

type Parts = List<NewField> where 2 <= it.size <= 100
data Division is Json { parts: Parts }

fn divide(
  caller: SignedIn<Text>,
  request: Request,
  farmer: Str,
  id: Str,
  new: Division,
) -> Response {
  database.write(request, caller, (state, tx) => {
    var change = history.begin(state, edit tx, farmer, :record_work)
    parts =
      new.parts.map(part => Plot { field: tx.new_id(), name: part.name, area_m2: part.area_m2 })
    change.farm.divide(id, parts)
    change.save(edit state, tx, :divided(Divided { field: id, parts }))
  })
}

type FieldIds = List<Text>
  where 2 <= it.size <= 100 and Set.of(it).size == it.size, "must list 2 to 100 different fields"

data Combination is Json { fields: FieldIds, name: Name }

fn combine(caller: SignedIn<Text>, request: Request, farmer: Str, new: Combination) -> Response {
  database.write(request, caller, (state, tx) => {
    var change = history.begin(state, edit tx, farmer, :record_work)
    into = change.farm.combine(new.fields, tx.new_id(), new.name, change.season)
    change.save(edit state, tx, :combined(Combined { fields: new.fields, into }))
  })
}

type TransferredIds = List<Text>
  where 1 <= it.size <= 500 and Set.of(it).size == it.size, "must list 1 to 500 different fields"

data Transfer is Json { to: Text, fields: TransferredIds, with_shed: Bool = false }

fn transfer(caller: SignedIn<Text>, request: Request, farmer: Str, new: Transfer) -> Response {
  database.write(request, caller, (state, tx) => {
    var giver = history.begin(state, edit tx, farmer, :move_land)
    member = tx.members.by_name(new.to)
    other = if member?.id == giver.farmer_id() { none } else { member }
    to = error.check_field("to", other, "has to be another member's name")
    var receiver = history.begin_for(state, edit tx, to, :move_land)

    fields = new.fields.map(id => giver.farm.field(id).plot(id))
    nitrogen_g = giver.farm.transfer(edit receiver.farm, new.fields, new.with_shed, state.needs())
    arrival = TransferredIn { from: giver.farmer_name, fields, nitrogen_g }
    _ = receiver.save(edit state, tx, :transferred_in(arrival))
    giver.save(edit state, tx, :transferred_out(TransferredOut { to: to.name, fields, nitrogen_g }))
  })
}

fn withdraw(
  caller: SignedIn<Text>,
  request: Request,
  farmer: Str,
  id: Str,
  body: http.Body,
  as_json: http.Later<NoFields>,
) -> Response {
  bodies.require_no_fields(body, as_json)
  database.write(request, caller, (state, tx) => {
    var change = history.begin(state, edit tx, farmer, :move_land)
    gone = change.farm.withdraw(id, state.needs())
    change.save(edit state, tx, :withdrawn(Withdrawn(id, gone)))
  })
}
