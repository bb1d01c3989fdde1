// The depot clerk's routes: how many bags a farmer may still collect, and handing them over.
import json { Json }
import server/http { Request, Response, SignedIn }
import server/verbs { Verbs }
import ./access
import ./events { Collected }
import ./farm { Order }
import ./history
import ./shed { Lot }
import ./state { database }
import ./units { Bags, Grams, Name, Season }

pub fn add_routes(edit router: http.Router<Text>) {
  router.read("GET /farmers/:farmer/allowance", show_allowance)
  router.write("POST /farmers/:farmer/collections", collect)
}

// Each count in `bags` would use up the same allowance, so they're alternatives.
data Allowance is Json {
  season: Season,
  bags: Map<Text, Int>,
  remaining_g: Grams,
  overdrawn_g: Grams,
  unspread_g: Grams,
  unspread: List<Lot>,
}

fn show_allowance(caller: SignedIn<Text>, request: Request, farmer: Str) -> Allowance {
  member = database.members().by_name(farmer)
  database.read(request, state => {
    shown = access.viewer_for(state, caller, member).farm(state)
    needs = state.needs()
    remaining = shown.remaining(needs)
    fertilizers = state.fertilizers.all().to_list()
    Allowance {
      season: needs.season,
      bags: Map.of(fertilizers, ((name, fertilizer)) => (name, fertilizer.bags_within(remaining))),
      remaining_g: max(remaining, 0),
      overdrawn_g: max(-remaining, 0),
      unspread_g: shown.shed.nitrogen(),
      unspread: shown.shed.lots,
    }
  })
}

data NewCollection is Json { product: Name, bags: Bags }

fn collect(caller: SignedIn<Text>, request: Request, farmer: Str, new: NewCollection) -> Response {
  database.write(request, caller, (state, tx) => {
    var change = history.begin(state, edit tx, farmer, :issue_bags)
    fertilizer = state.fertilizer(new.product)
    order = Order { id: change.id, product: new.product, fertilizer, bags: new.bags }
    lot = change.farm.collect(order, state.needs())
    collected = Collected {
      product: new.product,
      bags: new.bags,
      weight_g: lot.weight_g,
      nitrogen_g: lot.nitrogen_g,
    }

    change.save(edit state, tx, :collected(collected))
  })
}
