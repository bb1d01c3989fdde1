// The route that cancels a mistake. It adds an entry, and the mistaken one stays in the history.
import error
import server/http { Request, Response, SignedIn }
import server/private_rows
import server/saved_state { Tx }
import server/verbs { Verbs }
import ./access { Action }
import ./bodies { NoFields }
import ./events { Application, Canceled }
import ./history { Change }
import ./indexes
import ./ledger { Ledger }
import ./cancel_search
import ./state { database, State }
import ./tracing
import ./units { Grams }

pub fn add_routes(edit router: http.Router<Text>) {
  router.with(history.several_farms, group => {
    group.write("POST /farmers/:farmer/history/:id/cancel", cancel)
  })
}

fn cancel(
  caller: SignedIn<Text>,
  request: Request,
  farmer: Str,
  id: Str,
  body: http.Body,
  as_json: http.Later<NoFields>,
) -> Response {
  bodies.require_no_fields(body, as_json)
  database.write(request, caller, (state, tx) => {
    var change = history.begin(state, edit tx, farmer, :cancel)
    canceled = undo(edit change, edit state, edit tx, id)
    change.save(edit state, tx, :canceled(canceled))
  })
}

// Reverses the entry `id` of this farm's history, and returns what that did to the farm.
fn undo(edit change: Change, edit state: State, edit tx: Tx, id: Str) -> Canceled {
  entry = change.entry(state, id)
  match entry.event {
    :collected(it) => {
      permit_cancel(change, state, id, :issue_bags)
      change.farm.hand_back(id, it.weight_g)
      Canceled { entry: id, removed_g: it.nitrogen_g }
    }
    :spread(it) => {
      permit_cancel(change, state, id, :correct)
      off_land = take_off_land(edit change, edit state, edit tx, id, it.application(entry.season))
      Canceled { entry: id, removed_g: off_land }
    }
    :spread_from_shed(it) => {
      permit_cancel(change, state, id, :correct)
      change.farm.restock(it.lots)
      off_land = take_off_land(edit change, edit state, edit tx, id, it.application(entry.season))
      Canceled { entry: id, removed_g: off_land - it.lots.sum(lot => lot.nitrogen_g) }
    }
    :withdrawn(it) => {
      permit_cancel(change, state, id, :correct)
      change.farm.register(it.field, it.restored())
      Canceled { entry: id, removed_g: -it.nitrogen_g, restored_m2: it.area_m2 }
    }
    :registered(_)
        | :amended(_)
        | :planted(_)
        | :divided(_)
        | :combined(_)
        | :canceled(_)
        | :transferred_out(_)
        | :transferred_in(_) => {
      change.permit(:correct)
      fail error.conflict(
        "only a spreading, a collection or a withdrawal can be canceled",
        code: "not_cancelable",
      )
    }
  }
}

// Fails unless the caller may do `action` on this farm, and the entry hasn't been canceled yet.
fn permit_cancel(change: Change, state: State, id: Str, action: Action) {
  change.permit(action)
  if indexes.is_canceled(state, (change.farmer_id(), id)) {
    fail error.conflict("that entry has already been canceled", code: "already_canceled")
  }
}

// Leaves each field as it would be if the spreading had never been recorded. It saves every other
// farm that loses nitrogen, and returns what the fields of `home` lost.
fn take_off_land(
  edit home: Change,
  edit state: State,
  edit tx: Tx,
  id: Str,
  mistake: Application,
) -> Grams {
  (earlier, later) = cancel_search.moves_around(state, tx, id, mistake)
  var land = locate(state, tracing.trace_batch(mistake, earlier, later))

  // This comes first, so that an agronomist who farms some of the land always gets 403.
  for farmer_id, _ in land.by_farmer {
    access.writer_for(state, tx, tx.members.get(farmer_id)).permit(:correct)
  }

  if land.has_withdrawn_field {
    fail error.conflict("some of that land has been withdrawn", code: "land_withdrawn")
  }

  at_home = land.by_farmer.swap_remove(home.farmer_id()) else Map()
  for farmer_id, shares in land.by_farmer {
    invariant records_each_change(old state, state) and only_adds_current_entries(old state, state)

    take_off_other_farm(edit state, edit tx, farmer_id, id, shares)
  }

  home.farm.take_off_shares(at_home)
  total(at_home)
}

// Where a spreading's land is today. Each farmer's id leads to their fields' shares, by field id.
data Whereabouts {
  by_farmer: Map<Text, Map<Text, Ledger>> = Map(),
  has_withdrawn_field: Bool = false,
}

fn locate(state: State, shares: Map<Text, Ledger>) -> Whereabouts {
  var land = Whereabouts {}
  for field, share in shares {
    if indexes.is_withdrawn(state, field) {
      land.has_withdrawn_field = true
    } else {
      land.by_farmer.get_or_insert(indexes.farmer_of(state, field), Map()).put(field, share)
    }
  }

  land
}

fn take_off_other_farm(
  edit state: State,
  edit tx: Tx,
  farmer_id: Str,
  id: Str,
  shares: Map<Text, Ledger>,
) {
  claim records_each_change(old state, state) and only_adds_current_entries(old state, state)

  removed_g = total(shares)
  if removed_g == 0 { return }

  var change = history.begin_for(state, edit tx, tx.members.get(farmer_id), :correct)
  change.farm.take_off_shares(shares)
  _ = change.save(edit state, tx, :canceled(Canceled { entry: id, removed_g }))
}

fn total(shares: Map<Text, Ledger>) -> Grams { shares.values().sum(share => share.total()) }

// A cancel saves any number of farms in a loop, which the proof of `State.rules` can't follow by
// itself. These two say what the loop keeps true.

// No history has shrunk, and each farm that has changed has a new entry. The rule
// `changes_are_recorded` needs this.
spec fn records_each_change(before: State, after: State) -> Bool {
  every farmer: Text {
    added = after.history.count_in(:under(farmer)) - before.history.count_in(:under(farmer))
    added >= 0
      and (identical(after.farms.row(farmer), before.farms.row(farmer))
        or (added > 0 and after.farms.row(farmer)?.owner == farmer))
  }
}

// No entry has been edited or removed, and each new one is its farmer's, for the current season.
// The rules `history_only_grows` and `new_entries_are_recent` need this.
spec fn only_adds_current_entries(before: State, after: State) -> Bool {
  every key: (Text, Text) {
    identical(after.history.row(key), before.history.row(key))
      or (before.history.row(key) is none
        and after.history.row(key) is some(row)
        and row.owner == key.0
        and row.read(private_rows.read_as(row.owner))?.season == after.season)
  }
}
