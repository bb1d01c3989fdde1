// The routes that put mistakes right. Each adds an entry, and the mistaken one stays in the
// history.
import error
import server/http { Request, Response, SignedIn }
import server/private_rows
import server/saved_state { Tx }
import server/verbs { Verbs }
import ./access
import ./bodies { NoFields }
import ./events { Canceled, Entry }
import ./history { Change }
import ./indexes
import ./ledger { Ledger }
import ./lineage
import ./state { database, State }
import ./tracing
import ./units { Grams }

pub fn add_routes(edit router: http.Router<Text>) {
  router.with(history.several_farms, group => {
    group.write("POST /farmers/:farmer/history/:id/cancel", cancel)
  })
}

fn cancel(
  caller: SignedIn<Text>,
  request: Request,
  farmer: Str,
  id: Str,
  body: http.Body,
  as_json: http.Later<NoFields>,
) -> Response {
  bodies.require_no_fields(body, as_json)
  database.write(request, caller, (state, tx) => {
    var change = history.begin(state, edit tx, farmer, :cancel)
    entry = change.entry(state, id)
    change.permit(if entry.event is :collected(_) { :issue_bags } else { :correct })
    if indexes.is_canceled(state, (change.farmer_id(), id)) {
      fail error.conflict("that entry has already been canceled", code: "already_canceled")
    }

    removed_g: Int = match entry.event {
      :collected(it) => {
        change.farm.hand_back(id, it.weight_g)
        it.nitrogen_g
      }
      :spread(_) => take_off_land(edit change, edit state, edit tx, id, entry)
      :spread_from_shed(it) => {
        change.farm.restock(it.lots)
        take_off_land(edit change, edit state, edit tx, id, entry)
          - it.lots.sum(lot => lot.nitrogen_g)
      }
      :withdrawn(it) => {
        change.farm.register(it.field, it.restored())
        -it.nitrogen_g
      }
      :registered(_)
          | :amended(_)
          | :planted(_)
          | :divided(_)
          | :combined(_)
          | :canceled(_)
          | :transferred_out(_)
          | :transferred_in(_) => {
        fail error.conflict(
          "only a spreading, a collection or a withdrawal can be canceled",
          code: "not_cancelable",
        )
      }
    }

    restored_m2 = if entry.event is :withdrawn(it) { some(it.area_m2) } else { none }
    change.save(edit state, tx, :canceled(Canceled { entry: id, removed_g, restored_m2 }))
  })
}

// Leaves each field as it would be if the spreading had never been recorded. It saves every other
// farm that loses nitrogen, and returns what the fields of `home` lost.
fn take_off_land(
  edit home: Change,
  edit state: State,
  edit tx: Tx,
  id: Str,
  entry: Entry,
) -> Grams {
  mistake = entry.application() else panic("the entry is a spreading")
  (earlier, later) = lineage.moves_around(state, tx, id, mistake)
  traced = tracing.trace_batch(mistake, earlier, later)
  var farmed = by_farmer(state, traced)

  // This comes first, so that an agronomist who farms some of the land always gets 403.
  for farmer_id, _ in farmed {
    access.writer_for(state, tx, tx.members.get(farmer_id)).permit(:correct)
  }

  if traced.any((field, _) => indexes.is_withdrawn(state, field)) {
    fail error.conflict("some of that land has been withdrawn", code: "land_withdrawn")
  }

  at_home = farmed.swap_remove(home.farmer_id()) else Map()
  for farmer_id, shares in farmed {
    invariant is_recorded(old state, state)

    take_off_other_farm(edit state, edit tx, farmer_id, id, shares)
  }

  home.farm.remove(at_home)
  total(at_home)
}

fn take_off_other_farm(
  edit state: State,
  edit tx: Tx,
  farmer_id: Str,
  id: Str,
  shares: Map<Text, Ledger>,
) {
  claim is_recorded(old state, state) and is_current(old state, state)

  removed_g = total(shares)
  if removed_g == 0 { return }

  farmer = tx.members.get(farmer_id) else panic("members are never removed")
  var change = history.begin(state, edit tx, farmer.name, :correct)
  change.farm.remove(shares)
  _ = change.save(edit state, tx, :canceled(Canceled { entry: id, removed_g }))
}

// The history's new entries are all for the current season.
spec fn is_current(before: State, after: State) -> Bool {
  every key: (Text, Text) {
    identical(after.history.row(key), before.history.row(key))
      or (after.history.row(key) is some(row)
        and row.read(private_rows.read_as(row.owner))?.season == after.season)
  }
}

// No history has shrunk, and each farm that has changed has a new entry.
spec fn is_recorded(before: State, after: State) -> Bool {
  every farmer: Text {
    added = after.history.count_in(:under(farmer)) - before.history.count_in(:under(farmer))
    added >= 0
      and (identical(after.farms.row(farmer), before.farms.row(farmer))
        or (added > 0 and after.farms.row(farmer)?.owner == farmer))
  }
}

fn total(shares: Map<Text, Ledger>) -> Grams { shares.values().sum(share => share.total()) }

// Groups the fields' shares by the id of each one's farmer. A withdrawn field has none, and is left
// out.
fn by_farmer(state: State, shares: Map<Text, Ledger>) -> Map<Text, Map<Text, Ledger>> {
  var groups = Map<Text, Map<Text, Ledger>>()
  for field, share in shares {
    if indexes.is_withdrawn(state, field) { continue }
    groups.get_or_insert(indexes.farmer_of(state, field), Map()).put(field, share)
  }

  groups
}
