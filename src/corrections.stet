// The routes that put mistakes right. Each adds an entry, and the mistaken one stays in the
// history.
import error
import server/http { Request, Response, SignedIn }
import server/saved_state { Tx }
import server/verbs { Verbs }
import ./events { Canceled, Entry }
import ./history { Change }
import ./lineage
import ./state { database, State }
import ./tracing

pub fn add_routes(edit router: http.Router<Text>) {
  router.write("POST /farmers/:farmer/history/:id/cancel", cancel)
}

fn cancel(caller: SignedIn<Text>, request: Request, farmer: Str, id: Str) -> Response {
  database.write(request, caller, (state, tx) => {
    var change = history.begin(state, edit tx, farmer, :cancel)
    entry = change.entry(state, id)
    change.permit(if entry.event is :collected(_) { :issue_bags } else { :correct })
    if state.is_canceled(id) {
      fail error.conflict("that entry has already been canceled", code: "already_canceled")
    }

    match entry.event {
      :collected(it) => change.farm.hand_back(id, it.weight_g)
      :spread(_) => take_off_land(edit change, state, tx, id, entry)
      :spread_from_shed(it) => {
        take_off_land(edit change, state, tx, id, entry)
        change.farm.restock(it.lots)
      }
      :registered(_)
          | :amended(_)
          | :planted(_)
          | :divided(_)
          | :combined(_)
          | :canceled(_)
          | :transferred_out(_)
          | :transferred_in(_) => {
        fail error.conflict(
          "only a spreading or a collection can be canceled",
          code: "not_cancelable",
        )
      }
    }

    change.save(edit state, tx, :canceled(Canceled {
      entry: id,
      removed_g: entry.event.nitrogen_change(),
    }))
  })
}

// Leaves each field as it would be if the spreading had never been recorded.
fn take_off_land(edit change: Change, state: State, tx: Tx, id: Str, entry: Entry) {
  mistake = entry.application() else panic("the entry is a spreading")
  (earlier, later) = lineage.moves_around(state, tx, id, mistake)
  change.farm.remove(tracing.trace_batch(mistake, earlier, later))
}
