// The routes that put mistakes right. Each adds an entry, and the mistaken one stays in the
// history.
import error
import server/http { Request, Response, SignedIn }
import server/verbs { Verbs }
import ./events { Canceled, Event }
import ./history
import ./ledger { Batch, Ledger }
import ./state { database }

pub fn add_routes(edit router: http.Router<Text>) {
  router.write("POST /farmers/:farmer/history/:id/cancel", cancel)
}

fn cancel(caller: SignedIn<Text>, request: Request, farmer: Str, id: Str) -> Response {
  database.write(request, caller, (state, tx) => {
    var change = history.begin(state, edit tx, farmer, :cancel)
    entry = change.entry(state, id)
    change.permit(if entry.event is :collected(_) { :issue_bags } else { :correct })
    if state.history.count_by(it => it.cancels, id) > 0 {
      fail error.conflict("that entry has already been canceled", code: "already_canceled")
    }

    match entry.event {
      :collected(it) => change.farm.hand_back(id, it.weight_g)
      :spread(it) => {
        batch = Batch { source: it.kind, season: entry.season, releases: it.releases_g }
        change.farm.remove(trace_batch(batch, it.field, change.moves_after(state, id)))
      }
      :spread_from_shed(it) => {
        batch = Batch {
          source: :fertilizer,
          season: entry.season,
          releases: [it.lots.sum(lot => lot.nitrogen_g)],
        }

        change.farm.remove(trace_batch(batch, it.field, change.moves_after(state, id)))
        change.farm.restock(it.lots)
      }
      :registered(_) | :amended(_) | :planted(_) | :divided(_) | :combined(_) | :canceled(_) => {
        fail error.conflict(
          "only a spreading or a collection can be canceled",
          code: "not_cancelable",
        )
      }
    }

    change.save(edit state, tx, :canceled(Canceled {
      entry: id,
      removed_g: entry.event.nitrogen_change(),
    }))
  })
}

// Follows a batch through the later divisions and combinations, and returns the share that each of
// today's fields got.
fn trace_batch(batch: Batch, field_id: Str, moves: [Event]) -> Map<Text, Ledger> {
  var shares = Map<Text, Ledger>()
  shares.get_or_insert(field_id, Ledger.new()).add(batch)
  for move in moves {
    if move is :divided(division) and shares.swap_remove(division.field) is some(whole) {
      var rest = copy whole, area_left = division.parts.sum(part => part.area_m2)
      for part in division.parts {
        shares[part.field] = rest.split_off(part.area_m2, area_left)
        area_left -= part.area_m2
      }
    } else if move is :combined(combination) {
      for id in combination.fields {
        share = shares.swap_remove(id) else continue
        shares.get_or_insert(combination.into.field, Ledger.new()).absorb(share)
      }
    }
  }

  shares
}
