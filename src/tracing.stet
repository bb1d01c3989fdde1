// Works out which fields have a spreading's nitrogen today, so that it can be canceled.
//
// A field's ledger adds up the batches of one source and season, and a division rounds that sum. So
// a batch can't be followed by itself. Its share of a part is what the part got, less what the part
// would have got without it.
import ./events { Application, Combined, Divided, Entry }
import ./ledger { Batch, Ledger, Release, grams_in_all }

// Something that put nitrogen on a field, or moved it to others.
pub type Move = applied(Application) | divided(Divided) | combined(Combined)

// Returns none if the entry makes no difference to where the batch's nitrogen is.
pub fn move_beside(batch: Batch, entry: Entry) -> Move? {
  if entry.event is :divided(it) { return :divided(it) }
  if entry.event is :combined(it) { return :combined(it) }
  other = try entry.application()
  if other.batch.source != batch.source or other.batch.season != batch.season { return none }
  :applied(other)
}

// The fields that have some of a field's land after these moves.
spec fn heirs(field: Text, moves: [Move]) -> [Text] {
  last = moves.last() else return [field]
  ids = heirs(field, moves[..moves.size - 1])
  match last {
    :applied(_) => ids
    :divided(it) => replaced(ids, [it.field], it.parts.map(part => part.field))
    :combined(it) => replaced(ids, it.fields, [it.into.field])
  }
}

spec fn replaced(ids: [Text], gone: [Text], added: [Text]) -> [Text] {
  claim every id: Text {
    result.has(id)
      == ((ids.has(id) and not gone.has(id))
        or (added.has(id) and any one in gone { ids.has(one) }))
  }

  kept = ids.filter(id => not gone.has(id))
  if any one in gone { ids.has(one) } { kept + added } else { kept }
}

// Returns the share of `traced` that each of today's fields has, by id. `earlier` and `later` are
// the moves before and after it, oldest first.
pub fn trace_batch(traced: Application, earlier: [Move], later: [Move]) -> Map<Text, Ledger> {
  // **The shares add up to the batch, and are on just the fields that have its land.**
  claim every release: Release { grams_in_all(result, release) == traced.batch.at(release) }
  claim every id: Text { result.has(id) == heirs(traced.field, later).has(id) }

  var trail = Trail {}
  for move in earlier { trail.follow(move) }

  var whole = Ledger.new()
  whole.add(traced.batch)
  trail.shares = Map.of_pairs([(traced.field, whole)])
  for move in later { trail.follow(move) }

  take trail.shares
}

// What each field has of the traced batch, and of the other batches.
data Trail { shares: Map<Text, Ledger> = Map(), others: Map<Text, Ledger> = Map() }

fn Trail.follow(edit self, move: Move) {
  match move {
    :applied(it) => @others.get_or_insert(it.field, Ledger.new()).add(it.batch)
    :divided(it) => @divide(it)
    :combined(it) => {
      combine(edit @shares, it)
      combine(edit @others, it)
    }
  }
}

fn Trail.divide(edit self, division: Divided) {
  claim is_moved(old @shares, @shares, [division.field], division.parts.map(part => part.field))

  if not @shares.has(division.field) and not @others.has(division.field) { return }

  areas = division.parts.map(part => part.area_m2)
  others = @others.swap_remove(division.field) else Ledger.new()
  hand_out(edit @others, division, others.split(areas))
  if @shares.swap_remove(division.field) is some(share) {
    hand_out(edit @shares, division, share.split_beside(others, areas))
  }
}

fn hand_out(edit held: Map<Text, Ledger>, division: Divided, pieces: [Ledger]) {
  require pieces.size == division.parts.size
  claim every release: Release {
    grams_in_all(held, release)
      == grams_in_all(old held, release) + pieces.sum(it => it.at(release))
  }

  claim every id: Text {
    held.has(id) == ((old held).has(id) or division.parts.map(part => part.field).has(id))
  }

  for at, part in division.parts {
    held.get_or_insert(part.field, Ledger.new()).absorb(pieces[at])
  }
}

fn combine(edit held: Map<Text, Ledger>, combination: Combined) {
  claim is_moved(old held, held, combination.fields, [combination.into.field])

  for id in combination.fields {
    piece = held.swap_remove(id) else continue
    held.get_or_insert(combination.into.field, Ledger.new()).absorb(piece)
  }
}

// Whatever the fields in `gone` held is now on those in `added`.
spec fn is_moved(
  before: Map<Text, Ledger>,
  after: Map<Text, Ledger>,
  gone: [Text],
  added: [Text],
) -> Bool {
  had_some = any id in gone { before.has(id) }
  (every release: Release {
    grams_in_all(after, release) == grams_in_all(before, release)
  })
    and every id: Text {
      after.has(id) == ((before.has(id) and not gone.has(id)) or (added.has(id) and had_some))
    }
}
