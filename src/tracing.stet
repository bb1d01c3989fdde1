// Works out which fields have a spreading's nitrogen today, so that it can be canceled.
//
// A field's ledger adds up the batches of one source and season, and a division rounds that sum. So
// a batch can't be followed by itself. Its share of a part is what the part got, less what the part
// would have got without it.
import ./events { Application, Combined, Divided, Entry }
import ./ledger { Batch, Ledger }

// Something that put nitrogen on a field, or moved it to others.
pub type Move = applied(Application) | divided(Divided) | combined(Combined)

// Returns none if the entry makes no difference to where the batch's nitrogen is.
pub fn move_beside(batch: Batch, entry: Entry) -> Move? {
  if entry.event is :divided(it) { return :divided(it) }
  if entry.event is :combined(it) { return :combined(it) }
  other = try entry.application()
  if other.batch.source != batch.source or other.batch.season != batch.season { return none }
  :applied(other)
}

// Returns the share of `traced` that each of today's fields has, by id. `earlier` and `later` are
// the moves before and after it, oldest first.
pub fn trace_batch(traced: Application, earlier: [Move], later: [Move]) -> Map<Text, Ledger> {
  var trail = Trail {}
  for move in earlier { trail.follow(move) }
  trail.shares.get_or_insert(traced.field, Ledger.new()).add(traced.batch)
  for move in later { trail.follow(move) }
  take trail.shares
}

// What each field has of the traced batch, and of the other batches.
data Trail { shares: Map<Text, Ledger> = Map(), others: Map<Text, Ledger> = Map() }

fn Trail.follow(edit self, move: Move) {
  match move {
    :applied(it) => @others.get_or_insert(it.field, Ledger.new()).add(it.batch)
    :divided(it) => @divide(it)
    :combined(it) => {
      combine(edit @shares, it)
      combine(edit @others, it)
    }
  }
}

fn Trail.divide(edit self, division: Divided) {
  areas = division.parts.map(part => part.area_m2)
  others = @others.swap_remove(division.field) else Ledger.new()
  hand_out(edit @others, division, others.split(areas))
  if @shares.swap_remove(division.field) is some(share) {
    hand_out(edit @shares, division, share.split_beside(others, areas))
  }
}

fn hand_out(edit held: Map<Text, Ledger>, division: Divided, pieces: [Ledger]) {
  for at, part in division.parts {
    held.get_or_insert(part.field, Ledger.new()).absorb(pieces[at])
  }
}

fn combine(edit held: Map<Text, Ledger>, combination: Combined) {
  for id in combination.fields {
    piece = held.swap_remove(id) else continue
    held.get_or_insert(combination.into.field, Ledger.new()).absorb(piece)
  }
}
