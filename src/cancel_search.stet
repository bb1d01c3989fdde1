// Finds the entries that tracing.stet needs to cancel a spreading. It goes from field to field, and
// not through one farm's history, so it makes no difference whose land each field was.
import server/private_rows { Private }
import server/saved_state { Tx }
import ./access { Viewer }
import ./events { Application, Entry }
import ./indexes
import ./ledger { Batch }
import ./state { State }
import ./tracing { Move }

// Returns the moves before and after the entry `id`, which spread `traced`, oldest first. They're
// the divisions, the combinations, and the spreadings that a division would round along with it.
pub fn moves_around(
  state: State,
  tx: Tx,
  id: Str,
  traced: Application,
) -> (List<Move>, List<Move>) {
  var search = Search { batch: traced.batch }
  ended = search.go_forward(state, tx, traced.field)
  search.go_back(state, tx, ended)

  search.moves.sort_by(it => it.0[..])  // Ids sort in the order that they were made.
  var earlier = List<Move>(), later = List<Move>()
  for (entry_id, move) in take search.moves {
    if entry_id < id { earlier.push(move) } else if entry_id > id { later.push(move) }
  }

  (earlier, later)
}

data Search {
  batch: Batch,
  moves: List<(Text, Move)> = [],      // with their entries' ids
  seen: Set<Text> = Set(),             // the ids of the entries that made or ended a field
  viewers: Map<Text, Viewer> = Map(),  // by farmer id
}

// Follows a field's land up to today. Returns the fields that were divided or combined on the way.
fn Search.go_forward(edit self, state: State, tx: Tx, first: Str) -> List<Text> {
  var waiting: List<Text> = [first], ended = List<Text>()
  while waiting.pop() is some(field) {
    key = indexes.ending_of(state, field) else continue
    entry = @open_once(state, tx, key) else continue
    ended.append(entry.event.fields_ended())
    waiting.append(entry.event.fields_added())
    @add_move(key.1, entry)
  }

  ended
}

// Finds what was spread on these fields, and on those that they were made from. A field ends only
// once, so none is reached twice.
fn Search.go_back(edit self, state: State, tx: Tx, take fields: List<Text>) {
  while fields.pop() is some(field) {
    for row in state.history.all_with_key(it => it.spreadings, (field, @batch.season)) {
      key = row.key()
      if not indexes.is_canceled(state, key) { @add_move(key.1, @open(state, tx, row.value())) }
    }

    key = indexes.origin_of(state, field)
    entry = @open_once(state, tx, key) else continue

    // Nothing can be spread for a season before it's opened.
    if entry.season < @batch.season { continue }
    fields.append(entry.event.fields_ended())
    @add_move(key.1, entry)
  }
}

fn Search.add_move(edit self, id: Str, entry: Entry) {
  if take tracing.move_beside(@batch, entry) is some(move) { @moves.push((id, move)) }
}

// Returns none if the entry has been seen already.
fn Search.open_once(edit self, state: State, tx: Tx, key: (Text, Text)) -> Entry? {
  if @seen.has(key.1) { return none }
  @seen.add(key.1)
  @open(state, tx, state.history.get(key) else panic("the key is from an index"))
}

fn Search.open(edit self, state: State, tx: Tx, stored: Private<Entry>) -> Entry {
  if not @viewers.has(stored.owner) {
    @viewers[stored.owner] = access.writer_for(state, tx, tx.members.get(stored.owner))
  }

  @viewers[stored.owner].entry(stored)
}
