// Finds the entries in a field's history. It goes by the indexes alone, and opens no entry, so it
// can follow land through farms that the caller may not see.
import server/store
import ./state { State }

// Returns the farmer's id for each entry that's about the field or one that it was made from, and
// for their cancels. The keys are `field_id` and the entry's id, so each is there once, in the
// order that they were made, and another field's cursor doesn't fit them.
pub fn entries_about(state: State, field_id: Str) -> store.Table<(Text, Text), Text> {
  var found = store.Table<(Text, Text), Text>()
  for field in with_ancestors(state, field_id) {
    for (farmer_id, entry_id) in state.history.all_with_key(it => it.mentions, field).keys() {
      found.put((field_id, entry_id), farmer_id)
      for (canceled_on, cancel_id) in state.cancels_of(entry_id) {
        found.put((field_id, cancel_id), canceled_on)
      }
    }
  }

  found
}

// Parts that are combined again lead back to the same field, which is followed only once.
fn with_ancestors(state: State, field_id: Str) -> Set<Text> {
  var fields = Set<Text>(), waiting: List<Text> = [field_id]
  while waiting.pop() is some(field) {
    if fields.has(field) { continue }
    waiting.append(state.parents_of(field))
    fields.add(field)
  }

  fields
}
