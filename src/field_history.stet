// Finds the entries in a field's history. It goes by the indexes alone, and opens no entry, so it
// can follow land through farms that the caller may not see.
import server/store
import ./indexes
import ./state { State }

// Returns the farmer's id for each entry that's about the field or one that it was made from, and
// for their cancels. The keys are `field_id` and the entry's id, so each is there once, in the
// order that they were made, and another field's cursor doesn't fit them.
pub fn entries_about(state: State, field_id: Str) -> store.Table<(Text, Text), Text> {
  var found = store.Table<(Text, Text), Text>()
  for field in with_ancestors(state, field_id) {
    for (farmer_id, entry_id) in indexes.mentions_of(state, field) {
      found.put((field_id, entry_id), farmer_id)
      for (canceled_on, cancel_id) in indexes.cancels_of(state, entry_id) {
        found.put((field_id, cancel_id), canceled_on)
      }
    }
  }

  found
}

// Parts that are combined again lead back to the same field, which is followed only once.
fn with_ancestors(state: State, field_id: Str) -> Set<Text> {
  var fields = Set<Text>(), waiting: List<Text> = [field_id]
  while waiting.pop() is some(field) {
    if fields.has(field) { continue }
    waiting.append(indexes.parents_of(state, field))
    fields.add(field)
  }

  fields
}
