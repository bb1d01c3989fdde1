// The history's indexes, and what they can answer without opening an entry. An entry's key is its
// farmer's id and its own.
import server/private_rows { Private }
import server/store
import ./events { Entry }
import ./state { State }

pub data HistoryIndexes {
  cancels: store.Index<(Text, Text)>,    // by the id of the entry that's canceled, and farmer id
  spreadings: store.Index<(Text, Int)>,  // by field id and season
  endings: store.Index<Text>,            // by the id of each field that was divided or combined
  parts: store.Index<Text>,              // by farmer id, with the number of parts in each division
  // By the id of each field that an entry gave its farm. The entry's id puts them in order.
  arrivals: store.Index<(Text, Text)>,
  withdrawals: store.Index<(Text, Text)>,  // by field id and entry id
  mentions: store.Index<Text>,             // by the id of each field that an entry names
  // By the id of a field that a division or a combination made, and of each that it was made from.
  parents: store.Index<(Text, Text)>,
}

pub HistoryIndexes is store.Indexes<(Text, Text), Private<Entry>> {
  fn add_keys(edit self, key: (Text, Text), stored: Private<Entry>) {
    entry = stored.read_for_index(@cancels)

    // No entry can be canceled twice on one farm.
    if entry.event is :canceled(it) { @cancels.add_unique((it.entry, key.0)) }
    if entry.event is :spread(it) { @spreadings.add((it.field, entry.season)) }
    if entry.event is :spread_from_shed(it) { @spreadings.add((it.field, entry.season)) }
    if entry.event is :divided(it) { @parts.add_amount(key.0, it.parts.size) }
    if entry.event is :withdrawn(it) { @withdrawals.add((it.field, key.1)) }
    for id in entry.event.fields_named() { @mentions.add(id) }

    (added, ended) = (entry.event.fields_added(), entry.event.fields_ended())
    for id in added { @arrivals.add((id, key.1)) }
    for parent in ended {
      @endings.add(parent)
      for id in added { @parents.add((id, parent)) }
    }
  }
}

pub fn is_canceled(state: State, key: (Text, Text)) -> Bool {
  state.history.count_by(it => it.cancels, (key.1, key.0)) > 0
}

// Returns the keys of the entries that cancel one, which may be on several farms.
pub fn cancels_of(state: State, entry_id: Str) -> List<(Text, Text)> {
  state.history.all_by(it => it.cancels).under(entry_id).keys()
}

// Returns the keys of the entries that name a field.
pub fn mentions_of(state: State, field_id: Str) -> List<(Text, Text)> {
  state.history.all_with_key(it => it.mentions, field_id).keys()
}

// Returns the key of the entry that made a field.
pub fn origin_of(state: State, field_id: Str) -> (Text, Text) {
  [key] = state.history.all_by(it => it.arrivals).under(field_id).limit(1).keys()
    else panic("every field is in the index")
  key
}

// Returns the key of the entry that divided a field or combined it, if any has.
pub fn ending_of(state: State, field_id: Str) -> (Text, Text)? {
  state.history.all_with_key(it => it.endings, field_id).keys().first()
}

// Returns the ids of the fields that were divided or combined to make this one.
pub fn parents_of(state: State, field_id: Str) -> List<Text> {
  state.history.all_by(it => it.parents).under(field_id).map(row => row.walk_key().1)
}

// Returns the id of the last farmer to have had a field.
pub fn farmer_of(state: State, field_id: Str) -> Text {
  [key] = state.history.all_by(it => it.arrivals).under(field_id).reversed().limit(1).keys()
    else panic("every field is in the index")
  key.0
}

pub fn is_withdrawn(state: State, field_id: Str) -> Bool {
  latest = state.history.all_by(it => it.withdrawals).under(field_id).reversed().limit(1).keys()
  latest.any(key => not is_canceled(state, key))
}

// Returns how many parts all of a farm's divisions have made.
pub fn part_count(state: State, farmer_id: Str) -> i128 {
  state.history.sum_by(it => it.parts, farmer_id)
}
