// How large a farm and its history may grow. `State.rules` holds every change to this.
part of state

// The most that one farm may have. `parts` counts those of every division in its history, since
// each takes memory for good, and a cancel may have to follow them all.
data Quota {
  fields: Int = 500,
  entries: Int = 100_000,
  parts: Int = 10_000,
  // How far its own farmer may take those counts. The rest is kept for the staff.
  farmers_entries: Int = 90_000,
  farmers_parts: Int = 9_000,
}

fn Quota.allows(self, before: State, after: State) -> Bool {
  fields_fit = after.farms.all_changes(before.farms, (_, _, new_farm) => {
    new_farm is some(row) and opened(row).fields.size <= @fields
  })

  // An entry needn't change its farm, so this goes by the history's own rows.
  entries_fit = after.history.all_changes(before.history, ((farmer, _), _, _) => {
    after.history.count_under(farmer) <= @entries
  })

  // A farm that was saved with more parts can still do everything but divide.
  parts_fit = after.history.all_changes(before.history, ((farmer, _), _, _) => {
    had = indexes.part_count(before, farmer)
    indexes.part_count(after, farmer) <= max(had, @parts)
  })

  fields_fit and entries_fit and parts_fit
}

// This looks only at the author's own farm, so their role makes no difference.
fn Quota.leaves_room_for_staff(self, before: State, after: State, author: Text) -> Bool {
  had_entries = before.history.count_under(author)
  had_parts = indexes.part_count(before, author)
  after.history.count_under(author) <= max(had_entries, @farmers_entries)
    and indexes.part_count(after, author) <= max(had_parts, @farmers_parts)
}
