// Passing land to another farm, and withdrawing it from the cooperative.
part of farm

// What the depot would still hand over.
spec fn Farm.collectable_spec(self, needs: Needs) -> Int { max(@remaining_spec(needs), 0) }

fn Farm.collectable(self, needs: Needs) -> Grams {
  claim result == @collectable_spec(needs)

  max(@remaining(needs), 0)
}

fn refuse_extra_allowance(before: Grams, after: Grams) {
  if after > before {
    fail error.conflict(
      "this would raise what may be collected from {before} g to {after} g",
      code: "extra_allowance",
    )
  }
}

// Passes some fields to another farm, and the whole shed too if `with_shed` is set. Returns the
// grams that moved.
pub fn Farm.transfer(
  edit self,
  edit to: Farm,
  ids: [Text],
  with_shed: Bool,
  needs: Needs,
) -> Grams {
  // **Passing land on never creates or loses a gram or a square meter.**
  claim if succeeds {
    @total_nitrogen_spec() == (old self).total_nitrogen_spec() - result
      and to.total_nitrogen_spec() == (old to).total_nitrogen_spec() + result
      and @total_area_spec() + to.total_area_spec()
        == (old self).total_area_spec() + (old to).total_area_spec()
  }

  // **It never adds to what the two farmers may collect between them.**
  claim if succeeds {
    @collectable_spec(needs) + to.collectable_spec(needs)
      <= (old self).collectable_spec(needs) + (old to).collectable_spec(needs)
  }

  // Nothing else is refused, unless a field is missing.
  spec has_fields = every id in ids { (old @fields).has(id) }
  claim succeeds
    == (has_fields
      and @collectable_spec(needs) + to.collectable_spec(needs)
        <= (old self).collectable_spec(needs) + (old to).collectable_spec(needs))

  // Each field arrives just as it left, no other field changes, and bags move only if asked.
  claim if has_fields {
    is_replaced(old self, self, ids, [])
      and is_replaced(old to, to, [], ids)
      and every id in ids { identical(to.fields.get(id), (old @fields).get(id)) }
  }

  claim if has_fields and with_shed {
    @shed.lots.is_empty()
      and is_permutation(to.shed.lots, (old to).shed.lots + (old @shed).lots)
      and every i in 1..to.shed.lots.size {
        to.shed.lots[i - 1].collection <= to.shed.lots[i].collection
      }
  }

  claim if not with_shed { @shed == old @shed and to.shed == (old to).shed }

  for id in ids { _ = @field(id) }  // This fails if one is missing.

  before = @collectable(needs) + to.collectable(needs)
  var moved: Grams = 0
  for at, id in ids {
    invariant is_replaced(old self, self, ids[..at], []) and is_replaced(old to, to, [], ids[..at])
    invariant every done in ids[..at] { identical(to.fields.get(done), (old @fields).get(done)) }

    gone = @fields.swap_remove(id) else panic("no field is listed twice")
    moved += gone.nitrogen.total()
    to.register(id, gone)
  }

  if with_shed {
    moved += @shed.nitrogen()
    to.restock(@shed.lots)
    @shed = Shed.new()
  }

  refuse_extra_allowance(before, @collectable(needs) + to.collectable(needs))
  moved
}

// Takes a field out of the cooperative, and returns it.
pub fn Farm.withdraw(edit self, id: Str, needs: Needs) -> Field {
  // **It never adds to what the farmer may collect.** Nothing else is refused, unless there's no
  // such field.
  spec had = (old @fields).get(id)
  claim succeeds
    == (had is not none and @collectable_spec(needs) <= (old self).collectable_spec(needs))

  // **The field leaves whole,** and nothing else does.
  claim if succeeds { had is some(it) and identical(result, it) }
  claim not @fields.has(id) and differs_only_at(old self, self, id)
  claim if succeeds {
    is_conserved_with(old self, self, result.nitrogen, result.area)
  }

  before = @collectable(needs)
  gone = copy @field(id)
  @fields.swap_remove(id)
  refuse_extra_allowance(before, @collectable(needs))
  gone
}
