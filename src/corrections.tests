import tasks
import server/scenarios
import ./coop { both_parts, load, part_ids, path, refusal, with_people }

with scenarios

test "only an agronomist cancels a spreading, and only once" {
  with_people(people => {
    id = people.plant(10_000, "maize")
    mistake = people.ann.post(path(id, "manure"), load("cattle", 10_000))
    expect people.ann.post(path(id, "manure"), load("cattle", 1_000)).status() == 201
    for caller in [people.ann, people.clem] { expect coop.cancel(caller, mistake).status() == 403 }

    canceled = coop.cancel(people.agnes, mistake)
    expect canceled.int_at("event.removed_g") == 35_000
    expect refusal(coop.cancel(people.agnes, mistake)) == "409 already_canceled"
    expect refusal(coop.cancel(people.agnes, canceled)) == "409 not_cancelable"
    expect people.field(id).int_at("manure_g") == 2_000
    expect people.field(id).json_at("later_seasons_g") == "[1000,500]"
  })
}

test "a spreading is taken off the land that it went on, however that's been rearranged" {
  with_people(people => {
    (first, second) = (people.plant(10_000, "maize"), people.plant(10_000, "maize"))
    mistake = people.ann.post(path(first, "manure"), load("cattle", 10_000))
    expect people.ann.post(path(second, "manure"), load("cattle", 1_000)).status() == 201
    (east, west) = both_parts(people.divide(first, [2_500, 7_500]))
    combined = people.combine([east, second])

    expect coop.cancel(people.agnes, mistake).status() == 201
    expect people.field(west).int_at("recorded_g") == 0
    expect people.field(combined.text_at("event.into.field")).int_at("recorded_g") == 3_500
  })
}

test "spreadings that were rounded together are canceled to the gram" {
  with_people(people => {
    id = people.plant(10_000, "maize")
    one_gram = `{"product":"npk","kg":0.01}`
    mistakes = List.filled_by(2, _ => people.ann.post(path(id, "other-fertilizer"), one_gram))
    expect people.divide(id, [5_000, 5_000]).status() == 201
    for mistake in mistakes { expect coop.cancel(people.agnes, mistake).status() == 201 }
    expect people.allowance().int_at("remaining_g") == 120_000
  })
}

test "canceling loads that were rounded together leaves another field alone" {
  with_people(people => {
    (first, second) = (people.plant(10_000, "maize"), people.plant(9_000, "maize"))
    expect people.ann.post(path(first, "manure"), load("cattle", 1_000)).status() == 201
    mistakes =
      List.filled_by(2, _ => people.ann.post(path(second, "manure"), load("cattle", 1_000)))
    parts = part_ids(people.divide(second, [3_000, 6_000]))
    for mistake in mistakes { expect coop.cancel(people.agnes, mistake).status() == 201 }

    expect people.field(first).int_at("manure_g") == 2_000
    expect people.field(first).int_at("recorded_g") == 3_500
    expect parts.map(part => people.field(part).int_at("recorded_g")) == [0, 0]
  })
}

test "a cancel takes nothing from what was spread on a part later" {
  with_people(people => {
    id = people.plant(10_000, "maize")
    one_gram = `{"product":"npk","kg":0.01}`
    mistakes = List.filled_by(2, _ => people.ann.post(path(id, "other-fertilizer"), one_gram))
    parts = part_ids(people.divide(id, [5_000, 5_000]))
    expect people.ann.post(path(parts[1], "other-fertilizer"), one_gram).status() == 201
    for mistake in mistakes { expect coop.cancel(people.agnes, mistake).status() == 201 }
    expect parts.map(part => people.field(part).int_at("fertilizer_g")) == [0, 1]
  })
}

test "a clerk cancels a collection, unless some of it has been spread" {
  with_people(people => {
    id = people.plant(10_000, "maize")
    collected = people.collect("urea", 2)
    spread = people.ann.post(path(id, "depot-fertilizer"), load("urea", 30))
    expect refusal(coop.cancel(people.clem, collected)) == "409 already_spread"

    expect coop.cancel(people.agnes, spread).status() == 201
    expect people.allowance().int_at("unspread_g") == 46_000
    expect people.field(id).int_at("fertilizer_g") == 0

    for caller in [people.ann, people.agnes] {
      expect coop.cancel(caller, collected).status() == 403
    }

    expect coop.cancel(people.clem, collected).status() == 201
    expect people.allowance().int_at("remaining_g") == 120_000
  })
}

test "a spreading that's canceled twice at once, as its field is divided, comes off once" {
  with_people(people => {
    id = people.plant(9_000, "maize")
    loads = List.filled_by(2, _ => people.ann.post(path(id, "manure"), load("cattle", 1_000)))
    (first, second, divided) = simulate(
      only: [],
      () => tasks.all(
        () => coop.cancel(people.agnes, loads[0]).status(),
        () => coop.cancel(people.agnes, loads[0]).status(),
        () => people.divide(id, [3_000, 6_000]),
      ),
    )
    expect [first, second].sorted() == [201, 409]
    expect part_ids(divided).map(part => people.field(part).int_at("manure_g")) == [666, 1_334]
  })
}
