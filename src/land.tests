import tasks
import server/scenarios
import ./coop { both_parts, load, part_ids, path, refusal, sign_up, with_people }

with scenarios

const hill: Str = `{"name":"Hill","area_m2":10000}`

test "only an agronomist registers a field, and never their own" {
  with_people(people => {
    expect people.agnes.post("/farmers/ann/fields", hill).status() == 201
    expect refusal(people.ann.post("/farmers/ann/fields", hill)) == "403 not_allowed"
    expect refusal(people.clem.post("/farmers/ann/fields", hill)) == "403 not_allowed"
    expect refusal(people.agnes.post("/farmers/agnes/fields", hill)) == "403 not_allowed"
    expect people.agnes.post("/farmers/nobody/fields", hill).status() == 404
    expect people.agnes.post("/farmers/ann/fields", `{"name":"Hill","area_m2":0}`).status() == 400
  })
}

test "a history is listed in pages, newest first, and is hidden from other farmers" {
  with_people(people => {
    for area in 1..=3 { _ = people.register(area) }
    first = people.ann.get("/farmers/ann/history?limit=2")
    expect first.int_at("entries.0.event.area_m2") == 3 and first.text_at("entries.0.by") == "agnes"

    second = people.clem.get("/farmers/ann/history?from={first.text_at("next")}")
    expect second.int_at("entries.size") == 1 and second.int_at("entries.0.event.area_m2") == 1
    expect people.bob.get("/farmers/ann/history").status() == 404
  })
}

test "nitrogen goes with the land, to the gram, and comes back together" {
  with_people(people => {
    id = people.plant(3_000, "beans")
    expect people.ann.post(path(id, "manure"), load("cattle", 1_000)).status() == 201
    parts = part_ids(people.divide(id, [1_000, 1_000, 1_000]))
    expect people.field(id).status() == 404
    expect parts.map(part => people.field(part).int_at("manure_g")) == [666, 667, 667]
    expect parts.map(part => people.field(part).json_at("later_seasons_g"))
      == ["[3333,1166]", "[3333,1167]", "[3334,1167]"]
    expect people.allowance().int_at("remaining_g") == 4_000

    whole = people.field(people.combine(parts).text_at("event.into.field"))
    expect whole.text_at("crop") == "beans" and whole.int_at("area_m2") == 3_000
    expect whole.int_at("manure_g") == 2_000 and whole.json_at("later_seasons_g") == "[10000,3500]"
    expect people.ann.get("/farmers/ann/fields").int_at("fields.size") == 1
  })
}

test "the parts have to cover the field exactly" {
  with_people(people => {
    id = people.register(100)
    expect refusal(people.divide(id, [50, each(49, 51)])) == "409 wrong_area"
    expect people.divide(id, [100]).status() == 400
    expect people.divide(id, [101, -1]).status() == 400
  })
}

test "only a farmer's own, different fields are combined" {
  with_people(people => {
    (mine, theirs) = (people.register(100), people.register(10_000, "bob"))
    expect people.combine([mine, mine]).status() == 400
    expect people.combine([mine, theirs]).status() == 404
    expect refusal(people.combine([mine, people.register(1_000_000_000)])) == "409 too_large"
  })
}

test "fields with different crops are combined once their season is over" {
  with_people(people => {
    ids: List<Text> = [people.plant(10_000, "beans"), people.plant(10_000, "maize")]
    expect refusal(people.combine(ids)) == "409 different_crops"
    people.next_season()
    expect people.field(people.combine(ids).text_at("event.into.field")).int_at("beans_g") == 30_000
  })
}

test "combining evens out the beans' nitrogen, so dividing again shares it by area" {
  coop.with_plain_beans(people => {
    (beans, bare) = (people.plant(10_000, "beans"), people.register(90_000))
    people.next_season()
    whole = people.combine([beans, bare]).text_at("event.into.field")
    parts = part_ids(people.divide(whole, [10_000, 90_000]))
    expect parts.map(part => people.field(part).int_at("beans_g")) == [3_000, 27_000]

    expect people.ann.post(path(parts[0], "plantings"), `{"crop":"maize"}`).status() == 201
    expect people.allowance().int_at("remaining_g") == 117_000
    expect people.allowance().int_at("bags.urea") == 5
  })
}

test "manure that's spread while its field is divided is either refused or kept" {
  with_people(people => {
    id = people.plant(10_000, "maize")
    (spread, divided, again) = simulate(
      only: [],
      () => tasks.all(
        () => people.ann.post(path(id, "manure"), load("cattle", 1_000)).status(),
        () => people.divide(id, [5_000, 5_000]).status(),
        () => people.divide(id, [2_500, 7_500]).status(),
      ),
    )
    expect [divided, again].sorted() == [201, 404] and spread is 201 | 404
    expect people.allowance().int_at("remaining_g") == if spread == 201 { 118_000 } else { 120_000 }
  })
}

test "a farm has at most 500 fields" {
  with_people(people => {
    for _ in 0..5 {
      expect people.divide(people.register(200), List.filled(100, 2)).status() == 201
    }

    expect people.agnes.post("/farmers/ann/fields", hill).status() == 409
  })
}

test "a farmer's divisions leave the last 1,000 parts for the staff" {
  set_time_limit(120s)
  with_people(people => {
    var id = people.register(9_800)
    for count in List.filled(89, 100) + [98] {
      parts = part_ids(people.divide(id, List.filled(count, 9_800 / count)))
      id = people.combine(parts).text_at("event.into.field")
    }

    refused = people.divide(id, [3_000, 3_000, 3_800])
    expect refused.status() == 409 and refused.text_at("message").contains("ask the staff")

    (first, second) = both_parts(people.divide(id, [4_900, 4_900]))
    in_two = coop.division([900, 4_000])
    expect people.ann.post(path(first, "divide"), in_two).status() == 409
    expect people.agnes.post(path(first, "divide"), in_two).status() == 201
    expect people.ann.post(path(second, "plantings"), `{"crop":"maize"}`).status() == 201
  })
}

test "an agronomist corrects an area, which changes the need and not the nitrogen" {
  with_people(people => {
    id = people.plant(100_000, "maize")
    expect people.ann.post(path(id, "manure"), load("cattle", 1_000)).status() == 201
    expect people.ann.put("/farmers/ann/fields/{id}", hill).status() == 403
    expect people.agnes.put("/farmers/ann/fields/{id}", hill).int_at("event.was_area_m2") == 100_000
    expect people.field(id).int_at("allowance_g") == 118_000
  })
}

test "beans on a corrected area keep their nitrogen until they're recorded again" {
  coop.with_plain_beans(people => {
    id = people.plant(100_000, "beans")
    expect people.agnes.put("/farmers/ann/fields/{id}", hill).status() == 201
    people.next_season()
    expect people.field(id).int_at("beans_g") == 300_000

    again = `{"crop":"beans","season":2027,"replace":true}`
    replaced = people.agnes.post(path(id, "plantings"), again)
    expect replaced.status() == 201 and replaced.int_at("event.replaced_g") == 300_000
    expect people.field(id).int_at("beans_g") == 30_000
  })
}
