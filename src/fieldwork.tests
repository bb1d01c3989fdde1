import server/scenarios
import ./coop { path, refusal, with_people }

with scenarios

test "a field's allowance is what this season's crop needs" {
  with_people(people => {
    (bare, maize) = (people.register(5_000), people.plant(5_000, "maize"))
    expect people.field(bare).int_at("allowance_g") == 0
    expect people.field(maize).int_at("allowance_g") == 60_000

    expect people.agnes.put("/crops/maize", `{"need_kg_per_ha":100}`).status() == 200
    expect people.ann.get("/farmers/ann/fields").int_at("fields.1.allowance_g") == 50_000

    people.next_season()
    expect people.field(maize).int_at("allowance_g") == 0
    expect people.field(maize).json_at("crop") == "null"
  })
}

test "beans feed the seasons after their own" {
  with_people(people => {
    id = people.plant(10_000, "beans")
    expect people.field(id).int_at("allowance_g") == 20_000
    expect people.field(id).json_at("later_seasons_g") == "[30000,10000]"

    for allowance in [90_000, 110_000, 120_000] {
      people.next_season()
      expect people.ann.post(path(id, "plantings"), `{"crop":"maize"}`).status() == 201
      expect people.field(id).int_at("allowance_g") == allowance
    }
  })
}

test "only an agronomist replaces a crop, and the old crop's nitrogen goes with it" {
  with_people(people => {
    id = people.plant(10_000, "beans")
    expect refusal(people.ann.post(path(id, "plantings"), `{"crop":"maize"}`)) == "403 not_allowed"

    replaced = people.agnes.post(path(id, "plantings"), `{"crop":"maize"}`)
    expect replaced.int_at("event.replaced_g") == 40_000
    expect people.field(id).int_at("recorded_g") == 0
  })
}

test "only an agronomist records an earlier season, and nobody a later one" {
  with_people(people => {
    id = people.plant(10_000, "maize")
    last_year = `{"crop":"beans","season":2026}`
    expect refusal(people.ann.post(path(id, "plantings"), last_year)) == "403 not_allowed"
    expect people.agnes.post(path(id, "plantings"), last_year).status() == 201
    expect people.field(id).text_at("crop") == "maize"
    expect people.field(id).int_at("beans_g") == 30_000

    next_year = `{"crop":"beans","season":2028}`
    expect refusal(people.agnes.post(path(id, "plantings"), next_year)) == "409 future_season"
  })
}

test "a planting needs a farmer, a field and a known crop" {
  with_people(people => {
    id = people.register(10_000)
    expect people.clem.post(path(id, "plantings"), `{"crop":"maize"}`).status() == 403
    expect people.ann.post(path("nowhere", "plantings"), `{"crop":"maize"}`).status() == 404
    expect people.ann.post(path(id, "plantings"), `{"crop":"rice"}`).text_at("field") == "crop"
  })
}
