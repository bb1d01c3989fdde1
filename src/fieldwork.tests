import server/scenarios
import ./coop { load, path, refusal, with_people, with_plain_beans }

with scenarios

test "a field's allowance is what this season's crop needs" {
  with_people(people => {
    (bare, maize) = (people.register(5_000), people.plant(5_000, "maize"))
    expect people.field(bare).int_at("allowance_g") == 0
    expect people.field(maize).int_at("allowance_g") == 60_000

    expect people.agnes.put("/crops/maize", `{"need_kg_per_ha":100}`).status() == 200
    expect people.ann.get("/farmers/ann/fields").int_at("fields.1.allowance_g") == 50_000

    people.next_season()
    expect people.field(maize).int_at("allowance_g") == 0
    expect people.field(maize).json_at("crop") == "null"
  })
}

test "beans feed the seasons after their own" {
  with_people(people => {
    id = people.plant(10_000, "beans")
    expect people.field(id).int_at("allowance_g") == 20_000
    expect people.field(id).json_at("later_seasons_g") == "[30000,10000]"

    for allowance in [90_000, 110_000, 120_000] {
      people.next_season()
      expect people.ann.post(path(id, "plantings"), `{"crop":"maize"}`).status() == 201
      expect people.field(id).int_at("allowance_g") == allowance
    }
  })
}

test "only an agronomist replaces a crop, and the old crop's nitrogen goes with it" {
  maize =
    each(`{"crop":"maize"}`, `{"crop":"maize","season":2027}`, `{"crop":"maize","replace":true}`)
  with_people(people => {
    id = people.plant(10_000, "beans")
    for caller in [people.ann, people.clem] {
      expect refusal(caller.post(path(id, "plantings"), maize)) == "403 not_allowed"
    }

    replaced = people.agnes.post(path(id, "plantings"), maize)
    expect replaced.int_at("event.replaced_g") == 40_000
    expect people.field(id).int_at("recorded_g") == 0
  })
}

test "only an agronomist records an earlier season, and nobody a later one" {
  with_people(people => {
    id = people.plant(10_000, "maize")
    last_year = `{"crop":"beans","season":2026}`
    expect refusal(people.ann.post(path(id, "plantings"), last_year)) == "403 not_allowed"
    expect people.agnes.post(path(id, "plantings"), last_year).status() == 201
    expect people.field(id).text_at("crop") == "maize"
    expect people.field(id).int_at("beans_g") == 30_000

    next_year = `{"crop":"beans","season":2028}`
    expect refusal(people.agnes.post(path(id, "plantings"), next_year)) == "409 future_season"
  })
}

test "a late crop on a combined field removes the beans' nitrogen only if it says to" {
  with_plain_beans(people => {
    (hill, low) = (people.plant(10_000, "beans"), people.register(90_000))
    people.next_season()
    id = people.combine([hill, low]).text_at("event.into.field")
    entries = people.ann.get("/farmers/ann/history").body

    refused = people.agnes.post(path(id, "plantings"), `{"crop":"maize","season":2027}`)
    expect people.field(id).int_at("beans_g") == 30_000
    expect refusal(refused) == "409 would_replace" and refused.text_at("message").contains("30000")
    expect people.ann.get("/farmers/ann/history").body == entries

    replacing = `{"crop":"maize","season":2027,"replace":true}`
    expect refusal(people.ann.post(path(id, "plantings"), replacing)) == "403 not_allowed"
    replaced = people.agnes.post(path(id, "plantings"), replacing)
    expect replaced.status() == 201 and replaced.int_at("event.replaced_g") == 30_000
    expect people.field(id).int_at("beans_g") == 0
  })
}

test "a late crop needs no `replace` until there's nitrogen to remove" {
  with_plain_beans(people => {
    id = people.plant(10_000, "maize")
    people.next_season()
    late = `{"crop":"beans","season":2027}`
    planted = people.agnes.post(path(id, "plantings"), late)
    expect planted.status() == 201 and planted.int_at("event.replaced_g") == 0
    expect people.field(id).int_at("beans_g") == 30_000
    expect refusal(people.agnes.post(path(id, "plantings"), late)) == "409 would_replace"
  })
}

test "a planting needs a farmer, a field and a known crop" {
  with_people(people => {
    id = people.register(10_000)
    expect people.clem.post(path(id, "plantings"), `{"crop":"maize"}`).status() == 403
    expect people.ann.post(path("nowhere", "plantings"), `{"crop":"maize"}`).status() == 404
    expect people.ann.post(path(id, "plantings"), `{"crop":"rice"}`).text_at("field") == "crop"
  })
}

test "a product has to be of the kind that its route takes" {
  with_people(people => {
    hill = people.plant(10_000, "maize")
    for refused in [
      people.ann.post(path(hill, "manure"), load("urea", 1)),
      people.ann.post(path(hill, "other-fertilizer"), load("cattle", 1)),
      people.collect("cattle", 1),
    ] {
      expect refused.status() == 400 and refused.text_at("field") == "product"
    }

    expect refusal(people.ann.post(path(hill, "depot-fertilizer"), load("cattle", 1)))
      == "409 not_collected"
    expect people.history().int_at("entries.size") == 2
  })
}

test "a missing field is refused after a wrong product or season, and before an unknown crop" {
  with_people(people => {
    _ = people.plant(10_000, "maize")
    refused = people.ann.post(path("nowhere", "manure"), load("urea", 1))
    expect refused.status() == 400 and refused.text_at("field") == "product"

    plantings = path("nowhere", "plantings")
    expect people.ann.post(plantings, `{"crop":"rice"}`).status() == 404
    expect refusal(people.agnes.post(plantings, `{"crop":"rice","season":27}`))
      == "409 distant_season"
    expect people.history().int_at("entries.size") == 2
  })
}

test "manure is released by the table that it was spread under" {
  with_people(people => {
    id = people.plant(10_000, "maize")
    spread = people.ann.post(path(id, "manure"), load("cattle", 10_000))
    expect spread.json_at("event.releases_g") == "[20000,10000,5000]"
    expect people.field(id).int_at("allowance_g") == 100_000

    // If the new table applied too, 140% of this load would be released.
    slower = `{"nitrogen_percent":0.5,"release_percent":[0,50,50]}`
    expect people.agnes.put("/manures/cattle", slower).status() == 200
    for released in [10_000, 5_000, 0] {
      people.next_season()
      expect people.field(id).int_at("manure_g") == released
    }
  })
}

test "last season's manure counts when it's recorded late" {
  with_people(people => {
    id = people.register(10_000)
    late = `{"product":"cattle","kg":10000,"season":2026}`
    expect people.ann.post(path(id, "manure"), late).status() == 403
    expect people.agnes.post(path(id, "manure"), late).status() == 201
    expect people.field(id).int_at("manure_g") == 10_000
  })
}

fn late_manure(season: Int) -> Text { "\{\"product\":\"cattle\",\"kg\":10000,\"season\":{season}}" }

test "work can be recorded for 20 seasons back and no further, and canceled at any age" {
  with_plain_beans(people => {
    hill = people.plant(10_000, "maize")
    people.next_season()
    expect people.ann.post(path(hill, "plantings"), `{"crop":"maize"}`).status() == 201
    (manure, entries) = (path(hill, "manure"), people.history().body)
    mistakes: List<(Text, Text)> = [
      ("manure", late_manure(27)),
      ("manure", late_manure(2007)),
      ("plantings", `{"crop":"beans","season":27}`),
      ("other-fertilizer", `{"product":"urea","kg":50,"season":27}`),
      ("depot-fertilizer", `{"product":"urea","kg":50,"season":27}`),
    ]

    for (action, body) in mistakes {
      refused = people.agnes.post(path(hill, action), body)
      expect refused.status() == 409 and refused.text_at("error") == "distant_season"
      expect refused.text_at("message").contains("2028")
      expect refusal(people.ann.post(path(hill, action), body)) == "403 not_allowed"
    }

    expect refusal(people.agnes.post(manure, late_manure(2029))) == "409 future_season"
    expect people.history().body == entries

    oldest = people.agnes.post(manure, late_manure(2008))
    expect oldest.status() == 201 and people.field(hill).int_at("manure_g") == 0
    for season in [2026, 2027] {
      expect people.agnes.post(manure, late_manure(season)).status() == 201
    }

    expect people.field(hill).int_at("manure_g") == 15_000

    people.next_season()
    canceled = coop.cancel(people.agnes, oldest)
    expect canceled.status() == 201 and canceled.int_at("event.removed_g") == 35_000
  })
}

test "a crop that's too long ago is refused for that, whether or not it would replace another" {
  with_plain_beans(people => {
    plantings = path(people.register(10_000), "plantings")
    expect people.agnes.post(plantings, `{"crop":"beans","season":2007}`).status() == 201
    people.next_season()
    late = each(`{"crop":"maize","season":2007}`, `{"crop":"maize","season":2007,"replace":true}`)
    refused = people.agnes.post(plantings, late)
    expect refused.status() == 409 and refused.text_at("error") == "distant_season"
  })
}

test "fertilizer counts in full, and only in its own season" {
  with_people(people => {
    id = people.plant(10_000, "maize")
    expect people.ann.post(path(id, "other-fertilizer"), load("urea", 100)).status() == 201
    expect people.field(id).int_at("allowance_g") == 74_000
    people.next_season()
    expect people.field(id).int_at("fertilizer_g") == 0
  })
}

test "more than a crop can use is recorded only if the request says so" {
  (action, product, most_kg, grams_per_kg) =
    each(("manure", "cattle", 60_000, 2), ("other-fertilizer", "npk", 1_200, 100))
  with_people(people => {
    id = people.plant(10_000, "maize")
    expect refusal(people.ann.post(path(id, action), load(product, most_kg + 1)))
      == "409 over_allowance"
    expect people.ann.post(path(id, action), load(product, most_kg)).status() == 201
    expect people.field(id).int_at("allowance_g") == 0 and people.field(id).int_at("excess_g") == 0

    expect people.ann.post(path(id, action), load(product, 1, over_allowance: true)).status() == 201
    expect people.field(id).int_at("excess_g") == grams_per_kg
  })
}
