import tasks
import server/scenarios
import ./coop { load, order, path, refusal, with_people }

with scenarios

test "the clerk is told the whole bags that fit, and can hand over no more" {
  with_people(people => {
    expect people.allowance().json_at("bags") == `{"npk":0,"urea":0}`
    _ = people.plant(10_000, "maize")
    expect people.allowance().json_at("bags") == `{"npk":48,"urea":5}`
    expect refusal(people.collect("urea", 6)) == "409 over_allowance"
    expect people.collect("urea", 5).int_at("event.nitrogen_g") == 115_000

    expect people.allowance().json_at("bags") == `{"npk":2,"urea":0}`
    expect people.collect("npk", 2).status() == 201
    expect people.allowance().int_at("remaining_g") == 0
    expect people.collect("npk", each(0, -1)).status() == 400
  })
}

test "small fields share a bag" {
  with_people(people => {
    for _ in 0..2 { _ = people.plant(1_000, "maize") }
    expect people.allowance().int_at("bags.urea") == 1
  })
}

test "too much manure on one field doesn't starve another" {
  with_people(people => {
    (near, _) = (people.plant(10_000, "maize"), people.plant(10_000, "maize"))
    heap = load("cattle", 100_000, over_allowance: true)
    expect people.ann.post(path(near, "manure"), heap).status() == 201
    expect people.allowance().int_at("remaining_g") == 120_000
  })
}

test "bags in the shed don't stop manure, and a fed field takes manure that releases nothing yet" {
  with_people(people => {
    hill = people.plant(10_000, "maize")
    expect people.collect("urea", 5).status() == 201
    expect people.ann.post(path(hill, "manure"), load("cattle", 60_000)).status() == 201
    allowance = people.allowance()
    expect allowance.int_at("remaining_g") == 0 and allowance.int_at("overdrawn_g") == 115_000
    expect allowance.json_at("bags") == `{"npk":0,"urea":0}`

    slow = `{"nitrogen_percent":1,"release_percent":[0,100]}`
    expect people.agnes.put("/manures/slow", slow).status() == 200
    expect people.ann.post(path(hill, "manure"), `{"product":"slow","kg":1000}`).status() == 201
    expect people.field(hill).int_at("manure_g") == 120_000
    expect people.field(hill).json_at("later_seasons_g") == "[70000,30000]"
  })
}

test "unspread bags still count next season, at the strength that they were collected with" {
  with_people(people => {
    id = people.plant(10_000, "maize")
    expect people.collect("urea", 2).status() == 201
    expect people.agnes.put("/fertilizers/urea", `{"nitrogen_percent":1,"bag_kg":1}`).status()
      == 200
    people.next_season()
    expect people.allowance().int_at("overdrawn_g") == 46_000

    expect people.ann.post(path(id, "plantings"), `{"crop":"maize"}`).status() == 201
    expect people.allowance().int_at("remaining_g") == 74_000
  })
}

test "only a clerk hands over bags, and never to themselves" {
  with_people(people => {
    _ = people.plant(10_000, "maize")
    for caller in [people.ann, people.agnes] {
      expect caller.post("/farmers/ann/collections", order("urea", 1)).status() == 403
    }

    expect people.clem.post("/farmers/clem/collections", order("urea", 1)).status() == 403
    coop.appoint(people.admin, "clem", "farmer")
    expect people.collect("urea", 1).status() == 404
  })
}

test "clerks who serve one farmer at the same time can't both give out the last bags" {
  with_people(people => {
    _ = people.plant(10_000, "maize")
    clerks = [people.clem, coop.sign_up("cleo", "clerk"), people.clem]
    statuses = simulate(only: [], () => tasks.map(clerks, clerk => {
      clerk.post("/farmers/ann/collections", order("urea", 2)).status()
    }))

    expect statuses.sorted() == [201, 201, 409]
    expect people.allowance().int_at("unspread_g") == 92_000
  })
}

test "bags aren't counted again when they're spread" {
  with_people(people => {
    id = people.plant(10_000, "maize")
    expect people.collect("urea", 2).status() == 201
    for (kg, unspread) in [(30, 32_200), (70, 0)] {
      expect people.ann.post(path(id, "depot-fertilizer"), load("urea", kg)).status() == 201
      expect people.allowance().int_at("remaining_g") == 74_000
      expect people.allowance().int_at("unspread_g") == unspread
    }

    expect people.field(id).int_at("fertilizer_g") == 46_000
    expect refusal(people.ann.post(path(id, "depot-fertilizer"), load("urea", 1)))
      == "409 not_collected"
  })
}

test "emptying the shed on one field earns no more bags" {
  with_people(people => {
    (small, _) = (people.plant(100, "maize"), people.plant(10_000, "maize"))
    expect people.collect("urea", 5).status() == 201
    expect refusal(people.ann.post(path(small, "depot-fertilizer"), load("urea", 250)))
      == "409 over_allowance"
    expect people.allowance().int_at("unspread_g") == 115_000

    everything = load("urea", 250, over_allowance: true)
    expect people.ann.post(path(small, "depot-fertilizer"), everything).status() == 201
    expect people.allowance().int_at("bags.urea") == 0
  })
}

test "only last season's bags can be recorded as spread last season" {
  with_people(people => {
    id = people.plant(10_000, "maize")
    expect people.collect("urea", 1).status() == 201
    people.next_season()
    expect people.ann.post(path(id, "plantings"), `{"crop":"maize"}`).status() == 201
    expect people.collect("urea", 1).status() == 201

    late = `{"product":"urea","kg":50,"season":2027}`
    expect people.agnes.post(path(id, "depot-fertilizer"), late).status() == 201
    expect refusal(people.agnes.post(path(id, "depot-fertilizer"), late)) == "409 not_collected"
    expect people.allowance().int_at("remaining_g") == 97_000
  })
}

test "last season's bag is freed for a late record by canceling the spreading that took it" {
  with_people(people => {
    id = people.plant(10_000, "maize")
    expect people.collect("urea", 1).status() == 201
    people.next_season()
    expect people.ann.post(path(id, "plantings"), `{"crop":"maize"}`).status() == 201
    expect people.collect("urea", 1).status() == 201
    spread = people.ann.post(path(id, "depot-fertilizer"), load("urea", 50))

    late = `{"product":"urea","kg":50,"season":2027}`
    expect refusal(people.agnes.post(path(id, "depot-fertilizer"), late)) == "409 not_collected"
    expect coop.cancel(people.agnes, spread).status() == 201
    expect people.agnes.post(path(id, "depot-fertilizer"), late).status() == 201
    expect people.agnes.post(path(id, "depot-fertilizer"), load("urea", 50)).status() == 201
    expect people.allowance().int_at("remaining_g") == 97_000
  })
}
