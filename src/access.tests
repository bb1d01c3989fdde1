import json
import server/scenarios { Reply, TestClient, anonymous }
import server/two_worlds
import ./coop { People, load, order, part_ids, path, sign_up, with_people }

with scenarios

test "a request that works for the right person tells another farmer nothing" {
  with_people(people => {
    ids = List.filled_by(4, _ => people.register(10_000))
    mistake = people.ann.post(path(ids[0], "manure"), load("cattle", 1, over_allowance: true))
    half = `{"name":"Half","area_m2":5000}`
    pair = json.object().put("fields", copy ids[2..]).put("name", "All").finish()
    requests: List<(TestClient, Text, Text)> = [
      (people.agnes, "fields", half),
      (people.ann, "fields/{ids[0]}/plantings", `{"crop":"maize"}`),
      (people.ann, "fields/{ids[0]}/manure", load("cattle", 1)),
      (people.ann, "fields/{ids[0]}/other-fertilizer", load("npk", 1)),
      (people.clem, "collections", order("urea", 1)),
      (people.ann, "fields/{ids[0]}/depot-fertilizer", load("urea", 1)),
      (people.ann, "fields/{ids[1]}/divide", "\{\"parts\":[{half},{half}]}"),
      (people.ann, "fields/combine", pair),
      (people.agnes, "history/{mistake.text_at("id")}/cancel", ""),
      (people.agnes, "fields/{people.register(1)}/withdraw", ""),
      (people.agnes, "transfers", coop.deed("bob", [ids[0]], with_shed: true)),
    ]

    for (sender, route, body) in requests {
      refused = people.bob.post("/farmers/ann/{route}", body)
      expect refused.status() == 404
      expect refused.body == people.bob.post("/farmers/nobody/{route}", body).body
      expect sender.post("/farmers/ann/{route}", body).status() == 201
    }
  })
}

test "each change to a farm is open to just its roles, even if the farmer is on the staff" {
  own_role = each("farmer", "clerk", "agronomist")
  worker = each("ann", "agnes")
  with_people(people => {
    coop.appoint("ann", own_role)
    admin = coop.log_in("admin")
    callers = [("ann", people.ann), ("agnes", people.agnes), ("clem", people.clem)]
    for (names, method, route, body) in people.every_change() {
      allowed = names.words().list()
      expect status_of(admin, method, route, body) == 404
      for (name, caller) in callers {
        if not allowed.has(name) { expect status_of(caller, method, route, body) == 403 }
      }

      sender = if allowed.has(worker) { worker } else { allowed[0] }
      expect status_of(coop.log_in(sender), method, route, body) == 201
    }
  })
}

fn status_of(caller: TestClient, method: Str, route: Str, body: Str) -> Int {
  caller.call(method, "/farmers/ann/{route}", body).status()
}

// Registers a field, and does every kind of work on it. Returns the reply to its division.
fn work_a_farm(people: People, farmer: Str) -> Reply {
  hill = people.plant(10_000, "maize", farmer)
  expect people.collect("urea", 1, farmer).status() == 201
  replies = spread_and_halve(people.client(farmer), hill, 5_000, farmer)
  expect replies.all(reply => reply.status() == 201)
  replies[3]
}

fn spread_and_halve(sender: TestClient, id: Str, half_m2: Int, farmer: Str) -> List<Reply> {
  [
    sender.post(path(id, "manure", farmer), load("cattle", 1)),
    sender.post(path(id, "other-fertilizer", farmer), load("npk", 1)),
    sender.post(path(id, "depot-fertilizer", farmer), load("urea", 1)),
    sender.post(path(id, "divide", farmer), coop.division([half_m2, half_m2])),
  ]
}

test "no reply to an outsider depends on Ann's farm" {
  set_time_limit(5m)
  two_worlds.run(coop.with_server, worlds => {
    people = coop.gather()
    outsiders = [people.bob, anonymous()]
    divided = worlds.secretly(people.ann, outsiders, () => work_a_farm(people, "ann"))

    // The test can't make these requests up by itself.
    _ = work_a_farm(people, "bob")
    hers = part_ids(divided)[0]
    for outsider in outsiders {
      _ = spread_and_halve(outsider, hers, 2_500, "ann")
      _ = outsider.post("/password", `{"password":"ann password","new_password":"a new password"}`)
    }
  })
}
