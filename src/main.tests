// Tests of the whole server: who may use each route, and what survives a failure.
import tasks
import server/access_test { Customer }
import server/request_search
import server/scenarios { Reply }
import ./coop {
  People, appoint, load, log_in, open_cooperative, order, part_ids, sign_up, with_people,
}

with scenarios

fn with_staff(scene: fn()) {
  coop.with_server(() => {
    open_cooperative(sign_up("agnes", "agronomist"))
    _ = sign_up("clem", "clerk")
    scene()
  })
}

// Makes a farmer who has been through every kind of change.
fn set_up_farmer(name: Str) -> Customer {
  same_password = "\{\"password\":\"{name} password\",\"new_password\":\"{name} password\"}"
  expect sign_up(name).post("/password", same_password).status() == 200

  reset = "\{\"new_password\":\"{name} password\"}"
  expect log_in("admin").put("/members/{name}/password", reset).status() == 200

  (farmer, agnes, clem) = (log_in(name), log_in("agnes"), log_in("clem"))
  (farm, plot) = ("/farmers/{name}", "\{\"name\":\"{name} hill\",\"area_m2\":10000}")
  ids = List.filled_by(4, _ => agnes.post("{farm}/fields", plot).text_at("event.field"))
  first = "{farm}/fields/{ids[0]}"
  half = "\{\"name\":\"{name} half\",\"area_m2\":5000}"
  replies = [
    agnes.put(first, plot),
    farmer.post("{first}/plantings", `{"crop":"maize","replace":false}`),
    farmer.post("{first}/manure", load("cattle", 1_000)),
    farmer.post("{first}/other-fertilizer", load("npk", 10)),
    farmer.post("{farm}/fields/{ids[1]}/plantings", `{"crop":"maize","replace":true}`),
    clem.post("{farm}/collections", order("urea", 2)),
    farmer.post("{first}/depot-fertilizer", load("urea", 10)),
    farmer.post("{farm}/fields/{ids[1]}/divide", "\{\"parts\":[{half},{half}]}"),
    farmer.post(
      "{farm}/fields/combine",
      "\{\"fields\":[\"{ids[2]}\",\"{ids[3]}\"],\"name\":\"{name} flat\"}",
    ),
  ]

  expect replies.all(reply => reply.status() == 201)
  expect agnes.post("{farm}/history/{replies[2].text_at("id")}/cancel", "").status() == 201

  // The access test also tries a division with one part repeated, which can't add up to the field's
  // area. So it needs an example of a longer list that does.
  wide = agnes.post("{farm}/fields", plot.replace("10000", "15000")).text_at("event.field")
  in_three = "\{\"parts\":[{half},{half},{half}]}"
  divided = farmer.post("{farm}/fields/{wide}/divide", in_three)
  thirds = part_ids(divided)

  // The land goes to the clerk and back, so that this farmer's name is on no other customer's farm.
  expect agnes.post("{farm}/transfers", coop.deed("clem", thirds)).status() == 201
  back = coop.deed(name, thirds, with_shed: true)
  expect agnes.post("/farmers/clem/transfers", back).status() == 201

  withdrawn = agnes.post("{farm}/fields/{thirds[0]}/withdraw", "").text_at("id")
  expect agnes.post("{farm}/history/{withdrawn}/cancel", "").status() == 201

  spare = log_in(name)
  Customer {
    people: [farmer],
    leavers: [(spare, spare.new_request("POST", "/logout", ""))],
    staff: [agnes, clem, log_in("admin")],
    staff_only: [
      "/members/*",
      "/season",
      "/crops/*",
      "/fertilizers/*",
      "/manures/*",
      "POST /farmers/:farmer/fields",
      "PUT /farmers/:farmer/fields/:id",
      "/farmers/:farmer/transfers",
      "/farmers/:farmer/fields/:id/withdraw",
      "/farmers/:farmer/collections",
      "/farmers/:farmer/history/:id/cancel",
    ],
  }
}

// This finds the routes itself, and fails if one farmer can see or change another's data.
test "each route keeps farmers apart" {
  set_time_limit(5m)
  access_test.run(with_staff, set_up_farmer, [:shared("GET /catalog")])
}

// This sends thousands of generated requests, and fails if one breaks a rule or causes a panic.
test "no sequence of requests breaks a rule" (seed: request_search.Seed) {
  set_time_limit(5m)
  request_search.run(with_staff, seed, set_up_farmer)
}

fn collect_once(people: People, key: Int) -> Reply {
  people.clem.with_header("idempotency-key", "key-{key}")
    .post("/farmers/ann/collections", order("urea", 1))
}

// This runs with a crash, a power loss, a full disk or a failed sync at each write in turn.
test "whatever fails, an acknowledged collection is kept and a retry isn't counted twice" {
  with_people(people => {
    _ = people.plant(10_000, "maize")
    replies = simulate(() => tasks.map_index(2, key => collect_once(people, key)))
    saved = people.allowance()
    for reply in replies {
      if reply.end is :status(201) { expect saved.contains(reply.text_at("id")) }
    }

    for key in 0..2 { expect collect_once(people, key).status() == 201 }
    expect people.allowance().int_at("unspread_g") == 46_000
  })
}

test "whatever fails, a division happens whole or not at all" {
  with_people(people => {
    id = people.plant(10_000, "beans")
    reply = simulate(() => people.divide(id, [3_333, 6_667]))
    listed = people.ann.get("/farmers/ann/fields")
    count = listed.int_at("fields.size")
    expect count == 2 or (count == 1 and reply.end is not :status(201))
    expect List.filled_by(count, i => listed.int_at("fields.{i}.recorded_g")).sum() == 40_000
  })
}

test "whatever fails, a transfer changes both farms or neither" {
  coop.with_neighbors((people, it) => {
    expect people.collect("urea", 3).status() == 201
    before = people.both_farms()
    reply = simulate(() => people.transfer("ann", "bob", [it.hill], with_shed: true))
    if people.field(it.hill).status() == 200 {
      expect reply.end is not :status(201) and people.both_farms() == before
    } else {
      expect people.allowance("bob").int_at("remaining_g") == 31_000
      expect people.allowance().int_at("unspread_g") == 0
      for farmer in ["ann", "bob"] {
        expect people.history(farmer).int_at("entries.0.event.nitrogen_g") == 104_000
      }
    }
  })
}

test "whatever fails, a cancel changes all of its farms or none" {
  coop.with_neighbors((people, it) => {
    east = part_ids(people.divide(it.hill, [4_000, 6_000]))[0]
    expect people.transfer("ann", "bob", [east]).status() == 201
    before = people.both_farms()
    reply = simulate(() => coop.cancel(people.agnes, it.manure))
    if people.both_farms() == before {
      expect reply.end is not :status(201)
    } else {
      for (farmer, grams) in [("ann", 21_000), ("bob", 14_000)] {
        expect people.history(farmer).int_at("entries.0.event.removed_g") == grams
        expect people.clem.get("/farmers/{farmer}/fields").int_at("fields.0.recorded_g") == 0
      }
    }
  })
}
