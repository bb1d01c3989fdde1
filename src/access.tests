import server/scenarios { Reply, TestClient, anonymous }
import server/two_worlds
import ./coop { Change, People, load, part_ids, path, with_people }

with scenarios

test "a request that works for the right person tells another farmer nothing" {
  with_people(people => {
    for change in people.every_change() {
      Change { senders, method, path: hers, body } = change
      refused = people.bob.call(method, hers, body)
      expect refused.status() == 404
      expect refused.body == people.bob.call(method, hers.replace("/ann/", "/nobody/"), body).body
      expect status_of(people.client(senders[0]), change) == 201
    }
  })
}

test "each change to a farm is open to just its roles, even if the farmer is on the staff" {
  own_role = each("farmer", "clerk", "agronomist")
  worker = each("ann", "agnes")
  with_people(people => {
    coop.appoint(people.admin, "ann", own_role)
    for change in people.every_change() {
      expect status_of(people.admin, change) == 404
      for caller in [people.ann, people.agnes, people.clem] {
        if not change.senders.has(caller.name) { expect status_of(caller, change) == 403 }
      }

      sender = if change.senders.has(worker) { worker } else { change.senders[0] }
      expect status_of(people.client(sender), change) == 201
    }
  })
}

fn status_of(caller: TestClient, change: Change) -> Int {
  caller.call(change.method, change.path, change.body).status()
}

// Registers a field, and does every kind of work on it. Returns the reply to its division.
fn work_a_farm(people: People, farmer: Str) -> Reply {
  hill = people.plant(10_000, "maize", farmer)
  expect people.collect("urea", 1, farmer).status() == 201
  replies = spread_and_halve(people.client(farmer), hill, 5_000, farmer)
  expect replies.all(reply => reply.status() == 201)
  replies[3]
}

fn spread_and_halve(sender: TestClient, id: Str, half_m2: Int, farmer: Str) -> List<Reply> {
  [
    sender.post(path(id, "manure", farmer), load("cattle", 1)),
    sender.post(path(id, "other-fertilizer", farmer), load("npk", 1)),
    sender.post(path(id, "depot-fertilizer", farmer), load("urea", 1)),
    sender.post(path(id, "divide", farmer), coop.division([half_m2, half_m2])),
  ]
}

test "no reply to an outsider depends on Ann's farm" {
  set_time_limit(5m)
  two_worlds.run(coop.with_server, worlds => {
    people = coop.gather()
    outsiders = [people.bob, anonymous()]
    divided = worlds.secretly(people.ann, outsiders, () => work_a_farm(people, "ann"))

    // The test can't make these requests up by itself.
    _ = work_a_farm(people, "bob")
    hers = part_ids(divided)[0]
    for outsider in outsiders {
      _ = spread_and_halve(outsider, hers, 2_500, "ann")
      _ = outsider.post("/password", `{"password":"ann password","new_password":"a new password"}`)
    }
  })
}
