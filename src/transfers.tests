// Scenes in which land passes from one farmer to another.
import tasks
import server/scenarios { kill, start }
import ./coop { both_parts, deed, load, part_ids, path, refusal, with_neighbors }

with scenarios

test "a field passes on with its crop and all of its nitrogen" {
  with_neighbors((people, it) => {
    expect people.collect("urea", 3).status() == 201
    expect people.ann.post(path(it.hill, "depot-fertilizer"), load("urea", 150)).status() == 201
    seen = people.field(it.hill).body

    sent = people.transfer("ANN", "Bob", [it.hill])
    moved = `"fields":[{"field":"ID","name":"Hill","area_m2":10000}],"nitrogen_g":104000}`.replace(
      "ID",
      it.hill,
    )
    expect sent.status() == 201
    expect sent.json_at("event") == `{"type":"transferred_out","to":"bob",` + moved
    expect people.history().json_at("entries.0") == sent.body
    expect people.history("bob").json_at("entries.0.event")
      == `{"type":"transferred_in","from":"ann",` + moved

    expect people.field(it.hill, "bob").body == seen
    expect people.allowance("bob").int_at("remaining_g") == 31_000
      and people.allowance("bob").int_at("bags.urea") == 1
    expect people.allowance().int_at("remaining_g") == 0
    expect people.field(it.hill).status() == 404
    expect people.ann.get("/farmers/bob/fields/{it.hill}").status() == 404
    for farmer in ["ann", "bob"] {
      id = people.history(farmer).text_at("entries.0.id")
      expect refusal(people.agnes.post("/farmers/{farmer}/history/{id}/cancel", ""))
        == "409 not_cancelable"
    }

    kill()
    start([])
    people.next_season()
    expect people.bob.post(path(it.hill, "plantings", "bob"), `{"crop":"maize"}`).status() == 201
    expect people.field(it.hill, "bob").int_at("manure_g") == 10_000
    expect people.allowance("bob").int_at("bags.urea") == 4
  })
}

test "land can't leave its unspread bags behind, but can take the shed along" {
  with_neighbors((people, it) => {
    collected = people.collect("urea", 3)
    expect refusal(people.transfer("ann", "bob", [it.hill])) == "409 extra_allowance"

    sent = people.transfer("ann", "bob", [it.hill], with_shed: true)
    expect sent.status() == 201 and sent.int_at("event.nitrogen_g") == 104_000
    expect people.allowance("bob").int_at("unspread_g") == 69_000
    expect people.allowance("bob").int_at("remaining_g") == 31_000
    expect people.allowance().int_at("unspread_g") == 0
      and people.allowance().int_at("remaining_g") == 0
    expect refusal(coop.cancel(people.clem, collected)) == "409 already_spread"

    spread = people.bob.post(path(it.hill, "depot-fertilizer", "bob"), load("urea", 150))
    expect spread.status() == 201 and people.allowance("bob").int_at("remaining_g") == 31_000
  })
}

test "last season's bags don't hold back a field with no crop, and still count against their keeper" {
  with_neighbors((people, it) => {
    expect people.collect("urea", 3).status() == 201
    people.next_season()
    expect people.transfer("ann", "bob", [it.hill]).status() == 201
    expect people.bob.post(path(it.hill, "plantings", "bob"), `{"crop":"maize"}`).status() == 201
    expect people.allowance("bob").int_at("remaining_g") == 110_000

    _ = people.plant(10_000, "maize")
    expect people.allowance().int_at("remaining_g") == 120_000 - 69_000
  })
}

test "bags that are passed on keep their collection and season, and the oldest are spread first" {
  with_neighbors((people, it) => {
    hers = people.collect("urea", 1)
    people.next_season()
    low = people.plant(10_000, "maize", "bob")
    expect people.collect("urea", 1, "bob").status() == 201
    expect people.transfer("ann", "bob", [it.hill], with_shed: true).status() == 201

    spread = people.bob.post(path(low, "depot-fertilizer", "bob"), load("urea", 50))
    expect spread.text_at("event.lots.0.collection") == hers.text_at("id")
    expect spread.int_at("event.lots.0.season") == 2027
  })
}

test "a collection can be canceled once it's back in its collector's shed" {
  with_neighbors((people, it) => {
    collected = people.collect("urea", 3)
    expect people.transfer("ann", "bob", [it.hill], with_shed: true).status() == 201
    expect coop.cancel(people.clem, collected, "bob").status() == 404
    expect people.transfer("bob", "ann", [it.hill], with_shed: true).status() == 201
    expect coop.cancel(people.clem, collected).int_at("event.removed_g") == 69_000
  })
}

test "a field's surplus fertilizer has to count against its new farmer" {
  with_neighbors((people, it) => {
    _ = people.plant(10_000, "maize")
    surplus = load("urea", 300, over_allowance: true)
    expect people.ann.post(path(it.hill, "other-fertilizer"), surplus).status() == 201
    expect people.allowance().int_at("remaining_g") == 82_000
    expect refusal(people.withdraw(it.hill)) == "409 extra_allowance"
    expect refusal(people.transfer("ann", "bob", [it.hill])) == "409 extra_allowance"

    _ = people.plant(10_000, "maize", "bob")
    expect people.transfer("ann", "bob", [it.hill]).status() == 201
    expect people.allowance().int_at("remaining_g") == 120_000
    expect people.allowance("bob").int_at("remaining_g") == 82_000
  })
}

test "a transfer or a withdrawal that's refused changes no farm and no history" {
  with_neighbors((people, it) => {
    his = people.fill_farm("bob")
    before = people.both_farms()
    for (caller, status) in [(people.ann, 403), (people.clem, 403), (people.bob, 404)] {
      expect caller.post(path(it.hill, "withdraw"), "").status() == status

      // They don't learn who is a member, either.
      for to in ["bob", "nobody"] {
        expect caller.post("/farmers/ann/transfers", deed(to, [it.hill])).status() == status
      }
    }

    expect people.transfer("ann", "agnes", [it.hill]).status() == 403
    expect people.transfer("agnes", "ann", [it.hill]).status() == 403
    for to in ["ann", "ANN", "nobody", ""] {
      expect people.transfer("ann", to, [it.hill]).status() == 400
    }

    expect people.transfer("ann", "bob", []).status() == 400
    expect people.transfer("ann", "bob", [it.hill, it.hill]).status() == 400
    expect people.transfer("bob", "clem", his + [it.hill]).status() == 400
    expect people.transfer("ann", "bob", [it.hill, "unknown"]).status() == 404
    expect people.transfer("ann", "bob", [his[0]]).status() == 404
    expect people.withdraw(his[0]).status() == 404

    full = people.transfer("ann", "bob", [it.hill])
    expect full.status() == 409 and full.contains("500 fields")
    expect people.both_farms() == before
    expect people.transfer("bob", "clem", his).int_at("event.fields.size") == 500
  })
}

test "a field that's passed to two farmers as its bags are collected is counted once" {
  with_neighbors((people, it) => {
    statuses = simulate(
      only: [],
      () => tasks.all(
        () => people.transfer("ann", "bob", [it.hill]).status(),
        () => people.transfer("ann", "clem", [it.hill]).status(),
        () => people.collect("urea", 3).status(),
      ),
    )
    expect statuses is (201, 404, 409) | (404, 201, 409) | (409, 409, 201)
    offered = ["ann", "bob", "clem"].map(
      farmer => people.allowance(farmer).int_at("remaining_g")
        + people.allowance(farmer).int_at("unspread_g")
    )
    expect offered.sum() == 100_000
  })
}

test "a canceled spreading comes off the new farm, and its bags go back to the old one" {
  with_neighbors((people, it) => {
    expect people.collect("urea", 3).status() == 201
    urea = people.ann.post(path(it.hill, "depot-fertilizer"), load("urea", 150))
    expect people.transfer("ann", "bob", [it.hill]).status() == 201

    canceled = coop.cancel(people.agnes, urea)
    expect canceled.status() == 201 and canceled.int_at("event.removed_g") == -69_000
    expect people.allowance().int_at("unspread_g") == 69_000
    expect people.allowance().int_at("overdrawn_g") == 69_000
    expect people.history("bob").json_at("entries.0.event")
      == `{"type":"canceled","entry":"ID","removed_g":69000}`.replace("ID", urea.text_at("id"))
    expect people.allowance("bob").int_at("remaining_g") == 100_000
    expect refusal(coop.cancel(people.agnes, urea)) == "409 already_canceled"
    expect coop.cancel(people.agnes, urea, "bob").status() == 404
  })
}

test "a canceled load comes off each farm that has some of its land" {
  with_neighbors((people, it) => {
    (east, west) = both_parts(people.divide(it.hill, [4_000, 6_000]))
    expect people.transfer("ann", "bob", [east]).status() == 201

    low = people.plant(10_000, "maize", "bob")
    expect people.bob.post(path(low, "manure", "bob"), load("cattle", 2_000)).status() == 201
    his = people.combine([east, low], "bob").text_at("event.into.field")
    expect people.field(his, "bob").int_at("manure_g") == 12_000

    expect coop.cancel(people.agnes, it.manure).int_at("event.removed_g") == 21_000
    expect people.history("bob").int_at("entries.0.event.removed_g") == 14_000
    expect people.field(west).int_at("recorded_g") == 0
    expect people.field(his, "bob").int_at("manure_g") == 4_000
    expect people.field(his, "bob").json_at("later_seasons_g") == "[2000,1000]"
  })
}

test "an agronomist can't cancel a spreading while its land is on their own farm" {
  with_neighbors((people, it) => {
    seen = people.field(it.hill).body
    expect people.transfer("ann", "bob", [it.hill]).status() == 201
    coop.appoint(people.admin, "bob", "agronomist")
    expect coop.cancel(people.bob, it.manure).status() == 403

    expect people.transfer("bob", "ann", [it.hill]).status() == 201
    expect people.field(it.hill).body == seen
    his = people.history("bob").body
    canceled = coop.cancel(people.bob, it.manure)
    expect canceled.status() == 201 and canceled.int_at("event.removed_g") == 35_000
    expect people.history("bob").body == his
  })
}

test "land whose share was rounded to nothing still bars its farmer, but gets no entry" {
  with_neighbors((people, it) => {
    gram = people.ann.post(path(it.hill, "other-fertilizer"), `{"product":"npk","kg":0.01}`)
    corner = part_ids(people.divide(it.hill, [1, 9_999]))[0]
    expect people.transfer("ann", "bob", [corner]).status() == 201
    coop.appoint(people.admin, "bob", "agronomist")
    expect coop.cancel(people.bob, gram).status() == 403
    expect coop.cancel(people.agnes, gram).int_at("event.removed_g") == 1
    expect people.history("bob").int_at("entries.size") == 1
  })
}

test "a spreading that's canceled twice at once, as its land is passed on, comes off once" {
  with_neighbors((people, it) => {
    expect people.ann.post(path(it.hill, "manure"), load("cattle", 20_000)).status() == 201
    statuses = simulate(
      only: [],
      () => tasks.all(
        () => coop.cancel(people.agnes, it.manure).status(),
        () => people.transfer("ann", "bob", [it.hill]).status(),
        () => coop.cancel(people.agnes, it.manure).status(),
      ),
    )
    expect statuses is (201, 201, 409) | (409, 201, 201)
    expect people.field(it.hill, "bob").int_at("recorded_g") == 70_000
  })
}
