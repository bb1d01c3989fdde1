// Scenes in which land leaves the cooperative, and is brought back.
import tasks
import server/scenarios { kill, start }
import ./coop { both_parts, load, part_ids, path, refusal, with_neighbors }

with scenarios

test "a withdrawn field counts toward nothing, and comes back with its releases still due" {
  with_neighbors((people, it) => {
    withdrawn = people.withdraw(it.hill)
    expect withdrawn.status() == 201
    expect withdrawn.json_at("event").replace(it.hill, "ID")
      == `{"type":"withdrawn","field":"ID","name":"Hill","area_m2":10000,"nitrogen_g":35000}`
    expect people.ann.get("/farmers/ann/fields").int_at("fields.size") == 0
    expect people.allowance().int_at("remaining_g") == 0
    expect people.field(it.hill).status() == 404
    expect people.withdraw(it.hill).status() == 404
    expect people.transfer("ann", "bob", [it.hill]).status() == 404
    expect refusal(coop.cancel(people.agnes, it.manure)) == "409 land_withdrawn"

    kill()
    start([])
    people.next_season()
    canceled = coop.cancel(people.agnes, withdrawn)
    expect canceled.status() == 201
    expect canceled.json_at("event").replace(withdrawn.text_at("id"), "ID")
      == `{"type":"canceled","entry":"ID","removed_g":-35000}`
    back = people.field(it.hill)
    expect back.json_at("crop") == "null" and back.int_at("manure_g") == 10_000
    expect back.json_at("later_seasons_g") == "[5000]"
    expect refusal(coop.cancel(people.agnes, withdrawn)) == "409 already_canceled"
    expect coop.cancel(people.agnes, it.manure).status() == 201
    expect people.field(it.hill).int_at("recorded_g") == 0
  })
}

test "a field can leave again, from another farm, and still comes back as it was" {
  with_neighbors((people, it) => {
    seen = people.field(it.hill).body
    for (farmer, next) in [("ann", "bob"), ("bob", "ann"), ("ann", "bob")] {
      withdrawn = people.withdraw(it.hill, farmer)
      expect refusal(coop.cancel(people.agnes, it.manure)) == "409 land_withdrawn"
      expect coop.cancel(people.agnes, withdrawn, farmer).status() == 201
      expect people.transfer(farmer, next, [it.hill]).status() == 201
    }

    expect people.field(it.hill, "bob").body == seen
  })
}

test "an agronomist's own land is refused before withdrawn land, which is nobody's" {
  with_neighbors((people, it) => {
    parts = part_ids(people.divide(it.hill, [4_000, 6_000]))
    his = each(0, 1)
    expect people.transfer("ann", "bob", [parts[his]]).status() == 201
    expect people.withdraw(parts[1 - his]).status() == 201
    coop.appoint(people.admin, "bob", "agronomist")
    before = people.both_farms()
    expect coop.cancel(people.bob, it.manure).status() == 403
    expect refusal(coop.cancel(people.agnes, it.manure)) == "409 land_withdrawn"
    expect people.both_farms() == before

    expect people.withdraw(parts[his], "bob").status() == 201
    expect refusal(coop.cancel(people.bob, it.manure)) == "409 land_withdrawn"
  })
}

test "a withdrawn field doesn't stop the cancel of a spreading on other land" {
  with_neighbors((people, it) => {
    (east, west) = both_parts(people.divide(it.hill, [4_000, 6_000]))
    mistake = people.ann.post(path(east, "manure"), load("cattle", 1_000))
    expect people.withdraw(west).status() == 201
    expect coop.cancel(people.agnes, mistake).int_at("event.removed_g") == 3_500
  })
}

test "a withdrawn field makes room for another, and needs room to come back" {
  with_neighbors((people, it) => {
    withdrawn = people.withdraw(people.fill_farm("bob")[0], "bob")
    expect people.transfer("ann", "bob", [it.hill]).status() == 201
    full = coop.cancel(people.agnes, withdrawn, "bob")
    expect full.status() == 409 and full.contains("500 fields")
    expect people.transfer("bob", "ann", [it.hill]).status() == 201
    expect coop.cancel(people.agnes, withdrawn, "bob").status() == 201
  })
}

test "a load that's canceled as its field is withdrawn doesn't come back with it" {
  with_neighbors((people, it) => {
    (withdrawn, canceled) = simulate(
      only: [],
      () => tasks.all(() => people.withdraw(it.hill), () => coop.cancel(people.agnes, it.manure)),
    )
    statuses = tasks.map_index(2, _ => coop.cancel(people.agnes, withdrawn).status())
    expect statuses.sorted() == [201, 409]
    expect (canceled.status(), people.field(it.hill).int_at("recorded_g")) is (201, 0)
      | (409, 35_000)
  })
}
