// Scenes in which someone reads one field's history.
import tasks
import server/scenarios { Reply, TestClient, anonymous, kill, start }
import ./coop { Neighbors, People, both_parts, cancel, load, part_ids, path, with_neighbors }

with scenarios

// Ann has Hill, with its load of manure, and then Low, whose id is the scene's last argument.
fn with_two_fields(scene: fn(People, Neighbors, Text)) {
  with_neighbors((people, it) => scene(people, it, people.plant(10_000, "maize")))
}

fn history(caller: TestClient, id: Str, farmer: Str = "ann") -> Reply {
  caller.get(path(id, "history", farmer))
}

// Lists one member of each entry on a page, as in "event.type".
fn column(page: Reply, name: Str) -> List<Text> {
  List.filled_by(page.int_at("entries.size"), i => page.text_at("entries.{i}.{name}"))
}

fn types(page: Reply) -> Text { column(page, "event.type").join(" ") }

test "a field's history has its own entries, just as the farm's has them" {
  with_two_fields((people, it, low) => {
    expect people.collect("urea", 3).status() == 201
    expect people.ann.post(path(it.hill, "depot-fertilizer"), load("urea", 150)).status() == 201

    page = history(people.ann, it.hill)
    expect types(page) == "spread_from_shed spread planted registered"
    expect page.json_at("next") == "null"
    whole = people.history()
    for i, at in [0, 4, 5, 6] {
      expect page.json_at("entries.{i}") == whole.json_at("entries.{at}")
    }

    expect types(history(people.ann, low)) == "planted registered"
    for id in [it.hill, low] {
      expect history(people.clem, id).body == history(people.ann, id).body
      expect history(people.agnes, id).body == history(people.ann, id).body
    }
  })
}

test "a part has the whole field's entries, unscaled, and no other part's" {
  with_two_fields((people, it, _) => {
    (east, west) = both_parts(people.divide(it.hill, [4_000, 6_000]))
    own = people.ann.post(path(west, "manure"), load("cattle", 1_000))

    page = history(people.ann, east)
    expect types(page) == "divided spread planted registered"
    expect page.json_at("entries.1") == it.manure.body
      and page.json_at("entries.1.event.kg") == "10000.000"
    expect column(history(people.ann, west), "id") == [own.text_at("id")] + column(page, "id")
    expect history(people.ann, it.hill).status() == 404
  })
}

test "parts that are combined again have each entry once, in pages" {
  with_two_fields((people, it, _) => {
    (east, west) = both_parts(people.divide(it.hill, [4_000, 6_000]))
    expect people.ann.post(path(west, "manure"), load("cattle", 1_000)).status() == 201
    whole = people.combine([east, west]).text_at("event.into.field")
    expect types(history(people.ann, whole)) == "combined spread divided spread planted registered"

    first = people.ann.get(path(whole, "history?limit=4"))
    expect types(first) == "combined spread divided spread"
    second = people.ann.get(path(whole, "history?limit=4&from={first.text_at("next")}"))
    expect types(second) == "planted registered" and second.json_at("next") == "null"
    expect people.ann.get(path(whole, "history?limit=6")).json_at("next") == "null"
  })
}

test "a cancel is listed wherever its spreading is, even once that field is gone" {
  with_two_fields((people, it, low) => {
    (east, west) = both_parts(people.divide(it.hill, [4_000, 6_000]))
    on_west = people.ann.post(path(west, "manure"), load("cattle", 1_000))
    joined = people.combine([east, low]).text_at("event.into.field")
    had = column(history(people.ann, west), "id")
    cancels = [it.manure, on_west].map(entry => cancel(people.agnes, entry).text_at("id"))

    page = history(people.ann, joined)
    expect types(page) == "canceled combined divided planted registered spread planted registered"
    expect page.text_at("entries.0.id") == cancels[0]
    expect List.filled_by(5, i => page.text_at("entries.{i + 3}.event.field"))
      == [low, low, it.hill, it.hill, it.hill]
    expect had.size == 5 and column(history(people.ann, west), "id") == cancels.reversed() + had
  })
}

test "a collection isn't listed, and nor is its cancel" {
  with_two_fields((people, it, _) => {
    expect cancel(people.clem, people.collect("urea", 1)).status() == 201
    expect types(history(people.ann, it.hill)) == "spread planted registered"
  })
}

test "a withdrawn field has no history until it's back, and a late record is still the newest" {
  with_two_fields((people, it, _) => {
    expect people.agnes.put("/farmers/ann/fields/{it.hill}", coop.plot(9_000)).status() == 201
    withdrawn = people.withdraw(it.hill)
    expect history(people.ann, it.hill).status() == 404

    people.next_season()
    expect cancel(people.agnes, withdrawn).status() == 201
    late = `{"product":"cattle","kg":1000,"season":2027}`
    expect people.agnes.post(path(it.hill, "manure"), late).status() == 201
    page = history(people.ann, it.hill)
    expect types(page) == "spread canceled withdrawn amended spread planted registered"
    expect page.int_at("entries.0.season") == 2027
    next = people.ann.get(path(it.hill, "history?limit=5")).text_at("next")

    kill()
    start([])
    expect history(people.ann, it.hill).body == page.body
    expect types(people.ann.get(path(it.hill, "history?from={next}"))) == "planted registered"
  })
}

test "work that's recorded between two pages doesn't shift the second" {
  with_two_fields((people, it, _) => {
    next = people.ann.get(path(it.hill, "history?limit=1")).text_at("next")
    expect people.ann.post(path(it.hill, "manure"), load("cattle", 1)).status() == 201
    expect types(people.ann.get(path(it.hill, "history?from={next}"))) == "planted registered"
  })
}

test "a cursor that isn't the history's own gets its first page" {
  with_two_fields((people, it, low) => {
    farms = people.ann.get("/farmers/ann/history?limit=4").text_at("next")
    hills = people.ann.get(path(it.hill, "history?limit=1")).text_at("next")
    for from in ["", "0", "nonsense", farms, hills] {
      expect types(people.ann.get(path(low, "history?from={from}"))) == "planted registered"
    }
  })
}

test "a field's history is refused as the field is, and for a bad limit" {
  with_two_fields((people, it, _) => {
    expect history(people.ann, "unknown").status() == 404
    for limit in [0, 201] {
      expect people.ann.get(path(it.hill, "history?limit={limit}")).status() == 400
    }

    expect history(anonymous(), it.hill).status() == 401
    expect history(people.admin, it.hill).status() == 404
    expect history(people.bob, it.hill).status() == 404
    expect history(people.bob, it.hill).body == history(people.bob, it.hill, "nobody").body
    expect history(people.bob, it.hill, "bob").body == history(people.bob, "unknown", "bob").body
  })
}

test "the staff follow a field to its earlier farm, but its new farmer sees only his own" {
  with_neighbors((people, it) => {
    expect people.transfer("ann", "bob", [it.hill]).status() == 201
    expect people.bob.post(path(it.hill, "manure", "bob"), load("cattle", 1)).status() == 201
    expect history(people.ann, it.hill).status() == 404
    expect history(people.agnes, it.hill).status() == 404
    expect history(people.ann, it.hill, "bob").status() == 404

    page = history(people.agnes, it.hill, "bob")
    expect types(page) == "spread transferred_in transferred_out spread planted registered"
    expect page.json_at("entries.3") == it.manure.body
    expect history(people.clem, it.hill, "bob").body == page.body
    expect history(people.bob, it.hill, "bob").body == people.history("bob").body

    // Nor does a cursor tell him of her entries, or let him reach them.
    expect people.bob.get(path(it.hill, "history?limit=2", "bob")).json_at("next") == "null"
    next = people.agnes.get(path(it.hill, "history?limit=3", "bob")).text_at("next")
    expect types(people.bob.get(path(it.hill, "history?from={next}", "bob"))) == ""

    coop.appoint(people.admin, "bob", "agronomist")
    expect history(people.bob, it.hill, "bob").body == page.body
    coop.appoint(people.admin, "bob", "farmer")
    expect types(history(people.bob, it.hill, "bob")) == "spread transferred_in"
  })
}

test "land that comes back has its farmer's earlier entries, without those in between" {
  with_neighbors((people, it) => {
    expect people.transfer("ann", "bob", [it.hill]).status() == 201
    expect people.bob.post(path(it.hill, "manure", "bob"), load("cattle", 1)).status() == 201
    parts = part_ids(people.divide(it.hill, [4_000, 6_000], "bob"))
    expect people.transfer("bob", "ann", parts).status() == 201
    whole = people.combine(parts).text_at("event.into.field")

    earlier = "transferred_out spread planted registered"
    expect types(history(people.ann, whole)) == "combined transferred_in {earlier}"
    expect types(history(people.clem, whole))
      == "combined transferred_in transferred_out divided spread transferred_in {earlier}"
  })
}

test "each farmer sees their own farm's entry for a cancel, and the staff see them all" {
  with_neighbors((people, it) => {
    (east, west) = both_parts(people.divide(it.hill, [4_000, 6_000]))
    expect people.transfer("ann", "bob", [east]).status() == 201
    canceled = cancel(people.agnes, it.manure)

    his = history(people.bob, east, "bob")
    expect types(his) == "canceled transferred_in"
      and his.int_at("entries.0.event.removed_g") == 14_000
    hers = history(people.ann, west)
    expect types(hers) == "canceled divided spread planted registered"
    expect hers.json_at("entries.0") == canceled.body

    both = history(people.agnes, west)
    expect column(both, "id") == [his.text_at("entries.0.id")] + column(hers, "id")
  })
}

test "a history that's read as its land changes hands is from before or after, and never between" {
  with_neighbors((people, it) => {
    expect people.transfer("ann", "bob", [it.hill]).status() == 201
    (_, _, page) = simulate(
      only: [],
      () => tasks.all(
        () => people.transfer("bob", "ann", [it.hill]),
        () => cancel(people.agnes, it.manure),
        () => history(people.clem, it.hill),
      ),
    )

    // The cancel has an entry on Bob's farm too, if it came first.
    moves = "transferred_in transferred_out"
    before = "{moves} spread planted registered"
    possible = [
      "{moves} {before}",
      "canceled {moves} {before}",
      "{moves} canceled canceled {before}",
    ]
    expect page.status() == 404 or possible.has(types(page))
  })
}
