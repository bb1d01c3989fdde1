// Scenes in which a change is sent again with its Idempotency-Key.
import server/scenarios { Reply, day, kill, start, wait }
import ./coop { load, log_in, order, path, with_people }

with scenarios

// Logs in afresh each time.
fn send(name: Str, key: Str, method: Str, route: Str, body: Str) -> Reply {
  log_in(name).with_header("idempotency-key", key).call(method, route, body)
}

// Returns the ids of the two entries.
fn collect_and_spread(hill: Str) -> List<Text> {
  [
    send("clem", "bag", "POST", "/farmers/ann/collections", order("urea", 1)).text_at("id"),
    send("ann", "load", "POST", path(hill, "manure"), load("cattle", 10_000)).text_at("id"),
  ]
}

test "a retry on the next day, or after 29 days and a restart, isn't recorded twice" {
  with_people(people => {
    hill = people.plant(10_000, "maize")
    ids = collect_and_spread(hill)
    wait(25h)
    expect collect_and_spread(hill) == ids

    wait(29 * day - 25h)
    kill()
    start([])
    expect collect_and_spread(hill) == ids
    expect people.figure("ann", "unspread_g") == 23_000
    expect people.field(hill).int_at("manure_g") == 20_000
    expect people.history("ann").int_at("entries.size") == 4
  })
}
