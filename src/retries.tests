// Scenes in which a change is sent again with its Idempotency-Key.
import json
import tasks
import server/scenarios { Reply, day, kill, power_loss, start, wait }
import ./coop { load, log_in, order, path, refusal, with_people }

with scenarios

// Logs in afresh each time.
fn send(name: Str, key: Str, method: Str, route: Str, body: Str) -> Reply {
  log_in(name).with_header("idempotency-key", key).call(method, route, body)
}

// Returns the ids of the two entries.
fn collect_and_spread(hill: Str) -> List<Text> {
  [
    send("clem", "bag", "POST", "/farmers/ann/collections", order("urea", 1)).text_at("id"),
    send("ann", "load", "POST", path(hill, "manure"), load("cattle", 10_000)).text_at("id"),
  ]
}

test "a retry on the next day, or after 29 days and a restart, isn't recorded twice" {
  with_people(people => {
    hill = people.plant(10_000, "maize")
    ids = collect_and_spread(hill)
    wait(25h)
    expect collect_and_spread(hill) == ids

    wait(29 * day - 25h)
    kill()
    start([])
    expect collect_and_spread(hill) == ids
    expect people.allowance().int_at("unspread_g") == 23_000
    expect people.field(hill).int_at("manure_g") == 20_000
    expect people.history().int_at("entries.size") == 4
  })
}

// This leaves a minute for the requests themselves.
type SecondsLater = Int where 0 <= it <= 30 * 86_400 - 60

type Upset = nothing | power_cut | password_reset | new_season

test "every kind of change gets its first reply again at any time in 30 days" (
  later: SecondsLater,
  upset: Upset,
) {
  set_time_limit(5m)
  with_people(people => {
    var changes = people.every_change().map(((names, method, route, body)) => {
      (copy names.cut(' ').0, method, "/farmers/ann/{route}", body)
    })

    changes.push(("agnes", "PUT", "/crops/maize", `{"need_kg_per_ha":130}`))
    var replies = List<Reply>()
    for i, (name, method, route, body) in changes {
      replies.push(send(name, "key-{i}", method, route, body))
    }

    expect replies.all(reply => reply.status() is 200 | 201)
    expect people.agnes.put("/crops/maize", `{"need_kg_per_ha":140}`).status() == 200
    match upset {
      :nothing => {}
      :power_cut => {
        power_loss()
        start([])
      }
      :password_reset => for name in ["agnes", "clem", "ann"] {
        reset = json.object().put("new_password", "{name} password").finish()
        expect log_in("admin").put("/members/{name}/password", reset).status() == 200
      }
      :new_season => people.next_season()
    }

    pages = ["/catalog", "/farmers/ann/history"]
    seen = pages.map(page => log_in("clem").get(page).body)
    wait(Duration.from_seconds(later))
    for i, (name, method, route, body) in changes {
      expect send(name, "key-{i}", method, route, body).body == replies[i].body
    }

    expect pages.map(page => log_in("clem").get(page).body) == seen
  })
}

test "a key lasts 30 days from its change, however often it's sent, and is then new" {
  with_people(people => {
    hill = people.plant(10_000, "maize")
    ids = collect_and_spread(hill)
    wait(30 * day - 1s)
    expect tasks.map_index(3, _ => collect_and_spread(hill)) == [ids, ids, ids]

    wait(2s)
    expect collect_and_spread(hill).all(id => not ids.has(id))
    expect log_in("clem").get("/farmers/ann/allowance").int_at("unspread_g") == 46_000
  })
}

test "a retry that can't have its first reply is refused, and not recorded" {
  with_people(people => {
    hill = people.plant(10_000, "maize")
    _ = collect_and_spread(hill)
    coop.appoint("ann", "agronomist")
    wait(29 * day)
    again = send("ann", "load", "POST", path(hill, "manure"), load("cattle", 10_000))
    expect refusal(again) == "409 already_done"
    other = send("clem", "bag", "POST", "/farmers/ann/collections", order("urea", 2))
    expect refusal(other) == "409 key_reused"
    expect people.history().int_at("entries.size") == 4
  })
}
