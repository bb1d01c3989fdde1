// Scenes in which a change is sent again with its Idempotency-Key.
import json
import tasks
import server/scenarios { Reply, day, kill, power_loss, start, wait }
import ./coop { Change, load, log_in, order, path, refusal, with_people }

with scenarios

// Logs in afresh each time.
fn send(change: Change, key: Str) -> Reply {
  sender = log_in(change.senders[0]).with_header("idempotency-key", key)
  sender.call(change.method, change.path, change.body)
}

fn collection(bags: Int) -> Change {
  Change { senders: ["clem"], path: "/farmers/ann/collections", body: order("urea", bags) }
}

fn spreading(id: Str) -> Change {
  Change { senders: ["ann"], path: path(id, "manure"), body: load("cattle", 10_000) }
}

// Returns the ids of the two entries.
fn collect_and_spread(hill: Str) -> List<Text> {
  [send(collection(1), "bag").text_at("id"), send(spreading(hill), "load").text_at("id")]
}

test "a retry on the next day, or after 29 days and a restart, isn't recorded twice" {
  with_people(people => {
    hill = people.plant(10_000, "maize")
    ids = collect_and_spread(hill)
    wait(25h)
    expect collect_and_spread(hill) == ids

    wait(29 * day - 25h)
    kill()
    start([])
    expect collect_and_spread(hill) == ids
    expect people.allowance().int_at("unspread_g") == 23_000
    expect people.field(hill).int_at("manure_g") == 20_000
    expect people.history().int_at("entries.size") == 4
  })
}

// This leaves a minute for the requests themselves.
type SecondsLater = Int where 0 <= it <= 30 * 86_400 - 60

type Upset = nothing | power_cut | password_reset | new_season

test "every kind of change gets its first reply again at any time in 30 days" (
  later: SecondsLater,
  upset: Upset,
) {
  set_time_limit(5m)
  with_people(people => {
    need = `{"need_kg_per_ha":130}`
    changes = people.every_change()
      + [Change { senders: ["agnes"], method: "PUT", path: "/crops/maize", body: need }]
    replies = List.filled_by(changes.size, i => send(changes[i], "key-{i}"))
    expect replies.all(reply => reply.status() is 200 | 201)
    expect people.agnes.put("/crops/maize", `{"need_kg_per_ha":140}`).status() == 200
    match upset {
      :nothing => {}
      :power_cut => {
        power_loss()
        start([])
      }
      :password_reset => for name in ["agnes", "clem", "ann"] {
        reset = json.object().put("new_password", "{name} password").finish()
        expect log_in("admin").put("/members/{name}/password", reset).status() == 200
      }
      :new_season => people.next_season()
    }

    pages = ["/catalog", "/farmers/ann/history"]
    seen = pages.map(page => log_in("clem").get(page).body)
    wait(Duration.from_seconds(later))
    for i, change in changes { expect send(change, "key-{i}").body == replies[i].body }

    expect pages.map(page => log_in("clem").get(page).body) == seen
  })
}

test "a key lasts 30 days from its change, however often it's sent, and is then new" {
  with_people(people => {
    hill = people.plant(10_000, "maize")
    ids = collect_and_spread(hill)
    wait(30 * day - 1s)
    expect tasks.map_index(3, _ => collect_and_spread(hill)) == [ids, ids, ids]

    wait(2s)
    expect collect_and_spread(hill).all(id => not ids.has(id))
    expect log_in("clem").get("/farmers/ann/allowance").int_at("unspread_g") == 46_000
  })
}

test "a retry that can't have its first reply is refused, and not recorded" {
  with_people(people => {
    hill = people.plant(10_000, "maize")
    _ = collect_and_spread(hill)
    coop.appoint(people.admin, "ann", "agronomist")
    wait(29 * day)
    again = send(spreading(hill), "load")
    expect refusal(again) == "409 already_done"
    other = send(collection(2), "bag")
    expect refusal(other) == "409 key_reused"
    expect people.history().int_at("entries.size") == 4
  })
}

test "a refused request doesn't use up its key" {
  with_people(people => {
    _ = people.plant(10_000, "maize")
    expect refusal(send(collection(6), "bags")) == "409 over_allowance"

    issued = send(collection(5), "bags")
    expect issued.status() == 201
    expect send(collection(5), "bags").text_at("id") == issued.text_at("id")
    expect people.allowance().int_at("unspread_g") == 115_000
    expect people.history().int_at("entries.size") == 3
  })
}
