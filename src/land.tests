import server/scenarios
import ./coop { refusal, sign_up, with_people }

with scenarios

const hill: Str = `{"name":"Hill","area_m2":10000}`

test "only an agronomist registers a field, and never their own" {
  with_people(people => {
    expect people.agnes.post("/farmers/ann/fields", hill).status() == 201
    expect refusal(people.ann.post("/farmers/ann/fields", hill)) == "403 not_allowed"
    expect refusal(people.clem.post("/farmers/ann/fields", hill)) == "403 not_allowed"
    expect refusal(people.agnes.post("/farmers/agnes/fields", hill)) == "403 not_allowed"
    expect people.agnes.post("/farmers/nobody/fields", hill).status() == 404
    expect people.agnes.post("/farmers/ann/fields", `{"name":"Hill","area_m2":0}`).status() == 400
  })
}

test "a history is listed in pages, newest first, and is hidden from other farmers" {
  with_people(people => {
    for area in 1..=3 { _ = people.register(area) }
    first = people.ann.get("/farmers/ann/history?limit=2")
    expect first.int_at("entries.0.event.area_m2") == 3 and first.text_at("entries.0.by") == "agnes"

    second = people.clem.get("/farmers/ann/history?from={first.text_at("next")}")
    expect second.int_at("entries.size") == 1 and second.int_at("entries.0.event.area_m2") == 1
    expect sign_up("bo").get("/farmers/ann/history").status() == 404
  })
}
