// Scenes in which a request's body asks for something that its route can't do.
import json
import server/scenarios { BodyType }
import ./coop { path, with_neighbors, with_people }

with scenarios

test "a collection can't be canceled in part" {
  with_people(people => {
    _ = people.plant(10_000, "maize")
    route = "/farmers/ann/history/{people.collect("urea", 5).text_at("id")}/cancel"
    entries = people.history().body
    refused = people.clem.post(route, `{"bags":1}`)
    expect refused.status() == 400 and refused.text_at("error") == "unknown_name"
    expect people.clem.post(route, "bags=1", :form).status() == 400
    expect people.clem.post(route, "[1]").status() == 400
    expect people.allowance().int_at("unspread_g") == 115_000 and people.history().body == entries

    canceled = people.clem.post(route, "\{}")
    expect canceled.status() == 201 and canceled.int_at("event.removed_g") == 115_000
  })
}

test "a load can't be canceled in part, nor a field withdrawn in part" {
  with_neighbors((people, it) => {
    for (route, body) in [
      ("/farmers/ann/history/{it.manure.text_at("id")}/cancel", `{"kg":1000}`),
      (path(it.hill, "withdraw"), `{"area_m2":100}`),
    ] {
      refused = people.agnes.post(route, body)
      expect refused.status() == 400 and refused.text_at("error") == "unknown_name"
    }

    expect people.field(it.hill).int_at("manure_g") == 20_000
    withdrawn = people.withdraw(it.hill)
    expect withdrawn.status() == 201 and withdrawn.int_at("event.nitrogen_g") == 35_000
  })
}

test "no change to a farm goes ahead with a field that it doesn't know" (value: json.Sample) {
  set_time_limit(5m)
  with_people(people => {
    for change in people.every_change() {
      sender = people.client(change.senders[0])
      var extended = json.parse(if change.body == "" { "\{}" } else { change.body }).root().tree()
      expect extended.put("only", value.tree())

      entries = people.history().body
      refused = sender.call(change.method, change.path, json.encode_deep(extended))
      expect refused.status() == 400 and refused.text_at("error") == "unknown_name"
      expect people.history().body == entries
      expect sender.call(change.method, change.path, change.body).status() == 201
    }
  })
}

test "a change that takes no fields goes ahead only if its body asks for nothing" (
  value: json.Sample,
  text: Text,
  body_type: BodyType,
) {
  set_time_limit(5m)
  nothing = each("", "\{}", " \{ }\n")
  others: List<Text> = [json.encode_deep(value.tree()), text, " ", "null", "[]", "\{}\{}"]
  with_people(people => {
    for change in people.every_change() {
      if change.body != "" { continue }
      sender = people.client(change.senders[0]).with_header("content-type", body_type.content_type)
      entries = people.history().body
      for other in others {
        if other == "" or other.trim() == "\{}" { continue }
        expect sender.post(change.path, other).status() == 400
      }

      expect people.history().body == entries
      expect sender.post(change.path, nothing).status() == 201
    }
  })
}
