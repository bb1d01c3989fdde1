import json
import tasks
import server/scenarios { anonymous, kill, start }
import ./coop { appoint, open_cooperative, refusal, sign_up, with_people, with_server }

with scenarios

test "any member reads the catalog, and only an agronomist sets it" {
  with_server(() => {
    open_cooperative(sign_up("agnes", "agronomist"))
    expect anonymous().get("/catalog").status() == 401
    for member in [sign_up("ann"), sign_up("clem", "clerk")] {
      for (path, body) in [
        ("/season", `{"season":2028}`),
        ("/crops/maize", `{"need_kg_per_ha":900}`),
        ("/fertilizers/urea", `{"nitrogen_percent":1,"bag_kg":50}`),
        ("/manures/cattle", `{"nitrogen_percent":1,"release_percent":[0]}`),
      ] {
        expect refusal(member.put(path, body)) == "403 not_allowed"
      }

      expect member.get("/catalog").json_at("fertilizers.urea")
        == `{"nitrogen_percent":46.000,"bag_kg":50.000}`
    }
  })
}

test "an agronomist who farms can't change the catalog, and can do the rest of the job" {
  with_people(people => {
    _ = people.plant(10_000, "maize")
    coop.appoint(people.admin, "ann", "agronomist")
    catalog = people.ann.get("/catalog").body
    for (path, body) in [
      ("/crops/maize", `{"need_kg_per_ha":1200}`),
      ("/crops/tall", `{"need_kg_per_ha":1200}`),
      ("/fertilizers/urea", `{"nitrogen_percent":4.6,"bag_kg":50}`),
      ("/manures/cattle", `{"nitrogen_percent":0.05,"release_percent":[40,20,10]}`),
      ("/crops/maize", `{"need_kg_per_ha":120}`),  // even as it stands
    ] {
      refused = people.ann.put(path, body)
      expect refused.status() == 403 and refused.text_at("error") == "not_allowed"
      expect refused.text_at("message").contains("ask one who has no land")
    }

    expect people.ann.get("/catalog").body == catalog
    expect people.allowance().int_at("bags.urea") == 5
    expect people.ann.post("/farmers/bob/fields", `{"name":"Low","area_m2":1}`).status() == 201
    expect people.ann.put("/season", `{"season":2028}`).status() == 200
  })
}

test "the catalog is open to an agronomist just while they have no land" {
  with_people(people => {
    hill = people.plant(10_000, "maize")
    coop.appoint(people.admin, "ann", "agronomist")
    expect people.transfer("ann", "bob", [hill]).status() == 201
    expect people.ann.put("/crops/maize", `{"need_kg_per_ha":130}`).status() == 200

    low = people.ann.post("/farmers/agnes/fields", `{"name":"Low","area_m2":1}`)
    need = `{"need_kg_per_ha":140}`
    expect people.agnes.put("/crops/maize", need).status() == 403
    kill()
    start([])
    expect people.agnes.put("/crops/maize", need).status() == 403

    withdrawn = people.ann.post(coop.path(low.text_at("event.field"), "withdraw", "agnes"), "")
    expect people.agnes.put("/crops/maize", need).status() == 200
    expect coop.cancel(people.ann, withdrawn, "agnes").status() == 201
    expect people.agnes.put("/crops/maize", need).status() == 403
  })
}

test "beans keep their residue when just their need is sent" {
  coop.with_plain_beans(people => {
    hill = people.register(10_000)
    changed = people.agnes.put("/crops/beans", `{"need_kg_per_ha":25}`)
    beans = `{"need_kg_per_ha":25.000,"residue_kg_per_ha":[30.000]}`
    expect changed.status() == 200 and changed.body == beans
    expect people.ann.get("/catalog").json_at("crops.beans") == beans

    expect people.ann.post(coop.path(hill, "plantings"), `{"crop":"beans"}`).status() == 201
    people.next_season()
    expect people.ann.post(coop.path(hill, "plantings"), `{"crop":"maize"}`).status() == 201
    expect people.field(hill).int_at("beans_g") == 30_000
    expect people.allowance().int_at("remaining_g") == 90_000
      and people.allowance().int_at("bags.urea") == 3

    cleared = people.agnes.put("/crops/beans", `{"need_kg_per_ha":25,"residue_kg_per_ha":[]}`)
    expect cleared.status() == 200 and cleared.json_at("residue_kg_per_ha") == "[]"
    expect people.field(hill).int_at("beans_g") == 30_000
    peas = people.agnes.put("/crops/peas", `{"need_kg_per_ha":25}`)
    expect peas.json_at("residue_kg_per_ha") == "[]"
  })
}

// This goes by the fields that the catalog shows, so it covers any that's added later.
test "a field that's left out of a change to the catalog keeps its value" {
  (kind, name) = each(("crops", "beans"), ("fertilizers", "urea"), ("manures", "cattle"))
  with_people(people => {
    catalog = people.agnes.get("/catalog")
    entry = json.parse(catalog.json_at("{kind}.{name}"))
    for left_out in entry.root().entries() {
      var rest = entry.root().tree()
      _ = rest.remove(left_out.name)
      reply = people.agnes.put("/{kind}/{name}", json.encode_deep(rest))
      expect reply.status() == if left_out.name == "residue_kg_per_ha" { 200 } else { 400 }
      expect people.agnes.get("/catalog").body == catalog.body
    }
  })
}

test "one agronomist's new need doesn't undo another's new residue" {
  with_people(people => {
    abe = sign_up("abe", "agronomist")
    statuses = simulate(
      only: [],
      () => tasks.all(
        () => people.agnes.put("/crops/beans", `{"need_kg_per_ha":25}`).status(),
        () => abe.put("/crops/beans", `{"need_kg_per_ha":25,"residue_kg_per_ha":[40]}`).status(),
      ),
    )
    expect statuses == (200, 200)
    expect abe.get("/catalog").json_at("crops.beans.residue_kg_per_ha") == "[40.000]"
  })
}

test "impossible values are refused" {
  with_server(() => {
    agnes = sign_up("agnes", "agronomist")
    for (path, body) in [
      ("/crops/maize", `{"need_kg_per_ha":-1}`),
      ("/crops/beans", `{"need_kg_per_ha":20,"residue_kg_per_ha":[-30]}`),
      ("/crops/beans", `{"need_kg_per_ha":20,"residue_kg_per_ha":null}`),
      ("/fertilizers/urea", `{"nitrogen_percent":0,"bag_kg":50}`),
      ("/fertilizers/urea", `{"nitrogen_percent":101,"bag_kg":50}`),
      ("/fertilizers/urea", `{"nitrogen_percent":46,"bag_kg":0}`),
      ("/manures/cattle", `{"nitrogen_percent":1,"release_percent":[]}`),
      ("/manures/cattle", `{"nitrogen_percent":1,"release_percent":[60,41]}`),
    ] {
      expect agnes.put(path, body).status() == 400
    }
  })
}

test "the first season has any number, and the rest follow it" {
  with_server(() => {
    agnes = sign_up("agnes", "agronomist")
    expect agnes.get("/catalog").json_at("season") == "null"
    for (season, status) in [(7, 200), (9, 409), (8, 200), (8, 200), (7, 409)] {
      expect agnes.put("/season", "\{\"season\":{season}}").status() == status
    }

    expect agnes.get("/catalog").int_at("season") == 8
  })
}

test "no field is registered until a season is open" {
  with_server(() => {
    (agnes, _) = (sign_up("agnes", "agronomist"), sign_up("ann"))
    expect refusal(agnes.post("/farmers/ann/fields", `{"name":"Hill","area_m2":1}`))
      == "409 no_season"
  })
}
