import server/scenarios { anonymous }
import ./coop { appoint, open_cooperative, refusal, sign_up, with_server }

with scenarios

test "any member reads the catalog, and only an agronomist sets it" {
  with_server(() => {
    open_cooperative(appoint("agnes", "agronomist"))
    expect anonymous().get("/catalog").status() == 401
    for member in [sign_up("ann"), appoint("clem", "clerk")] {
      for (path, body) in [
        ("/season", `{"season":2028}`),
        ("/crops/maize", `{"need_kg_per_ha":900}`),
        ("/fertilizers/urea", `{"nitrogen_percent":1,"bag_kg":50}`),
        ("/manures/cattle", `{"nitrogen_percent":1,"release_percent":[0]}`),
      ] {
        expect refusal(member.put(path, body)) == "403 not_allowed"
      }

      expect member.get("/catalog").json_at("fertilizers.urea")
        == `{"nitrogen_percent":46.000,"bag_kg":50.000}`
    }
  })
}

test "impossible values are refused" {
  with_server(() => {
    agnes = appoint("agnes", "agronomist")
    for (path, body) in [
      ("/crops/maize", `{"need_kg_per_ha":-1}`),
      ("/crops/beans", `{"need_kg_per_ha":20,"residue_kg_per_ha":[-30]}`),
      ("/fertilizers/urea", `{"nitrogen_percent":0,"bag_kg":50}`),
      ("/fertilizers/urea", `{"nitrogen_percent":101,"bag_kg":50}`),
      ("/fertilizers/urea", `{"nitrogen_percent":46,"bag_kg":0}`),
      ("/manures/cattle", `{"nitrogen_percent":1,"release_percent":[]}`),
      ("/manures/cattle", `{"nitrogen_percent":1,"release_percent":[60,41]}`),
    ] {
      expect agnes.put(path, body).status() == 400
    }
  })
}

test "the first season has any number, and the rest follow it" {
  with_server(() => {
    agnes = appoint("agnes", "agronomist")
    expect agnes.get("/catalog").json_at("season") == "null"
    for (season, status) in [(7, 200), (9, 409), (8, 200), (8, 200), (7, 409)] {
      expect agnes.put("/season", "\{\"season\":{season}}").status() == status
    }

    expect agnes.get("/catalog").int_at("season") == 8
  })
}

test "no field is registered until a season is open" {
  with_server(() => {
    (agnes, _) = (appoint("agnes", "agronomist"), sign_up("ann"))
    expect refusal(agnes.post("/farmers/ann/fields", `{"name":"Hill","area_m2":1}`))
      == "409 no_season"
  })
}
