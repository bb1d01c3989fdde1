import json
import server/scenarios { anonymous, kill, start }
import ./coop { sign_up, with_server }

with scenarios

test "only the admin gives roles" {
  with_server(() => {
    (admin, ann) = (coop.log_in("admin"), sign_up("ann"))
    expect ann.put("/members/ann/role", `{"role":"clerk"}`).status() == 403
    expect admin.put("/members/ann/role", `{"role":"clerk"}`).status() == 200
    expect admin.put("/members/ann/role", `{"role":"queen"}`).status() == 400
    expect admin.put("/members/bo/role", `{"role":"clerk"}`).status() == 404
  })
}

test "a new password replaces the old one, and survives a crash" {
  with_server(() => {
    change = `{"password":"ann password","new_password":"another password"}`
    expect sign_up("ann").post("/password", change).status() == 200
    kill()
    start([])
    expect anonymous().post("/login", "name=ann&password=ann+password", :form).status() == 401
    expect anonymous().post("/login", "name=ann&password=another+password", :form).status() == 200
  })
}

test "nobody joins under an email address, since the staff couldn't find them" {
  with_server(() => {
    reply = anonymous().post("/join", `{"name":"bo@example.com","password":"a long password"}`)
    expect reply.status() == 400 and reply.text_at("error") == "bad_name"
    expect anonymous()
        .post("/login", `{"name":"bo@example.com","password":"a long password"}`)
        .status()
      == 401
  })
}

test "whoever can join can be served, whatever is in their name" {
  set_time_limit(120s)
  marks = " !\"#$%&'()*+,-./:;<=>?@[\\]^_`\{|}~éÖßİ＠".char_list()
  coop.with_people(people => {
    for mark in marks {
      for name in ["{mark}", "{mark}bo", "bo{mark}", "bo{mark}hill.org"] {
        login = json.object().put("name", name).put("password", "a long password").finish()
        joined = anonymous().post("/join", login)
        if joined.status() != 200 {
          expect coop.refusal(joined) == "400 bad_name"
          expect mark is '/' | '@' or not name.ends_with("hill.org")
          continue
        }

        path = "/farmers/{name.percent_encode()}/allowance"
        expect (name, people.clem.get(path).status()) == (name, 200)
      }
    }
  })
}
