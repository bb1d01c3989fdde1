import server/scenarios { anonymous, kill, start }
import ./coop { sign_up, with_server }

with scenarios

test "only the admin gives roles" {
  with_server(() => {
    (admin, ann) = (coop.log_in("admin"), sign_up("ann"))
    expect ann.put("/members/ann/role", `{"role":"clerk"}`).status() == 403
    expect admin.put("/members/ann/role", `{"role":"clerk"}`).status() == 200
    expect admin.put("/members/ann/role", `{"role":"queen"}`).status() == 400
    expect admin.put("/members/bo/role", `{"role":"clerk"}`).status() == 404
  })
}

test "a new password replaces the old one, and survives a crash" {
  with_server(() => {
    change = `{"password":"ann password","new_password":"another password"}`
    expect sign_up("ann").post("/password", change).status() == 200
    kill()
    start([])
    expect anonymous().post("/login", "name=ann&password=ann+password", :form).status() == 401
    expect anonymous().post("/login", "name=ann&password=another+password", :form).status() == 200
  })
}

test "nobody joins under an email address, since the staff couldn't find them" {
  with_server(() => {
    reply = anonymous().post("/join", `{"name":"bo@example.com","password":"a long password"}`)
    expect reply.status() == 400 and reply.text_at("error") == "bad_name"
    expect anonymous()
        .post("/login", `{"name":"bo@example.com","password":"a long password"}`)
        .status()
      == 401
  })
}
