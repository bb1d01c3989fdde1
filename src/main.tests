// These tests run the real server on a simulated network, disk and clock.
import server/scenarios { TestClient, anonymous, as_user, kill, start }

with scenarios

fn with_server(scene: fn()) {
  scenarios.run(main, settings: ["ADMIN_NAME=admin", "ADMIN_PASSWORD=admin password"], scene)
}

fn sign_up(name: Str) -> TestClient {
  as_user(name).with_login(anonymous().post("/join", "name={name}&password={name}+password", :form))
}

fn log_in(name: Str) -> TestClient {
  as_user(name)
    .with_login(anonymous().post("/login", "name={name}&password={name}+password", :form))
}

test "only the admin gives roles" {
  with_server(() => {
    (admin, ann) = (log_in("admin"), sign_up("ann"))
    expect ann.put("/members/ann/role", `{"role":"clerk"}`).status() == 403
    expect admin.put("/members/ann/role", `{"role":"clerk"}`).status() == 200
    expect admin.put("/members/ann/role", `{"role":"queen"}`).status() == 400
    expect admin.put("/members/bo/role", `{"role":"clerk"}`).status() == 404
  })
}

test "a new password replaces the old one, and survives a crash" {
  with_server(() => {
    change = `{"password":"ann password","new_password":"another password"}`
    expect sign_up("ann").post("/password", change).status() == 200
    kill()
    start([])
    expect anonymous().post("/login", "name=ann&password=ann+password", :form).status() == 401
    expect anonymous().post("/login", "name=ann&password=another+password", :form).status() == 200
  })
}
