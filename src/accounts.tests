import json
import tasks
import server/scenarios { Reply, TestClient, anonymous, as_user, kill, start }
import ./coop { sign_up, with_server }

with scenarios

test "only the admin gives roles" {
  with_server(() => {
    (admin, ann) = (coop.log_in("admin"), sign_up("ann"))
    expect ann.put("/members/ann/role", `{"role":"clerk"}`).status() == 403
    expect admin.put("/members/ann/role", `{"role":"clerk"}`).status() == 200
    expect admin.put("/members/ann/role", `{"role":"queen"}`).status() == 400
    expect admin.put("/members/nobody/role", `{"role":"clerk"}`).status() == 404
  })
}

test "a new password replaces the old one, and survives a crash" {
  with_server(() => {
    change = `{"password":"ann password","new_password":"another password"}`
    expect sign_up("ann").post("/password", change).status() == 200
    kill()
    start([])
    expect anonymous().post("/login", "name=ann&password=ann+password", :form).status() == 401
    expect anonymous().post("/login", "name=ann&password=another+password", :form).status() == 200
  })
}

test "a token that's logged out stays dead after a restart, and its member can log in again" {
  coop.with_people(people => {
    _ = people.plant(10_000, "maize")
    expect people.ann.post("/logout", "").status() == 204
    expect people.ann.get("/farmers/ann/allowance").status() == 401

    kill()
    start([])
    expect people.ann.get("/farmers/ann/allowance").status() == 401
    expect coop.log_in("ann").get("/farmers/ann/allowance").int_at("remaining_g") == 120_000
  })
}

test "the health check needs no token" {
  with_server(() => { expect anonymous().get("/healthz").status() == 200 })
}

fn reset(caller: TestClient, name: Str, password: Str = "another password") -> Reply {
  caller.put("/members/{name}/password", json.object().put("new_password", password).finish())
}

fn try_login(name: Str, password: Str) -> Reply {
  anonymous().post("/login", json.object().put("name", name).put("password", password).finish())
}

test "a reset ends the old password and every token, and keeps the role, farm and history" {
  coop.with_people(people => {
    _ = people.plant(10_000, "beans")
    paths = ["/farmers/ann/fields", "/farmers/ann/history"]
    shown = paths.map(path => people.ann.get(path).body)
    (name, joined) = each(("ann", people.ann), ("clem", people.clem))
    (admin, logged_in) = (coop.log_in("admin"), coop.log_in(name))
    expect reset(admin, name).status() == 200

    for is_restarted in [false, true] {
      if is_restarted {
        kill()
        start([])
      }

      for stale in [joined, logged_in] { expect stale.get(paths[0]).status() == 401 }
      expect try_login(name, "{name} password").status() == 401
      back = as_user(name).with_login(try_login(name, "another password"))
      expect paths.map(path => back.get(path).body) == shown
      for other in [admin, people.agnes] { expect other.get("/catalog").status() == 200 }
    }
  })
}

test "only the admin resets a password, and not their own" {
  coop.with_people(people => {
    for caller in [people.clem, people.agnes, people.ann, people.bob] {
      for name in ["ann", "admin", "nobody"] { expect reset(caller, name).status() == 403 }
      expect reset(caller, "ann").body == reset(caller, "nobody", "x").body
    }

    expect reset(anonymous(), "ann").status() == 401

    admin = coop.log_in("admin")
    expect reset(admin, "nobody").status() == 404
    expect coop.refusal(reset(admin, "ann", "x")) == "400 bad_password"
    for name in ["admin", "ADMIN"] { expect reset(admin, name).status() == 403 }

    for caller in [people.ann, admin] { expect caller.get("/catalog").status() == 200 }
    for name in ["ann", "admin"] { expect try_login(name, "{name} password").status() == 200 }
  })
}

test "a reset takes just the passwords that a member could choose" {
  passwords: List<Text> = [
    "",
    "k3#vq9z",
    "k3#vq9zw",
    "iloveyou",
    "annabelle-hill",
    "annabelle-hill password",
    " spaces around it ",
    "a NUL \u{0} inside",
    "e\u{301}".repeat(7),
    "e\u{301}".repeat(8),
    "x".repeat(4_096),
    "x".repeat(4_097),
    "é".repeat(2_049),
  ]
  (name, password) = ("annabelle-hill", passwords[each(0..passwords.size)])
  with_server(() => {
    change = json.object().put("password", "{name} password").put("new_password", password).finish()
    own = sign_up(name).post("/password", change)
    by_admin = reset(coop.log_in("admin"), name, password)
    if own.status() == 200 {
      expect by_admin.status() == 200 and try_login(name, password).status() == 200
    } else {
      expect coop.refusal(by_admin) == "400 bad_password"
    }
  })
}

test "a thief who logs in or changes the password during a reset is still shut out" {
  with_server(() => {
    (admin, thief) = (coop.log_in("admin"), sign_up("ann"))
    change = `{"password":"ann password","new_password":"the thief's own"}`
    (logged_in, changed, was_reset) = simulate(
      only: [],
      () => tasks.all(
        () => try_login("ann", "ann password"),
        () => thief.post("/password", change),
        () => reset(admin, "ann"),
      ),
    )
    expect was_reset.status() == 200
    for reply in [logged_in, changed] {
      if reply.status() == 200 {
        expect as_user("ann").with_login(reply).get("/catalog").status() == 401
      }
    }

    expect try_login("ann", "another password").status() == 200
  })
}

test "nobody joins under an email address, since the staff couldn't find them" {
  with_server(() => {
    reply = anonymous().post("/join", `{"name":"bob@example.com","password":"a long password"}`)
    expect reply.status() == 400 and reply.text_at("error") == "bad_name"
    expect anonymous()
        .post("/login", `{"name":"bob@example.com","password":"a long password"}`)
        .status()
      == 401
  })
}

test "whoever can join can be served, whatever is in their name" {
  set_time_limit(120s)
  marks = " !\"#$%&'()*+,-./:;<=>?@[\\]^_`\{|}~éÖßİ＠".char_list()
  coop.with_people(people => {
    for mark in marks {
      for name in ["{mark}", "{mark}jo", "jo{mark}", "jo{mark}hill.org"] {
        login = json.object().put("name", name).put("password", "a long password").finish()
        joined = anonymous().post("/join", login)
        if joined.status() != 200 {
          expect coop.refusal(joined) == "400 bad_name"
          expect mark is '/' | '@' or not name.ends_with("hill.org")
          continue
        }

        path = "/farmers/{name.percent_encode()}/allowance"
        expect (name, people.clem.get(path).status()) == (name, 200)
      }
    }
  })
}
