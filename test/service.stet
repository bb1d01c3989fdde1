// Helpers for the scripts. Each runs in an empty folder, with the built program's path in PROGRAM
// and its address in URL.
import exec
import json
import settings
import web

// Starts the server, and waits until it says that it's ready.
pub fn start(memory: Setting = "4G") -> exec.Child {
  program = settings.program("PROGRAM") else panic("PROGRAM isn't set")
  options = exec.Start {
    output: :pipe,
    error: :inherit,
    overrides: exec.any_environment(),
    settings: [
      exec.EnvVar { name: "STET_MEMORY", value: memory },
      exec.EnvVar { name: "ADMIN_NAME", value: "admin" },
      exec.EnvVar { name: "ADMIN_PASSWORD", value: "a long password" },
    ],
  }

  :started(server) = exec.start(program, options) else panic("the server didn't start")
  if Exec.stream(server, :output)?.next() is none { panic("the server didn't start") }
  server
}

// Posts a change to a farm. Returns its status, which has to be 201 or 409, and its body.
pub fn attempt(caller: web.Client, path: Url, body: Str) -> (Int, json.Doc) {
  request = web.Request { method: "POST", body: :bytes("application/json", body) }
  :response(reply) = caller.send(path, request) else panic("a change got no reply")
  if reply.status is not 201 | 409 { panic("a change got {reply.status}") }
  (reply.status, json.parse(reply.body))
}

// Fails unless the reply is a success.
pub fn send(caller: web.Client, method: Str, path: Url, body: Str = "") -> json.Doc {
  began = Clock.monotonic()
  request = web.Request {
    method,
    body: if body == "" { :empty } else { :bytes("application/json", body) },
  }

  reply = caller.request(path, request)
  took = Clock.monotonic() - began
  if took > 50ms { Console.print("{method} {Str(path)} took {took}") }
  json.parse(reply.body)
}

fn sign_in(path: Url, name: Str) -> web.Client {
  url = settings.url("URL") else panic("URL isn't set")
  guest = web.Client { site: web.site(url) }
  login = json.object().put("name", name).put("password", "a long password").finish()
  token = send(guest, "POST", path, login).at("token").text()
  web.Client { site: web.site(url), auth: web.bearer_from_secret(token, url) }
}

pub fn sign_up(name: Str, role: Str = "farmer") -> web.Client {
  member = sign_in("/join", name)
  if role != "farmer" { appoint(name, role) }
  member
}

pub fn appoint(name: Str, role: Str) {
  body = json.object().put("role", role).finish()
  _ = send(sign_in("/login", "admin"), "PUT", "/members/{name}/role", body)
}

fn plot(area_m2: Int) -> Text {
  json.object().put("name", "x".repeat(120)).put("area_m2", area_m2).finish()
}

// Registers a field, and returns its id.
pub fn register(agnes: web.Client, farmer: Str, area_m2: Int) -> Text {
  send(agnes, "POST", "/farmers/{farmer}/fields", plot(area_m2)).at("event").at("field").text()
}

// Divides a field of `area_m2` evenly. Returns the parts' ids, or none if that gets 409.
pub fn divide(sender: web.Client, farmer: Str, id: Str, area_m2: Int, count: Size) -> List<Text>? {
  body = "\{\"parts\":[{List.filled(count, plot(area_m2 / count)).join(",")}]}"
  (status, divided) = attempt(sender, "/farmers/{farmer}/fields/{id}/divide", body)
  if status == 409 { return none }
  divided.at("event").at("parts").items().map(part => part.at("field").text())
}

// Returns the new field's id.
pub fn combine(sender: web.Client, farmer: Str, ids: List<Text>) -> Text {
  body = json.object().put("fields", ids).put("name", "All").finish()
  combined = send(sender, "POST", "/farmers/{farmer}/fields/combine", body)
  combined.at("event").at("into").at("field").text()
}

// Divides a field and combines the parts again. Returns its new id, or none if the division
// gets 409.
pub fn recut(sender: web.Client, farmer: Str, id: Str, area_m2: Int, count: Size) -> Text? {
  combine(sender, farmer, try divide(sender, farmer, id, area_m2, count))
}

pub fn transfer(agnes: web.Client, from: Str, to: Str, ids: List<Text>, with_shed: Bool = false) {
  deed = json.object().put("to", to).put("fields", ids).put("with_shed", with_shed).finish()
  _ = send(agnes, "POST", "/farmers/{from}/transfers", deed)
}

pub data Page { ids: List<Text>, next: Text? }

// Reads up to 200 entries of a field's history.
pub fn field_page(reader: web.Client, farmer: Str, id: Str, from: Str = "") -> Page {
  page = send(reader, "GET", "/farmers/{farmer}/fields/{id}/history?limit=200&from={from}")
  Page {
    ids: page.at("entries").items().map(entry => entry.at("id").text()),
    next: page.at("next").opt_text(),
  }
}

// Returns the ids on every page. A page of large entries ends early, as in the farm's history.
pub fn field_pages(reader: web.Client, farmer: Str, id: Str) -> List<List<Text>> {
  var pages = List<List<Text>>(), from = ""
  loop {
    page = field_page(reader, farmer, id, from)
    pages.push(page.ids)
    from = page.next else return pages
  }
}
