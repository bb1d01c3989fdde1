// Takes the built server through the largest farm: 500 fields, each with 40 seasons of manure and
// beans under the longest tables. It runs in an empty folder, with the program's path in PROGRAM
// and its address in URL.
import exec
import json
import settings
import unix
import web

const area = 1_000_000_000

// Starts the server, and waits until it says that it's ready.
fn start() -> exec.Child {
  program = settings.program("PROGRAM") else panic("PROGRAM isn't set")
  options = exec.Start {
    output: :pipe,
    error: :inherit,
    overrides: exec.any_environment(),
    settings: [
      exec.EnvVar { name: "ADMIN_NAME", value: "admin" },
      exec.EnvVar { name: "ADMIN_PASSWORD", value: "a long password" },
    ],
  }

  :started(server) = exec.start(program, options) else panic("the server didn't start")
  if Exec.stream(server, :output)?.next() is none { panic("the server didn't start") }
  server
}

// Fails unless the reply is a success.
fn send(caller: web.Client, method: Str, path: Url, body: Str = "") -> json.Doc {
  began = Clock.monotonic()
  request = web.Request {
    method,
    body: if body == "" { :empty } else { :bytes("application/json", body) },
  }

  reply = caller.request(path, request)
  took = Clock.monotonic() - began
  if took > 50ms { Console.print("{method} {Str(path)} took {took}") }
  json.parse(reply.body)
}

fn sign_in(path: Url, name: Str) -> web.Client {
  url = settings.url("URL") else panic("URL isn't set")
  guest = web.Client { site: web.site(url) }
  login = json.object().put("name", name).put("password", "a long password").finish()
  token = send(guest, "POST", path, login).at("token").text()
  web.Client { site: web.site(url), auth: web.bearer_from_secret(token, url) }
}

fn plot(area_m2: Int) -> Text {
  json.object().put("name", "x".repeat(120)).put("area_m2", area_m2).finish()
}

// Divides a field evenly, and returns the parts' ids.
fn divide(ann: web.Client, id: Str, area_m2: Int, count: Size) -> List<Text> {
  parts = List.filled(count, plot(area_m2 / count)).join(",")
  reply = send(ann, "POST", "/farmers/ann/fields/{id}/divide", "\{\"parts\":[{parts}]}")
  List.filled_by(count, i => reply.at("event").at("parts").item(i).at("field").text())
}

fn recorded(ann: web.Client) -> Int {
  var total = 0
  listed = send(ann, "GET", "/farmers/ann/fields")
  for field in listed.at("fields").items() { total += field.at("recorded_g").int() }
  total
}

fn main() {
  var server = start()
  admin = sign_in("/login", "admin")
  (agnes, clem, ann) =
    (sign_in("/join", "agnes"), sign_in("/join", "clem"), sign_in("/join", "ann"))
  _ = send(admin, "PUT", "/members/agnes/role", `{"role":"agronomist"}`)
  _ = send(admin, "PUT", "/members/clem/role", `{"role":"clerk"}`)

  fives = "[5{",5".repeat(19)}]"
  _ = send(
    agnes,
    "PUT",
    "/crops/beans",
    "\{\"need_kg_per_ha\":10000,\"residue_kg_per_ha\":{fives}}",
  )
  _ = send(
    agnes,
    "PUT",
    "/manures/guano",
    "\{\"nitrogen_percent\":99.999,\"release_percent\":{fives}}",
  )
  _ = send(agnes, "PUT", "/fertilizers/urea", `{"nitrogen_percent":46,"bag_kg":50}`)
  _ = send(agnes, "PUT", "/season", `{"season":1}`)

  whole = send(agnes, "POST", "/farmers/ann/fields", plot(area)).at("event").at("field").text()
  var loads = List<Text>()
  for season in 1..=40 {
    _ = send(agnes, "PUT", "/season", "\{\"season\":{season}}")
    _ = send(ann, "POST", "/farmers/ann/fields/{whole}/plantings", `{"crop":"beans"}`)
    load =
      send(ann, "POST", "/farmers/ann/fields/{whole}/manure", `{"product":"guano","kg":10000000}`)
    loads.push(load.at("id").text())
  }

  before = recorded(ann)
  ids = divide(ann, whole, area, 5).flat_map(fifth => divide(ann, fifth, area / 5, 100))
  if recorded(ann) != before { panic("dividing changed the nitrogen") }

  _ = send(clem, "POST", "/farmers/ann/collections", `{"product":"urea","bags":1000000}`)
  remaining = send(clem, "GET", "/farmers/ann/allowance").at("remaining_g").int()
  _ = send(
    ann,
    "POST",
    "/farmers/ann/fields/{ids[0]}/depot-fertilizer",
    `{"product":"urea","kg":50}`,
  )
  _ = send(agnes, "POST", "/farmers/ann/history/{loads[0]}/cancel")
  _ = send(
    ann,
    "POST",
    "/farmers/ann/fields/combine",
    json.object().put("fields", copy ids[..100]).put("name", "All").finish(),
  )
  _ = send(ann, "GET", "/farmers/ann/history?limit=200")

  // It's all really on the disk.
  _ = exec.stop(server, :kill, 0s)
  server = start()
  if recorded(ann) != before + 23_000 - 9_999_900_000 { panic("the nitrogen is wrong") }
  if send(clem, "GET", "/farmers/ann/allowance").at("remaining_g").int() != remaining {
    panic("the allowance is wrong")
  }

  // On Windows, :term is a kill.
  stopped = exec.stop(server, :term, 10s)
  if stopped is not :exited(0) and Process.system() is not :windows {
    panic("the server didn't stop cleanly")
  }
}
