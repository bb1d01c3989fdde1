// On a small server, farmers divide a field and combine it again until they're refused. That
// mustn't stop a correction, their own work or anyone else's.
import exec
import json
import web
import ./service { attempt, plot, send, sign_in, start }

const area = 10_000

// Divides a field evenly and combines the parts. Returns its new id, or none if the division
// gets 409.
fn recut(farmer: web.Client, name: Str, id: Str, count: Size) -> Text? {
  body = "\{\"parts\":[{List.filled(count, plot(area / count)).join(",")}]}"
  (status, divided) = attempt(farmer, "/farmers/{name}/fields/{id}/divide", body)
  if status == 409 { return none }

  ids = divided.at("event").at("parts").items().map(part => part.at("field").text())
  all = json.object().put("fields", ids).put("name", "All").finish()
  send(farmer, "POST", "/farmers/{name}/fields/combine", all)
    .at("event")
    .at("into")
    .at("field")
    .text()
}

fn flood(agnes: web.Client, name: Str, count: Size) {
  farmer = sign_in("/join", name)
  var id = send(agnes, "POST", "/farmers/{name}/fields", plot(area)).at("event").at("field").text()

  // A cancel does the most work when another load was divided along with its own.
  load = `{"product":"slow","kg":1000,"over_allowance":true}`
  _ = send(farmer, "POST", "/farmers/{name}/fields/{id}/manure", load)
  mistake = send(farmer, "POST", "/farmers/{name}/fields/{id}/manure", load).at("id").text()

  var parts = 0
  loop {
    id = recut(farmer, name, id, count) else break
    parts += count
  }

  // That's enough to lay out the largest farm afresh 20 times.
  if parts != 10_000 { panic("the farmer was refused after {parts} parts") }

  _ = send(agnes, "POST", "/farmers/{name}/history/{mistake}/cancel")
  _ = send(farmer, "POST", "/farmers/{name}/fields/{id}/manure", load)
  if send(farmer, "GET", "/farmers/{name}/fields/{id}").at("recorded_g").int() != 20_000 {
    panic("the nitrogen is wrong")
  }
}

fn main() {
  server = start(memory: "256M")
  agnes = sign_in("/join", "agnes")
  _ = send(sign_in("/login", "admin"), "PUT", "/members/agnes/role", `{"role":"agronomist"}`)
  _ = send(agnes, "PUT", "/season", `{"season":1}`)
  _ = send(
    agnes,
    "PUT",
    "/manures/slow",
    "\{\"nitrogen_percent\":1,\"release_percent\":[5{",5".repeat(19)}]}",
  )

  for count in [100, 10, 2] { flood(agnes, "farmer{count}", count) }
  _ = exec.stop(server, :kill, 0s)
}
