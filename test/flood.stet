// A farmer divides a field and combines it again, over and over.
import exec
import json
import web
import ./service { plot, send, sign_in, start }

const area = 10_000

// Divides a field evenly and combines the parts. Returns its new id, or none if the division
// gets 409.
fn recut(farmer: web.Client, name: Str, id: Str, count: Size) -> Text? {
  body = "\{\"parts\":[{List.filled(count, plot(area / count)).join(",")}]}"
  request = web.Request { method: "POST", body: :bytes("application/json", body) }
  :response(reply) =
    farmer.send("/farmers/{name}/fields/{id}/divide", request) else panic("a division got no reply")
  if reply.status == 409 { return none }
  if reply.status != 201 { panic("a division got {reply.status}") }

  divided = json.parse(reply.body)
  ids = divided.at("event").at("parts").items().map(part => part.at("field").text())
  all = json.object().put("fields", ids).put("name", "All").finish()
  send(farmer, "POST", "/farmers/{name}/fields/combine", all)
    .at("event")
    .at("into")
    .at("field")
    .text()
}

fn main() {
  server = start()
  agnes = sign_in("/join", "agnes")
  _ = send(sign_in("/login", "admin"), "PUT", "/members/agnes/role", `{"role":"agronomist"}`)
  _ = send(agnes, "PUT", "/season", `{"season":1}`)
  _ = send(
    agnes,
    "PUT",
    "/manures/slow",
    "\{\"nitrogen_percent\":1,\"release_percent\":[5{",5".repeat(19)}]}",
  )

  ann = sign_in("/join", "ann")
  var id = send(agnes, "POST", "/farmers/ann/fields", plot(area)).at("event").at("field").text()
  load = `{"product":"slow","kg":1000,"over_allowance":true}`
  mistake = send(ann, "POST", "/farmers/ann/fields/{id}/manure", load).at("id").text()
  for _ in 0..4_000 { id = recut(ann, "ann", id, 100) else break }

  _ = send(agnes, "POST", "/farmers/ann/history/{mistake}/cancel")
  _ = exec.stop(server, :kill, 0s)
}
