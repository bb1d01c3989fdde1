// A farmer sends tiny loads of manure until they're refused. The staff must still be able to work
// on that farm, whether or not the server is restarted.
import exec
import json
import tasks
import web
import ./service { appoint, attempt, field_page, register, send, sign_up, start, transfer }

const tiny_load: Str = `{"product":"cattle","kg":0.001}`

// Sends loads from several tasks at once, and returns how many were accepted.
fn send_loads(sender: web.Client, path: Url, count: Size) -> Int {
  tasks
    .map_index(16, first => {
      var accepted = 0
      for _ in first..count by 16 {
        if attempt(sender, path, tiny_load).0 == 201 { accepted += 1 }
      }

      accepted
    })
    .sum()
}

fn expect_refusal(sender: web.Client, path: Url, words: Str, body: Str = tiny_load) {
  (status, reply) = attempt(sender, path, body)
  if status != 409 { panic("a change past the limit was accepted") }
  if not reply.at("message").text().contains(words) { panic("the refusal gives the wrong reason") }
}

data Staff { agnes: web.Client, clem: web.Client }

fn fill_history<E>(staff: Staff, name: Str, between_steps: fn() fails E) {
  farmer = sign_up(name)
  id = register(staff.agnes, "clem", 10_000)
  load = `{"product":"cattle","kg":1,"over_allowance":true}`
  earlier = send(staff.agnes, "POST", "/farmers/clem/fields/{id}/manure", load)
  transfer(staff.agnes, "clem", name, [id])
  _ = send(farmer, "POST", "/farmers/{name}/fields/{id}/plantings", `{"crop":"maize"}`)
  manure: Url = "/farmers/{name}/fields/{id}/manure"
  mistake = send(farmer, "POST", manure, tiny_load).at("id").text()
  if send_loads(farmer, manure, 89_996) != 89_996 { panic("the farmer was refused too soon") }

  // The history now has 89,999 entries.
  between_steps()
  if send_loads(farmer, manure, 16) != 1 { panic("the farmer didn't get just one more entry") }
  between_steps()
  expect_refusal(farmer, manure, "ask the staff")
  between_steps()
  _ = send(staff.clem, "POST", "/farmers/{name}/collections", `{"product":"urea","bags":5}`)
  between_steps()
  bags = `{"product":"urea","kg":250}`
  _ = send(staff.agnes, "POST", "/farmers/{name}/fields/{id}/depot-fertilizer", bags)
  between_steps()
  appoint(name, "agronomist")
  between_steps()
  expect_refusal(farmer, manure, "ask the staff")

  // The staff get all of the rest, even while the farmer keeps trying.
  accepted =
    tasks.all(() => send_loads(farmer, manure, 1_000), () => send_loads(staff.agnes, manure, 9_997))
  if accepted != (0, 9_997) { panic("the staff didn't get all of their room") }
  last = send(staff.agnes, "POST", "/farmers/{name}/history/{mistake}/cancel").at("id").text()
  expect_refusal(staff.agnes, manure, "100,000 entries")

  // All but one of those entries are about the one field.
  page = field_page(farmer, name, id)
  if page.ids.size != 200 or page.ids[0] != last { panic("the field's history is wrong") }

  // Nor can a request that's made of another farm add an entry to this one.
  deed =
    json.object().put("to", name).put("fields", [register(staff.agnes, "clem", 10_000)]).finish()
  expect_refusal(staff.agnes, "/farmers/clem/transfers", "100,000 entries", deed)
  cancel: Url = "/farmers/clem/history/{earlier.at("id").text()}/cancel"
  expect_refusal(staff.agnes, cancel, "100,000 entries", "")
}

fn main() {
  var server = start()
  staff = Staff { agnes: sign_up("agnes", "agronomist"), clem: sign_up("clem", "clerk") }
  _ = send(staff.agnes, "PUT", "/season", `{"season":2027}`)
  _ = send(staff.agnes, "PUT", "/crops/maize", `{"need_kg_per_ha":120}`)
  _ = send(staff.agnes, "PUT", "/fertilizers/urea", `{"nitrogen_percent":46,"bag_kg":50}`)
  cattle = `{"nitrogen_percent":0.5,"release_percent":[40,20,10]}`
  _ = send(staff.agnes, "PUT", "/manures/cattle", cattle)

  fill_history(staff, "ann", () => {
    _ = exec.stop(server, :kill, 0s)
    server = start()
  })

  fill_history(staff, "bob", () => {})
  _ = exec.stop(server, :kill, 0s)
}
