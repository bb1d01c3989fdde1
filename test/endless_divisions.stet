// On a small server, farmers and then the staff divide a field and combine it again until they're
// refused. That mustn't stop a correction, the farmer's own work or anyone else's.
import exec
import web
import ./service { field_page, field_pages, recut, register, send, sign_up, start, transfer }

const area = 10_000
const load: Str = `{"product":"slow","kg":1000,"over_allowance":true}`

fn use_up_parts(agnes: web.Client, name: Str, count: Size) {
  farmer = sign_up(name)
  var id = register(agnes, name, area)

  // A cancel does the most work when another load was divided along with its own.
  _ = send(farmer, "POST", "/farmers/{name}/fields/{id}/manure", load)
  mistake = send(farmer, "POST", "/farmers/{name}/fields/{id}/manure", load).at("id").text()

  // 10,000 parts are enough to lay out the largest farm afresh 20 times.
  var parts = 0
  for is_staff in [false, true] {
    sender = if is_staff { agnes } else { farmer }
    loop {
      id = recut(sender, name, id, area, count) else break
      parts += count
    }

    limit = if is_staff { 10_000 } else { 9_000 }
    if parts != limit {
      panic("a division was refused after {parts} parts, and not {limit}")
    }
  }

  _ = send(agnes, "POST", "/farmers/{name}/history/{mistake}/cancel")
  _ = send(farmer, "POST", "/farmers/{name}/fields/{id}/manure", load)
  if send(farmer, "GET", "/farmers/{name}/fields/{id}").at("recorded_g").int() != 20_000 {
    panic("the nitrogen is wrong")
  }

  listed = field_pages(farmer, name, id).sum(page => page.size)
  if listed != 5 + 2 * parts / count { panic("the field's history has {listed} entries") }
}

// Each farmer in turn uses up their parts on the same land, so its cancel follows 30 farms' worth.
fn use_up_parts_in_turn(agnes: web.Client) {
  names = List.filled_by(31, i => "tenant{i}")
  farmers = names.map(name => sign_up(name))
  var id = register(agnes, "tenant0", area)
  _ = send(agnes, "POST", "/farmers/tenant0/fields/{id}/manure", load)
  mistake = send(agnes, "POST", "/farmers/tenant0/fields/{id}/manure", load).at("id").text()
  for i in 0..30 {
    loop { id = recut(farmers[i], names[i], id, area, 100) else break }
    transfer(agnes, names[i], names[i + 1], [id])
  }

  _ = send(agnes, "POST", "/farmers/tenant0/history/{mistake}/cancel")
  if send(agnes, "GET", "/farmers/tenant30/fields/{id}").at("recorded_g").int() != 10_000 {
    panic("the nitrogen is wrong")
  }

  // The last farmer sees only the cancel and the land's arrival, and the staff see on past those.
  his = field_page(farmers[30], "tenant30", id)
  hers = field_page(agnes, "tenant30", id)
  if his.ids != [hers.ids[0], hers.ids[2]] or his.next is not none or hers.next is none {
    panic("the field's history is wrong")
  }
}

fn main() {
  server = start(memory: "256M")
  agnes = sign_up("agnes", "agronomist")
  _ = send(agnes, "PUT", "/season", `{"season":1}`)
  _ = send(
    agnes,
    "PUT",
    "/manures/slow",
    "\{\"nitrogen_percent\":1,\"release_percent\":[5{",5".repeat(19)}]}",
  )

  for count in [100, 10, 2] { use_up_parts(agnes, "farmer{count}", count) }
  _ = exec.stop(server, :kill, 0s)

  larger = start()
  use_up_parts_in_turn(agnes)
  _ = exec.stop(larger, :kill, 0s)
}
