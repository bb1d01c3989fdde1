// Takes the built server through the largest farm: 500 fields, each with 40 seasons of manure and
// beans under the longest tables. Its land then passes to other farmers.
import exec
import unix
import web
import ./service { combine, divide, register, send, sign_up, start, transfer }

const area = 1_000_000_000

// Returns the parts' ids.
fn divide_in_500(sender: web.Client, farmer: Str, id: Str, area_m2: Int) -> List<Text> {
  fifths = divide(sender, farmer, id, area_m2, 5) else panic("a division was refused")
  fifths.flat_map(fifth => {
    divide(sender, farmer, fifth, area_m2 / 5, 100) else panic("a division was refused")
  })
}

fn recorded(sender: web.Client, farmer: Str = "ann") -> Int {
  var total = 0
  listed = send(sender, "GET", "/farmers/{farmer}/fields")
  for field in listed.at("fields").items() { total += field.at("recorded_g").int() }
  total
}

// Passes all of Ann's farm to Bob, who passes a field to each of ten heirs. They make 500 of it, so
// the cancel of one of her loads changes eleven of the largest farms.
fn pass_on(agnes: web.Client, mistake: Str) {
  before = recorded(agnes)
  ids = send(agnes, "GET", "/farmers/ann/fields").at("fields").items().map(it => it.at("id").text())
  _ = sign_up("bob")
  transfer(agnes, "ann", "bob", ids, with_shed: true)

  heirs = List.filled_by(10, i => "heir{i}")
  var parts = List<Text>()
  for i, heir in heirs {
    _ = sign_up(heir)
    transfer(agnes, "bob", heir, [ids[i]])
    parts = divide_in_500(agnes, heir, ids[i], area / 500)
  }

  transfer(agnes, "heir9", "ann", parts)
  withdrawn = send(agnes, "POST", "/farmers/ann/fields/{parts[0]}/withdraw").at("id").text()
  _ = send(agnes, "POST", "/farmers/ann/history/{withdrawn}/cancel")
  _ = send(agnes, "POST", "/farmers/ann/history/{mistake}/cancel")
  left = (heirs + ["ann", "bob"]).map(farmer => recorded(agnes, farmer)).sum()
  if left != before - 9_999_900_000 { panic("the load didn't come off just once") }
}

fn main() {
  var server = start()
  (agnes, clem, ann) = (sign_up("agnes", "agronomist"), sign_up("clem", "clerk"), sign_up("ann"))

  fives = "[5{",5".repeat(19)}]"
  _ = send(
    agnes,
    "PUT",
    "/crops/beans",
    "\{\"need_kg_per_ha\":10000,\"residue_kg_per_ha\":{fives}}",
  )
  _ = send(
    agnes,
    "PUT",
    "/manures/guano",
    "\{\"nitrogen_percent\":99.999,\"release_percent\":{fives}}",
  )
  _ = send(agnes, "PUT", "/fertilizers/urea", `{"nitrogen_percent":46,"bag_kg":50}`)
  _ = send(agnes, "PUT", "/season", `{"season":1}`)

  whole = register(agnes, "ann", area)
  var loads = List<Text>()
  for season in 1..=40 {
    _ = send(agnes, "PUT", "/season", "\{\"season\":{season}}")
    _ = send(ann, "POST", "/farmers/ann/fields/{whole}/plantings", `{"crop":"beans"}`)
    load =
      send(ann, "POST", "/farmers/ann/fields/{whole}/manure", `{"product":"guano","kg":10000000}`)
    loads.push(load.at("id").text())
  }

  before = recorded(ann)
  ids = divide_in_500(ann, "ann", whole, area)
  if recorded(ann) != before { panic("dividing changed the nitrogen") }

  _ = send(clem, "POST", "/farmers/ann/collections", `{"product":"urea","bags":1000000}`)
  remaining = send(clem, "GET", "/farmers/ann/allowance").at("remaining_g").int()
  _ = send(
    ann,
    "POST",
    "/farmers/ann/fields/{ids[0]}/depot-fertilizer",
    `{"product":"urea","kg":50}`,
  )
  _ = send(agnes, "POST", "/farmers/ann/history/{loads[0]}/cancel")
  _ = combine(ann, "ann", copy ids[..100])
  _ = send(ann, "GET", "/farmers/ann/history?limit=200")

  // It's all really on the disk.
  _ = exec.stop(server, :kill, 0s)
  server = start()
  if recorded(ann) != before + 23_000 - 9_999_900_000 { panic("the nitrogen is wrong") }
  if send(clem, "GET", "/farmers/ann/allowance").at("remaining_g").int() != remaining {
    panic("the allowance is wrong")
  }

  pass_on(agnes, loads[1])

  // On Windows, :term is a kill.
  stopped = exec.stop(server, :term, 10s)
  if stopped is not :exited(0) and Process.system() is not :windows {
    panic("the server didn't stop cleanly")
  }
}
