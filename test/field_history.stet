// Ann divides Hill into halves and combines them again, 4,000 times. Its history has to list each
// entry once, though there are 2^4000 ways back to the first.
import exec
import ./service { field_page, field_pages, recut, register, send, sign_up, start }

const area = 10_000

fn main() {
  server = start()
  (agnes, ann) = (sign_up("agnes", "agronomist"), sign_up("ann"))
  _ = send(agnes, "PUT", "/season", `{"season":2027}`)
  _ = send(agnes, "PUT", "/crops/maize", `{"need_kg_per_ha":120}`)
  _ = send(agnes, "PUT", "/manures/cattle", `{"nitrogen_percent":0.5,"release_percent":[40,20,10]}`)

  var hill = register(agnes, "ann", area)
  _ = send(ann, "POST", "/farmers/ann/fields/{hill}/plantings", `{"crop":"maize"}`)
  _ = send(ann, "POST", "/farmers/ann/fields/{hill}/manure", `{"product":"cattle","kg":10000}`)
  low = register(agnes, "ann", area)
  _ = send(ann, "POST", "/farmers/ann/fields/{low}/plantings", `{"crop":"maize"}`)
  for _ in 0..4_000 {
    hill = recut(ann, "ann", hill, area, 2) else panic("a division was refused")
  }

  pages = field_pages(ann, "ann", hill)
  ids = pages.flat_map(page => page)
  if ids.size != 8_003 or pages.size != 41 {
    panic("it has {ids.size} entries on {pages.size} pages")
  }

  if Set.of(ids).size != ids.size { panic("an entry is listed twice") }
  if not ids.reversed().is_sorted() { panic("the newest entries don't come first") }
  if field_page(ann, "ann", low).ids.size != 2 { panic("the other field's history has changed") }
  _ = exec.stop(server, :kill, 0s)
}
