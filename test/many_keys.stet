// Agnes makes more changes with an Idempotency-Key than the store allows one member by default. All
// must be accepted, and her first key must still be honored after a restart.
import exec
import tasks
import web
import ./service { send, sign_up, start }

fn set_need(agnes: web.Client, key: Str, need: Int) {
  _ = agnes.request("/crops/maize", web.Request {
    method: "PUT",
    headers: [("idempotency-key", key)],
    body: :bytes("application/json", "\{\"need_kg_per_ha\":{need}}"),
  })
}

fn main() {
  var server = start()
  agnes = sign_up("agnes", "agronomist")
  set_need(agnes, "first", 1_200)
  _ = tasks.map_index(16, first => {
    for i in first..100_000 by 16 { set_need(agnes, "key-{i}", i % 1_000) }
  })

  set_need(agnes, "last", 120)
  _ = exec.stop(server, :kill, 0s)
  server = start()
  set_need(agnes, "first", 1_200)
  maize = send(agnes, "GET", "/catalog").at("crops").at("maize").json()
  if not maize.contains(":120.000,") { panic("the first change was made again") }
  _ = exec.stop(server, :kill, 0s)
}
