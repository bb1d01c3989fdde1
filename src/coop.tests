// Helpers for the scenes, which run the real server on a simulated network, disk and clock. One
// that works on a farm uses Ann's, unless it's given another `farmer`.
import json
import server/scenarios { Reply, TestClient, anonymous, as_user }
import ./main as service

pub fn with_server(scene: fn()) {
  scenarios.run(
    service.main,
    settings: ["ADMIN_NAME=admin", "ADMIN_PASSWORD=admin password"],
    scene,
  )
}

pub fn sign_up(name: Str, role: Str = "farmer") -> TestClient {
  joined = anonymous().post("/join", "name={name}&password={name}+password", :form)
  if role != "farmer" { appoint(log_in("admin"), name, role) }
  as_user(name).with_login(joined)
}

pub fn appoint(admin: TestClient, name: Str, role: Str) {
  body = json.object().put("role", role).finish()
  expect admin.put("/members/{name}/role", body).status() == 200
}

pub fn log_in(name: Str) -> TestClient {
  as_user(name)
    .with_login(anonymous().post("/login", "name={name}&password={name}+password", :form))
}

// Returns a reply's status and error code, as in "409 no_season".
pub fn refusal(reply: Reply) -> Text { "{reply.status()} {reply.text_at("error")}" }

// Opens season 2027 and fills the catalog. A bag of urea has 23 kg of nitrogen, and a tonne of
// cattle manure has 5 kg.
pub fn open_cooperative(agronomist: TestClient) {
  for (path, body) in [
    ("/season", `{"season":2027}`),
    ("/crops/maize", `{"need_kg_per_ha":120}`),
    ("/crops/beans", `{"need_kg_per_ha":20,"residue_kg_per_ha":[30,10]}`),
    ("/fertilizers/urea", `{"nitrogen_percent":46,"bag_kg":50}`),
    ("/fertilizers/npk", `{"nitrogen_percent":10,"bag_kg":25}`),
    ("/manures/cattle", `{"nitrogen_percent":0.5,"release_percent":[40,20,10]}`),
  ] {
    expect agronomist.put(path, body).status() == 200
  }
}

pub data People {
  admin: TestClient,
  agnes: TestClient,
  clem: TestClient,
  ann: TestClient,
  bob: TestClient,
  others: List<TestClient> = [],
}

pub fn People.client(self, name: Str) -> TestClient {
  everyone = @others + [@admin, @agnes, @clem, @ann, @bob]
  everyone.first_where(it => it.name == name) else panic("{name} isn't one of the people")
}

// Opens the cooperative, with Agnes as its agronomist, Clem as its clerk, and Ann and Bob as
// farmers.
pub fn gather() -> People {
  (admin, agnes, clem) = (log_in("admin"), sign_up("agnes"), sign_up("clem"))
  appoint(admin, "agnes", "agronomist")
  appoint(admin, "clem", "clerk")
  open_cooperative(agnes)
  People { admin, agnes, clem, ann: sign_up("ann"), bob: sign_up("bob") }
}

pub fn with_people(scene: fn(People)) { with_server(() => scene(gather())) }

// The beans here leave 30 kg a hectare, all in the next season.
pub fn with_plain_beans(scene: fn(People)) {
  with_people(people => {
    beans = `{"need_kg_per_ha":0,"residue_kg_per_ha":[30]}`
    expect people.agnes.put("/crops/beans", beans).status() == 200
    scene(people)
  })
}

// Ann has Hill, a hectare of maize with 10 tonnes of cattle manure on it. Bob has no land.
pub data Neighbors { hill: Text, manure: Reply }

pub fn with_neighbors(scene: fn(People, Neighbors)) {
  with_people(people => {
    hill = people.plant(10_000, "maize")
    manure = people.ann.post(path(hill, "manure"), load("cattle", 10_000))
    scene(people, Neighbors { hill, manure })
  })
}

// The path of something that's done to a field.
pub fn path(id: Str, action: Str, farmer: Str = "ann") -> Text {
  "/farmers/{farmer}/fields/{id}/{action}"
}

// The bodies of requests.

pub fn plot(area_m2: Int, name: Str = "Hill") -> Text {
  json.object().put("name", name).put("area_m2", area_m2).finish()
}

pub fn load(product: Str, kg: Int, over_allowance: Bool = false) -> Text {
  json.object().put("product", product).put("kg", kg).put("over_allowance", over_allowance).finish()
}

pub fn order(product: Str, bags: Int) -> Text {
  json.object().put("product", product).put("bags", bags).finish()
}

pub fn division(areas: [Int]) -> Text {
  "\{\"parts\":[{areas.map(area => plot(area, "Part")).join(",")}]}"
}

pub fn combination(ids: List<Text>) -> Text {
  json.object().put("fields", ids).put("name", "All").finish()
}

pub fn deed(to: Str, ids: List<Text>, with_shed: Bool = false) -> Text {
  body = json.object().put("to", to).put("fields", ids)
  if with_shed { body.put("with_shed", true).finish() } else { body.finish() }
}

// Changes, each sent by whoever would usually make it.

pub fn People.next_season(self) {
  season = @agnes.get("/catalog").int_at("season") + 1
  expect @agnes.put("/season", json.object().put("season", season).finish()).status() == 200
}

// Registers a field, and returns its id.
pub fn People.register(self, area_m2: Int, farmer: Str = "ann") -> Text {
  @agnes.post("/farmers/{farmer}/fields", plot(area_m2)).text_at("event.field")
}

// Registers a field, has its farmer plant it, and returns its id.
pub fn People.plant(self, area_m2: Int, crop: Str, farmer: Str = "ann") -> Text {
  id = @register(area_m2, farmer)
  planting = json.object().put("crop", crop).finish()
  expect @client(farmer).post(path(id, "plantings", farmer), planting).status() == 201
  id
}

pub fn People.collect(self, product: Str, bags: Int, farmer: Str = "ann") -> Reply {
  @clem.post("/farmers/{farmer}/collections", order(product, bags))
}

pub fn People.divide(self, id: Str, areas: [Int], farmer: Str = "ann") -> Reply {
  @client(farmer).post(path(id, "divide", farmer), division(areas))
}

pub fn part_ids(divided: Reply) -> List<Text> {
  List.filled_by(divided.int_at("event.parts.size"), i => divided.text_at("event.parts.{i}.field"))
}

pub fn both_parts(divided: Reply) -> (Text, Text) {
  [first, second] = part_ids(divided) else panic("the division has more than two parts")
  (first, second)
}

pub fn People.combine(self, ids: List<Text>, farmer: Str = "ann") -> Reply {
  @client(farmer).post("/farmers/{farmer}/fields/combine", combination(ids))
}

pub fn People.transfer(
  self,
  from: Str,
  to: Str,
  ids: List<Text>,
  with_shed: Bool = false,
) -> Reply {
  @agnes.post("/farmers/{from}/transfers", deed(to, ids, with_shed))
}

pub fn People.withdraw(self, id: Str, farmer: Str = "ann") -> Reply {
  @agnes.post(path(id, "withdraw", farmer), "")
}

// Cancels the entry that was the reply to an earlier request.
pub fn cancel(caller: TestClient, entry: Reply, farmer: Str = "ann") -> Reply {
  caller.post("/farmers/{farmer}/history/{entry.text_at("id")}/cancel", "")
}

// Gives a farmer who has no land the 500 fields that a farm may have, and returns their ids.
pub fn People.fill_farm(self, farmer: Str) -> List<Text> {
  for _ in 0..5 {
    expect @divide(@plant(10_000, "maize", farmer), [100; 100], farmer).status() == 201
  }

  listed = json.parse(@agnes.get("/farmers/{farmer}/fields").body)
  listed.at("fields").items().map(it => it.at("id").text())
}

// What can be read of a farm.

pub fn People.field(self, id: Str, farmer: Str = "ann") -> Reply {
  @client(farmer).get("/farmers/{farmer}/fields/{id}")
}

pub fn People.allowance(self, farmer: Str = "ann") -> Reply {
  @clem.get("/farmers/{farmer}/allowance")
}

pub fn People.history(self, farmer: Str = "ann") -> Reply { @clem.get("/farmers/{farmer}/history") }

// Returns all that can be seen of Ann's farm and Bob's.
pub fn People.both_farms(self) -> List<Text> {
  ["ann", "bob"].flat_map(farmer => {
    ["fields", "allowance", "history"].map(page => @clem.get("/farmers/{farmer}/{page}").body)
  })
}

// A request that changes something. `senders` names those who may send it, the usual one first.
pub data Change { senders: List<Text>, method: Text = "POST", path: Text, body: Text }

// Sets up Ann's farm, and returns a request for every kind of change to it, which all work if
// they're sent in order.
pub fn People.every_change(self) -> List<Change> {
  (low, whole) = (@register(10_000), @register(10_000))
  pair = List.filled_by(2, _ => @register(10_000))
  hill = @plant(10_000, "maize")
  spread = @ann.post(path(hill, "manure"), load("cattle", 1)).text_at("id")
  withdrawn = @withdraw(@register(1)).text_at("id")
  collected = @collect("npk", 1).text_at("id")
  [
    post(["agnes"], "fields", plot(5_000, "Half")),
    Change { ..post(["agnes"], "fields/{low}", plot(5_000, "Half")), method: "PUT" },
    post(["ann", "agnes"], "fields/{low}/plantings", `{"crop":"maize"}`),
    post(["agnes"], "fields/{low}/plantings", `{"crop":"beans"}`),
    post(["agnes"], "fields/{hill}/plantings", `{"crop":"beans","season":2026}`),
    post(["ann", "agnes"], "fields/{hill}/manure", load("cattle", 1)),
    post(["agnes"], "fields/{hill}/manure", `{"product":"cattle","kg":1,"season":2026}`),
    post(["ann", "agnes"], "fields/{hill}/other-fertilizer", load("npk", 1)),
    post(["agnes"], "fields/{hill}/other-fertilizer", `{"product":"npk","kg":1,"season":2026}`),
    post(["clem"], "collections", order("urea", 1)),
    post(["ann", "agnes"], "fields/{hill}/depot-fertilizer", load("urea", 1)),
    post(["ann", "agnes"], "fields/{whole}/divide", division([5_000, 5_000])),
    post(["ann", "agnes"], "fields/combine", combination(pair)),
    post(["agnes"], "history/{spread}/cancel"),
    post(["clem"], "history/{collected}/cancel"),
    post(["agnes"], "fields/{low}/withdraw"),
    post(["agnes"], "history/{withdrawn}/cancel"),
    post(["agnes"], "transfers", deed("bob", [hill], with_shed: true)),
  ]
}

fn post(senders: List<Text>, route: Str, body: Str = "") -> Change {
  Change { senders, path: "/farmers/ann/{route}", body }
}
