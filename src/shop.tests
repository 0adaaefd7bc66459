// What the scenes share: a server, and a shop with its staff.
import json
import server/scenarios { Reply, TestClient, anonymous, as_user }
import ./spectrum { Band, Level, Wavelength }

pub const admin_settings: List<Text> = ["ADMIN_NAME=root", "ADMIN_PASSWORD=root password"]

pub fn log_in(name: Str) -> TestClient {
  as_user(name)
    .with_login(anonymous().post("/login", "name={name}&password={name}+password", :form))
}

pub fn person(name: Str, role: Str) -> Text {
  json.object().put("name", name).put("password", "{name} password").put("role", role).finish()
}

pub fn hire(admin: TestClient, name: Str, role: Str) -> TestClient {
  expect admin.post("/staff", person(name, role)).status() == 201
  log_in(name)
}

pub fn created_id(reply: Reply) -> Text {
  expect reply.status() == 201
  reply.text_at("id")
}

// A shop with one coating.
pub data Shop { admin: TestClient, engineer: TestClient, manager: TestClient, coating: Text }

pub fn open_shop(name: Str = "acme") -> Shop {
  admin = log_in("root")
  engineer = hire(admin, "{name}-eve", "engineer")
  manager = hire(admin, "{name}-max", "manager")
  coating = created_id(engineer.post("/coatings", json.object().put("name", "{name} VIS").finish()))
  Shop { admin, engineer, manager, coating }
}

// Writes a run whose points are given as in "400:0.2 410:0.3".
pub fn run_json(points: Str, quantity: Str = "reflectance", batch: Str = "lot-7731") -> Text {
  items = points.words().map(word => `{"nm":` + word.replace(":", `,"percent":`) + "}")
  `{"batch":"` + batch + `","quantity":"` + quantity + `","points":[` + items.join(",") + "]}"
}

pub fn Shop.load(
  self,
  points: Str,
  quantity: Str = "reflectance",
  batch: Str = "lot-7731",
) -> Reply {
  @engineer.post("/coatings/{@coating}/runs", run_json(points, quantity, batch))
}

pub fn Shop.exclude(self, run: Str, reason: Str = "dust on the witness") -> Reply {
  @engineer.post("/runs/{run}/exclude", json.object().put("reason", reason).finish())
}

pub fn Shop.accept(self, run: Str) -> Reply {
  @engineer.post("/runs/{run}/accept", `{"reason":"the witness was clean"}`)
}

// Asks for the bands of these limits, with a margin of 0.1.
pub fn Shop.bands(
  self,
  limits: Str = "at_most=0.5",
  quantity: Str = "reflectance",
  spacing_nm: Wavelength = 10,
) -> Reply {
  query = "quantity={quantity}&{limits}&margin=0.1&max_spacing_nm={spacing_nm}"
  @engineer.get("/coatings/{@coating}/bands?{query}")
}

// Drafts a claim of at most 0.5% reflectance.
pub fn Shop.draft(self, band: Band? = none, margin: Level = 0.1, spacing_nm: Int = 10) -> Reply {
  terms = `{"quantity":"reflectance","limit":{"at_most":0.5},`
    + "\"margin\":{margin},\"max_spacing_nm\":{spacing_nm}"
  @engineer.post("/coatings/{@coating}/claims", terms + `,"band":` + json.encode(band) + "}")
}

pub fn Shop.withdraw(self, id: Str) -> Reply { @manager.post("/claims/{id}/withdraw", "") }

pub fn Shop.status_of(self, id: Str) -> Text { @manager.get("/claims/{id}").text_at("status") }

pub fn Shop.publish(self, id: Str) -> Reply { @manager.post("/claims/{id}/publish", "") }

// Drafts and publishes a claim, and returns its id.
pub fn Shop.advertise(self, band: Band? = none) -> Text {
  id = created_id(@draft(band))
  expect @publish(id).status() == 200
  id
}

pub fn ids_in(page: Reply) -> List<Text> {
  List.filled_by(page.int_at("items.size"), i => page.text_at("items.{i}.id"))
}

// Follows `next` through all of the pages.
pub fn Shop.claim_ids(self, query: Str = "") -> List<Text> {
  var ids = List<Text>(), cursor = ""
  loop {
    page = @manager.get("/claims?{query}&from={cursor}")
    ids.append(ids_in(page))
    cursor = json.parse(page.body).at("next").opt_text() else return ids
  }
}
