// What the scenes share: a server, and a shop with its staff.
import json
import server/scenarios { Reply, TestClient, anonymous, as_user }
import ./outline { Step }
import ./samples { coarse_terms, flat, usual_terms, valley_run, visible_band }
import ./spectrum { Band, Level, Wavelength }
import ./support { Terms }

pub const admin_settings: List<Text> = ["ADMIN_NAME=root", "ADMIN_PASSWORD=root password"]

pub fn log_in(name: Str) -> TestClient {
  as_user(name)
    .with_login(anonymous().post("/login", "name={name}&password={name}+password", :form))
}

pub fn person(name: Str, role: Str) -> Text {
  json.object().put("name", name).put("password", "{name} password").put("role", role).finish()
}

pub fn hire(admin: TestClient, name: Str, role: Str) -> TestClient {
  expect admin.post("/staff", person(name, role)).status() == 201
  log_in(name)
}

pub fn created_id(reply: Reply) -> Text {
  expect reply.status() == 201
  reply.text_at("id")
}

// Whether it's a 400 whose message has this name.
pub fn is_refused_for(name: Str, reply: Reply) -> Bool {
  reply.status() == 400
    and reply.text_at("error") == "bad_request"
    and reply.text_at("message").contains(name)
}

// A shop with one coating.
pub data Shop { admin: TestClient, engineer: TestClient, manager: TestClient, coating: Text }

pub fn open_shop(name: Str = "acme") -> Shop {
  admin = log_in("root")
  engineer = hire(admin, "{name}-eve", "engineer")
  manager = hire(admin, "{name}-max", "manager")
  coating = created_id(engineer.post("/coatings", json.object().put("name", "{name} VIS").finish()))
  Shop { admin, engineer, manager, coating }
}

// The same staff, working on a second coating.
pub fn Shop.with_new_coating(self) -> Shop {
  Shop { ..self, coating: created_id(@engineer.post("/coatings", `{"name":"NIR"}`)) }
}

// The same shop, with this client sending whatever the engineer usually does.
pub fn Shop.sent_by(self, client: TestClient) -> Shop { Shop { ..self, engineer: client } }

// Writes a run whose points are given as in "400:0.2 410:0.3".
pub fn run_json(points: Str, quantity: Str = "reflectance", batch: Str = "lot-7731") -> Text {
  items = points.words().map(word => `{"nm":` + word.replace(":", `,"percent":`) + "}")
  `{"batch":"` + batch + `","quantity":"` + quantity + `","points":[` + items.join(",") + "]}"
}

pub fn Shop.load(
  self,
  points: Str,
  quantity: Str = "reflectance",
  batch: Str = "lot-7731",
) -> Reply {
  @engineer.post("/coatings/{@coating}/runs", run_json(points, quantity, batch))
}

pub fn Shop.exclude(self, run: Str, reason: Str = "dust on the witness") -> Reply {
  @engineer.post("/runs/{run}/exclude", json.object().put("reason", reason).finish())
}

pub fn Shop.accept(self, run: Str) -> Reply {
  @engineer.post("/runs/{run}/accept", `{"reason":"the witness was clean"}`)
}

// Asks for the bands of these limits.
pub fn Shop.bands(
  self,
  limits: Str = "at_most=0.5",
  quantity: Str = "reflectance",
  margin: Level = 0.1,
  spacing_nm: Wavelength = 10,
) -> Reply {
  query = "quantity={quantity}&{limits}&margin={margin}&max_spacing_nm={spacing_nm}"
  @engineer.get("/coatings/{@coating}/bands?{query}")
}

// The bands that are offered for one limit.
pub fn Shop.offered(
  self,
  terms: Terms = usual_terms,
  quantity: Str = "reflectance",
  round_to_nm: Text? = none,
) -> List<Band> {
  rounding = round_to_nm.map(nm => "&round_to_nm={nm}") else ""
  limit = "{side_of(terms)}={terms.limit.level()}{rounding}"
  found = @bands(limit, quantity, terms.margin, terms.max_spacing_nm)
  json.decode_strict<List<Band>>(found.json_at("limits.0.bands"))
}

pub fn Shop.figures(
  self,
  ends: Str = "from_nm=400&to_nm=700",
  series: Str = "quantity=reflectance&side=at_most",
  margin: Level = 0.1,
  spacing_nm: Wavelength = 100,
) -> Reply {
  query = "{series}&{ends}&margin={margin}&max_spacing_nm={spacing_nm}"
  @engineer.get("/coatings/{@coating}/figures?{query}")
}

fn side_of(terms: Terms) -> Str {
  if terms.limit is :at_most(_) { "at_most" } else { "at_least" }
}

// A none is left out of the request. The last two numbers are text, so that a test can send bad
// ones.
pub fn Shop.draft(
  self,
  band: Band? = none,
  terms: Terms = usual_terms,
  quantity: Str = "reflectance",
  average: Text? = none,
  round_to_nm: Text? = none,
) -> Reply {
  var fields =
    "\"quantity\":\"{quantity}\",\"limit\":\{\"{side_of(terms)}\":{terms.limit.level()}},"
      + "\"margin\":{terms.margin},\"max_spacing_nm\":{terms.max_spacing_nm}"
  if band is some(named) { fields += ",\"band\":{json.encode(named)}" }
  if average is some(percent) { fields += ",\"average\":{percent}" }
  if round_to_nm is some(nm) { fields += ",\"round_to_nm\":{nm}" }
  @engineer.post("/coatings/{@coating}/claims", "\{{fields}}")
}

pub fn Shop.withdraw(self, id: Str) -> Reply { @manager.post("/claims/{id}/withdraw", "") }

pub fn Shop.status_of(self, id: Str) -> Text { @manager.get("/claims/{id}").text_at("status") }

pub fn Shop.publish(self, id: Str) -> Reply { @manager.post("/claims/{id}/publish", "") }

// Drafts and publishes a claim, and returns its id.
pub fn Shop.advertise(
  self,
  band: Band? = none,
  terms: Terms = usual_terms,
  quantity: Str = "reflectance",
  average: Text? = none,
  round_to_nm: Text? = none,
) -> Text {
  id = created_id(@draft(band, terms, quantity, average, round_to_nm))
  expect @publish(id).status() == 200
  id
}

// Publishes 400 to 700 nm from a flat run, and returns the claim's id.
pub fn Shop.advertise_flat(self) -> Text {
  _ = created_id(@load(flat(400, 700, every_nm: 2)))
  id = @advertise(visible_band)
  expect @heights(id) == List.filled(12, Level(0.3))
  id
}

// A published claim with an average of 0.45, and the one run behind it.
pub data Quote { shop: Shop, run: Text, id: Text }

pub fn open_with_average() -> Quote {
  shop = open_shop()
  run = created_id(shop.load(valley_run))
  Quote { shop, run, id: shop.advertise(visible_band, coarse_terms, average: "0.45") }
}

// The heights of the steps in a claim's curve.
pub fn Shop.heights(self, id: Str) -> List<Level> {
  curve = json.parse(@manager.get("/claims/{id}").body).at("curve").decode<List<Step>>()
  curve.map(step => step.percent)
}

// Checks that a published claim was suspended, and returns the cause as JSON.
pub fn Shop.cause_of_suspension(self, id: Str) -> Text {
  suspended = @manager.get("/claims/{id}")
  expect suspended.text_at("status") == "suspended"
  suspended.json_at("history.2.cause")
}

// The two kinds of cause, as JSON.
pub fn contradiction(run: Str, objection: Str) -> Text {
  `{"contradicted_by":{"run":"` + run + `","objection":` + objection + "}}"
}

pub fn unmeasured_without(run: Str) -> Text { `{"unmeasured_without":"` + run + `"}` }

// `average` is as it's written in JSON.
pub data Replacement { id: Text, band: Band, average: Text?, round_to_nm: Int? }

// Checks that the claim's last event drafted a replacement for it, which is still a draft.
pub fn Shop.replacement_of(self, id: Str) -> Replacement {
  ended = @manager.get("/claims/{id}")
  next = ended.text_at("history.{ended.int_at("history.size") - 1}.replacement")
  draft = @manager.get("/claims/{next}")
  expect draft.text_at("status") == "draft" and draft.text_at("replaces") == id
  Replacement {
    id: next,
    band: json.decode_strict<Band>(draft.json_at("band")),
    average: if draft.body.contains("average") { some(draft.json_at("average")) } else { none },
    round_to_nm: json.parse(draft.body).at("round_to_nm").opt_int(),
  }
}

// How many claims a buyer finds.
pub fn count_found(query: Str) -> Int { anonymous().get("/catalog?{query}").int_at("items.size") }

pub fn ids_in(page: Reply) -> List<Text> {
  List.filled_by(page.int_at("items.size"), i => page.text_at("items.{i}.id"))
}

// Follows `next` through all of the pages.
pub fn Shop.claim_ids(self, query: Str = "") -> List<Text> {
  var ids = List<Text>(), cursor = ""
  loop {
    page = @manager.get("/claims?{query}&from={cursor}")
    ids.append(ids_in(page))
    cursor = json.parse(page.body).at("next").opt_text() else return ids
  }
}

// All of the parameters of each list and search. A new one has to be listed here.
pub table full_query(path: Str) -> Str {
  "/catalog"                          => "quantity=reflectance&from_nm=400&to_nm=&at_most=1&at_least=&average_at_most=1&average_at_least=&from=&limit=9"
  "/claims"                           => "coating=&status=draft&from=&limit=9"
  "/coatings" or "/coatings/:id/runs" => "from=&limit=9"
  "/coatings/:id/bands"               => "quantity=reflectance&at_most=1&at_least=0&margin=0&max_spacing_nm=1&round_to_nm="
  "/coatings/:id/figures"             => "quantity=reflectance&side=at_most&from_nm=400&to_nm=450&margin=0&max_spacing_nm=10"
  else                                => ""
}
