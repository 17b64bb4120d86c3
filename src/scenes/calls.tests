// The calls that the scenes make to the server. They're the admin's, unless they take a client.
import json { Json }
import server/scenarios { Reply, TestClient, as_user }
import ../main { admin_token }

// ## Accounts

pub fn with_token(name: Str, token: Str) -> TestClient {
  as_user(name).with_header("authorization", "Bearer {token}")
}

pub fn admin() -> TestClient { with_token("admin", admin_token) }

pub fn hire(role: Str) -> TestClient {
  body = json.object().put("name", role).put("role", role).finish()
  id = admin().post("/accounts", body).int_at("id")
  with_token(role, admin().post("/accounts/{id}/token", "").text_at("token"))
}

// ## Batches

pub table Grade | sulfur_ppm: Int {
  light         | 900
  blend         | 4_000
  heavy         | 30_000
}

// Returns the batch's id.
pub fn add_batch(grade: Grade) -> Int {
  body = json.object().put("name", grade.name).put("sulfur_ppm", grade.sulfur_ppm).finish()
  admin().post("/batches", body).int_at("id")
}

pub data Grades { light: Int, blend: Int, heavy: Int }

pub fn add_grades() -> Grades {
  Grades { light: add_batch(:light), blend: add_batch(:blend), heavy: add_batch(:heavy) }
}

// This and `mark` return the reply's status.
pub fn set_sulfur(batch_id: Int, sulfur_ppm: Int) -> Int {
  body = json.object().put("sulfur_ppm", sulfur_ppm).finish()
  admin().put("/batches/{batch_id}/sulfur", body).status()
}

pub fn mark(id: Int, other: Int) -> Int {
  admin().put("/batches/{id}/incompatible/{other}", "").status()
}

// ## Barges

// The path of the first barge that a scene adds.
pub const only_barge: Str = "/barges/1"

// A barge whose compartments are all of one size.
pub data Hull { sides: List<Text>, capacity_kg: Int, unpumpable_kg: Int, balance_limit_kg: Int }

pub fn small(sides: List<Text>) -> Hull {
  Hull { sides, capacity_kg: 100_000, unpumpable_kg: 500, balance_limit_kg: 20_000 }
}

// Its compartments are all in the center, so balance plays no part.
pub fn wide(compartments: Size, unpumpable_kg: Int = 2_000) -> Hull {
  sides = List<Text>.filled(compartments, "center")
  Hull { sides, capacity_kg: 400_000, unpumpable_kg, balance_limit_kg: 1_000_000 }
}

// Its compartments are those of a wide barge, to port and to starboard by turns.
pub fn paired(pairs: Size, balance_limit_kg: Int) -> Hull {
  sides: List<Text> =
    List.filled_by(2 * pairs, at => if at % 2 == 0 { "port" } else { "starboard" })
  Hull { ..wide(2 * pairs), sides, balance_limit_kg }
}

data NewCompartment { side: Text, capacity_kg: Int, unpumpable_kg: Int }
data NewBarge is Json { name: Text, balance_limit_kg: Int, compartments: List<NewCompartment> }

pub fn post_barge(hull: Hull, name: Str = "Petrel") -> Reply {
  compartments = hull.sides.map(side => NewCompartment {
    side,
    capacity_kg: hull.capacity_kg,
    unpumpable_kg: hull.unpumpable_kg,
  })

  body = NewBarge { name, balance_limit_kg: hull.balance_limit_kg, compartments }
  admin().post("/barges", json.encode(body))
}

// Returns the barge's path.
pub fn add_barge(hull: Hull, name: Str = "Petrel") -> Text {
  "/barges/{post_barge(hull, name).int_at("id")}"
}

// ## Fuel

data NewMeasurement is Json { kg: Int, batch_id: Int?, sulfur_ppm: Int?, corrects: Int? }

pub fn measure(
  barge_path: Str,
  number: Int,
  kg: Int,
  batch_id: Int? = none,
  sulfur_ppm: Int? = none,
  corrects: Int? = none,
) -> Reply {
  body = json.encode(NewMeasurement { kg, batch_id, sulfur_ppm, corrects })
  admin().post("{barge_path}/compartments/{number}/measurements", body)
}

pub fn transfer(client: TestClient, barge_path: Str, from: Int, to: Int, kg: Int) -> Reply {
  body = json.object().put("from", from).put("to", to).put("kg", kg).finish()
  client.post("{barge_path}/transfers", body)
}

// Returns the id of the logbook's latest line.
pub fn latest_line(barge_path: Str) -> Int {
  admin().get("{barge_path}/logbook").int_at("items.0.id")
}

// Returns the batch that a compartment goes by.
pub fn batch_in(barge_path: Str, number: Int) -> Int? {
  json.parse(admin().get(barge_path).body)
    .at("compartments")
    .item(number - 1)
    .at("batch_id")
    .opt_int()
}

// ## Orders and plans

pub fn order_body(
  batch_id: Int,
  kg: Int,
  max_sulfur_ppm: Int,
  tolerance_kg: Int = 0,
  ship: Str = "MV Tern",
) -> Text {
  json.object()
    .put("ship", ship)
    .put("batch_id", batch_id)
    .put("kg", kg)
    .put("max_sulfur_ppm", max_sulfur_ppm)
    .put("tolerance_kg", tolerance_kg)
    .finish()
}

pub fn add_order(batch_id: Int, kg: Int, max_sulfur_ppm: Int, tolerance_kg: Int = 0) -> Int {
  admin().post("/orders", order_body(batch_id, kg, max_sulfur_ppm, tolerance_kg)).int_at("id")
}

data PlanRequest is Json { order_ids: List<Int>, may_load: Bool?, margin_kg: Int? }

pub fn ask_plan(
  barge_path: Str,
  order_ids: List<Int>,
  may_load: Bool? = none,
  margin_kg: Int? = none,
) -> Reply {
  admin().post("{barge_path}/plans", json.encode(PlanRequest { order_ids, may_load, margin_kg }))
}

// Reports a step with no meter reading.
pub fn finish(plan_id: Int, number: Int) -> Reply {
  admin().post("/plans/{plan_id}/steps/{number}/done", "")
}

pub fn report(plan_id: Int, number: Int, kg: Int) -> Reply {
  admin().post("/plans/{plan_id}/steps/{number}/done", json.object().put("kg", kg).finish())
}

pub fn amend(plan_id: Int, number: Int, kg: Int) -> Reply {
  admin().put("/plans/{plan_id}/steps/{number}/kg", json.object().put("kg", kg).finish())
}
