// What the scenes read from replies and rows, and expect of them.
import json { Json }
import server/scenarios { Reply }
import server/test_db
import ./calls { admin, only_barge }

// ## Refusals

pub fn is_refused(reply: Reply, code: Str) -> Bool {
  reply.status() == 409 and reply.text_at("code") == code
}

// Expects the call to be refused with `code`, and to change no row.
pub fn expect_refused(code: Str, call: fn() -> Reply) {
  before = all_rows()
  expect is_refused(call(), code)
  expect all_rows() == before
}

fn all_rows() -> List<List<Text?>> {
  test_db.rows("""
    select to_jsonb(batch)::text from batch
    union all select to_jsonb(mark)::text from mark
    union all select to_jsonb(barge)::text from barge
    union all select to_jsonb(compartment)::text from compartment
    union all select to_jsonb(logbook)::text from logbook
    union all select to_jsonb(ship_order)::text from ship_order
    union all select to_jsonb(plan)::text from plan
    union all select to_jsonb(plan_step)::text from plan_step
    order by 1
    """)
}

// ## Barges and orders

// Expects all of the only barge's fuel to be in compartment 1.
pub fn expect_aboard(kg: Int, sulfur_ppm: Int) {
  shown = admin().get(only_barge)
  expect (shown.int_at("compartments.0.kg"), shown.int_at("total_kg")) == (kg, kg)
  expect shown.int_at("compartments.0.sulfur_ppm") == sulfur_ppm
}

pub fn expect_order(id: Int, status: Str, delivered_kg: Int) {
  shown = admin().get("/orders/{id}")
  expect shown.text_at("status") == status and shown.int_at("delivered_kg") == delivered_kg
}

// ## Plans

// Each step's number and kilograms.
pub fn steps_of(plan: Reply) -> List<(Int, Int)> {
  List.filled_by(
    plan.int_at("steps.size"),
    at => (plan.int_at("steps.{at}.number"), plan.int_at("steps.{at}.kg")),
  )
}

// What the plan's deliveries add up to.
pub fn ordered_kg(plan: Reply) -> Int {
  List.filled_by(plan.int_at("deliveries.size"), at => plan.int_at("deliveries.{at}.kg")).sum()
}

pub fn expect_done(plan: Reply, at: Int, kg: Int, planned_kg: Int, breaches: List<Text>) {
  expect plan.json_at("steps.{at}.is_done") == "true"
  expect (plan.int_at("steps.{at}.kg"), plan.int_at("steps.{at}.planned_kg")) == (kg, planned_kg)
  expect plan.json_at("steps.{at}.breaches") == json.encode(breaches)
}

pub data Step is Json { number: Int, compartment: Int, batch_id: Int, order_id: Int?, kg: Int }

// A stale plan doesn't show these.
pub fn steps_left(plan_id: Int) -> List<Step> {
  test_db.rows("""
    select to_jsonb(plan_step)::text from plan_step
    where plan_id = {plan_id} and not is_done order by number
    """)
    .map(row => json.decode<Step>(row[0] else panic("a row isn't null")))
}

// Each remaining step's number and kilograms.
pub fn amounts_left(plan_id: Int) -> List<(Int, Int)> {
  steps_left(plan_id).map(step => (step.number, step.kg))
}

// Expects the barge's latest plans to be listed as they're read, over two pages.
pub fn expect_listed_as_read(barge_path: Str) {
  var page = admin().get("{barge_path}/plans?limit=1")
  for _ in 0..2 {
    if page.int_at("items.size") == 0 { return }
    shown = admin().get("/plans/{page.int_at("items.0.id")}")
    expect page.text_at("items.0.status") == shown.text_at("status")
    next = json.parse(page.body).at("next").opt_text() else return
    page = admin().get("{barge_path}/plans?limit=1&after={next}")
  }
}
