// Two barges are treated alike, except that only the first one's crew makes mistakes and mends
// them. Their books have to end up the same.
import json
import keys { KeyChecks }
import random { Rng }
import server/scenarios { Reply }
import server/test_db
import ../core/booking
import ../main { server_keys, with_server }
import ./calls {
  add_barge, add_grades, add_order, admin, amend, ask_plan, batch_in, finish, latest_line, mark,
  measure, report, set_sulfur, small, transfer, wide,
}
import ./checks { Step, amounts_left, expect_refused, is_refused, steps_left, steps_of }

with scenarios
with Keys, KeyChecks = server_keys()

type Twins { rng: Rng, outcomes: Set<Text> = Set() }

const careless: Str = "/barges/1"
const careful: Str = "/barges/2"

// Everything that's saved about a barge's fuel, including what no reply shows. It leaves out the
// ids of the barge, its plan and its order, which twins don't share.
fn saved_fuel(barge_id: Int) -> List<List<Text?>> {
  test_db.rows("""
    select total_kg, ((to_jsonb(compartment) - 'barge_id') #- array['reported', 'plan_id']
      #- array['reported', 'snapshot', 'job', 'deliver', 'id'])::text
    from compartment join barge on barge.id = barge_id where barge_id = {barge_id} order by number
    """)
}

// What a crew finds in a compartment, to be entered on both barges.
data Finding { kg: Int, batch_id: Int?, sulfur_ppm: Int? }

fn Finding.enter(self, barge_path: Str, number: Int, corrects: Int? = none) -> Reply {
  measure(barge_path, number, @kg, @batch_id, @sulfur_ppm, corrects)
}

fn Twins.any_finding(edit self) -> Finding {
  kg = [0, 1, 3_000, 30_000, 60_000, 400_001][@rng.below(6)]
  batch_id = if @rng.chance(0.4) { some(@rng.between(1, 3)) } else { none }
  sulfur_ppm = if @rng.chance(0.2) { some(@rng.below(40_000)) } else { none }
  Finding { kg, batch_id, sulfur_ppm }
}

// Between a mistake and its correction, batches are retested and the other compartment is measured.
fn Twins.wait(edit self, number: Int) {
  for _ in 0..@rng.below(3) {
    sulfur_ppm = @rng.below(30_000)
    expect set_sulfur(@rng.between(1, 3), sulfur_ppm) == 200
  }

  if @rng.chance(0.3) {
    other = @any_finding()
    for path in [careless, careful] { _ = other.enter(path, 3 - number) }
  }
}

// ## Corrections

fn Twins.work(edit self, number: Int) {
  (job, batch_id, kg) = (@rng.below(5), @rng.between(1, 3), @rng.between(1, 50_000))
  for path in [careless, careful] {
    match job {
      0 => _ = admin().post("{path}/compartments/{number}/cleanings", "")
      1 => _ = transfer(admin(), path, 3 - number, number, kg / 10 + 1)
      else => {
        plan = ask_plan(path, [add_order(batch_id, kg, 1_000_000)])
        if plan.status() == 409 { continue }
        _ = (finish(plan.int_at("id"), 1), admin().post("/plans/{plan.int_at("id")}/cancel", ""))
      }
    }
  }
}

fn Twins.slip_and_correct(edit self, number: Int) {
  var corrects: Int? = none
  for _ in 0..@rng.between(1, 3) {
    if @any_finding().enter(careless, number, corrects).status() == 200 {
      corrects = latest_line(careless)
    }

    @wait(number)
  }

  // The correction is refused just when the right measurement is, or when it has to name its batch.
  // Then the crew tries again.
  is_renamed = batch_in(careful, number) is some(id) and batch_in(careless, number) != id
  loop {
    (right, before) = (@any_finding(), saved_fuel(1))
    if is_renamed and right.batch_id is none and 0 < right.kg <= 400_000 {
      expect is_refused(right.enter(careless, number, corrects), "needs_batch")
      expect saved_fuel(1) == before
      @outcomes.add("renamed")
      continue
    }

    expected = right.enter(careful, number)
    reply = right.enter(careless, number, corrects)
    expect reply.status() == expected.status()
    if corrects is not none {
      @outcomes.add(if reply.status() == 200 { "corrected" } else { reply.text_at("code") })
    }

    if reply.status() == 200 { return }
    expect reply.body == expected.body and saved_fuel(1) == before
  }
}

test "after any mistakes are corrected, the books are as if only the right reading was entered" {
  set_time_limit(5m)
  seed = each(0..3)
  with_server(() => {
    var twins = Twins { rng: random.new(seed) }
    for name in ["Careless", "Careful"] { _ = add_barge(wide(2), name) }
    _ = add_grades()
    for _ in 0..40 {
      number = twins.rng.between(1, 2)
      twins.work(number)
      twins.slip_and_correct(number)
      expect saved_fuel(1) == saved_fuel(2)
    }

    expect twins.outcomes.keys().sorted()
      == ["corrected", "needs_batch", "over_capacity", "renamed"]
  })
}

// ## Amendments

// Between a report and its amendment, anything may change that leaves its compartment's line last.
fn Twins.change_the_rules(edit self, number: Int) {
  @wait(number)
  limit = json.object().put("balance_limit_kg", @rng.between(10_000, 60_000)).finish()
  for path in [careless, careful] { _ = admin().put("{path}/balance-limit", limit) }

  batch_id = @rng.between(1, 3)
  if @rng.chance(0.2) {
    expect mark(batch_id, batch_id % 3 + 1) == 204
  } else {
    _ = admin().delete("/batches/{batch_id}/incompatible/{batch_id % 3 + 1}")
  }
}

// All that's saved of a step and of its order, but for their ids.
fn saved_step(plan_id: Int, number: Int) -> List<List<Text?>> {
  test_db.rows("""
    select (to_jsonb(plan_step) - 'plan_id' - 'order_id')::text, delivered_kg
    from plan_step left join ship_order on ship_order.id = order_id
    where plan_id = {plan_id} and number = {number}
    """)
}

// The careless barge has plan `id`, and the careful one has the next. Returns false if the step is
// refused.
fn Twins.mistype_and_amend(edit self, id: Int, step: Step) -> Bool {
  if report(id, step.number, max(step.kg / 10, 1)).status() == 409 { return false }
  kg = max(step.kg + [0, -300, 300, -20_000, 90_000][@rng.below(5)], 1)
  expected = report(id + 1, step.number, kg)
  for _ in 0..@rng.between(1, 2) {
    @change_the_rules(step.compartment)
    _ = amend(id, step.number, @rng.between(1, step.kg))
  }

  if expected.status() != 200 {
    @outcomes.add(expected.text_at("code"))
    expect_refused(expected.text_at("code"), () => amend(id, step.number, kg))
    return false
  }

  amended = amend(id, step.number, kg)
  expect saved_step(id, step.number) == saved_step(id + 1, step.number)
  expect saved_fuel(1) == saved_fuel(2)
  at = steps_of(amended).find((step.number, kg)) else panic("the step is shown as it was amended")
  @outcomes.extend(json.decode<List<Text>>(amended.json_at("steps.{at}.breaches")))
  true
}

fn Twins.make_a_trip(edit self) {
  (batch_id, kg, leftover_id) = (@rng.between(1, 3), @rng.between(1, 60_000), @rng.between(1, 3))
  limit_ppm = admin().get("/batches/{batch_id}").int_at("sulfur_ppm") + 3_000
  plans = [careless, careful].map(path => {
    for number in [1, 2] {
      _ = admin().post("{path}/compartments/{number}/cleanings", "")
      _ = measure(path, number, 2_000, leftover_id)
    }

    ask_plan(path, [add_order(batch_id, kg, limit_ppm)])
  })

  if plans[0].status() == 409 { return }
  id = plans[0].int_at("id")
  while steps_left(id).first() is some(step) and amounts_left(id) == amounts_left(id + 1) {
    if not @mistype_and_amend(id, step) { break }
  }

  for plan_id in [id, id + 1] { _ = admin().post("/plans/{plan_id}/cancel", "") }
}

test "after an amendment, the books are as if the right amount was reported, whatever came between" {
  set_time_limit(5m)
  var outcomes = Set<Text>()
  for seed in 0..2 {
    with_server(() => {
      var twins = Twins { rng: random.new(seed) }
      for name in ["Careless", "Careful"] { _ = add_barge(small(["port", "starboard"]), name) }
      _ = add_grades()
      for _ in 0..12 { twins.make_a_trip() }
      outcomes.add_all(twins.outcomes)
    })
  }

  expect outcomes.has_all(Set.of(booking.Breach.all.map(breach => "{breach}")))
    and outcomes.has("not_aboard")
    and outcomes.has("over_capacity")
}
