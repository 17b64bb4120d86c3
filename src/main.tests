// These tests run the real server beside an empty database, on a simulated network and clock.
import json
import keys { FakeKeys }
import random { Rng }
import sql
import tasks
import server/db { Schema }
import server/scenarios { becomes_true }
import server/test_db
import ./core/booking
import ./scenes/calls {
  add_barge, add_batch, add_grades, add_order, admin, amend, ask_plan, batch_in, finish, hire,
  latest_line, mark, measure, only_barge, report, set_sulfur, small, transfer, wide,
}
import ./scenes/checks {
  Step, expect_aboard, expect_done, expect_listed_as_read, expect_order, expect_refused, is_refused,
  ordered_kg, steps_left, steps_of,
}
import ./scenes/setups { plan_for_two_ships, plan_from_sides, plan_the_trip }
import ./model { Model, Tank }

with scenarios
with Keys, KeyChecks = server_keys()

pub const admin_token: Str = "the admin's token for tests"

// The test database accepts any client, so its password is empty.
pub fn server_keys() -> FakeKeys {
  FakeKeys.with_keys([("DATABASE_URL", "".bytes), ("ADMIN_TOKEN", admin_token.bytes)])
}

pub fn with_server(scene: fn()) { test_db.run(main, database.Migrations.steps, scene) }

// The builds that the scenes upgrade from. Each is named for the first migration that it lacked.
pub table OlderBuild          | migrations: Size {
  before_record_foreign_fuel  | 10
  before_record_foreign_share | 19
  before_record_reported_step | 26
  before_record_intakes       | 30
}

// Starts the server on a database in which `build` left these rows.
pub fn with_upgrade(build: OlderBuild, rows: Sql, scene: fn()) {
  test_db.run(main, database.Migrations.steps[..build.migrations], inserts: [rows], scene)
}

// ## Amendments

test "a mistyped load is amended, sulfur and all, and its plan is open again" {
  with_server(() => {
    plan_the_trip()
    expect report(1, 1, 29_860).text_at("status") == "stale"
    expect_aboard(31_860, 2_727)
    for kg in [398_001, Int.max_value()] { expect_refused("over_capacity", () => amend(1, 1, kg)) }
    for body in [`{"kg":0}`, `{"kg":-1}`, `{"kg":null}`, `{"kg":1,"kgs":1}`, "\{}", ""] {
      expect admin().put("/plans/1/steps/1/kg", body).status() == 400
    }

    amended = amend(1, 1, 298_600)
    expect amended.text_at("status") == "open" and amended.int_at("steps.0.sulfur_ppm") == 1_094
    expect_done(amended, 0, 298_600, 299_000, [])
    expect_aboard(300_600, 1_094)

    logbook = admin().get("{only_barge}/logbook")
    for at, (event, kg) in [("amended", 300_600), ("loaded", 31_860)] {
      expect logbook.text_at("items.{at}.event") == event and logbook.int_at("items.{at}.kg") == kg
    }

    expect_refused(
      "not_correctable",
      () => measure(only_barge, 1, 300_000, corrects: latest_line(only_barge)),
    )
  })
}

test "a mistyped delivery is amended, however often, and its order goes by the latest amount" {
  with_server(() => {
    plan_the_trip()
    _ = report(1, 1, 298_600)
    expect report(1, 2, 29_770).text_at("status") == "done"
    expect_order(1, "open", 29_770)

    for _ in 0..2 {
      expect_done(amend(1, 2, 297_700), 1, 297_700, 298_000, [])
      expect_order(1, "delivered", 297_700)
      expect_aboard(2_900, 1_094)
    }

    expect amend(1, 2, 297_699).text_at("status") == "done"
    expect_order(1, "open", 297_699)
    expect ordered_kg(ask_plan(only_barge, [1])) == 301
  })
}

test "an amended step has the breaches of its new amount" {
  with_server(() => {
    plan_the_trip()
    _ = report(1, 1, 298_600)
    expect_done(report(1, 2, 299_700), 1, 299_700, 298_000, ["below_reach", "wrong_amount"])
    for kg in [300_601, Int.max_value()] { expect_refused("not_aboard", () => amend(1, 2, kg)) }

    expect_done(amend(1, 2, 300_600), 1, 300_600, 298_000, ["below_reach", "wrong_amount"])
    expect_aboard(0, 0)
    expect_done(amend(1, 2, 297_700), 1, 297_700, 298_000, [])
    expect_aboard(2_900, 1_094)
  })
}

test "an order's remaining steps take up an amendment" {
  with_server(() => {
    (petrel, blend) = (add_barge(wide(2)), add_batch(:blend))
    for number in [1, 2] { _ = measure(petrel, number, 302_000, blend) }
    _ = ask_plan(petrel, [add_order(blend, 600_000, 5_000)])
    expect report(1, 1, 30_000).text_at("status") == "stale"

    amended = amend(1, 1, 300_000)
    expect amended.text_at("status") == "open" and steps_of(amended) == [(1, 300_000), (2, 300_000)]
    expect_order(1, "planned", 300_000)
  })
}

test "steps that a mistyped reading dropped stay dropped" {
  with_server(() => {
    planned = plan_from_sides(102_000, 102_000, 100_000)
    (planned_kg, at) = (planned.int_at("steps.0.kg"), planned.int_at("steps.0.compartment") - 1)
    reported = report(1, 1, 100_000)
    expect reported.text_at("status") == "done"
    expect_done(reported, 0, 100_000, planned_kg, ["out_of_balance"])

    amended = amend(1, 1, 10_000)
    expect amended.text_at("status") == "done" and steps_of(amended) == [(1, 10_000)]
    expect_done(amended, 0, 10_000, planned_kg, [])
    expect admin().get(only_barge).int_at("compartments.{at}.kg") == 92_000
    expect_order(1, "open", 10_000)
  })
}

test "crews amend a step from its report until the next step or the compartment's next line" {
  with_server(() => {
    plan_the_trip()
    expect_refused("not_correctable", () => amend(1, 1, 298_600))
    _ = finish(1, 1)
    for number in [0, 2, 3] {
      expect_refused("not_correctable", () => amend(1, number, 298_600))
    }

    expect amend(2, 1, 298_600).status() == 404

    (path, body) = ("/plans/1/steps/1/kg", `{"kg":298600}`)
    expect hire("scheduler").put(path, body).status() == 403
    expect hire("crew").put(path, body).status() == 200
    expect_aboard(300_600, 1_094)

    _ = finish(1, 2)
    expect_refused("not_correctable", () => amend(1, 1, 298_600))
    _ = measure(only_barge, 1, 2_600)
    expect_refused("not_correctable", () => amend(1, 2, 298_000))
  })
}

test "a step can't be amended once its plan has gone on in another compartment" {
  with_server(() => {
    plan_for_two_ships()
    _ = (finish(1, 1), finish(1, 2))
    expect_refused("not_correctable", () => amend(1, 1, 19_000))
    expect amend(1, 2, 29_000).status() == 200
  })
}

test "an amendment can drop an order's steps, and end the plan" {
  with_server(() => {
    plan_for_two_ships()
    _ = finish(1, 1)
    expect steps_of(amend(1, 1, 30_000)) == [(1, 30_000), (2, 30_000), (4, 10_000)]
    expect amend(1, 1, 29_999).text_at("hazard") == "below_reach"
    expect steps_left(1).map(step => step.kg) == [30_001, 10_000]
  })

  with_server(() => {
    _ = (plan_from_sides(102_000, 102_000, 100_000), finish(1, 1))
    expect amend(1, 1, 100_000).text_at("status") == "done"
    expect_order(1, "delivered", 100_000)
  })
}

test "a canceled plan's step is amended, and its other steps take up nothing" {
  with_server(() => {
    _ = (plan_from_sides(102_000, 102_000, 100_000), finish(1, 1))
    _ = admin().post("/plans/1/cancel", "")
    before = steps_left(1)
    for (kg, status) in [(100_000, "delivered"), (10_000, "open")] {
      expect amend(1, 1, kg).text_at("status") == "canceled" and steps_left(1) == before
      expect_order(1, status, kg)
    }
  })
}

test "a step can't be amended once a later plan has pumped its compartment" {
  with_server(() => {
    (petrel, blend) = (add_barge(wide(1)), add_batch(:blend))
    _ = measure(petrel, 1, 302_000, blend)
    for id in [1, 2] {
      _ = (ask_plan(petrel, [add_order(blend, 1_000, 5_000)]), finish(id, 1))
    }

    expect_refused("not_correctable", () => amend(1, 1, 900))
    expect amend(2, 1, 900).status() == 200
  })
}

test "an amendment may find a canceled order delivered, but never reopens it" {
  with_server(() => {
    plan_the_trip()
    _ = (report(1, 1, 298_600), report(1, 2, 29_770))
    expect admin().post("/orders/1/cancel", "").status() == 200
    for (kg, status) in [(297_699, "canceled"), (297_700, "delivered"), (29_770, "canceled")] {
      expect amend(1, 2, kg).status() == 200
      expect_order(1, status, kg)
    }
  })
}

test "of two amendments and a rise in sulfur at once, the latest amount and the rise are booked" {
  with_server(() => {
    plan_the_trip()
    _ = (report(1, 1, 298_600), report(1, 2, 29_770))
    statuses = tasks.map_index(3, i => match i {
      0 => set_sulfur(1, 1_000)
      else => amend(1, 2, 100_000 * i).status()
    })

    kg = admin().get("/plans/1").int_at("steps.1.kg")
    expect statuses == [200, 200, 200] and (kg == 100_000 or kg == 200_000)
    expect_order(1, "open", kg)
    expect_aboard(300_600 - kg, 1_194)
  })
}

test "an amendment that races the next step is booked before it, or refused" {
  with_server(() => {
    plan_the_trip()
    _ = finish(1, 1)
    statuses =
      tasks.map_index(2, i => (if i == 0 { amend(1, 1, 298_600) } else { finish(1, 2) }).status())
    expect statuses == [200, 200] or statuses == [409, 200]
    expect admin().get(only_barge).int_at("total_kg")
      == if statuses[0] == 200 { 2_600 } else { 3_000 }
  })
}

test "whatever fails, an amendment reaches the barge, the order and its steps together, once" {
  set_time_limit(5m)
  with_server(() => {
    plan_for_two_ships()
    _ = report(1, 1, 1_960)
    _ = simulate(() => amend(1, 1, 19_600))
    expect becomes_true(5m, () => amend(1, 1, 19_600).end is :status(200))
    expect admin().get("/barges/1").int_at("total_kg") == 51_900
    expect_order(1, "planned", 19_600)
    expect steps_of(admin().get("/plans/1")) == [(1, 19_600), (2, 30_000), (3, 10_400), (4, 10_000)]
  })
}

// ## The books against what's really aboard

data Wish { batch: Int, kg: Int, max_sulfur_ppm: Int, tolerance_kg: Int, delivered_kg: Int = 0 }

// Acts at random on the only barge, and does to the model whatever the server accepts.
type Shift {
  rng: Rng,
  has_meters: Bool,  // Whether it has readings, tolerances and margins.
  has_slips: Bool,   // Whether its readings are mistyped and amended.
  real: Model = Model {},
  wishes: Map<Int, Wish> = Map(),
  plan_id: Int? = none,
  // Whether anything but its own steps has happened since the plan's last.
  is_disturbed: Bool = false,
  outcomes: Set<Text> = Set(),
}

fn Shift.act(edit self) {
  if @rng.chance(0.6) {
    id = @plan_id else return @plan()
    return if @has_meters and @rng.chance(0.7) { @meter(id) } else { @follow(id) }
  }

  @is_disturbed = true
  (at, batch, kg) = (@rng.below(4), @rng.below(3), 1 << @rng.between(8, 14))
  match @rng.below(8) {
    0 => {
      expect admin().post("{only_barge}/compartments/{at + 1}/cleanings", "").status() == 200
      @real.tanks[at] = Tank {}
    }
    1 => {
      @real.sulfur_ppm[batch] += @rng.between(-100, 300)
      expect set_sulfur(batch + 1, @real.sulfur_ppm[batch]) == 200
    }
    2 => if @real.marks.pop() is some((first, second)) {
      expect admin().delete("/batches/{second + 1}/incompatible/{first + 1}").status() == 204
    } else {
      @real.marks.push((batch, (batch + 1) % 3))
      expect mark(batch + 1, (batch + 1) % 3 + 1) == 204
    }
    3 | 4 => @measure(at, batch, kg)
    else => {
      to = (at + @rng.between(1, 3)) % 4
      status = transfer(admin(), only_barge, at + 1, to + 1, kg).status()
      expect status == if @real.transfer(at, to, kg) { 200 } else { 409 }
      @outcomes.add("transfer {status}")
    }
  }
}

fn Shift.measure(edit self, at: Int, batch: Int, kg: Int) {
  batch_id = batch_in(only_barge, at + 1)
  is_same = batch_id == batch + 1

  // A slip that's corrected does nothing to the model.
  var named: Int? = batch + 1, corrects: Int? = none
  if @rng.chance(0.3) {
    expect measure(only_barge, at + 1, kg / 10, @rng.between(1, 3), sulfur_ppm: 0).status() == 200
    corrects = latest_line(only_barge)
  }

  edit tank = @real.tanks[at]
  if tank.kg > 0 and @rng.chance(0.4) {
    if batch_in(only_barge, at + 1) == batch_id {
      named = none
    } else {
      expect is_refused(measure(only_barge, at + 1, kg, corrects: corrects), "needs_batch")
    }
  }

  expect measure(only_barge, at + 1, kg, named, corrects: corrects).status() == 200
  if named is none { return tank.scale_to(kg) }
  _ = tank.draw(if is_same { max(tank.kg - kg, 0) } else { tank.kg })
  tank.add(Tank.of(batch, kg - tank.kg))
}

fn Shift.plan(edit self) {
  batch = @rng.below(3)
  var ids = List<Int>()
  for _ in 0..2 {
    wish = Wish {
      batch,
      kg: @rng.between(5_000, 30_000),
      max_sulfur_ppm: @real.sulfur_ppm[batch] + 200,
      tolerance_kg: if @has_meters { @rng.below(600) } else { 0 },
    }

    id = add_order(batch + 1, wish.kg, wish.max_sulfur_ppm, wish.tolerance_kg)
    @wishes[id] = wish
    ids.push(id)
  }

  reply = ask_plan(only_barge, ids, margin_kg: if @has_meters { @rng.below(2_000) } else { 0 })
  if reply.status() == 409 { return }
  (@plan_id, @is_disturbed) = (reply.int_at("id"), false)
}

fn Shift.follow(edit self, id: Int) {
  expect_listed_as_read(only_barge)
  shown = admin().get("/plans/{id}")
  if shown.text_at("status") == "stale" {
    expect @is_disturbed and is_refused(finish(id, steps_left(id)[0].number), "plan_stale")
    expect admin().post("/plans/{id}/cancel", "").status() == 200
    @outcomes.add("stale")
    @plan_id = none
    return
  }

  var next = 0
  while shown.json_at("steps.{next}.is_done") == "true" { next += 1 }
  finished = finish(id, shown.int_at("steps.{next}.number"))
  expect finished.json_at("steps.{next}.breaches") == "[]"
  if finished.text_at("status") == "done" { @plan_id = none }
  @is_disturbed = false

  (at, kg) = (shown.int_at("steps.{next}.compartment") - 1, shown.int_at("steps.{next}.kg"))
  action = shown.text_at("steps.{next}.action")
  if action == "load" {
    @real.tanks[at].add(Tank.of(shown.int_at("steps.{next}.batch_id") - 1, kg))
  } else {
    edit wish = @wishes.get(shown.int_at("steps.{next}.order_id")) else panic("it was ordered")
    expect @real.tanks[at].is_mostly(wish.batch)
    expect @real.ppm_of(@real.tanks[at]) <= F64(wish.max_sulfur_ppm)
    _ = @real.tanks[at].draw(kg)
    expect @real.tanks[at].kg >= model.unpumpable_kg
    wish.delivered_kg += kg
  }

  expect not @real.has_clash(@real.tanks[at])
    and @real.imbalance_kg().abs() <= model.balance_limit_kg
  @outcomes.add(action)
}

// Passes a delivery's difference on to its order's other steps, a kilogram at a time.
fn pass_on(edit steps: List<Step>, order_id: Int, excess_kg: Int) {
  for _ in 0..excess_kg.abs() {
    last = steps.find_last_where(step => step.order_id == order_id) else return
    steps[last].kg -= excess_kg.sign()
    if steps[last].kg == 0 { _ = steps.remove(last) }
  }
}

// Reports the next step at another amount than it asks for, whether or not the plan is stale. It
// may mistype that first.
fn Shift.meter(edit self, id: Int) {
  var left = steps_left(id)
  step = left.remove(0)
  spread_kg = [300, 300, 10_000, 60_000][@rng.below(4)]
  (at, kg) = (step.compartment - 1, max(step.kg + @rng.between(-spread_kg, spread_kg), 1))
  (is_load, before) = (step.order_id is none, @real.tanks[at])
  most_kg = if is_load { model.capacity_kg - before.kg } else { before.kg }
  @is_disturbed = true

  // A slip that's amended does nothing to the model, except to the order's other steps.
  slip_kg = if @has_slips { @rng.between(1, 2 * step.kg) } else { kg }
  is_amended = slip_kg != kg and max(slip_kg, kg) <= most_kg
  if is_amended {
    expect report(id, step.number, slip_kg).status() == 200
    if step.order_id is some(order_id) { pass_on(edit left, order_id, slip_kg - step.kg) }
    @outcomes.add("amended")
  }

  reply = if is_amended { amend(id, step.number, kg) } else { report(id, step.number, kg) }
  if kg > most_kg {
    expect is_refused(reply, if is_load { "over_capacity" } else { "not_aboard" })
    @outcomes.add("refused")
    return
  }

  done = steps_of(reply).find((step.number, kg)) else panic("the step is shown as it was reported")
  breaches = json.decode<List<Text>>(reply.json_at("steps.{done}.breaches"))
  var broken = List<Text>()
  if step.order_id is some(order_id) {
    edit wish = @wishes.get(order_id) else panic("it was ordered")
    _ = @real.tanks[at].draw(kg)
    wish.delivered_kg += kg
    pass_on(edit left, order_id, kg - if is_amended { slip_kg } else { step.kg })
    if @real.tanks[at].kg < model.unpumpable_kg { broken.push("below_reach") }
    if wish.delivered_kg > wish.kg + wish.tolerance_kg { broken.push("wrong_amount") }

    // The books may think the fuel worse than it is, so they may list these two when the model
    // doesn't.
    if not before.is_mostly(wish.batch) or breaches.has("wrong_batch") {
      broken.push("wrong_batch")
    }

    if @real.ppm_of(before) > F64(wish.max_sulfur_ppm) or breaches.has("over_sulfur_limit") {
      broken.push("over_sulfur_limit")
    }
  } else {
    @real.tanks[at].add(Tank.of(step.batch_id - 1, kg))
  }

  if @real.has_clash(@real.tanks[at]) { broken.push("incompatible") }
  if @real.imbalance_kg().abs() > model.balance_limit_kg { broken.push("out_of_balance") }
  expect_done(reply, done, kg, step.kg, broken.sorted())
  expect steps_left(id) == left and (reply.text_at("status") == "done") == left.is_empty()
  @outcomes.extend(broken)
  if left.is_empty() { @plan_id = none }
}

fn Shift.check_books(self) {
  shown = admin().get(only_barge)
  expect shown.int_at("imbalance_kg") == @real.imbalance_kg()
  for at, tank in @real.tanks {
    traces = [1, 2, 3].filter(id => tank.traces[id - 1])
    expect shown.int_at("compartments.{at}.kg") == tank.kg
    expect shown.json_at("compartments.{at}.traces") == json.encode(traces)
    expect shown.json_at("compartments.{at}.is_quarantined") == "{@real.has_clash(tank)}"
    expect F64(shown.int_at("compartments.{at}.sulfur_ppm")) >= @real.ppm_of(tank)
  }
}

fn work_shift(seed: Int, has_meters: Bool, has_slips: Bool = false) -> Shift {
  var shift = Shift { rng: random.new(seed), has_meters, has_slips }
  _ = add_barge(small(model.sides))
  _ = add_grades()
  for _ in 0..150 {
    shift.act()
    shift.check_books()
  }

  shift
}

test "through a long shift, the books match the fuel and every ship gets what it ordered" {
  set_time_limit(5m)
  seed = each(0..6)
  with_server(() => {
    shift = work_shift(seed, has_meters: false)
    for id, wish in shift.wishes {
      order = admin().get("/orders/{id}")
      expect order.int_at("delivered_kg") == wish.delivered_kg <= wish.kg
      expect (order.text_at("status") == "delivered") == (wish.delivered_kg == wish.kg)
    }

    expect shift.outcomes.keys().sorted()
      == ["deliver", "load", "stale", "transfer 200", "transfer 409"]
  })
}

test "through a long shift with meters, the books and the orders follow the readings" {
  set_time_limit(5m)
  var outcomes = Set<Text>()
  for seed in 0..6 {
    with_server(() => {
      shift = work_shift(seed, has_meters: true, has_slips: seed >= 4)
      left = if shift.plan_id is some(id) { steps_left(id) } else { [] }
      for id, wish in shift.wishes {
        status = if left.any(step => step.order_id == id) {
          "planned"
        } else if wish.kg - wish.delivered_kg > wish.tolerance_kg {
          "open"
        } else {
          "delivered"
        }

        expect_order(id, status, wish.delivered_kg)
      }

      outcomes.add_all(shift.outcomes)
    })
  }

  expect outcomes.has_all(Set.of(booking.Breach.all.map(breach => "{breach}")))
    and outcomes.has("refused")
    and outcomes.has("amended")
}
