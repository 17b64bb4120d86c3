// A long shift of random work, in which the books are held against what's really aboard.
import json
import keys { KeyChecks }
import random { Rng }
import server/scenarios
import ../core/booking
import ../main { server_keys, with_server }
import ./calls {
  add_barge, add_grades, add_order, admin, amend, ask_plan, batch_in, finish, latest_line, mark,
  measure, only_barge, report, set_sulfur, small, transfer,
}
import ./checks {
  Step, expect_done, expect_listed_as_read, expect_order, is_refused, steps_left, steps_of,
}
import ./model { Model, Tank }

with scenarios
with Keys, KeyChecks = server_keys()

data Wish { batch: Int, kg: Int, max_sulfur_ppm: Int, tolerance_kg: Int, delivered_kg: Int = 0 }

// Acts at random on the only barge, and does to the model whatever the server accepts.
type Shift {
  rng: Rng,
  has_meters: Bool,  // Whether it has readings, tolerances and margins.
  has_slips: Bool,   // Whether its readings are mistyped and amended.
  real: Model = Model {},
  wishes: Map<Int, Wish> = Map(),
  plan_id: Int? = none,
  // Whether anything but its own steps has happened since the plan's last.
  is_disturbed: Bool = false,
  outcomes: Set<Text> = Set(),
}

fn Shift.act(edit self) {
  if @rng.chance(0.6) {
    id = @plan_id else return @plan()
    return if @has_meters and @rng.chance(0.7) { @meter(id) } else { @follow(id) }
  }

  @is_disturbed = true
  (at, batch, kg) = (@rng.below(4), @rng.below(3), 1 << @rng.between(8, 14))
  match @rng.below(8) {
    0 => {
      expect admin().post("{only_barge}/compartments/{at + 1}/cleanings", "").status() == 200
      @real.tanks[at] = Tank {}
    }
    1 => {
      @real.sulfur_ppm[batch] += @rng.between(-100, 300)
      expect set_sulfur(batch + 1, @real.sulfur_ppm[batch]) == 200
    }
    2 => if @real.marks.pop() is some((first, second)) {
      expect admin().delete("/batches/{second + 1}/incompatible/{first + 1}").status() == 204
    } else {
      @real.marks.push((batch, (batch + 1) % 3))
      expect mark(batch + 1, (batch + 1) % 3 + 1) == 204
    }
    3 | 4 => @measure(at, batch, kg)
    else => {
      to = (at + @rng.between(1, 3)) % 4
      status = transfer(admin(), only_barge, at + 1, to + 1, kg).status()
      expect status == if @real.transfer(at, to, kg) { 200 } else { 409 }
      @outcomes.add("transfer {status}")
    }
  }
}

fn Shift.measure(edit self, at: Int, batch: Int, kg: Int) {
  batch_id = batch_in(only_barge, at + 1)
  is_same = batch_id == batch + 1

  // A slip that's corrected does nothing to the model.
  var named: Int? = batch + 1, corrects: Int? = none
  if @rng.chance(0.3) {
    expect measure(only_barge, at + 1, kg / 10, @rng.between(1, 3), sulfur_ppm: 0).status() == 200
    corrects = latest_line(only_barge)
  }

  edit tank = @real.tanks[at]
  if tank.kg > 0 and @rng.chance(0.4) {
    if batch_in(only_barge, at + 1) == batch_id {
      named = none
    } else {
      expect is_refused(measure(only_barge, at + 1, kg, corrects: corrects), "needs_batch")
    }
  }

  expect measure(only_barge, at + 1, kg, named, corrects: corrects).status() == 200
  if named is none { return tank.scale_to(kg) }
  _ = tank.draw(if is_same { max(tank.kg - kg, 0) } else { tank.kg })
  tank.add(Tank.of(batch, kg - tank.kg))
}

fn Shift.plan(edit self) {
  batch = @rng.below(3)
  var ids = List<Int>()
  for _ in 0..2 {
    wish = Wish {
      batch,
      kg: @rng.between(5_000, 30_000),
      max_sulfur_ppm: @real.sulfur_ppm[batch] + 200,
      tolerance_kg: if @has_meters { @rng.below(600) } else { 0 },
    }

    id = add_order(batch + 1, wish.kg, wish.max_sulfur_ppm, wish.tolerance_kg)
    @wishes[id] = wish
    ids.push(id)
  }

  reply = ask_plan(only_barge, ids, margin_kg: if @has_meters { @rng.below(2_000) } else { 0 })
  if reply.status() == 409 { return }
  (@plan_id, @is_disturbed) = (reply.int_at("id"), false)
}

fn Shift.follow(edit self, id: Int) {
  expect_listed_as_read(only_barge)
  shown = admin().get("/plans/{id}")
  if shown.text_at("status") == "stale" {
    expect @is_disturbed and is_refused(finish(id, steps_left(id)[0].number), "plan_stale")
    expect admin().post("/plans/{id}/cancel", "").status() == 200
    @outcomes.add("stale")
    @plan_id = none
    return
  }

  var next = 0
  while shown.json_at("steps.{next}.is_done") == "true" { next += 1 }
  finished = finish(id, shown.int_at("steps.{next}.number"))
  expect finished.json_at("steps.{next}.breaches") == "[]"
  if finished.text_at("status") == "done" { @plan_id = none }
  @is_disturbed = false

  (at, kg) = (shown.int_at("steps.{next}.compartment") - 1, shown.int_at("steps.{next}.kg"))
  action = shown.text_at("steps.{next}.action")
  if action == "load" {
    @real.tanks[at].add(Tank.of(shown.int_at("steps.{next}.batch_id") - 1, kg))
  } else {
    edit wish = @wishes.get(shown.int_at("steps.{next}.order_id")) else panic("it was ordered")
    expect @real.tanks[at].is_mostly(wish.batch)
    expect @real.ppm_of(@real.tanks[at]) <= F64(wish.max_sulfur_ppm)
    _ = @real.tanks[at].draw(kg)
    expect @real.tanks[at].kg >= model.unpumpable_kg
    wish.delivered_kg += kg
  }

  expect not @real.has_clash(@real.tanks[at])
    and @real.imbalance_kg().abs() <= model.balance_limit_kg
  @outcomes.add(action)
}

// Passes a delivery's difference on to its order's other steps, a kilogram at a time.
fn pass_on(edit steps: List<Step>, order_id: Int, excess_kg: Int) {
  for _ in 0..excess_kg.abs() {
    last = steps.find_last_where(step => step.order_id == order_id) else return
    steps[last].kg -= excess_kg.sign()
    if steps[last].kg == 0 { _ = steps.remove(last) }
  }
}

// Reports the next step at another amount than it asks for, whether or not the plan is stale. It
// may mistype that first.
fn Shift.meter(edit self, id: Int) {
  var left = steps_left(id)
  step = left.remove(0)
  spread_kg = [300, 300, 10_000, 60_000][@rng.below(4)]
  (at, kg) = (step.compartment - 1, max(step.kg + @rng.between(-spread_kg, spread_kg), 1))
  (is_load, before) = (step.order_id is none, @real.tanks[at])
  most_kg = if is_load { model.capacity_kg - before.kg } else { before.kg }
  @is_disturbed = true

  // A slip that's amended does nothing to the model, except to the order's other steps.
  slip_kg = if @has_slips { @rng.between(1, 2 * step.kg) } else { kg }
  is_amended = slip_kg != kg and max(slip_kg, kg) <= most_kg
  if is_amended {
    expect report(id, step.number, slip_kg).status() == 200
    if step.order_id is some(order_id) { pass_on(edit left, order_id, slip_kg - step.kg) }
    @outcomes.add("amended")
  }

  reply = if is_amended { amend(id, step.number, kg) } else { report(id, step.number, kg) }
  if kg > most_kg {
    expect is_refused(reply, if is_load { "over_capacity" } else { "not_aboard" })
    @outcomes.add("refused")
    return
  }

  done = steps_of(reply).find((step.number, kg)) else panic("the step is shown as it was reported")
  breaches = json.decode<List<Text>>(reply.json_at("steps.{done}.breaches"))
  var broken = List<Text>()
  if step.order_id is some(order_id) {
    edit wish = @wishes.get(order_id) else panic("it was ordered")
    _ = @real.tanks[at].draw(kg)
    wish.delivered_kg += kg
    pass_on(edit left, order_id, kg - if is_amended { slip_kg } else { step.kg })
    if @real.tanks[at].kg < model.unpumpable_kg { broken.push("below_reach") }
    if wish.delivered_kg > wish.kg + wish.tolerance_kg { broken.push("wrong_amount") }

    // The books may think the fuel worse than it is, so they may list these two when the model
    // doesn't.
    if not before.is_mostly(wish.batch) or breaches.has("wrong_batch") {
      broken.push("wrong_batch")
    }

    if @real.ppm_of(before) > F64(wish.max_sulfur_ppm) or breaches.has("over_sulfur_limit") {
      broken.push("over_sulfur_limit")
    }
  } else {
    @real.tanks[at].add(Tank.of(step.batch_id - 1, kg))
  }

  if @real.has_clash(@real.tanks[at]) { broken.push("incompatible") }
  if @real.imbalance_kg().abs() > model.balance_limit_kg { broken.push("out_of_balance") }
  expect_done(reply, done, kg, step.kg, broken.sorted())
  expect steps_left(id) == left and (reply.text_at("status") == "done") == left.is_empty()
  @outcomes.extend(broken)
  if left.is_empty() { @plan_id = none }
}

fn Shift.check_books(self) {
  shown = admin().get(only_barge)
  expect shown.int_at("imbalance_kg") == @real.imbalance_kg()
  for at, tank in @real.tanks {
    traces = [1, 2, 3].filter(id => tank.traces[id - 1])
    expect shown.int_at("compartments.{at}.kg") == tank.kg
    expect shown.json_at("compartments.{at}.traces") == json.encode(traces)
    expect shown.json_at("compartments.{at}.is_quarantined") == "{@real.has_clash(tank)}"
    expect F64(shown.int_at("compartments.{at}.sulfur_ppm")) >= @real.ppm_of(tank)
  }
}

fn work_shift(seed: Int, has_meters: Bool, has_slips: Bool = false) -> Shift {
  var shift = Shift { rng: random.new(seed), has_meters, has_slips }
  _ = add_barge(small(model.sides))
  _ = add_grades()
  for _ in 0..150 {
    shift.act()
    shift.check_books()
  }

  shift
}

test "through a long shift, the books match the fuel and every ship gets what it ordered" {
  set_time_limit(5m)
  seed = each(0..6)
  with_server(() => {
    shift = work_shift(seed, has_meters: false)
    for id, wish in shift.wishes {
      order = admin().get("/orders/{id}")
      expect order.int_at("delivered_kg") == wish.delivered_kg <= wish.kg
      expect (order.text_at("status") == "delivered") == (wish.delivered_kg == wish.kg)
    }

    expect shift.outcomes.keys().sorted()
      == ["deliver", "load", "stale", "transfer 200", "transfer 409"]
  })
}

test "through a long shift with meters, the books and the orders follow the readings" {
  set_time_limit(5m)
  var outcomes = Set<Text>()
  for seed in 0..6 {
    with_server(() => {
      shift = work_shift(seed, has_meters: true, has_slips: seed >= 4)
      left = if shift.plan_id is some(id) { steps_left(id) } else { [] }
      for id, wish in shift.wishes {
        status = if left.any(step => step.order_id == id) {
          "planned"
        } else if wish.kg - wish.delivered_kg > wish.tolerance_kg {
          "open"
        } else {
          "delivered"
        }

        expect_order(id, status, wish.delivered_kg)
      }

      outcomes.add_all(shift.outcomes)
    })
  }

  expect outcomes.has_all(Set.of(booking.Breach.all.map(breach => "{breach}")))
    and outcomes.has("refused")
    and outcomes.has("amended")
}
