// Crews report steps with meter readings, which may differ from the plan.
import keys { KeyChecks }
import random
import tasks
import server/scenarios { becomes_true }
import ../main { server_keys, with_server }
import ./calls {
  add_barge, add_batch, add_order, admin, ask_plan, finish, mark, measure, paired, report, small,
  wide,
}
import ./checks { expect_done, expect_order, expect_refused, is_refused, ordered_kg, steps_of }
import ./setups { Harbor, plan_for_two_ships, plan_from_sides, set_up_one_tank }

with scenarios
with Keys, KeyChecks = server_keys()

test "a reading is booked even on a stale plan, unless it can't have happened" {
  with_server(() => {
    Harbor { petrel, order, .. } = set_up_one_tank()
    expect ask_plan(petrel, [order]).int_at("loads.0.kg") == 298_000
    for kg in [398_001, Int.max_value()] { expect_refused("over_capacity", () => report(1, 1, kg)) }

    loaded = report(1, 1, 297_900)
    expect loaded.text_at("status") == "stale" and loaded.text_at("hazard") == "below_reach"
    expect_done(loaded, 0, 297_900, 298_000, [])
    expect loaded.int_at("loads.0.kg") == 297_900 and loaded.int_at("loads.0.leftover_kg") == 2_000
    expect admin().get("{petrel}/logbook").int_at("items.0.kg") == 299_900

    expect is_refused(finish(1, 2), "plan_stale")
    for kg in [299_901, Int.max_value()] { expect_refused("not_aboard", () => report(1, 2, kg)) }
    expect_done(report(1, 2, 298_000), 1, 298_000, 298_000, ["below_reach"])
    expect admin().get(petrel).int_at("compartments.0.kg") == 1_900
    expect_order(order, "delivered", 298_000)
  })
}

test "a report gives 1 kg or more, or else no amount" {
  with_server(() => {
    Harbor { petrel, order, .. } = set_up_one_tank()
    _ = ask_plan(petrel, [order])
    for body in [`{"kg":0}`, `{"kg":-1}`, `{"kg":1.5}`, `{"kgs":100}`, `{"kg"`] {
      expect admin().post("/plans/1/steps/1/done", body).status() == 400
    }

    expect_done(
      admin().post("/plans/1/steps/1/done", each("\{}", `{"kg":null}`)),
      0,
      298_000,
      298_000,
      [],
    )
  })
}

test "a step that was pumped as its plan went stale isn't planned again" {
  with_server(() => {
    (petrel, blend) = (add_barge(wide(2)), add_batch(:blend))
    for number in [1, 2] { _ = measure(petrel, number, 302_000, blend) }
    order = add_order(blend, 600_000, 5_000)
    plan = ask_plan(petrel, [order])
    expect plan.int_at("steps.size") == 2 and plan.int_at("steps.1.kg") == 300_000
    _ = measure(petrel, plan.int_at("steps.1.compartment"), 301_900)

    reported = report(1, 1, 300_000)
    expect reported.text_at("status") == "stale"
    expect_done(reported, 0, 300_000, 300_000, [])
    expect_order(order, "planned", 300_000)
    expect_refused("not_next_step", () => report(1, 1, 300_000))

    _ = admin().post("/plans/1/cancel", "")
    expect_refused("plan_not_open", () => report(1, 2, 300_000))
    expect ordered_kg(ask_plan(petrel, [order])) == 300_000
  })
}

test "steps that were pumped after a late mark are booked, and say what they broke" {
  with_server(() => {
    Harbor { petrel, heavy, light, order } = set_up_one_tank()
    _ = (ask_plan(petrel, [order]), mark(light, heavy))
    expect_done(report(1, 1, 20_000), 0, 20_000, 298_000, ["incompatible"])
    shown = admin().get(petrel)
    expect shown.json_at("compartments.0.is_quarantined") == "true"
    expect shown.int_at("compartments.0.kg") == 22_000
    expect shown.int_at("compartments.0.sulfur_ppm") == 3_546

    delivered = report(1, 2, 10_000)
    expect_done(delivered, 1, 10_000, 298_000, ["incompatible", "over_sulfur_limit"])
    expect delivered.text_at("status") == "done" and ordered_kg(delivered) == 10_000
    expect_order(order, "open", 10_000)

    // The record outlasts the mark.
    _ = admin().delete("/batches/{light}/incompatible/{heavy}")
    expect admin().get("/plans/1").body == delivered.body
  })
}

test "an excess drops an order's last step, and the other steps keep their numbers" {
  with_server(() => {
    plan_for_two_ships()
    expect_done(report(1, 1, 30_200), 0, 30_200, 20_000, ["below_reach", "out_of_balance"])
    expect steps_of(admin().get("/plans/1")) == [(1, 30_200), (2, 29_800), (4, 10_000)]
    expect_order(1, "planned", 30_200)

    expect_done(report(1, 2, 29_900), 1, 29_900, 29_800, [])
    expect_order(1, "delivered", 60_100)
    expect_refused("not_next_step", () => report(1, 3, 10_000))
    expect finish(1, 4).text_at("status") == "done"
  })
}

test "an order that's left short can go to another barge while its first plan goes on" {
  with_server(() => {
    plan_for_two_ships()
    _ = (finish(1, 1), finish(1, 2))
    expect report(1, 3, 9_000).text_at("status") == "open"
    expect_order(1, "open", 59_000)
    expect ordered_kg(ask_plan(add_barge(small(["center"]), "Skua"), [1])) == 1_000

    // However the first plan ends, it leaves that order alone.
    if each(true, false) {
      expect finish(1, 4).text_at("status") == "done"
    } else {
      expect admin().post("/plans/1/cancel", "").status() == 200
    }

    expect_order(1, "planned", 59_000)

    // What's too much goes by all that the ship has had.
    expect report(2, 1, 2_000).status() == 200
    expect_done(report(2, 2, 1_101), 1, 1_101, 1_000, ["wrong_amount"])
    expect_order(1, "delivered", 60_101)
  })
}

test "of two readings of a step and a cancellation at once, at most one reading is booked" {
  with_server(() => {
    plan_for_two_ships()
    cancels = each(0..4)  // Which caller cancels, if any does.
    statuses = tasks.map_index(3, i => if i == cancels {
      admin().post("/plans/1/cancel", "").status()
    } else {
      report(1, 1, 19_000 + i).status()
    })

    booked = [0, 1, 2].filter(i => i != cancels and statuses[i] == 200).map(i => 19_000 + i)
    expect statuses.all(status => status == 200 or status == 409)
    expect if cancels == 3 {
      booked.size == 1
    } else {
      booked.size <= 1 and statuses[cancels] == 200
    }

    expect_order(1, if cancels == 3 { "planned" } else { "open" }, booked.sum())
    expect admin().get("/barges/1").int_at("total_kg") == 71_500 - booked.sum()
  })
}

test "whatever fails, a reading is booked once, along with the change to the order's last step" {
  set_time_limit(5m)
  with_server(() => {
    plan_for_two_ships()
    _ = simulate(() => report(1, 1, 19_600))
    expect becomes_true(5m, () => report(1, 1, 19_600).end is :status(409))
    expect admin().get("/barges/1").int_at("total_kg") == 51_900
    expect_order(1, "planned", 19_600)
    expect steps_of(admin().get("/plans/1")) == [(1, 19_600), (2, 30_000), (3, 10_400), (4, 10_000)]
  })
}

// ## With a margin

test "with a margin, a trip goes on through small differences, and ends by the order's tolerance" {
  with_server(() => {
    Harbor { petrel, order, .. } = set_up_one_tank()
    expect steps_of(ask_plan(petrel, [order], margin_kg: 1_000)) == [(1, 299_000), (2, 298_000)]
    expect report(1, 1, 298_600).text_at("status") == "open"
    loaded = admin().get(petrel)
    expect loaded.int_at("compartments.0.kg") == 300_600
    expect loaded.int_at("compartments.0.sulfur_ppm") == 1_094

    (kg, left_kg, status) = each((297_700, 2_900, "delivered"), (297_699, 2_901, "open"))
    delivered = report(1, 2, kg)
    expect delivered.text_at("status") == "done"
    expect_done(delivered, 1, kg, 298_000, [])
    expect_order(order, status, kg)
    expect admin().get(petrel).int_at("compartments.0.kg") == left_kg
    if status == "open" { expect ordered_kg(ask_plan(petrel, [order])) == 301 }
  })
}

test "a shortfall is made up by the order's last step" {
  with_server(() => {
    var steps = steps_of(plan_from_sides(102_000, 102_000, 100_000))
    steps[0].1 -= 400
    steps[steps.size - 1].1 += 400
    reported = report(1, 1, steps[0].1)
    expect reported.text_at("status") == "open" and steps_of(reported) == steps

    for (number, _) in steps[1..] { expect finish(1, number).status() == 200 }
    expect_order(1, "delivered", 100_000)
    (_, last_kg) = steps[steps.size - 1]
    expect_done(admin().get("/plans/1"), steps.size - 1, last_kg, last_kg, [])
  })
}

test "a first step that pumps the whole order ends the plan" {
  with_server(() => {
    planned_kg = plan_from_sides(102_000, 102_000, 100_000).int_at("steps.0.kg")
    kg = each(100_000, 100_001)
    reported = report(1, 1, kg)
    expect reported.text_at("status") == "done" and steps_of(reported) == [(1, kg)]
    expect_order(1, "delivered", kg)
    expect_done(
      reported,
      0,
      kg,
      planned_kg,
      if kg == 100_000 {
        ["out_of_balance"]
      } else {
        ["below_reach", "out_of_balance", "wrong_amount"]
      },
    )
  })
}

test "with a margin, a long trip whose every step is up to 0.1% off is never stale" {
  seed = each(0..4)
  with_server(() => {
    (petrel, blend) = (add_barge(paired(5, 100_000)), add_batch(:blend))
    orders: List<Int> = [500_000, 700_000, 400_000].map(kg => add_order(blend, kg, 5_000, 1_000))
    var plan = ask_plan(petrel, orders, margin_kg: 5_000)
    var rng = random.new(seed)
    var total_kg = 0
    var at = 0
    while plan.text_at("status") == "open" {
      (number, planned_kg) = steps_of(plan)[at]
      kg = planned_kg + rng.between(-planned_kg / 1_000, planned_kg / 1_000)
      total_kg += if plan.text_at("steps.{at}.action") == "load" { kg } else { -kg }
      plan = report(1, number, kg)
      expect_done(plan, at, kg, planned_kg, [])
      at += 1
    }

    expect plan.text_at("status") == "done" and admin().get(petrel).int_at("total_kg") == total_kg
    expect admin().get("/orders?status=delivered").int_at("items.size") == 3
  })
}
