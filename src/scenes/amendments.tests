// Crews amend a mistyped meter reading.
import keys { KeyChecks }
import tasks
import server/scenarios { becomes_true }
import ../main { server_keys, with_server }
import ./calls {
  add_barge, add_batch, add_order, admin, amend, ask_plan, finish, hire, latest_line, measure,
  only_barge, report, set_sulfur, wide,
}
import ./checks {
  expect_aboard, expect_done, expect_order, expect_refused, ordered_kg, steps_left, steps_of,
}
import ./setups { mistype_the_delivery, plan_for_two_ships, plan_from_sides, plan_the_trip }

with scenarios
with Keys, KeyChecks = server_keys()

test "a mistyped load is amended, sulfur and all, and its plan is open again" {
  with_server(() => {
    plan_the_trip()
    expect report(1, 1, 29_860).text_at("status") == "stale"
    expect_aboard(31_860, 2_727)
    for kg in [398_001, Int.max_value()] { expect_refused("over_capacity", () => amend(1, 1, kg)) }
    for body in [`{"kg":0}`, `{"kg":-1}`, `{"kg":null}`, `{"kg":1,"kgs":1}`, "\{}", ""] {
      expect admin().put("/plans/1/steps/1/kg", body).status() == 400
    }

    amended = amend(1, 1, 298_600)
    expect amended.text_at("status") == "open" and amended.int_at("steps.0.sulfur_ppm") == 1_094
    expect_done(amended, 0, 298_600, 299_000, [])
    expect_aboard(300_600, 1_094)

    logbook = admin().get("{only_barge}/logbook")
    for at, (event, kg) in [("amended", 300_600), ("loaded", 31_860)] {
      expect logbook.text_at("items.{at}.event") == event and logbook.int_at("items.{at}.kg") == kg
    }

    expect_refused(
      "not_correctable",
      () => measure(only_barge, 1, 300_000, corrects: latest_line(only_barge)),
    )
  })
}

test "a mistyped delivery is amended, however often, and its order goes by the latest amount" {
  with_server(() => {
    plan_the_trip()
    _ = report(1, 1, 298_600)
    expect report(1, 2, 29_770).text_at("status") == "done"
    expect_order(1, "open", 29_770)

    for _ in 0..2 {
      expect_done(amend(1, 2, 297_700), 1, 297_700, 298_000, [])
      expect_order(1, "delivered", 297_700)
      expect_aboard(2_900, 1_094)
    }

    expect amend(1, 2, 297_699).text_at("status") == "done"
    expect_order(1, "open", 297_699)
    expect ordered_kg(ask_plan(only_barge, [1])) == 301
  })
}

test "an amended step has the breaches of its new amount" {
  with_server(() => {
    plan_the_trip()
    _ = report(1, 1, 298_600)
    expect_done(report(1, 2, 299_700), 1, 299_700, 298_000, ["below_reach", "wrong_amount"])
    for kg in [300_601, Int.max_value()] { expect_refused("not_aboard", () => amend(1, 2, kg)) }

    expect_done(amend(1, 2, 300_600), 1, 300_600, 298_000, ["below_reach", "wrong_amount"])
    expect_aboard(0, 0)
    expect_done(amend(1, 2, 297_700), 1, 297_700, 298_000, [])
    expect_aboard(2_900, 1_094)
  })
}

test "an order's remaining steps take up an amendment" {
  with_server(() => {
    (petrel, blend) = (add_barge(wide(2)), add_batch(:blend))
    for number in [1, 2] { _ = measure(petrel, number, 302_000, blend) }
    _ = ask_plan(petrel, [add_order(blend, 600_000, 5_000)])
    expect report(1, 1, 30_000).text_at("status") == "stale"

    amended = amend(1, 1, 300_000)
    expect amended.text_at("status") == "open" and steps_of(amended) == [(1, 300_000), (2, 300_000)]
    expect_order(1, "planned", 300_000)
  })
}

test "steps that a mistyped reading dropped stay dropped" {
  with_server(() => {
    planned = plan_from_sides(102_000, 102_000, 100_000)
    (planned_kg, at) = (planned.int_at("steps.0.kg"), planned.int_at("steps.0.compartment") - 1)
    reported = report(1, 1, 100_000)
    expect reported.text_at("status") == "done"
    expect_done(reported, 0, 100_000, planned_kg, ["out_of_balance"])

    amended = amend(1, 1, 10_000)
    expect amended.text_at("status") == "done" and steps_of(amended) == [(1, 10_000)]
    expect_done(amended, 0, 10_000, planned_kg, [])
    expect admin().get(only_barge).int_at("compartments.{at}.kg") == 92_000
    expect_order(1, "open", 10_000)
  })
}

test "crews amend a step from its report until the next step or the compartment's next line" {
  with_server(() => {
    plan_the_trip()
    expect_refused("not_correctable", () => amend(1, 1, 298_600))
    _ = finish(1, 1)
    for number in [0, 2, 3] {
      expect_refused("not_correctable", () => amend(1, number, 298_600))
    }

    expect amend(2, 1, 298_600).status() == 404

    (path, body) = ("/plans/1/steps/1/kg", `{"kg":298600}`)
    expect hire("scheduler").put(path, body).status() == 403
    expect hire("crew").put(path, body).status() == 200
    expect_aboard(300_600, 1_094)

    _ = finish(1, 2)
    expect_refused("not_correctable", () => amend(1, 1, 298_600))
    _ = measure(only_barge, 1, 2_600)
    expect_refused("not_correctable", () => amend(1, 2, 298_000))
  })
}

test "a step can't be amended once its plan has gone on in another compartment" {
  with_server(() => {
    plan_for_two_ships()
    _ = (finish(1, 1), finish(1, 2))
    expect_refused("not_correctable", () => amend(1, 1, 19_000))
    expect amend(1, 2, 29_000).status() == 200
  })
}

test "an amendment can drop an order's steps, and end the plan" {
  with_server(() => {
    plan_for_two_ships()
    _ = finish(1, 1)
    expect steps_of(amend(1, 1, 30_000)) == [(1, 30_000), (2, 30_000), (4, 10_000)]
    expect amend(1, 1, 29_999).text_at("hazard") == "below_reach"
    expect steps_left(1).map(step => step.kg) == [30_001, 10_000]
  })

  with_server(() => {
    _ = (plan_from_sides(102_000, 102_000, 100_000), finish(1, 1))
    expect amend(1, 1, 100_000).text_at("status") == "done"
    expect_order(1, "delivered", 100_000)
  })
}

test "a canceled plan's step is amended, and its other steps take up nothing" {
  with_server(() => {
    _ = (plan_from_sides(102_000, 102_000, 100_000), finish(1, 1))
    _ = admin().post("/plans/1/cancel", "")
    before = steps_left(1)
    for (kg, status) in [(100_000, "delivered"), (10_000, "open")] {
      expect amend(1, 1, kg).text_at("status") == "canceled" and steps_left(1) == before
      expect_order(1, status, kg)
    }
  })
}

test "a step can't be amended once a later plan has pumped its compartment" {
  with_server(() => {
    (petrel, blend) = (add_barge(wide(1)), add_batch(:blend))
    _ = measure(petrel, 1, 302_000, blend)
    for id in [1, 2] {
      _ = (ask_plan(petrel, [add_order(blend, 1_000, 5_000)]), finish(id, 1))
    }

    expect_refused("not_correctable", () => amend(1, 1, 900))
    expect amend(2, 1, 900).status() == 200
  })
}

test "an amendment may find a canceled order delivered, but never reopens it" {
  with_server(() => {
    mistype_the_delivery()
    expect admin().post("/orders/1/cancel", "").status() == 200
    for (kg, status) in [(297_699, "canceled"), (297_700, "delivered"), (29_770, "canceled")] {
      expect amend(1, 2, kg).status() == 200
      expect_order(1, status, kg)
    }
  })
}

test "of two amendments and a rise in sulfur at once, the latest amount and the rise are booked" {
  with_server(() => {
    mistype_the_delivery()
    statuses = tasks.map_index(3, i => match i {
      0 => set_sulfur(1, 1_000)
      else => amend(1, 2, 100_000 * i).status()
    })

    kg = admin().get("/plans/1").int_at("steps.1.kg")
    expect statuses == [200, 200, 200] and (kg == 100_000 or kg == 200_000)
    expect_order(1, "open", kg)
    expect_aboard(300_600 - kg, 1_194)
  })
}

test "an amendment that races the next step is booked before it, or refused" {
  with_server(() => {
    plan_the_trip()
    _ = finish(1, 1)
    statuses =
      tasks.map_index(2, i => (if i == 0 { amend(1, 1, 298_600) } else { finish(1, 2) }).status())
    expect statuses == [200, 200] or statuses == [409, 200]
    expect admin().get(only_barge).int_at("total_kg")
      == if statuses[0] == 200 { 2_600 } else { 3_000 }
  })
}

test "whatever fails, an amendment reaches the barge, the order and its steps together, once" {
  set_time_limit(5m)
  with_server(() => {
    plan_for_two_ships()
    _ = report(1, 1, 1_960)
    _ = simulate(() => amend(1, 1, 19_600))
    expect becomes_true(5m, () => amend(1, 1, 19_600).end is :status(200))
    expect admin().get("/barges/1").int_at("total_kg") == 51_900
    expect_order(1, "planned", 19_600)
    expect steps_of(admin().get("/plans/1")) == [(1, 19_600), (2, 30_000), (3, 10_400), (4, 10_000)]
  })
}
