// Crews follow a plan as it was made, until it's done, stale or canceled.
import keys { KeyChecks }
import tasks
import server/scenarios { becomes_true }
import ../main { server_keys, with_server }
import ./calls {
  add_barge, add_batch, add_order, admin, ask_plan, finish, hire, mark, measure, set_sulfur, small,
  transfer, wide,
}
import ./checks { is_refused }
import ./setups { Harbor, set_up_harbor, set_up_one_tank }

with scenarios
with Keys, KeyChecks = server_keys()

test "a crew follows a plan to its end, and the next trip starts from what's left" {
  with_server(() => {
    Harbor { petrel, heavy, light, order } = set_up_harbor()
    plan = ask_plan(petrel, [order])
    id = plan.int_at("id")
    expect hire("scheduler").post("/plans/{id}/steps/1/done", "").status() == 403
    expect is_refused(finish(id, 2), "not_next_step")

    for at in 0..6 {
      as_planned = `true,"planned_kg":` + plan.json_at("steps.{at}.kg") + `,"breaches":[]`
      expect finish(id, at + 1).json_at("steps.{at}")
        == plan.json_at("steps.{at}").replace("false", as_planned)
      expect admin().get(petrel).int_at("imbalance_kg") == plan.int_at("steps.{at}.imbalance_kg")
    }

    expect admin().get("/plans/{id}").text_at("status") == "done"
    expect is_refused(finish(id, 6), "plan_not_open")
    delivered = admin().get("/orders/{order}")
    expect delivered.text_at("status") == "delivered" and delivered.int_at("delivered_kg") == 60_000

    left = admin().get(petrel)
    expect left.int_at("compartments.0.kg") == 500
      and left.int_at("compartments.0.sulfur_ppm") == 1_378
    expect left.json_at("compartments.0.traces") == "[{heavy},{light}]"
    expect is_refused(ask_plan(petrel, [order]), "order_not_open")
    expect ask_plan(petrel, [add_order(light, 60_000, 1_000)]).int_at("loads.0.sulfur_ppm") == 908
  })
}

test "a plan that would now break a rule promises nothing, and can't be followed" {
  with_server(() => {
    Harbor { petrel, heavy, light, order } = set_up_harbor()
    id = ask_plan(petrel, [order]).int_at("id")
    hazard = each("incompatible", "over_sulfur_limit", "below_reach", "out_of_balance")
    match hazard {
      "incompatible" => _ = mark(heavy, light)
      "over_sulfur_limit" => expect set_sulfur(light, 1_100) == 200
      "below_reach" => for number in [1, 2] { _ = measure(petrel, number, 499) }
      else => _ = admin().put("{petrel}/balance-limit", `{"balance_limit_kg":19999}`)
    }

    shown = admin().get("/plans/{id}")
    expect shown.text_at("status") == "stale" and shown.text_at("hazard") == hazard
    expect shown.json_at("steps") == "[]" and shown.json_at("deliveries") == "[]"
    expect is_refused(finish(id, 1), "plan_stale")
  })
}

test "a barge's list of plans calls a stale plan stale" {
  with_server(() => {
    Harbor { petrel, heavy, light, order } = set_up_one_tank()
    _ = (ask_plan(petrel, [order]), mark(heavy, light))
    expect admin().get("/plans/1").text_at("status") == "stale"
    expect admin().get("{petrel}/plans").json_at("items")
      == `[{"id":1,"barge_id":1,"status":"stale"}]`

    _ = admin().delete("/batches/{heavy}/incompatible/{light}")
    expect admin().get("/plans/1").text_at("status") == "open"
    expect admin().get("{petrel}/plans").text_at("items.0.status") == "open"
  })
}

test "a plan is stale once another batch would outweigh the one that was ordered" {
  with_server(() => {
    (petrel, light) = (add_barge(small(["center", "center"])), add_batch(:light))
    blend = add_batch(:blend)
    _ = measure(petrel, 2, 90_000, blend)
    id = ask_plan(petrel, [add_order(light, 10_000, 5_000)]).int_at("id")

    next = each(1, 2)
    if next == 2 { expect finish(id, 1).status() == 200 }
    if each(true, false) {
      expect measure(petrel, 1, 75_000, blend).status() == 200
    } else {
      // Neither of these is enough to rename a compartment that has been loaded.
      for kg in [9_000, 18_000] { expect transfer(admin(), petrel, 2, 1, kg).status() == 200 }
    }

    shown = admin().get("/plans/{id}")
    expect shown.text_at("status") == "stale" and shown.text_at("hazard") == "wrong_batch"
    expect is_refused(finish(id, next), "plan_stale")
  })
}

test "a load on top of another batch is delivered only once all of its steps are done" {
  with_server(() => {
    petrel = add_barge(small(["port", "starboard"]))
    (light, blend) = (add_batch(:light), add_batch(:blend))
    for number in [1, 2] { _ = measure(petrel, number, 40_500, blend) }
    plan = ask_plan(petrel, [add_order(light, 80_000, 5_000)])
    id = plan.int_at("id")
    expect plan.int_at("steps.0.kg") == 20_000 and finish(id, 1).text_at("status") == "open"

    if each(true, false) {
      for number in 2..=plan.int_at("steps.size") { expect finish(id, number).status() == 200 }
    } else {
      _ = admin().post("/plans/{id}/cancel", "")
      small = add_order(light, 1_000, 5_000)
      expect is_refused(ask_plan(petrel, [small], may_load: false), "no_compartment")
    }
  })
}

test "a compartment that a delivery empties keeps its trace" {
  with_server(() => {
    petrel = add_barge(wide(1, unpumpable_kg: 0))
    (light, heavy) = (add_batch(:light), add_batch(:heavy))
    _ = (mark(light, heavy), measure(petrel, 1, 10_000, heavy))
    id = ask_plan(petrel, [add_order(heavy, 10_000, 35_000)]).int_at("id")
    expect finish(id, 1).text_at("status") == "done"

    shown = admin().get(petrel)
    expect shown.int_at("compartments.0.kg") == 0
    expect shown.json_at("compartments.0.traces") == "[{heavy}]"
    expect is_refused(ask_plan(petrel, [add_order(light, 10_000, 5_000)]), "no_compartment")
  })
}

test "a step that two crews report at once is done once" {
  with_server(() => {
    Harbor { petrel, order, .. } = set_up_harbor()
    id = ask_plan(petrel, [order]).int_at("id")
    expect tasks.map_index(2, _ => finish(id, 1).status()).sorted() == [200, 409]
    expect admin().get(petrel).int_at("total_kg") == 21_000
  })
}

test "whatever fails, a delivery leaves the barge and reaches the order together" {
  set_time_limit(5m)
  with_server(() => {
    Harbor { petrel, order, .. } = set_up_harbor()
    id = ask_plan(petrel, [order]).int_at("id")
    for number in 1..=3 { _ = finish(id, number) }
    _ = simulate(() => finish(id, 4))
    expect becomes_true(5m, () => finish(id, 4).end is :status(409))
    expect admin().get(petrel).int_at("total_kg") == 41_000
    expect admin().get("/orders/{order}").int_at("delivered_kg") == 20_000
  })
}

test "a trip that's cut short is planned again for what's still owed, from the fuel aboard" {
  with_server(() => {
    Harbor { petrel, order, .. } = set_up_harbor()
    first = ask_plan(petrel, [order]).int_at("id")
    for number in 1..=4 { _ = finish(first, number) }
    expect hire("crew").post("/plans/{first}/cancel", "").status() == 403
    canceled = admin().post("/plans/{first}/cancel", "")
    expect canceled.text_at("status") == "canceled" and canceled.int_at("steps.size") == 4
    expect is_refused(finish(first, 5), "plan_not_open")

    second = ask_plan(petrel, [order], may_load: false)
    expect second.json_at("loads") == "[]"
    expect second.int_at("deliveries.0.kg") + second.int_at("deliveries.1.kg") == 40_000
    expect is_refused(admin().post("/plans/{first}/cancel", ""), "plan_not_open")
    for number in 1..=second.int_at("steps.size") { _ = finish(second.int_at("id"), number) }
    expect admin().get("/orders/{order}").int_at("delivered_kg") == 60_000
    expect admin().get(petrel).int_at("total_kg") == 1_000
  })
}

test "canceling a plan leaves its finished orders delivered" {
  with_server(() => {
    (petrel, light) = (add_barge(small(["center"])), add_batch(:light))
    (first, second) = (add_order(light, 5_000, 900), add_order(light, 7_000, 900))
    id = ask_plan(petrel, [second, first]).int_at("id")
    _ = (finish(id, 1), finish(id, 2), admin().post("/plans/{id}/cancel", ""))
    expect admin().get("/orders/{second}").text_at("status") == "delivered"
    expect admin().get("/orders/{first}").text_at("status") == "open"
  })
}

test "canceling a plan leaves an order delivered if it's within its tolerance" {
  with_server(() => {
    Harbor { petrel, light, .. } = set_up_harbor()
    (tolerance_kg, status) = each((10_000, "delivered"), (9_999, "open"))
    order = add_order(light, 60_000, 1_500, tolerance_kg)
    id = ask_plan(petrel, [order]).int_at("id")
    for number in 1..=5 { _ = finish(id, number) }
    expect admin().get("/orders/{order}").text_at("status") == "planned"

    _ = admin().post("/plans/{id}/cancel", "")
    shown = admin().get("/orders/{order}")
    expect shown.int_at("delivered_kg") == 50_000 and shown.text_at("status") == status
  })
}
