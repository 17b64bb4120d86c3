// Schedulers look at the outlook, and ask for plans.
import keys { KeyChecks }
import tasks
import server/scenarios { Reply }
import ../main { server_keys, with_server }
import ./calls {
  add_barge, add_batch, add_grades, add_order, admin, ask_plan, finish, hire, mark, measure, paired,
  small, wide,
}
import ./checks { is_refused, ordered_kg }
import ./setups { Harbor, plan_from_sides, set_up_harbor }

with scenarios
with Keys, KeyChecks = server_keys()

// ## Outlook

test "the outlook says what each leftover would do to a load" {
  with_server(() => {
    petrel = add_barge(small(["port", "starboard", "center"]))
    (heavy, light) = (add_batch(:heavy), add_batch(:light))
    blend = add_batch(:blend)
    _ = (mark(light, blend), measure(petrel, 1, 500, heavy), measure(petrel, 2, 500, blend))

    shown = admin().get("{petrel}/outlook?batch_id={light}&max_sulfur_ppm=2355")
    expect shown.int_at("compartments.0.sulfur_ppm_when_full") == 1_046
    expect shown.int_at("compartments.0.least_load_kg") == 9_500
    expect shown.text_at("compartments.1.obstacle") == "incompatible"
    expect shown.int_at("compartments.2.sulfur_ppm_when_full") == 900
    expect admin().get("{petrel}/outlook?batch_id=99").status() == 404
  })
}

// ## Asking for a plan

test "a plan has the loads, the deliveries and the steps, and moves no fuel" {
  with_server(() => {
    harbor = set_up_harbor()
    plan = ask_plan(harbor.petrel, [harbor.order], may_load: true)
    expect plan.status() == 201 and plan.text_at("status") == "open"
    expect plan.json_at("loads.1")
      == `{"compartment":2,"batch_id":2,"kg":30000,"leftover_kg":500,"sulfur_ppm":1378}`
    expect plan.json_at("deliveries.0")
      == `{"order_id":1,"compartment":1,"kg":30000,"sulfur_ppm":1378}`
    expect plan.int_at("steps.size") == 6
    expect List.filled_by(6, at => plan.int_at("steps.{at}.imbalance_kg"))
      == [-20_000, 10_000, 0, 20_000, -10_000, 0]

    expect admin().get("/plans/{plan.int_at("id")}").body == plan.body
    expect admin().get("{harbor.petrel}/plans").int_at("items.0.id") == plan.int_at("id")
    expect admin().get(harbor.petrel).int_at("total_kg") == 1_000
    expect admin().get("/orders/{harbor.order}").text_at("status") == "planned"
    expect is_refused(admin().post("/orders/{harbor.order}/cancel", ""), "order_not_open")
  })
}

test "a request for a plan is refused with its reason" {
  with_server(() => {
    Harbor { petrel, heavy, light, order } = set_up_harbor()
    expect hire("crew").post("{petrel}/plans", `{"order_ids":[1]}`).status() == 403
    expect ask_plan(petrel, []).status() == 400 and ask_plan(petrel, [order, order]).status() == 400
    expect ask_plan(petrel, [99]).status() == 404 and ask_plan("/barges/9", [order]).status() == 404
    expect is_refused(ask_plan(petrel, [add_order(light, 200_000, 1_500)]), "too_little_room")
    expect is_refused(ask_plan(petrel, [add_order(light, 60_000, 1_100)]), "no_plan_found")
    expect is_refused(ask_plan(petrel, [order], may_load: false), "no_compartment")
    _ = mark(heavy, light)
    expect is_refused(ask_plan(petrel, [order]), "no_compartment")
    expect admin().get("{petrel}/plans").int_at("items.size") == 0
  })
}

test "plans that are asked for at once share neither a barge nor an order" {
  with_server(() => {
    Harbor { petrel, light, order, .. } = set_up_harbor()
    rival = each(
      (copy petrel, add_order(light, 9_000, 5_000)),
      (add_barge(small(["center"]), "Skua"), order),
    )
    wishes = [(petrel, order), rival]
    replies = tasks.map_index(2, i => ask_plan(wishes[i].0, [wishes[i].1]))
    expect replies.map(reply => reply.status()).sorted() == [201, 409]
    expect admin().get("/orders?status=planned").int_at("items.size") == 1
  })
}

// ## Margins

test "a margin keeps steps inside the balance limit, and leaves fuel within reach" {
  with_server(() => {
    Harbor { petrel, order, .. } = set_up_harbor()
    expect ask_plan(petrel, [order], margin_kg: -1).status() == 400
    for kg in [20_000, Int.max_value()] {
      expect is_refused(ask_plan(petrel, [order], margin_kg: kg), "margin_too_wide")
    }

    plan = ask_plan(petrel, [order], margin_kg: 1_000)
    expect plan.int_at("loads.0.kg") + plan.int_at("loads.1.kg") == 62_000

    // It's the real limit that makes a plan stale.
    _ = admin().put("{petrel}/balance-limit", `{"balance_limit_kg":19000}`)
    for at in 0..plan.int_at("steps.size") {
      expect plan.int_at("steps.{at}.imbalance_kg").abs() <= 19_000
      expect finish(1, at + 1).status() == 200
    }

    for at in 0..2 {
      expect admin().get(petrel).int_at("compartments.{at}.kg") == 1_500
    }
  })
}

test "a margin takes room at the top and at the bottom of a compartment" {
  with_server(() => {
    (petrel, light) = (add_barge(wide(1)), add_batch(:light))
    _ = measure(petrel, 1, 2_000, light)
    expect is_refused(
      ask_plan(petrel, [add_order(light, 396_001, 5_000)], margin_kg: 1_000),
      "too_little_room",
    )
    expect ask_plan(petrel, [add_order(light, 396_000, 5_000)], margin_kg: 1_000)
        .int_at("loads.0.kg")
      == 397_000
  })
}

test "a barge that starts within its limit but not its margin is planned" {
  with_server(() => {
    plan = plan_from_sides(61_500, 42_000, 40_000)
    expect plan.status() == 201 and ordered_kg(plan) == 40_000
  })
}

// ## Another batch's cargo

// Plans 400 t of light fuel on a barge with these amounts of the blend, in pairs of compartments.
fn plan_beside_cargo(pairs_kg: [Int], margin_kg: Int = 0) -> Reply {
  (petrel, grades) = (add_barge(paired(pairs_kg.size, 20_000)), add_grades())
  for at in 0..2 * pairs_kg.size {
    if pairs_kg[at / 2] > 0 { _ = measure(petrel, at + 1, pairs_kg[at / 2], grades.blend) }
  }

  ask_plan(petrel, [add_order(grades.light, 400_000, 5_000)], margin_kg: margin_kg)
}

// Expects the plan to load and deliver from just that pair, counting from 0.
fn expect_pair(plan: Reply, pair: Int, load_kg: Int, sulfur_ppm: Int) {
  expect plan.int_at("loads.size") == 2 and plan.int_at("deliveries.size") == 2
  for at in 0..2 {
    expect plan.int_at("loads.{at}.compartment") == 2 * pair + at + 1
    expect plan.int_at("loads.{at}.kg") == load_kg
    expect plan.int_at("deliveries.{at}.sulfur_ppm") == sulfur_ppm
  }
}

test "a plan spares another batch's cargo if a pair with little or none of it will serve" {
  with_server(() => {
    (left_kg, margin_kg, load_kg, sulfur_ppm) =
      each((0, 0, 202_000, 900), (3_000, 1_000, 200_000, 946))
    var pairs_kg = [100_000, 100_000]
    free = each(1, 0)
    pairs_kg[free] = left_kg
    expect_pair(plan_beside_cargo(pairs_kg, margin_kg), free, load_kg, sulfur_ppm)
  })
}

test "a plan still loads onto another batch's cargo if nothing else will serve" {
  with_server(() => expect_pair(plan_beside_cargo([100_000]), 0, 102_000, 2_435))
}
