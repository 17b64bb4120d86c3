// A measurement finds that loads or transfers came short.
import keys { KeyChecks }
import server/scenarios
import ../main { server_keys, with_server }
import ./calls {
  Grades, add_barge, add_batch, add_grades, add_order, admin, amend, ask_plan, finish, latest_line,
  measure, only_barge, report, set_sulfur, small, transfer, wide,
}
import ./checks { expect_aboard, is_refused }
import ./setups { Harbor, load_one_tank, set_up_harbor }

with scenarios
with Keys, KeyChecks = server_keys()

test "a load that came short dilutes its leftover less" {
  with_server(() => {
    petrel = add_barge(small(["center"]))
    (heavy, light) = (add_batch(:heavy), add_batch(:light))
    _ = measure(petrel, 1, 500, heavy)
    id = ask_plan(petrel, [add_order(light, 30_000, 1_500)]).int_at("id")
    expect finish(id, 1).int_at("steps.0.sulfur_ppm") == 1_378

    // Only 20 t of the 30 t came aboard.
    expect measure(petrel, 1, 20_500).int_at("compartments.0.sulfur_ppm") == 1_610
    _ = admin().post("/plans/{id}/cancel", "")
    smaller = add_order(light, 20_000, 1_500)
    expect is_refused(ask_plan(petrel, [smaller], may_load: false), "no_compartment")
  })
}

test "a load that came short doesn't outweigh its leftover" {
  with_server(() => {
    petrel = add_barge(small(["center"]))
    (blend, light) = (add_batch(:blend), add_batch(:light))
    _ = measure(petrel, 1, 40_500, blend)
    id = ask_plan(petrel, [add_order(light, 40_000, 5_000)]).int_at("id")
    expect finish(id, 1).status() == 200

    // Only 500 kg of the 40 t came aboard.
    _ = measure(petrel, 1, 41_000)
    expect admin().get("/plans/{id}").text_at("status") == "stale"
  })
}

test "what's missing after a load comes off all of its steps" {
  with_server(() => {
    Harbor { petrel, order, .. } = set_up_harbor()
    plan = ask_plan(petrel, [order])
    expect List.filled_by(3, at => plan.int_at("steps.{at}.kg")) == [20_000, 30_000, 10_000]
    for number in 1..=3 { expect finish(plan.int_at("id"), number).status() == 200 }
    for at in 0..2 {
      expect measure(petrel, at + 1, 15_500).int_at("compartments.{at}.sulfur_ppm") == 1_839
    }
  })
}

// Plans an order on the only barge, reports its load into compartment 1, and cancels the plan.
fn load_and_cancel(batch_id: Int, order_kg: Int, metered_kg: Int? = none) {
  id = ask_plan(only_barge, [add_order(batch_id, order_kg, 5_000)]).int_at("id")
  loaded = if metered_kg is some(kg) { report(id, 1, kg) } else { finish(id, 1) }
  expect loaded.int_at("steps.0.compartment") == 1
  expect admin().post("/plans/{id}/cancel", "").status() == 200
}

// Compartment 1 has 50 t of light fuel booked on 2 t of heavy, and 2 has 100 t of the blend.
fn set_up_short_load() -> Grades {
  (petrel, grades) = (add_barge(wide(2)), add_grades())
  _ = (measure(petrel, 1, 2_000, grades.heavy), measure(petrel, 2, 100_000, grades.blend))
  load_and_cancel(grades.light, 50_000)
  grades
}

fn measured_ppm(kg: Int, batch_id: Int? = none) -> Int {
  measure(only_barge, 1, kg, batch_id).int_at("compartments.0.sulfur_ppm")
}

test "a short load doesn't hide its leftover once a transfer has renamed the compartment" {
  with_server(() => {
    blend = set_up_short_load().blend
    expect transfer(admin(), only_barge, 2, 1, 50_000).status() == 200
    expect measured_ppm(57_000) == 4_641
    strict = add_order(blend, 50_000, 3_500)
    expect is_refused(ask_plan(only_barge, [strict], may_load: false), "no_compartment")
    expect measured_ppm(42_000) == 5_239
  })
}

test "after a sample, what's missing comes off the whole mix" {
  with_server(() => {
    _ = (set_up_short_load(), transfer(admin(), only_barge, 2, 1, 50_000))
    _ = measure(only_barge, 1, 102_000, sulfur_ppm: 2_000)
    expect measured_ppm(57_000) == 2_000
  })
}

test "a short load doesn't hide its leftover under a load of another batch" {
  with_server(() => {
    (petrel, grades) = (add_barge(wide(1)), add_grades())
    _ = measure(petrel, 1, 2_000, grades.heavy)
    load_and_cancel(grades.light, 50_000)
    load_and_cancel(grades.blend, 200_000, metered_kg: 150_000)
    expect measured_ppm(157_000) == 4_233
  })
}

test "a short load doesn't hide its leftover once a measurement has named another batch" {
  with_server(() => {
    expect measured_ppm(52_000, set_up_short_load().blend) == 4_000
    expect 9_215 <= measured_ppm(7_000) <= 30_000
    expect measured_ppm(2_000) == 30_000
  })
}

test "a short transfer doesn't hide its leftover, and doesn't lower the sulfur either" {
  with_server(() => {
    (petrel, grades) = (add_barge(wide(2)), add_grades())
    if each(true, false) {
      _ = (measure(petrel, 1, 2_000, grades.heavy), measure(petrel, 2, 200_000, grades.light))
      expect transfer(admin(), petrel, 2, 1, 100_000).status() == 200
      expect measured_ppm(12_000) == 5_750
    } else {
      _ = (measure(petrel, 1, 100_000, grades.light), measure(petrel, 2, 100_000, grades.heavy))
      expect transfer(admin(), petrel, 2, 1, 50_000).status() == 200
      expect measured_ppm(110_000) == 10_600
    }
  })
}

test "a shortfall comes off the cleanest intake for its sulfur, and off the load for its shares" {
  with_server(() => {
    (petrel, grades) = (add_barge(wide(2)), add_grades())
    _ = (measure(petrel, 1, 2_000, grades.heavy), measure(petrel, 2, 100_000, grades.light))
    load_and_cancel(grades.blend, 100_000)
    expect transfer(admin(), petrel, 2, 1, 50_000).status() == 200

    expect measured_ppm(102_000) == 4_510
    plan = ask_plan(petrel, [add_order(grades.blend, 1_000, 5_000)], may_load: false)
    expect admin().post("/plans/{plan.int_at("id")}/cancel", "").status() == 200

    expect measured_ppm(101_999) == 4_510
    order = add_order(grades.blend, 1_000, 5_000)
    expect is_refused(ask_plan(petrel, [order], may_load: false), "no_compartment")
  })
}

test "transfers that came short leave the same sulfur if they were dirtier, and the same shares" {
  with_server(() => {
    (petrel, grades) = (add_barge(wide(2)), add_grades())
    _ = (measure(petrel, 1, 20_000, grades.light), measure(petrel, 2, 100_000, grades.blend))
    for kg in [17_000, 32_000] { expect transfer(admin(), petrel, 2, 1, kg).status() == 200 }
    expect measured_ppm(20_000) == 3_102
    outlook = admin().get("{petrel}/outlook?batch_id={grades.light}")
    expect outlook.int_at("compartments.0.least_load_kg") == 6_404
  })
}

test "a surplus that's measured away leaves more sulfur than one that's corrected" {
  with_server(() => {
    petrel = load_one_tank().petrel
    expect measured_ppm(310_000) == 1_094
    (corrects, sulfur_ppm) = each((none, 2_905), (some(latest_line(petrel)), 2_840))
    expect measure(petrel, 1, 30_000, corrects: corrects).status() == 200
    expect_aboard(30_000, sulfur_ppm)
  })
}

test "lowering a batch's sulfur doesn't make its short load dirtier" {
  with_server(() => {
    (petrel, batch_id) = (add_barge(wide(1)), add_batch(:blend))
    expect set_sulfur(batch_id, 5_000) == 200
    _ = ask_plan(petrel, [add_order(batch_id, 298_000, 5_000)], margin_kg: 1_000)
    expect report(1, 1, 301_000).status() == 200
    expect set_sulfur(batch_id, 4_800) == 200
    expect measured_ppm(300_500) == 5_000
    expect admin().get("/plans/1").text_at("status") == "open"

    expect set_sulfur(batch_id, 900) == 200
    for kg in [400_000, 30_000] { expect measured_ppm(kg) == 5_000 }
  })
}

test "a short load doesn't multiply a rise in its leftover's sulfur" {
  with_server(() => {
    Harbor { petrel, heavy, .. } = load_one_tank()
    match each("rise first", "measure first", "amend", "correct") {
      "rise first" => {
        expect set_sulfur(heavy, 31_000) == 200
        _ = measure(petrel, 1, 30_000)
      }
      "measure first" => {
        _ = measure(petrel, 1, 30_000)
        expect set_sulfur(heavy, 31_000) == 200
      }
      "amend" => {
        expect set_sulfur(heavy, 31_000) == 200
        _ = (amend(1, 1, 200_000), measure(petrel, 1, 30_000))
      }
      else => {
        _ = measure(petrel, 1, 3_000)
        expect set_sulfur(heavy, 31_000) == 200
        _ = measure(petrel, 1, 30_000, corrects: latest_line(petrel))
      }
    }

    expect_aboard(30_000, 3_840)
  })
}
