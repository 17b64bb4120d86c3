import ./helpers { blend, heavy, heavy_and_blend, holding, light, tank }
import ./trip { Order }

// It leans 8 t to port, where there's light fuel. To starboard there's a leftover of heavy fuel.
fn as_reported() -> Barge {
  compartments = [holding(:port, light, 10_000), holding(:starboard, heavy, 2_000)]
  Barge { balance_limit_kg: 10_000, compartments }
}

// The same barge, with another limit and nothing aboard.
fn as_it_is_now() -> Barge {
  Barge { balance_limit_kg: 1, compartments: [tank(:port), tank(:starboard)] }
}

test "an amended load is judged by the barge, the limit and the marks of its report" {
  snapshot = Snapshot.of(as_reported(), 1, :load(light), heavy_and_blend)
  amended = snapshot.amend(as_it_is_now(), 1, 18_000)
  expect amended.booked == Booked { sulfur_ppm: 3_810, breaches: [] }
  expect amended.imbalance_kg == 10_000 and amended.fuel.kg == 20_000
  expect snapshot.amend(as_it_is_now(), 1, 18_001).booked.breaches == [:out_of_balance]
  expect snapshot.amend(as_it_is_now(), 1, each(98_001, Int.max_value())) fails :over_capacity

  clashing = Snapshot.of(as_reported(), 1, :load(blend), heavy_and_blend)
  expect clashing.amend(as_it_is_now(), 1, 1).booked.breaches == [:incompatible]
}

test "an amended delivery is judged by what its order was owed" {
  order = Order { id: 1, batch: light, kg: 5_000, tolerance_kg: 100, max_sulfur_ppm: 900 }
  snapshot = Snapshot.of(as_reported(), 0, :deliver(order), [])
  expect snapshot.amend(as_it_is_now(), 0, 5_100).booked.breaches == []
  expect snapshot.amend(as_it_is_now(), 0, 10_000).booked.breaches == [:below_reach, :wrong_amount]
  expect snapshot.amend(as_it_is_now(), 0, each(10_001, Int.max_value())) fails :not_aboard
}

test "rises in sulfur since the report reach the compartment, but not the step" {
  snapshot = Snapshot.of(as_reported(), 1, :load(light), [])
    .after_new_sulfur(light, 1_000)
    .after_new_sulfur(heavy, 0)
    .after_new_sulfur(heavy, 30_020)
  amended = snapshot.amend(as_it_is_now(), 1, 18_000)
  expect amended.booked.sulfur_ppm == 3_810 and amended.fuel.sulfur_ppm() == 3_930

  soaked = snapshot.after_new_sulfur(light, fuel.max_ppm).after_new_sulfur(heavy, fuel.max_ppm)
  expect soaked.amend(as_it_is_now(), 1, 18_000).fuel.sulfur_ppm() == fuel.max_ppm
}
