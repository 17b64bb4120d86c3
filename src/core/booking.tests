import ./barge { Compartment }
import ./helpers { blend, heavy, heavy_and_blend, holding, light, tank }

fn barge_with(compartment: Compartment) -> Barge {
  Barge { balance_limit_kg: 10_000, compartments: [compartment] }
}

fn load(compartment: Compartment, batch: Batch, kg: PumpedKg) -> List<Breach> {
  var loaded = barge_with(compartment)
  booked = book_load(edit loaded, 0, batch, kg, heavy_and_blend)
  expect loaded.total_kg() == compartment.fuel.kg + kg
  booked.breaches
}

// The ship is owed 5,000 kg of light fuel at 900 ppm, give or take 100 kg.
fn deliver(compartment: Compartment, kg: PumpedKg) -> List<Breach> {
  order = Order { id: 1, batch: light, kg: 5_000, tolerance_kg: 100, max_sulfur_ppm: 900 }
  var drawn = barge_with(compartment)
  booked = book_delivery(edit drawn, 0, order, kg, heavy_and_blend)
  expect drawn.total_kg() == compartment.fuel.kg - kg
  booked.breaches
}

test "only a load that overfills its compartment is refused" {
  expect load(holding(:center, light, 500), light, 99_500) == []
  expect load(
    holding(:center, light, 500),
    light,
    each(99_501, Int.max_value()),
  ) fails :over_capacity
}

test "a load says if it leaves a quarantine or tips the barge" {
  expect load(tank(:port), blend, 10_000) == []
  expect load(tank(:port), blend, 10_001) == [:out_of_balance]
  expect load(holding(:center, heavy, 0), blend, 1) == [:incompatible]

  quarantined = tank(:port, Fuel.of(heavy, 5_000).mixed_with(Fuel.of(blend, 5_000)))
  expect load(quarantined, light, 1) == [:incompatible, :out_of_balance]
}

test "only a delivery of more than the compartment holds is refused" {
  expect deliver(holding(:center, light, 3_000), 3_000) == [:below_reach]
  expect deliver(holding(:center, light, 3_000), each(3_001, Int.max_value())) fails :not_aboard
  expect deliver(tank(:center), 1) fails :not_aboard
}

test "a delivery breaks each rule only once it's past the limit" {
  expect deliver(holding(:center, light, 5_600), 5_100) == []
  expect deliver(holding(:center, light, 5_599), 5_100) == [:below_reach]
  expect deliver(holding(:center, light, 9_000), 5_101) == [:wrong_amount]
  expect deliver(holding(:port, light, 15_000), 5_000) == []
  expect deliver(holding(:port, light, 15_000), 4_999) == [:out_of_balance]

  tainted = Fuel { ..Fuel.of(light, 9_000), sulfur_mg: 9_000 * 900 + 1 }
  expect deliver(tank(:center, tainted), 1) == [:over_sulfur_limit]

  for (foreign_kg, is_breach) in [(4_750, false), (4_751, true)] {
    mixed = Fuel { ..Fuel.of(light, 9_000), foreign_kg }
    expect deliver(tank(:center, mixed), 1).has(:wrong_batch) == is_breach
  }
}

test "a delivery lists all that it broke, alphabetically" {
  mixed = tank(:port, Fuel.of(heavy, 20_000).mixed_with(Fuel.of(blend, 20_000)))
  breaches = deliver(Compartment { ..mixed, unpumpable_kg: 39_000 }, 6_000)
  expect breaches.map(breach => breach.name) == Breach.all.map(breach => breach.name).sorted()
}

test "a shortfall goes to an order's last step, and an excess comes off its steps, last first" {
  expect respread([30, 20, 10], 60) == [30, 20, 10]
  expect respread([30, 20, 10], 64) == [30, 20, 14]
  expect respread([30, 20, 10], 50) == [30, 20, 0]
  expect respread([30, 20, 10], 29) == [29, 0, 0]
  expect respread([30, 20, 10], 0) == [0, 0, 0]
  expect respread([], 5) == []
}
