import ./barge { Barge, Compartment }
import ./fuel { Batch, Fuel, PositiveKg, Ppm }
import ./helpers { blend, heavy, heavy_and_blend, holding, light, tank }
import ./trip { Order }

fn trip_of(
  compartments: List<Compartment>,
  wanted: [(Batch, PositiveKg, Ppm)],
  balance_limit_kg: PositiveKg = 10_000,
) -> Trip {
  orders = List.filled_by(wanted.size, at => Order {
    id: at + 1,
    batch: wanted[at].0,
    kg: wanted[at].1,
    max_sulfur_ppm: wanted[at].2,
  })

  Trip { barge: Barge { balance_limit_kg, compartments }, marks: heavy_and_blend, orders }
}

// Returns how much the plan loads into each compartment.
fn loads(trip: Trip, may_load: Bool = true, margin_kg: Kg = 0) -> List<Int> {
  var totals = List.filled(trip.barge.compartments.size, 0)
  for load in plan(trip, may_load, margin_kg).loads { totals[load.at] += load.kg }
  totals
}

test "a large order is split evenly between the sides" {
  expect loads(trip_of([tank(:port), tank(:starboard)], [(light, 80_000, 1_000)]))
    == [40_500, 40_500]
}

test "the strict order gets the clean compartment" {
  trip = trip_of(
    [holding(:center, heavy, 500), tank(:center)],
    [(light, 99_500, 1_000), (light, 20_000, 5_000)],
  )
  expect loads(trip) == [20_000, 100_000]
}

test "a batch stays out of a compartment with an incompatible trace" {
  trip =
    trip_of([holding(:center, heavy, 0), holding(:center, light, 500)], [(blend, 9_000, 5_000)])
  expect loads(trip) == [0, 9_000]
}

test "fuel that's aboard is used first, but not what's below the pump's reach" {
  compartments: List<Compartment> = [tank(:center), holding(:center, light, 30_000)]
  expect loads(trip_of(compartments, [(light, 29_500, 900)]), may_load: false) == [0, 0]
  expect loads(trip_of(compartments, [(light, 29_501, 900)])) == [0, 1]
  expect plan(trip_of(compartments, [(light, 29_501, 900)]), false) fails :too_little_room(
    2,
    29_500,
  )
}

test "a barge can be filled to the brim with three batches" {
  compartments = List.filled_by(8, at => tank(if at < 4 { :port } else { :starboard }))
  trip = trip_of(compartments, [
    (light, 150_000, 1_000),
    (heavy, 199_000, 35_000),
    (blend, 199_000, 5_000),
    (light, 248_000, 1_000),
  ])
  expect loads(trip) == List.filled(8, 100_000)
}

test "a refusal gives its reason" {
  order = [(light, PositiveKg(50_000), Ppm(1_000))]
  expect plan(trip_of([holding(:port, light, 10_001)], order), true) fails :out_of_balance
  expect plan(trip_of([holding(:port, heavy, 500)], order), true) fails :no_compartment(1)
  expect plan(trip_of([tank(:port), holding(:starboard, heavy, 500)], order), true) fails :not_found
  expect plan(trip_of([tank(:port), tank(:starboard)], order, 10), true) fails :too_many_steps
}

test "a margin is loaded only into a compartment that needs a load" {
  aboard: List<Compartment> = [holding(:center, light, 30_000)]
  expect loads(trip_of(aboard, [(light, 29_500, 900)]), margin_kg: 1_000) == [0]
  expect loads(trip_of(aboard, [(light, 29_501, 900)]), margin_kg: 1_000) == [1_001]

  // This load has to outweigh the leftover, which leaves more than the margin within reach.
  other: List<Compartment> = [holding(:center, blend, 20_500)]
  expect loads(trip_of(other, [(light, 20_000, 5_000)]), margin_kg: 1_000) == [20_000]
  expect plan(trip_of(other, [(light, 19_999, 5_000)]), true, 1_000) fails :not_found
}

test "a barge that starts outside its margin is planned unless it would lean further" {
  leaning: List<Compartment> = [holding(:port, light, 12_000), holding(:starboard, blend, 2_500)]
  expect loads(trip_of(leaning, [(light, 100, 900)]), margin_kg: 1_000) == [0, 0]
  tipping = trip_of(leaning, [(blend, 100, 5_000)])
  expect plan(tipping, false) succeeds
  expect plan(tipping, false, 1_000) fails :not_found
}

test "five batches that fill most of a large barge each get enough of it" {
  batches = [10, 900, 4_000, 4_800, 30_000].map(ppm => Batch { id: ppm, sulfur_ppm: ppm })
  compartments = List.filled_by(
    40,
    at => tank(
      if at % 2 == 0 { :port } else { :starboard },
      Fuel.of(batches[at % 5], 500),
      200_000 + 5_000 * (at / 2),
    ),
  )

  wanted = List.filled_by(
    50,
    n => (batches[n % 5], PositiveKg(90_000 + 2_711 * n), Ppm(batches[n % 5].sulfur_ppm + 150)),
  )
  expect loads(trip_of(compartments, wanted, 60_000)).sum() == wanted.sum(order => order.1)
}

test "a trip that the center can carry isn't refused for the steps that the sides would take" {
  compartments: List<Compartment> = [
    tank(:port, Fuel.of(light, 500), 1_500_000),
    tank(:starboard, Fuel.of(light, 500), 1_500_000),
    tank(:center, Fuel.of(blend, 2_500), 3_000_000),
  ]
  wanted = List.filled(5, (light, PositiveKg(500_000), Ppm(5_000)))
  expect plan(trip_of(compartments, wanted, 1_000), true) succeeds
  expect plan(trip_of(compartments, wanted, 21_000), true, 20_000) succeeds
}

test "a cargo is spared even if that takes more steps, but not if it takes too many" {
  compartments: List<Compartment> = [holding(:center, blend, 20_000), tank(:port), tank(:starboard)]
  order = [(light, PositiveKg(80_000), Ppm(5_000))]
  expect loads(trip_of(compartments, order, 100)) == [0, 40_500, 40_500]
  expect loads(trip_of(compartments, order, 1))[0] > 0
}
