import ./barge { Compartment }
import ./fuel { PositiveKg }
import ./helpers { holding, light }
import ./trip { Delivery, Load, Order }

const order = Order { id: 1, batch: light, kg: 1, max_sulfur_ppm: 900 }

// The margin is 1,000 kg, and the balance limit 10,000. Each step has a position and an amount.
fn keeps(
  compartments: List<Compartment>,
  loads: [(Size, PositiveKg)],
  deliveries: [(Size, PositiveKg)],
) -> Bool {
  sequence = Sequence {
    loads: loads.map(((at, kg)) => Load { at, batch: light, kg }),
    deliveries: deliveries.map(((at, kg)) => Delivery { at, order, kg }),
  }

  is_kept(Barge { balance_limit_kg: 10_000, compartments }, sequence, 1_000)
}

test "a step ends inside the margin, or leans the barge no further that way" {
  (heavier, lighter) = each((barge.Side.port, barge.Side.starboard), (:starboard, :port))
  leaning: List<Compartment> = [
    holding(heavier, light, 59_500),
    holding(lighter, light, 50_000),
    holding(:center, light, 9_000),
  ]

  expect keeps(leaning, [(2, 500), (1, 100)], [(0, 100), (2, 100)])
  expect not keeps(leaning, [(0, 1)], []) and not keeps(leaning, [], [(1, 1)])
  expect not keeps(leaning, [(1, 400), (0, 1)], [])
  expect keeps(leaning, [(1, 18_500)], []) and not keeps(leaning, [(1, 18_501)], [])
  expect keeps(leaning, [], [(0, 18_500)]) and not keeps(leaning, [], [(0, 18_501)])
}

test "only a compartment that's loaded has to keep room free and fuel within reach" {
  center: List<Compartment> = [holding(:center, light, 5_500), holding(:center, light, 100_000)]
  expect keeps(center, [(0, 90_000), (0, 3_500)], []) and not keeps(center, [(0, 93_501)], [])
  expect keeps(center, [(0, 1)], [(0, 4_001)]) and not keeps(center, [(0, 1)], [(0, 4_002)])
  expect keeps(center, [], [(0, 5_000), (1, 99_500)])
}

expect not is_kept(Barge { balance_limit_kg: 10, compartments: [] }, Sequence {}, 10)
