import random
import ./barge { Compartment }
import ./fuel { Batch, PositiveKg }
import ./helpers { expect_tidy, light, tank }
import ./planner
import ./trip { Order, Trip }

test "compartments are paired by size, wherever they lie" {
  sizes = [
    (Side.port, 9_000),
    (:port, 20_000),
    (:starboard, 21_000),
    (:center, 600),
    (:starboard, 8_000),
  ]
  compartments = sizes.map(((side, kg)) => tank(side, capacity_kg: kg))
  expect ranks(Barge { balance_limit_kg: 1, compartments }) == [1, 0, 0, 0, 1]
}

// Returns how much of each order comes from a port, a starboard and a center compartment.
fn halves(orders_kg: [PositiveKg]) -> List<List<Int>> {
  compartments = [Side.port, :starboard, :center].map(side => tank(side))
  orders = List.filled_by(orders_kg.size, id => Order {
    id,
    batch: light,
    kg: orders_kg[id],
    max_sulfur_ppm: 900,
  })

  problem =
    Problem(Trip { barge: Barge { balance_limit_kg: 1, compartments }, marks: [], orders }, true)
  halve(problem, List.filled_by(orders.size, order => problem.choices(order))).shares
    .map(share => share.kg_by_order)
}

test "the sides share odd kilograms, and the center takes what they can't" {
  expect halves([7, 7]) == [[4, 3], [3, 4], [0, 0]]
  expect halves([150_000, 60_000]) == [[75_000, 24_500], [75_000, 24_500], [0, 11_000]]
}

data Shape { pairs: Size, balance_limit_kg: PositiveKg, batches: Size, orders: Size }

// Makes a clean barge, whose pairs of compartments are first shared out among the batches. Each
// batch's orders then fill `percent` of its own pairs, so halving them is sure to work.
fn paired_trip(seed: Int, shape: Shape, percent: Int, is_uniform: Bool) -> Trip {
  var rng = random.new(seed), compartments = List<Compartment>()
  var room_kg = List.filled(shape.batches, 0)
  for pair in 0..shape.pairs {
    capacity_kg = if is_uniform { 500_000 } else { rng.between(250_000, 750_000) }
    room_kg[if pair < shape.batches { pair } else { rng.below(shape.batches) }] += 2
      * (capacity_kg - 2_000)
    for side in [Side.port, :starboard] {
      compartments.push(Compartment { side, capacity_kg, unpumpable_kg: 2_000 })
    }
  }

  weights = List.filled_by(shape.orders, _ => rng.between(10, 70))
  var orders = List.filled_by(shape.orders, id => {
    batch = id % shape.batches
    batch_weight = List
      .filled_by(shape.orders, other => if other % shape.batches == batch {
        weights[other]
      } else {
        0
      })
      .sum()
    kg = room_kg[batch] * percent * weights[id] / (100 * batch_weight)
    Order { id, batch: Batch { id: batch, sulfur_ppm: 900 }, kg, max_sulfur_ppm: 1_000 }
  })

  rng.shuffle(edit compartments)
  rng.shuffle(edit orders)
  Trip {
    barge: Barge { balance_limit_kg: shape.balance_limit_kg, compartments },
    marks: [],
    orders,
  }
}

fn plan(paired: Trip) { expect_tidy(paired, planner.plan(paired, true)) }

const shapes = [
  Shape { pairs: 10, balance_limit_kg: 20_000, batches: 5, orders: 25 },
  Shape { pairs: 8, balance_limit_kg: 10_000, batches: 4, orders: 20 },
  Shape { pairs: 20, balance_limit_kg: 25_000, batches: 8, orders: 50 },
]

test "a clean, half-full barge is planned when each batch can have its own pairs" {
  set_time_limit(120s)
  plan(paired_trip(each(0..8), shapes[each(0..3)], 50, each(true, false)))
}

type Percent = Int where 1 <= it <= 100

test "if its compartments are alike, so is a barge that's filled to any level" (
  seed: Int,
  percent: Percent,
) {
  set_time_limit(120s)
  plan(paired_trip(seed, shapes[seed.floor_mod(3)], percent, true))
}

test "that includes the brim" {
  set_time_limit(120s)
  plan(paired_trip(each(0..2), shapes[each(0..3)], 100, true))
}
