// Makes trips that are known to have a plan, by making up the plan first and the limits to suit it.
import random { Rng }
import ./barge { Barge, Compartment, Side }
import ./fuel { Batch, Fuel, Mark }
import ./helpers { expect_tidy, expect_to_stay_open, tank }
import ./planner
import ./trip { Order, Trip }

// `slack` is the percentage by which the capacities and the limits exceed what the plan needs.
pub data Shape { compartments: Size, batches: Size, orders: Size, slack: Int }

fn made_up_batch(id: Int) -> Batch { Batch { id, sulfur_ppm: [900, 4_500, 30_000, 10][id % 4] } }

pub fn planted_trip(seed: Int, shape: Shape) -> Trip {
  var rng = random.new(seed)
  sides = List.filled_by(shape.compartments, at => if at % 7 == 6 {
    Side.center
  } else if at % 2 == 0 {
    Side.port
  } else {
    Side.starboard
  })

  cargoes = List.filled_by(shape.compartments, _ => made_up_batch(rng.below(shape.batches)))
  leftovers = List.filled_by(
    shape.compartments,
    _ => Fuel.of(made_up_batch(rng.below(shape.batches + 2)), rng.between(300, 900)),
  )

  // Each order comes from one compartment, and maybe from others with the same cargo.
  var draws = List<List<Int>>()
  for _ in 0..shape.orders {
    first = rng.below(shape.compartments)
    draws.push(List.filled_by(shape.compartments, at => {
      is_drawn = at == first or (cargoes[at] == cargoes[first] and rng.chance(0.5))
      if is_drawn { rng.between(2_000, 60_000) } else { 0 }
    }))
  }

  mixes = List.filled_by(shape.compartments, at => {
    drawn_kg = draws.sum(draw => draw[at])
    if drawn_kg == 0 { return leftovers[at] }
    leftovers[at].mixed_with(Fuel.of(cargoes[at], drawn_kg + 500 - leftovers[at].kg))
  })

  var imbalance_kg = 0, start_kg = 0
  for at, side in sides {
    imbalance_kg += side.sign * mixes[at].kg
    start_kg += side.sign * leftovers[at].kg
  }

  var orders = List<Order>(), worst_kg = max(5_000, max(start_kg.abs(), imbalance_kg.abs()))
  for id, draw in draws {
    var worst_ppm = 0, batch = cargoes[0]
    for at, kg in draw {
      if kg == 0 { continue }
      imbalance_kg -= sides[at].sign * kg
      worst_ppm = max(worst_ppm, mixes[at].sulfur_ppm())
      batch = cargoes[at]
    }

    worst_kg = max(worst_kg, imbalance_kg.abs())
    orders.push(Order { id, batch, kg: draw.sum(), max_sulfur_ppm: shape.loosen(worst_ppm) })
  }

  // Half of the pairs that the plan keeps apart are incompatible.
  var marks = List<Mark>()
  for batch_id in 0..shape.batches + 2 {
    for other_id in 0..batch_id {
      mark = Mark { batch_id, other_id }
      if not mixes.any(mix => mix.has_clash([mark])) and rng.chance(0.5) { marks.push(mark) }
    }
  }

  compartments = List.filled_by(shape.compartments, at => Compartment {
    side: sides[at],
    capacity_kg: shape.loosen(max(mixes[at].kg, 5_000)),
    unpumpable_kg: 500,
    fuel: leftovers[at],
  })

  Trip { barge: Barge { balance_limit_kg: shape.loosen(worst_kg), compartments }, marks, orders }
}

fn Shape.loosen(self, needed: Int) -> Int { needed + needed * @slack / 100 }

// Plans the trip, and then plans it again once it's loaded, when there's no fuel to spare.
fn plan_twice(take planned: Trip) {
  sequence = planner.plan(planned, true)
  expect_tidy(planned, sequence)
  expect_to_stay_open(planned, sequence)
  for load in sequence.loads { trip.pump_in(edit planned.barge, load, planned.marks) }

  expect planner.plan(planned, false).loads.is_empty()
}

test "a small barge is planned even when every limit is exact" {
  set_time_limit(120s)
  plan_twice(planted_trip(each(0..20), Shape { compartments: 4, batches: 2, orders: 3, slack: 0 }))
}

test "a harbor barge is planned when its limits have a tenth to spare" {
  set_time_limit(120s)
  plan_twice(planted_trip(each(0..12), Shape {
    compartments: 12,
    batches: 4,
    orders: 10,
    slack: 10,
  }))
}

test "so is one that's given a margin, and just the room and the balance that it takes" {
  set_time_limit(120s)
  var planned =
    planted_trip(each(0..8), Shape { compartments: 12, batches: 4, orders: 10, slack: 10 })

  // Each compartment is loaded with the margin, which may lean the barge, and keeps as much free.
  planned.barge.balance_limit_kg += 7 * 1_000
  for edit compartment in planned.barge.compartments { compartment.capacity_kg += 2 * 1_000 }
  expect_tidy(planned, planner.plan(planned, true, 1_000), 1_000)
}

// The center has room for `percent` of the orders, and the limit lets the rest be halved between
// the sides in about 1,000 steps. The sides have the more inviting leftovers, and room for
// everything.
fn centered_trip(seed: Int, percent: Int) -> Trip {
  var rng = random.new(seed)
  (batch, other) = (made_up_batch(0), made_up_batch(1))
  orders = List.filled_by(rng.between(1, 6), id => Order {
    id,
    batch,
    kg: rng.between(100_000, 500_000),
    max_sulfur_ppm: 5_000,
  })

  ordered_kg = orders.sum(order => order.kg)
  center_kg = ordered_kg * percent / 100
  var compartments: List<Compartment> = [tank(:center, Fuel.of(other, 500), center_kg + 500)]
  for _ in 0..rng.between(1, 3) {
    aboard = Fuel.of(batch, if rng.chance(0.5) { 500 } else { ordered_kg / 2 })
    for side in [Side.port, :starboard] { compartments.push(tank(side, aboard, ordered_kg)) }
  }

  balance_limit_kg = max((ordered_kg - center_kg) / 1_000, 10)
  Trip { barge: Barge { balance_limit_kg, compartments }, marks: [], orders }
}

test "a barge with a tight limit is planned when its center spares it enough steps" {
  set_time_limit(120s)
  centered = centered_trip(each(0..5), each(70, 90, 100))
  expect_tidy(centered, planner.plan(centered, true))
}
