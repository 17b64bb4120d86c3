// Compares the planner with a plain model that tries every split of a tiny trip. The model is
// written from the rules in README.md, and calls nothing of the planner's.
import random { Rng }
import ./barge { Barge, Compartment, Side }
import ./fuel { Batch, Fuel, Mark }
import ./helpers { expect_tidy, expect_to_stay_open }
import ./planner
import ./trip { Order, Trip }

fn some_batch(edit rng: Rng) -> Batch {
  id = rng.below(3)
  Batch { id, sulfur_ppm: [10, 20, 50][id] }
}

// It has three compartments and two orders.
fn tiny_trip(seed: Int) -> Trip {
  var rng = random.new(seed)
  compartments = List.filled_by(3, _ => Compartment {
    side: Side.all[rng.below(3)],
    capacity_kg: rng.between(5, 12),
    unpumpable_kg: rng.below(3),
    fuel: Fuel.of(some_batch(edit rng), rng.below(5)),
  })

  orders = List.filled_by(2, id => {
    batch = some_batch(edit rng)
    Order {
      id,
      batch,
      kg: rng.between(1, 7),
      max_sulfur_ppm: batch.sulfur_ppm + rng.between(-2, 15),
    }
  })

  barge = Barge { balance_limit_kg: rng.between(2, 7), compartments }
  Trip { barge, marks: [Mark { batch_id: 1, other_id: 2 }], orders }
}

// Returns the least load with which a compartment can deliver these amounts, if any will do.
fn least_load(compartment: Compartment, served: [(Order, Int)]) -> Int? {
  (first, _) = served.first() else return 0
  (batch, leftover) = (first.batch, compartment.fuel)
  if served.any(((order, _)) => order.batch != batch) { return none }
  if batch.id != 0 and leftover.traces.has(3 - batch.id) { return none }

  drawn = served.sum(((_, kg)) => kg)
  within_reach = leftover.kg - compartment.unpumpable_kg
  for load in 0..=drawn + max(-within_reach, 0) {
    (kg, sulfur_mg) = (leftover.kg + load, leftover.sulfur_mg + load * batch.sulfur_ppm)
    is_the_batch = leftover.batch_id == batch.id or (load > 0 and load >= within_reach)
    is_clean = served.all(((order, _)) => sulfur_mg <= order.max_sulfur_ppm * kg)
    if is_the_batch
        and is_clean
        and kg <= compartment.capacity_kg
        and within_reach + load >= drawn {
      return load
    }
  }

  none
}

fn works(trip: Trip, first: [Int; 3], second: [Int; 3]) -> Bool {
  var imbalances = [0, 0, 0, 0]  // Before loading, on sailing, and after each ship.
  for at, compartment in trip.barge.compartments {
    served = [(trip.orders[0], first[at]), (trip.orders[1], second[at])].filter(((_, kg)) => kg > 0)
    load = least_load(compartment, served) else return false
    for stop, change in [0, load, load - first[at], load - first[at] - second[at]] {
      if compartment.side == :port { imbalances[stop] -= compartment.fuel.kg + change }
      if compartment.side == :starboard { imbalances[stop] += compartment.fuel.kg + change }
    }
  }

  imbalances.all(kg => kg.abs() <= trip.barge.balance_limit_kg)
}

fn splits(kg: Int) -> List<[Int; 3]> {
  var found = List<[Int; 3]>()
  for a in 0..=kg {
    for b in 0..=kg - a { found.push([a, b, kg - a - b]) }
  }

  found
}

test "a tiny trip is planned exactly when some split of it works" {
  set_time_limit(120s)
  var possible = 0
  for seed in 0..80 {
    tiny = tiny_trip(seed)
    (firsts, seconds) = (splits(tiny.orders[0].kg), splits(tiny.orders[1].kg))
    is_possible = firsts.any(first => seconds.any(second => works(tiny, first, second)))
    is_planned = {
      sequence = planner.plan(tiny, true)
      expect_tidy(tiny, sequence)
      expect_to_stay_open(tiny, sequence)
      true
    } catch planner.NoPlan(_) {
      false
    }

    expect (seed, is_planned) == (seed, is_possible)
    if is_possible { possible += 1 }
  }

  expect 20 <= possible <= 60  // So both answers are tried.
}
