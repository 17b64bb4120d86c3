// Compares the planner with a plain model that tries every split of a tiny trip. The model is
// written from the rules in README.md, and calls nothing of the planner's.
import random { Rng }
import ./barge { Barge, Compartment, Side }
import ./fuel { Batch, Fuel, Kg, Mark }
import ./helpers { expect_tidy, expect_to_stay_open }
import ./planner
import ./trip { Order, Sequence, Trip }

fn some_batch(edit rng: Rng) -> Batch {
  id = rng.below(3)
  Batch { id, sulfur_ppm: [10, 20, 50][id] }
}

// It has three compartments and two orders.
fn tiny_trip(seed: Int) -> Trip {
  var rng = random.new(seed)
  compartments = List.filled_by(3, _ => Compartment {
    side: Side.all[rng.below(3)],
    capacity_kg: rng.between(5, 12),
    unpumpable_kg: rng.below(3),
    fuel: Fuel.of(some_batch(edit rng), rng.below(5)),
  })

  orders = List.filled_by(2, id => {
    batch = some_batch(edit rng)
    Order {
      id,
      batch,
      kg: rng.between(1, 7),
      max_sulfur_ppm: batch.sulfur_ppm + rng.between(-2, 15),
    }
  })

  barge = Barge { balance_limit_kg: rng.between(2, 7), compartments }
  Trip { barge, marks: [Mark { batch_id: 1, other_id: 2 }], orders }
}

// Returns the least load with which a compartment can deliver these amounts, if any will do.
fn least_load(compartment: Compartment, served: [(Order, Int)], margin: Int) -> Int? {
  (first, _) = served.first() else return 0
  (batch, leftover) = (first.batch, compartment.fuel)
  if served.any(((order, _)) => order.batch != batch) { return none }
  if batch.id != 0 and leftover.traces.has(3 - batch.id) { return none }

  drawn = served.sum(((_, kg)) => kg)
  within_reach = leftover.kg - compartment.unpumpable_kg
  for load in 0..=drawn + max(margin - within_reach, 0) {
    spare = if load == 0 { 0 } else { margin }
    (kg, sulfur_mg) = (leftover.kg + load, leftover.sulfur_mg + load * batch.sulfur_ppm)
    is_the_batch = leftover.batch_id == batch.id or (load > 0 and load >= within_reach)
    is_clean = served.all(((order, _)) => sulfur_mg <= order.max_sulfur_ppm * kg)
    if is_the_batch
        and is_clean
        and kg + spare <= compartment.capacity_kg
        and within_reach + load >= drawn + spare {
      return load
    }
  }

  none
}

// These compartments are so small that any of another batch within reach is a cargo.
fn has_other_cargo(compartment: Compartment, batch: Batch) -> Bool {
  compartment.fuel.batch_id != batch.id and compartment.fuel.kg > compartment.unpumpable_kg
}

fn works(trip: Trip, first: [Int; 3], second: [Int; 3], margin: Int, may_spoil: Bool) -> Bool {
  var imbalances = [0, 0, 0, 0]  // Before loading, on sailing, and after each ship.

  // Each way that some step leans the barge, on its way to each stop.
  var leans = Set<(Int, Int)>()
  for at, compartment in trip.barge.compartments {
    served = [(trip.orders[0], first[at]), (trip.orders[1], second[at])].filter(((_, kg)) => kg > 0)
    load = least_load(compartment, served, margin) else return false
    if load > 0 and not may_spoil and has_other_cargo(compartment, served[0].0.batch) {
      return false
    }

    for stop, change in [0, load, -first[at], -second[at]] {
      leans.add((stop, (compartment.side.sign * change).sign()))
    }

    for stop, change in [0, load, load - first[at], load - first[at] - second[at]] {
      if compartment.side == :port { imbalances[stop] -= compartment.fuel.kg + change }
      if compartment.side == :starboard { imbalances[stop] += compartment.fuel.kg + change }
    }
  }

  // The last step to lean the barge one way has to end inside the margin, and so do those after it.
  for stop, kg in imbalances {
    spare = if leans.has((stop, kg.sign())) { margin } else { 0 }
    if kg.abs() + spare > trip.barge.balance_limit_kg { return false }
  }

  true
}

fn splits(kg: Int) -> List<[Int; 3]> {
  var found = List<[Int; 3]>()
  for a in 0..=kg {
    for b in 0..=kg - a { found.push([a, b, kg - a - b]) }
  }

  found
}

fn has_split(tiny: Trip, margin: Int, may_spoil: Bool) -> Bool {
  (firsts, seconds) = (splits(tiny.orders[0].kg), splits(tiny.orders[1].kg))
  margin < tiny.barge.balance_limit_kg
    and firsts.any(first => seconds.any(second => works(tiny, first, second, margin, may_spoil)))
}

// Expects the planner to agree with the model, and returns whether there's a plan.
fn is_planned_if_possible(seed: Int, margin: Kg) -> Bool {
  tiny = tiny_trip(seed)
  is_possible = has_split(tiny, margin, may_spoil: true)
  is_planned = {
    sequence = planner.plan(tiny, true, margin)
    expect_tidy(tiny, sequence, margin)
    expect_least_loads(tiny, sequence, margin)
    expect_to_stay_open(tiny, sequence)
    if sequence.loads.any(load => has_other_cargo(tiny.barge.compartments[load.at], load.batch)) {
      expect (seed, has_split(tiny, margin, may_spoil: false)) == (seed, false)
    }

    true
  } catch planner.NoPlan(_) {
    false
  }

  expect (seed, is_planned) == (seed, is_possible)
  is_possible
}

fn expect_least_loads(tiny: Trip, sequence: Sequence, margin: Int) {
  for at, compartment in tiny.barge.compartments {
    served =
      sequence.deliveries.filter(step => step.at == at).map(step => (step.order, Int(step.kg)))
    loaded = sequence.loads.sum(step => if step.at == at { step.kg } else { 0 })
    expect least_load(compartment, served, margin) == loaded
  }
}

test "a tiny trip is planned exactly when some split of it works" {
  set_time_limit(120s)
  possible = List.filled_by(80, seed => is_planned_if_possible(seed, 0)).count(is_so => is_so)
  expect 20 <= possible <= 60  // So both answers are tried.
}

test "the same goes with a margin, even if the barge starts outside it" {
  set_time_limit(120s)
  possible = List
    .filled_by(180, seed => (seed, Kg(1 + seed % 3)))
    .filter(((seed, margin)) => is_planned_if_possible(seed, margin))
  starts_outside = possible.count(((seed, margin)) => {
    start = tiny_trip(seed).barge
    start.imbalance_kg().abs() + margin > start.balance_limit_kg
  })

  expect 20 <= possible.size <= 160 and starts_outside > 0  // So each kind is tried.
}
