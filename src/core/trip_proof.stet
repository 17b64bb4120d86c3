// The proof that Trip.check only passes a safe sequence. The barge that the check pumps agrees with
// the sums in safety.stet after every step.
import ./barge { Barge, Compartment }
import ./fuel { BatchId, Fuel, Mark }
import ./safety {
  drawn_kg, has_held, imbalance_kg, is_safe_delivery, is_mostly, is_safe_load, loaded_batch_kg,
  loaded_kg, loaded_sulfur_mg, to_starboard,
}
import ./trip { Delivery, Load, Trip }

// ## One step

pub spec fn is_same_tank(a: Compartment, b: Compartment) -> Bool {
  a.side == b.side and a.capacity_kg == b.capacity_kg and a.unpumpable_kg == b.unpumpable_kg
}

pub spec fn lean_kg(barge: Barge) -> Int { barge.kg_on(:starboard) - barge.kg_on(:port) }

// Only the compartment at `at` has changed, by `kg`, and it has no clash. The barge is in balance.
pub spec fn is_pumped(before: Barge, after: Barge, at: Int, kg: Int, marks: [Mark]) -> Bool {
  0 <= at < before.compartments.size
    and after.compartments.size == before.compartments.size
    and after.balance_limit_kg == before.balance_limit_kg
    and is_same_tank(after.compartments[at], before.compartments[at])
    and after.compartments[at].fuel.kg == before.compartments[at].fuel.kg + kg
    and lean_kg(after) == lean_kg(before) + to_starboard(before, at, kg)
    and lean_kg(after).abs() <= before.balance_limit_kg
    and (every mark in marks {
      not (after.compartments[at].fuel.traces.has(mark.batch_id)
        and after.compartments[at].fuel.traces.has(mark.other_id))
    })
    and every other in 0..before.compartments.size {
      other == at or identical(after.compartments[other], before.compartments[other])
    }
}

pub spec fn is_pumped_in(before: Barge, after: Barge, load: Load, marks: [Mark]) -> Bool {
  if not is_pumped(before, after, load.at, load.kg, marks) { return false }
  (was, now) = (before.compartments[load.at].fuel, after.compartments[load.at].fuel)
  now.sulfur_mg == was.sulfur_mg + load.kg * load.batch.sulfur_ppm
    and now.batch_id == load.batch.id
    and now.kg - now.foreign_kg == was.kg_of(load.batch.id) + load.kg
    and every id: BatchId {
      now.traces.has(id) == (was.traces.has(id) or id == load.batch.id)
    }
}

pub spec fn is_pumped_out(before: Barge, after: Barge, delivery: Delivery, marks: [Mark]) -> Bool {
  if not is_pumped(before, after, delivery.at, -delivery.kg, marks) { return false }
  (was, now) = (before.compartments[delivery.at].fuel, after.compartments[delivery.at].fuel)
  now.kg >= before.compartments[delivery.at].unpumpable_kg
    and was.sulfur_mg <= delivery.order.max_sulfur_ppm * was.kg
    and now.sulfur_mg * was.kg >= was.sulfur_mg * now.kg
    and identical(now.traces, was.traces)
    and now.batch_id == was.batch_id
    and before.compartments[delivery.at].carries(delivery.order.batch.id)
}

// ## All of the steps so far

// Rounding may leave more sulfur in each kilogram than the sums say, but never less.
pub spec fn agrees_at(
  now: Compartment,
  start: Barge,
  loads: [Load],
  deliveries: [Delivery],
  at: Int,
) -> Bool {
  0 <= at < start.compartments.size
    and is_same_tank(now, start.compartments[at])
    and now.fuel.kg == loaded_kg(start, loads, at) - drawn_kg(deliveries, at)
    and now.fuel.kg <= loaded_kg(start, loads, at)
    and (deliveries.size > 0 or now.fuel.sulfur_mg == loaded_sulfur_mg(start, loads, at))
    and now.fuel.sulfur_mg * loaded_kg(start, loads, at)
      >= loaded_sulfur_mg(start, loads, at) * now.fuel.kg
    and agrees_on_batch(now.fuel, start, loads, deliveries, at)
    and every id: BatchId { now.fuel.traces.has(id) == has_held(start, loads, at, id) }
}

// The books never have more of the batch than the sums do, until a delivery rounds them. By then
// the first delivery has shown that there was enough.
pub spec fn agrees_on_batch(
  now: Fuel,
  start: Barge,
  loads: [Load],
  deliveries: [Delivery],
  at: Int,
) -> Bool {
  id = now.batch_id else return true
  if drawn_kg(deliveries, at) > 0 { return is_mostly(start, loads, at, id) }
  now.kg - now.foreign_kg <= loaded_batch_kg(start, loads, at, id)
}

pub spec fn agrees(now: Barge, start: Barge, loads: [Load], deliveries: [Delivery]) -> Bool {
  now.compartments.size == start.compartments.size
    and now.balance_limit_kg == start.balance_limit_kg
    and lean_kg(now) == imbalance_kg(start, loads, deliveries)
    and every at in 0..now.compartments.size {
      agrees_at(now.compartments[at], start, loads, deliveries, at)
    }
}

pub proof fn after_load(trip: Trip, before: Barge, after: Barge, loads: [Load], load: Load) {
  require agrees(before, trip.barge, loads, []), is_pumped_in(before, after, load, trip.marks)
  claim agrees(after, trip.barge, loads + [load], [])
  claim is_safe_load(trip, loads + [load], load)
}

pub proof fn after_delivery(
  trip: Trip,
  before: Barge,
  after: Barge,
  loads: [Load],
  deliveries: [Delivery],
  delivery: Delivery,
) {
  require agrees(before, trip.barge, loads, deliveries),
    is_pumped_out(before, after, delivery, trip.marks)
  claim agrees(after, trip.barge, loads, deliveries + [delivery])
  claim is_safe_delivery(trip, loads, deliveries + [delivery], delivery)
}
