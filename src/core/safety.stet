// What it means for a pumping sequence to be safe, for Trip.check's claim. It's worked out from the
// fuel at the start and sums over the steps, and shares no code with the rules that it judges.
import ./barge { Barge }
import ./fuel { BatchId, Mark }
import ./trip { Delivery, Load, Sequence, Trip }

pub spec fn is_safe(trip: Trip, sequence: Sequence) -> Bool {
  (loads, deliveries) = (sequence.loads, sequence.deliveries)
  (every step in 0..loads.size { is_safe_load(trip, loads[..step + 1], loads[step]) })
    and (every load in loads {
      any order in trip.orders { order.batch == load.batch }
    })
    and (every load in loads { is_mostly(trip.barge, loads, load.at, load.batch.id) })
    and (every step in 0..deliveries.size {
      is_safe_delivery(trip, loads, deliveries[..step + 1], deliveries[step])
    })
    and (every delivery in deliveries { trip.orders.has(delivery.order) })
    and every order in trip.orders {
      deliveries.sum(delivery => if delivery.order == order { delivery.kg } else { 0 }) == order.kg
    }
}

// `loads` are the steps so far, up to and including `load`.
pub spec fn is_safe_load(trip: Trip, loads: [Load], load: Load) -> Bool {
  start = trip.barge
  load.at < start.compartments.size
    and loaded_kg(start, loads, load.at) <= start.compartments[load.at].capacity_kg
    and keeps_apart(trip.marks, start, loads, load.at)
    and imbalance_kg(start, loads, []).abs() <= start.balance_limit_kg
}

// `deliveries` are the steps so far, up to and including `delivery`.
pub spec fn is_safe_delivery(
  trip: Trip,
  loads: [Load],
  deliveries: [Delivery],
  delivery: Delivery,
) -> Bool {
  (start, at) = (trip.barge, delivery.at)
  at < start.compartments.size
    and loaded_kg(start, loads, at) - drawn_kg(deliveries, at)
      >= start.compartments[at].unpumpable_kg
    and loaded_sulfur_mg(start, loads, at)
      <= delivery.order.max_sulfur_ppm * loaded_kg(start, loads, at)
    and is_mostly(start, loads, at, delivery.order.batch.id)
    and keeps_apart(trip.marks, start, loads, at)
    and imbalance_kg(start, loads, deliveries).abs() <= start.balance_limit_kg
}

// What a new plan also has to keep. It stands beside `is_safe`, and takes nothing from it.
pub spec fn keeps_margin(start: Barge, sequence: Sequence, margin_kg: Int) -> Bool {
  (loads, deliveries) = (sequence.loads, sequence.deliveries)
  limit_kg = start.balance_limit_kg - margin_kg
  limit_kg > 0
    and (every step in 0..loads.size {
      is_inside_or_no_further(
        imbalance_kg(start, loads[..step], []),
        imbalance_kg(start, loads[..step + 1], []),
        limit_kg,
      )
    })
    and (every step in 0..deliveries.size {
      is_inside_or_no_further(
        imbalance_kg(start, loads, deliveries[..step]),
        imbalance_kg(start, loads, deliveries[..step + 1]),
        limit_kg,
      )
    })
    and every at in 0..start.compartments.size {
      (compartment, full_kg) = (start.compartments[at], loaded_kg(start, loads, at))
      full_kg == compartment.fuel.kg
        or (full_kg + margin_kg <= compartment.capacity_kg
          and full_kg - drawn_kg(deliveries, at) >= compartment.unpumpable_kg + margin_kg)
    }
}

pub spec fn is_inside_or_no_further(before_kg: Int, after_kg: Int, limit_kg: Int) -> Bool {
  after_kg.abs() <= limit_kg or 0 < after_kg <= before_kg or before_kg <= after_kg < 0
}

// ## The compartment at position `at`, with its leftover and its loads

pub spec fn loaded_kg(start: Barge, loads: [Load], at: Int) -> Int {
  compartment = start.compartments.get(at) else return 0
  compartment.fuel.kg + loads.sum(load => if load.at == at { load.kg } else { 0 })
}

pub spec fn loaded_sulfur_mg(start: Barge, loads: [Load], at: Int) -> Int {
  compartment = start.compartments.get(at) else return 0
  compartment.fuel.sulfur_mg
    + loads.sum(load => if load.at == at { load.kg * load.batch.sulfur_ppm } else { 0 })
}

pub spec fn loaded_batch_kg(start: Barge, loads: [Load], at: Int, id: BatchId) -> Int {
  compartment = start.compartments.get(at) else return 0
  leftover = compartment.fuel
  (if leftover.batch_id == id { leftover.kg - leftover.foreign_kg } else { 0 })
    + loads.sum(load => if load.at == at and load.batch.id == id { load.kg } else { 0 })
}

// There's at least as much of this batch as the pump could reach of everything else.
pub spec fn is_mostly(start: Barge, loads: [Load], at: Int, id: BatchId) -> Bool {
  compartment = start.compartments.get(at) else return false
  batch_kg = loaded_batch_kg(start, loads, at, id)
  batch_kg >= loaded_kg(start, loads, at) - batch_kg - compartment.unpumpable_kg
}

pub spec fn drawn_kg(deliveries: [Delivery], at: Int) -> Int {
  deliveries.sum(delivery => if delivery.at == at { delivery.kg } else { 0 })
}

pub spec fn has_held(start: Barge, loads: [Load], at: Int, id: BatchId) -> Bool {
  compartment = start.compartments.get(at) else return false
  compartment.fuel.traces.has(id) or loads.any(load => load.at == at and load.batch.id == id)
}

pub spec fn keeps_apart(marks: [Mark], start: Barge, loads: [Load], at: Int) -> Bool {
  every mark in marks {
    not (has_held(start, loads, at, mark.batch_id) and has_held(start, loads, at, mark.other_id))
  }
}

// ## Balance

pub spec fn imbalance_kg(start: Barge, loads: [Load], deliveries: [Delivery]) -> Int {
  start.kg_on(:starboard)
    - start.kg_on(:port)
    + loads.sum(load => to_starboard(start, load.at, load.kg))
    - deliveries.sum(delivery => to_starboard(start, delivery.at, delivery.kg))
}

pub spec fn to_starboard(barge: Barge, at: Int, kg: Int) -> Int {
  compartment = barge.compartments.get(at) else return 0
  match compartment.side {
    :starboard => kg
    :center => 0
    :port => -kg
  }
}
