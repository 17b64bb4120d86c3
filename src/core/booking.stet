// Books a step at what was really pumped. That's a fact, so the books refuse only what can't have
// happened, and list the rules that it broke.
import json { Json }
import sql { Row }
import ./barge { Barge, Compartment }
import ./fuel { Batch, BatchId, Fuel, Kg, Mark, PositiveKg, Ppm }
import ./trip_proof
import ./trip { Delivery, Load, Order }

// What a meter showed. It may be more than any compartment holds.
pub type PumpedKg = Int where it >= 1

pub type Refusal = over_capacity | not_aboard

// A step lists them in this order, which is alphabetical.
pub type Breach =
  | below_reach
  | incompatible
  | out_of_balance
  | over_sulfur_limit
  | wrong_amount
  | wrong_batch

pub Breach is Json
pub Breach is Row

// The sulfur is that of the mix that a load makes, or that a ship gets.
pub data Booked { sulfur_ppm: Ppm, breaches: List<Breach> }

// A delivery's order says what the ship is owed before the step.
pub type Job = load(Batch) | deliver(Order)

pub fn book(edit barge: Barge, at: Size, job: Job, kg: PumpedKg, marks: [Mark]) -> Booked {
  require at < barge.compartments.size

  match job {
    :load(batch) => book_load(edit barge, at, batch, kg, marks)
    :deliver(order) => book_delivery(edit barge, at, order, kg, marks)
  }
}

pub fn book_load(edit barge: Barge, at: Size, batch: Batch, kg: PumpedKg, marks: [Mark]) -> Booked {
  require at < barge.compartments.size
  spec was = (old barge).compartments[at]
  claim fails == (was.fuel.kg + kg > was.capacity_kg)
  claim if fails { identical(barge, old barge) } else { has_moved(old barge, barge, at, kg) }

  claim if succeeds {
    now = barge.compartments[at].fuel
    now.sulfur_mg == was.fuel.sulfur_mg + kg * batch.sulfur_ppm
      and now.has_leftover_of(was.fuel)
      and now.kg_of(batch.id) == was.fuel.kg_of(batch.id) + kg
      and now.loaded_kg == kg + (if was.fuel.batch_id == batch.id { was.fuel.loaded_kg } else { 0 })
      and every id: BatchId {
        now.traces.has(id) == (was.fuel.traces.has(id) or id == batch.id)
      }
  }

  claim if succeeds {
    every breach: Breach {
      result.breaches.has(breach) == match breach {
        :incompatible => is_quarantined(barge.compartments[at], marks)
        :out_of_balance => is_tipped(barge)
        else => false
      }
    }
  }

  if kg > barge.compartments[at].room_kg() { fail Refusal.over_capacity }
  mix = barge.compartments[at].fuel.mixed_with(Fuel.load_of(batch, kg))
  barge.compartments[at].fuel = mix

  var breaches = List<Breach>()
  if mix.has_clash(marks) { breaches.push(:incompatible) }
  if not barge.is_balanced() { breaches.push(:out_of_balance) }
  Booked { sulfur_ppm: mix.sulfur_ppm(), breaches }
}

pub fn book_delivery(
  edit barge: Barge,
  at: Size,
  order: Order,
  kg: PumpedKg,
  marks: [Mark],
) -> Booked {
  require at < barge.compartments.size
  spec was = (old barge).compartments[at]
  claim fails == (kg > was.fuel.kg)
  claim if fails { identical(barge, old barge) } else { has_moved(old barge, barge, at, -kg) }

  claim if succeeds {
    now = barge.compartments[at].fuel
    identical(now.traces, was.fuel.traces)
      and now.sulfur_mg * was.fuel.kg >= was.fuel.sulfur_mg * now.kg
  }

  claim if succeeds {
    every breach: Breach {
      result.breaches.has(breach) == match breach {
        :below_reach => was.fuel.kg - kg < was.unpumpable_kg
        :incompatible => is_quarantined(barge.compartments[at], marks)
        :out_of_balance => is_tipped(barge)
        :over_sulfur_limit => was.fuel.sulfur_mg > order.max_sulfur_ppm * was.fuel.kg
        :wrong_amount => kg - order.kg > order.tolerance_kg
        :wrong_batch => was.fuel.batch_id != order.batch.id
          or was.fuel.kg - was.fuel.foreign_kg < was.fuel.foreign_kg - was.unpumpable_kg
      }
    }
  }

  source = barge.compartments[at]
  if kg > source.fuel.kg { fail Refusal.not_aboard }
  drawn = source.fuel.portion(kg)
  proof meets_as_its_source(source.fuel, drawn, order.max_sulfur_ppm)
  barge.compartments[at].fuel = source.fuel.portion(source.fuel.kg - kg)

  var breaches = List<Breach>()
  if kg > source.pumpable_kg() { breaches.push(:below_reach) }
  if source.fuel.has_clash(marks) { breaches.push(:incompatible) }
  if not barge.is_balanced() { breaches.push(:out_of_balance) }
  if not drawn.meets(order.max_sulfur_ppm) { breaches.push(:over_sulfur_limit) }
  if kg > order.kg + order.tolerance_kg { breaches.push(:wrong_amount) }
  if not source.carries(order.batch.id) { breaches.push(:wrong_batch) }
  Booked { sulfur_ppm: drawn.sulfur_ppm(), breaches }
}

// Rounding a portion's sulfur up never takes it over a limit that the whole mix meets.
proof fn meets_as_its_source(source: Fuel, drawn: Fuel, limit: Ppm) {
  require drawn.kg > 0, source.kg > 0
  require (drawn.sulfur_mg - 1) * source.kg
    < source.sulfur_mg * drawn.kg
    <= drawn.sulfur_mg * source.kg
  claim drawn.meets(limit) == source.meets(limit)
}

// A step that Trip.check passes is booked just as the check pumped it, and breaches nothing. These
// two are only here to be proved.
pub fn is_clean_if_checked_in(start: Barge, load: Load, marks: [Mark]) -> Bool {
  require load.at < start.compartments.size
  claim succeeds and result

  var checked = copy start, pumped = copy start
  trip.pump_in(edit checked, load, marks) catch _ { return true }
  booked = book_load(edit pumped, load.at, load.batch, load.kg, marks)
  booked.breaches.is_empty() and pumped.compartments[load.at] == checked.compartments[load.at]
}

pub fn is_clean_if_checked_out(start: Barge, delivery: Delivery, marks: [Mark]) -> Bool {
  require delivery.at < start.compartments.size, delivery.kg <= delivery.order.kg
  claim succeeds and result

  var checked = copy start, pumped = copy start
  trip.pump_out(edit checked, delivery, marks) catch _ { return true }
  booked = book_delivery(edit pumped, delivery.at, delivery.order, delivery.kg, marks)
  booked.breaches.is_empty()
    and pumped.compartments[delivery.at] == checked.compartments[delivery.at]
}

// The compartment at `at` has gained `kg`, and nothing else on the barge has changed.
spec fn has_moved(before: Barge, after: Barge, at: Int, kg: Int) -> Bool {
  0 <= at < before.compartments.size
    and after.compartments.size == before.compartments.size
    and after.balance_limit_kg == before.balance_limit_kg
    and trip_proof.is_same_tank(after.compartments[at], before.compartments[at])
    and after.compartments[at].fuel.kg == before.compartments[at].fuel.kg + kg
    and every other in 0..before.compartments.size {
      other == at or identical(after.compartments[other], before.compartments[other])
    }
}

spec fn is_quarantined(compartment: Compartment, marks: [Mark]) -> Bool {
  any mark in marks {
    compartment.fuel.traces.has(mark.batch_id) and compartment.fuel.traces.has(mark.other_id)
  }
}

spec fn is_tipped(barge: Barge) -> Bool {
  (barge.kg_on(:starboard) - barge.kg_on(:port)).abs() > barge.balance_limit_kg
}

// Returns new amounts for an order's remaining steps, now that it's owed `owed_kg`. A shortfall
// goes to the last of them, and an excess comes off them, last first. One that's left with 0 is
// dropped.
pub fn respread(steps_kg: [PositiveKg], owed_kg: Kg) -> List<Kg> {
  claim result.size == steps_kg.size
  claim if not steps_kg.is_empty() { result.sum() == owed_kg }

  // Only the last step can grow, and a step shrinks only if all of those after it are dropped.
  claim every at in 0..result.size - 1 {
    result[at] == steps_kg[at]
      or (result[at] < steps_kg[at] and every later in at + 1..result.size { result[later] == 0 })
  }

  var amounts = List<Kg>(), left_kg = owed_kg
  for at, step_kg in steps_kg {
    invariant amounts.size == at and amounts.sum() + left_kg == owed_kg
    invariant every done in 0..min(at, steps_kg.size - 1) {
      amounts[done] == steps_kg[done]
        or (amounts[done] < steps_kg[done]
          and left_kg == 0
          and every later in done + 1..at { amounts[later] == 0 })
    }

    kg = if at == steps_kg.size - 1 { left_kg } else { min(step_kg, left_kg) }
    amounts.push(kg)
    left_kg -= kg
  }

  amounts
}
