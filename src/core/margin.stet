// The room that a new plan leaves for pumps that don't stop on the kilogram.
import ./barge { Barge }
import ./safety
import ./trip { Sequence }

pub type MarginKg = Int where it >= 0

// This is asked beside Trip.check, and only of a new plan.
pub fn is_kept(start: Barge, sequence: Sequence, margin_kg: MarginKg) -> Bool {
  claim if result { safety.keeps_margin(start, sequence, margin_kg) }

  limit_kg = start.balance_limit_kg - margin_kg
  if limit_kg <= 0 { return false }

  var imbalance_kg = start.imbalance_kg()
  for done, load in sequence.loads {
    invariant imbalance_kg == safety.imbalance_kg(start, sequence.loads[..done], [])
    invariant every step in 0..done {
      safety.is_inside_or_no_further(
        safety.imbalance_kg(start, sequence.loads[..step], []),
        safety.imbalance_kg(start, sequence.loads[..step + 1], []),
        limit_kg,
      )
    }

    lean_kg = start.compartments[load.at].side.sign * load.kg
    imbalance_kg += lean_kg
    if tips(lean_kg, imbalance_kg, limit_kg) { return false }
  }

  for done, delivery in sequence.deliveries {
    invariant imbalance_kg
      == safety.imbalance_kg(start, sequence.loads, sequence.deliveries[..done])
    invariant every step in 0..done {
      safety.is_inside_or_no_further(
        safety.imbalance_kg(start, sequence.loads, sequence.deliveries[..step]),
        safety.imbalance_kg(start, sequence.loads, sequence.deliveries[..step + 1]),
        limit_kg,
      )
    }

    lean_kg = -start.compartments[delivery.at].side.sign * delivery.kg
    imbalance_kg += lean_kg
    if tips(lean_kg, imbalance_kg, limit_kg) { return false }
  }

  for at, compartment in start.compartments {
    loaded_kg = sequence.loads.sum(load => if load.at == at { load.kg } else { 0 })
    if loaded_kg == 0 { continue }
    drawn_kg = sequence.deliveries.sum(delivery => if delivery.at == at { delivery.kg } else { 0 })
    reach_kg = compartment.fuel.kg + loaded_kg - drawn_kg - compartment.unpumpable_kg
    if compartment.room_kg() - loaded_kg < margin_kg or reach_kg < margin_kg { return false }
  }

  true
}

// Whether a step that added `lean_kg` to the imbalance left it past the limit on that side.
fn tips(lean_kg: Int, imbalance_kg: Int, limit_kg: Int) -> Bool {
  (lean_kg > 0 and imbalance_kg > limit_kg) or (lean_kg < 0 and imbalance_kg < -limit_kg)
}
