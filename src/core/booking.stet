// Books a step at what was really pumped. That's a fact, so the books refuse only what can't have
// happened, and list the rules that it broke.
import json { Json }
import sql { Row }
import ./barge { Barge }
import ./fuel { Batch, Fuel, Kg, Mark, PositiveKg, Ppm }
import ./trip { Order }

// What a meter showed. It may be more than any compartment holds.
pub type PumpedKg = Int where it >= 1

pub type Refusal = over_capacity | not_aboard

// A step lists them in this order, which is alphabetical.
pub type Breach =
  | below_reach
  | incompatible
  | out_of_balance
  | over_sulfur_limit
  | wrong_amount
  | wrong_batch

pub Breach is Json
pub Breach is Row

// The sulfur is that of the mix that a load makes, or that a ship gets.
pub data Booked { sulfur_ppm: Ppm, breaches: List<Breach> }

pub fn book_load(edit barge: Barge, at: Size, batch: Batch, kg: PumpedKg, marks: [Mark]) -> Booked {
  require at < barge.compartments.size

  if kg > barge.compartments[at].room_kg() { fail Refusal.over_capacity }
  mix = barge.compartments[at].fuel.mixed_with(Fuel.load_of(batch, kg))
  barge.compartments[at].fuel = mix

  var breaches = List<Breach>()
  if mix.has_clash(marks) { breaches.push(:incompatible) }
  if not barge.is_balanced() { breaches.push(:out_of_balance) }
  Booked { sulfur_ppm: mix.sulfur_ppm(), breaches }
}

pub fn book_delivery(
  edit barge: Barge,
  at: Size,
  order: Order,
  kg: PumpedKg,
  marks: [Mark],
) -> Booked {
  require at < barge.compartments.size

  source = barge.compartments[at]
  if kg > source.fuel.kg { fail Refusal.not_aboard }
  drawn = source.fuel.portion(kg)
  barge.compartments[at].fuel = source.fuel.portion(source.fuel.kg - kg)

  var breaches = List<Breach>()
  if kg > source.pumpable_kg() { breaches.push(:below_reach) }
  if source.fuel.has_clash(marks) { breaches.push(:incompatible) }
  if not barge.is_balanced() { breaches.push(:out_of_balance) }
  if not drawn.meets(order.max_sulfur_ppm) { breaches.push(:over_sulfur_limit) }
  if kg > order.kg + order.tolerance_kg { breaches.push(:wrong_amount) }
  if not source.carries(order.batch.id) { breaches.push(:wrong_batch) }
  Booked { sulfur_ppm: drawn.sulfur_ppm(), breaches }
}

// Returns new amounts for an order's remaining steps, now that it's owed `owed_kg`. A shortfall
// goes to the last of them, and an excess comes off them, last first. One that's left with 0 is
// dropped.
pub fn respread(steps_kg: [PositiveKg], owed_kg: Kg) -> List<Kg> {
  var amounts = List<Kg>(), left_kg = owed_kg
  for at, step_kg in steps_kg {
    kg = if at == steps_kg.size - 1 { left_kg } else { min(step_kg, left_kg) }
    amounts.push(kg)
    left_kg -= kg
  }

  amounts
}
