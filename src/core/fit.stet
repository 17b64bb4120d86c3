// What a compartment's leftover means for its next load.
import json { Json }
import ./barge { Compartment }
import ./fuel { Batch, Fuel, Kg, Mark, Ppm }

// Why a compartment can't carry a batch.
pub type Obstacle = quarantined | incompatible | too_much_sulfur | no_room
pub Obstacle is Json

// The loads that would leave a compartment with fuel that's fit to deliver.
pub data Fit { least_load_kg: Kg, most_load_kg: Kg }

// With `may_load` false, only the fuel that's aboard counts.
pub fn find(
  compartment: Compartment,
  batch: Batch,
  limit: Ppm,
  marks: [Mark],
  may_load: Bool = true,
) -> Fit {
  // The range has every load that will do and no other, and there's an obstacle only if none will.
  claim every load_kg in 0..=compartment.capacity_kg {
    ((may_load or load_kg == 0) and will_do(compartment, batch, limit, marks, load_kg))
      == if succeeds { result.least_load_kg <= load_kg <= result.most_load_kg } else { false }
  }

  claim if succeeds {
    result.least_load_kg <= result.most_load_kg <= compartment.capacity_kg
  }

  leftover = compartment.fuel
  if leftover.has_clash(marks) { fail Obstacle.quarantined }
  if leftover.mixed_with(Fuel.of(batch, 0)).has_clash(marks) { fail Obstacle.incompatible }

  var most_load_kg: Int = if may_load { compartment.room_kg() } else { 0 }

  to_outweigh = compartment.to_outweigh_kg(batch.id)
  to_reach = compartment.unpumpable_kg + 1 - leftover.kg
  if max(to_outweigh, to_reach) > most_load_kg { fail Obstacle.no_room }

  // A batch that's over the limit will do for as long as a cleaner leftover makes up for it.
  to_dilute = leftover.dilution_kg(batch, limit) else fail Obstacle.too_much_sulfur
  if batch.sulfur_ppm > limit {
    spare_mg = limit * leftover.kg - leftover.sulfur_mg
    most_load_kg = min(most_load_kg, spare_mg / (batch.sulfur_ppm - limit))
  }

  // The sulfur is within the limit for just the loads between those two bounds.
  prove every load_kg in 0..=(if may_load { compartment.room_kg() } else { 0 }) {
    (leftover.sulfur_mg + load_kg * batch.sulfur_ppm <= limit * (leftover.kg + load_kg))
      == (to_dilute <= load_kg <= most_load_kg)
  }

  least_load_kg = max(max(to_outweigh, to_reach), to_dilute)
  if least_load_kg > most_load_kg { fail Obstacle.too_much_sulfur }
  Fit { least_load_kg, most_load_kg }
}

// After this load, some of the compartment's fuel can be delivered as `batch`, within `limit`.
spec fn will_do(
  compartment: Compartment,
  batch: Batch,
  limit: Int,
  marks: [Mark],
  load_kg: Int,
) -> Bool {
  leftover = compartment.fuel
  kg = leftover.kg + load_kg
  batch_kg = load_kg
    + if leftover.batch_id == batch.id { leftover.kg - leftover.foreign_kg } else { 0 }
  compartment.unpumpable_kg < kg <= compartment.capacity_kg
    and batch_kg >= kg - batch_kg - compartment.unpumpable_kg
    and leftover.sulfur_mg + load_kg * batch.sulfur_ppm <= limit * kg
    and every mark in marks {
      not ((mark.batch_id == batch.id or leftover.traces.has(mark.batch_id))
        and (mark.other_id == batch.id or leftover.traces.has(mark.other_id)))
    }
}
