// What a compartment's leftover means for its next load.
import json { Json }
import ./barge { Compartment }
import ./fuel { Batch, Fuel, Kg, Mark, Ppm }

// Why a compartment can't carry a batch.
pub type Obstacle = quarantined | incompatible | too_much_sulfur | no_room
pub Obstacle is Json

// The loads that would leave a compartment with fuel that's fit to deliver.
pub data Fit { least_load_kg: Kg, most_load_kg: Kg }

// With `may_load` false, only the fuel that's aboard counts.
pub fn find(
  compartment: Compartment,
  batch: Batch,
  limit: Ppm,
  marks: [Mark],
  may_load: Bool = true,
) -> Fit {
  leftover = compartment.fuel
  if leftover.has_clash(marks) { fail Obstacle.quarantined }
  if leftover.mixed_with(Fuel.of(batch, 0)).has_clash(marks) { fail Obstacle.incompatible }

  var most_load_kg: Int = if may_load { compartment.room_kg() } else { 0 }

  to_outweigh = compartment.to_outweigh_kg(batch.id)
  to_reach = compartment.unpumpable_kg + 1 - leftover.kg
  if max(to_outweigh, to_reach) > most_load_kg { fail Obstacle.no_room }

  // A batch that's over the limit will do for as long as a cleaner leftover makes up for it.
  to_dilute = leftover.dilution_kg(batch, limit) else fail Obstacle.too_much_sulfur
  if batch.sulfur_ppm > limit {
    spare_mg = limit * leftover.kg - leftover.sulfur_mg
    most_load_kg = min(most_load_kg, spare_mg / (batch.sulfur_ppm - limit))
  }

  least_load_kg = max(max(to_outweigh, to_reach), to_dilute)
  if least_load_kg > most_load_kg { fail Obstacle.too_much_sulfur }
  Fit { least_load_kg, most_load_kg }
}
