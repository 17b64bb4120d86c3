// Batches and compartments for the tests in this folder.
import ./barge { Compartment, Side }
import ./fuel { Batch, Fuel, Kg, Mark, PositiveKg }

pub const heavy = Batch { id: 1, sulfur_ppm: 30_000 }
pub const light = Batch { id: 2, sulfur_ppm: 900 }
pub const blend = Batch { id: 3, sulfur_ppm: 4_500 }

pub const heavy_and_blend: List<Mark> = [Mark { batch_id: heavy.id, other_id: blend.id }]

pub fn tank(side: Side, fuel: Fuel = Fuel {}, capacity_kg: PositiveKg = 100_000) -> Compartment {
  Compartment { side, capacity_kg, unpumpable_kg: 500, fuel }
}

pub fn holding(side: Side, batch: Batch, kg: Kg) -> Compartment { tank(side, Fuel.of(batch, kg)) }
