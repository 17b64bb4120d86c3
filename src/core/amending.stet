// Books a reported step again at another amount, as if that had been reported in the first place.
import ./barge { Barge }
import ./booking { Booked, Job, PumpedKg }
import ./fuel { Batch, Fuel, Kg, Mark, PositiveKg, Ppm }

// What a step was judged by when it was reported. All of this may have changed since.
pub data Snapshot {
  job: Job,
  fuel: Fuel,           // In its compartment, before the step.
  levels_kg: List<Kg>,  // In every compartment, before the step.
  balance_limit_kg: PositiveKg,
  marks: List<Mark>,   // Just those that could apply in its compartment.
  risen_ppm: Ppm = 0,  // What batches' new sulfur has added to its compartment since.
}

pub fn Snapshot.of(barge: Barge, at: Size, job: Job, marks: [Mark]) -> Snapshot {
  require at < barge.compartments.size

  fuel = barge.compartments[at].fuel
  var traces = copy fuel.traces
  if job is :load(batch) { traces.add(batch.id) }
  Snapshot {
    job,
    fuel,
    levels_kg: barge.compartments.map(compartment => compartment.fuel.kg),
    balance_limit_kg: barge.balance_limit_kg,
    marks: marks.filter(mark => traces.has(mark.batch_id) and traces.has(mark.other_id)),
  }
}

// Returns this once `batch`, of which the step left a trace, has turned out to have `sulfur_ppm`.
pub fn Snapshot.after_correction(self, batch: Batch, sulfur_ppm: Ppm) -> Snapshot {
  rise_ppm = max(sulfur_ppm - batch.sulfur_ppm, 0)
  Snapshot { ..copy self, risen_ppm: min(@risen_ppm + rise_ppm, fuel.max_ppm) }
}

// `booked` and `imbalance_kg` are as of the report, and `fuel` is what the compartment holds now.
pub data Amended { booked: Booked, imbalance_kg: Int, fuel: Fuel }

// Of `barge`, this only uses what never changes: its compartments' sides and sizes.
pub fn Snapshot.amend(self, take barge: Barge, at: Size, kg: PumpedKg) -> Amended {
  require at < barge.compartments.size, @levels_kg.size == barge.compartments.size

  barge.balance_limit_kg = @balance_limit_kg
  for other, level_kg in @levels_kg { barge.compartments[other].fuel = Fuel { kg: level_kg } }
  barge.compartments[at].fuel = @fuel

  booked = booking.book(edit barge, at, @job, kg, @marks)
  fuel = barge.compartments[at].fuel.raised_by(@risen_ppm)
  Amended { booked, imbalance_kg: barge.imbalance_kg(), fuel }
}
