// Books a reported step again at another amount, as if that had been reported in the first place.
import ./barge { Barge, Compartment, Side }
import ./booking { Booked, Job, PumpedKg }
import ./safety
import ./trip_proof
import ./fuel { Batch, Fuel, Kg, Mark, PositiveKg, Ppm }

// What a step was judged by when it was reported. All of this may have changed since.
pub data Snapshot {
  job: Job,
  fuel: Fuel,           // In its compartment, before the step.
  levels_kg: List<Kg>,  // In every compartment, before the step.
  balance_limit_kg: PositiveKg,
  marks: List<Mark>,   // Just those that could apply in its compartment.
  risen_ppm: Ppm = 0,  // What batches' new sulfur has added to its compartment since.
}

pub fn Snapshot.of(barge: Barge, at: Size, job: Job, marks: [Mark]) -> Snapshot {
  require at < barge.compartments.size
  claim result.risen_ppm == 0

  fuel = barge.compartments[at].fuel
  var traces = copy fuel.traces
  if job is :load(batch) { traces.add(batch.id) }
  Snapshot {
    job,
    fuel,
    levels_kg: barge.compartments.map(compartment => compartment.fuel.kg),
    balance_limit_kg: barge.balance_limit_kg,
    marks: marks.filter(mark => traces.has(mark.batch_id) and traces.has(mark.other_id)),
  }
}

// Returns this once `batch`, of which the step left a trace, has turned out to have `sulfur_ppm`.
pub fn Snapshot.after_new_sulfur(self, batch: Batch, sulfur_ppm: Ppm) -> Snapshot {
  claim identical(result, Snapshot { ..self, risen_ppm: result.risen_ppm })

  rise_ppm = max(sulfur_ppm - batch.sulfur_ppm, 0)
  Snapshot { ..copy self, risen_ppm: min(@risen_ppm + rise_ppm, fuel.max_ppm) }
}

// `booked` and `imbalance_kg` are as of the report, and `fuel` is what the compartment holds now.
pub data Amended { booked: Booked, imbalance_kg: Int, fuel: Fuel }

// Of `barge`, this only uses what never changes: its compartments' sides and sizes.
pub fn Snapshot.amend(self, barge: Barge, at: Size, kg: PumpedKg) -> Amended {
  require at < barge.compartments.size, @levels_kg.size == barge.compartments.size
  spec moved_kg = if @job is :load(_) { kg } else { -kg }
  claim succeeds == (0 <= @fuel.kg + moved_kg <= barge.compartments[at].capacity_kg)
  claim if succeeds {
    result.fuel.kg == @fuel.kg + moved_kg and result.fuel.traces.has_all(@fuel.traces)
  }

  var pumped = @restore(barge, at)
  booked = booking.book(edit pumped, at, @job, kg, @marks)
  fuel = pumped.compartments[at].fuel.raised_by(@risen_ppm)
  Amended { booked, imbalance_kg: pumped.imbalance_kg(), fuel }
}

// Returns the barge as it was before the step. Its other compartments only have their weight.
fn Snapshot.restore(self, barge: Barge, at: Size) -> Barge {
  require at < barge.compartments.size, @levels_kg.size == barge.compartments.size

  compartments = List.filled_by(@levels_kg.size, other => Compartment {
    ..barge.compartments[other],
    fuel: if other == at { @fuel } else { Fuel { kg: @levels_kg[other] } },
  })

  Barge { balance_limit_kg: @balance_limit_kg, compartments }
}

// Whatever has happened to the barge since, an amendment is refused or booked just as a report of
// that amount would have been, and its fuel then gets any rise. This is only here to be proved.
pub fn is_as_if_reported(
  start: Barge,
  now: Barge,
  at: Size,
  job: Job,
  kg: PumpedKg,
  marks: [Mark],
  risen_ppm: Ppm,
) -> Bool {
  require at < start.compartments.size, now.compartments.size == start.compartments.size
  proved require every other in 0..start.compartments.size {
    trip_proof.is_same_tank(now.compartments[other], start.compartments[other])
  }

  claim succeeds and result

  snapshot = Snapshot { ..Snapshot.of(start, at, job, marks), risen_ppm }
  restored = snapshot.restore(now, at)
  prove identical(restored.compartments[at], start.compartments[at])
  proof weighs_the_same(restored.compartments, start.compartments, :port)
  proof weighs_the_same(restored.compartments, start.compartments, :starboard)
  prove trip_proof.lean_kg(restored) == trip_proof.lean_kg(start)

  var pumped = copy start
  booked = booking.book(edit pumped, at, job, kg, marks) catch _ {
    _ = snapshot.amend(now, at, kg) catch _ { return true }
    return false
  }

  amended = snapshot.amend(now, at, kg) catch _ { return false }
  spec moved_kg = if job is :load(_) { kg } else { -kg }
  spec lean_kg = trip_proof.lean_kg(start) + safety.to_starboard(start, at, moved_kg)
  prove pumped.imbalance_kg() == lean_kg
  prove amended.imbalance_kg == lean_kg
  prove amended.fuel == pumped.compartments[at].fuel.raised_by(risen_ppm)
  prove amended.booked.sulfur_ppm == booked.sulfur_ppm
  prove pumped.compartments[at].fuel.has_clash(snapshot.marks)
    == pumped.compartments[at].fuel.has_clash(marks)
  amended.booked == booked
    and amended.imbalance_kg == pumped.imbalance_kg()
    and amended.fuel == pumped.compartments[at].fuel.raised_by(risen_ppm)
}

proof fn weighs_the_same(first: [Compartment], second: [Compartment], side: Side) {
  require first.size == second.size
  require every at in 0..first.size {
    first[at].side == second[at].side and first[at].fuel.kg == second[at].fuel.kg
  }

  claim first.sum(each => if each.side == side { each.fuel.kg } else { 0 })
    == second.sum(each => if each.side == side { each.fuel.kg } else { 0 })

  if first.size > 0 {
    weighs_the_same(first[..first.size - 1], second[..first.size - 1], side)
  }
}

// However many rises there have been, amended fuel has what it would have got from each in turn.
pub proof fn keeps_every_rise(snapshot: Snapshot, booked: Fuel, batch: Batch, sulfur_ppm: Ppm) {
  require booked.traces.has(batch.id)
  claim booked.raised_by(snapshot.after_new_sulfur(batch, sulfur_ppm).risen_ppm)
    == booked.raised_by(snapshot.risen_ppm).after_new_sulfur(batch, sulfur_ppm)

  fuel.rises_add_up(booked, snapshot.risen_ppm, max(sulfur_ppm - batch.sulfur_ppm, 0))
}
