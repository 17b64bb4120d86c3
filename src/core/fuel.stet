// What's in a compartment, and what mixing does to it. Sulfur is kept as a mass, since 1 ppm is
// 1 mg in each kg. Mixing is then exact, however many steps a load takes.
import json { AsText, Json }
import sql { Row }
import ./intake { Intake }

pub const max_kg = 100_000_000
pub const max_ppm = 1_000_000
pub const max_ppb = 1_000_000_000  // One part in this many is less than a kilogram of any cargo.

pub type Kg = Int where 0 <= it <= max_kg
pub type PositiveKg = Int where 1 <= it <= max_kg
pub type Ppm = Int where 0 <= it <= max_ppm
pub type Ppb = Int where 0 <= it <= max_ppb
pub type Milligrams = Int where 0 <= it <= max_kg * max_ppm
pub type BatchId = Int

pub data Batch { id: BatchId, sulfur_ppm: Ppm }
pub Batch is Row

// Two batches that are incompatible.
pub data Mark { batch_id: BatchId, other_id: BatchId }
pub Mark is Row

// The default is a clean, empty compartment. A measurement takes what's missing off both
// `loaded_kg` and `intakes`, which may use them up, and adds a surplus to each that isn't used up.
// A draw is a delivery, or a transfer out.
pub data Fuel {
  kg: Kg = 0,
  sulfur_mg: Milligrams = 0,
  emptied_ppm: Ppm = 0,       // If there's no fuel, the sulfur content of the last there was.
  batch_id: BatchId? = none,  // The batch that this fuel is delivered as.
  foreign_kg: Kg = 0,         // How much of it didn't come as that batch.
  unrounded_ppb: Ppb = 0,     // The foreign share before foreign_kg was rounded, if it was.

  // For the batches' shares, the part that may have come short (shares.stet). It's only the loads
  // of the batch that the fuel goes by, and no transfer. It ends at a draw, a sample or a cleaning,
  // and also when a load, a transfer or a measurement makes the fuel go by another batch.
  loaded_kg: Kg = 0,

  traces: Set<BatchId> = Set(),  // Every batch that's in it, however little is left.

  // For the sulfur, the part that may have come short (sulfur.stet). It's every load and transfer,
  // of any batch. They end at a draw, a sample or a cleaning, and outlast a change of batch.
  intakes: AsText<List<Intake>> = AsText([]),
}
  where sulfur_mg <= kg * max_ppm
    and foreign_kg <= kg
    and loaded_kg <= kg
    and intakes.value.sum(each => each.kg) <= kg

pub Fuel is Json
pub Fuel is Row

pub fn Fuel.of(batch: Batch, kg: Kg) -> Fuel {
  var traces = Set<BatchId>()
  traces.add(batch.id)
  Fuel { kg, sulfur_mg: kg * batch.sulfur_ppm, batch_id: batch.id, traces }
}

// A load is booked as it was planned or metered, and a measurement may yet find that it came short.
pub fn Fuel.load_of(batch: Batch, kg: Kg) -> Fuel { Fuel { ..Fuel.of(batch, kg), loaded_kg: kg } }

// What a cleaning leaves. A route can't save a cleaning without calling this (src/main.stet).
pub fn Fuel.cleaned() -> Fuel { Fuel {} }

// How much of this fuel is known to be that batch. Only the one that it goes by is counted.
pub fn Fuel.kg_of(self, batch_id: BatchId?) -> Kg {
  if @batch_id == batch_id { @kg - @foreign_kg } else { 0 }
}

// The leftover is the fuel under the intakes.
pub spec fn Fuel.leftover_kg(self) -> Int { @kg - intake.total_kg(@intakes.value) }

pub spec fn Fuel.leftover_mg(self) -> Int { @sulfur_mg - intake.total_mg(@intakes.value) }

pub spec fn Fuel.has_leftover_of(self, earlier: Fuel) -> Bool {
  @leftover_kg() == earlier.leftover_kg() and @leftover_mg() == earlier.leftover_mg()
}

// The share of the mix that didn't come as the batch that it goes by. The books may be wrong that
// little or nothing is left, so this outlasts the rounding of `foreign_kg`.
pub fn Fuel.foreign_ppb(self) -> Ppb {
  claim result * @kg >= @foreign_kg * max_ppb
  claim result == @unrounded_ppb or (result - 1) * @kg < @foreign_kg * max_ppb

  share_ppb(@foreign_kg, @kg, @unrounded_ppb)
}

// The share of `total_kg` that `part_kg` is, rounded up. It's never less than `unrounded_ppb`.
pub fn share_ppb(part_kg: Kg, total_kg: Kg, unrounded_ppb: Ppb) -> Ppb {
  require part_kg <= total_kg

  if total_kg == 0 { return unrounded_ppb }
  max(unrounded_ppb, (part_kg * max_ppb).ceil_div(total_kg))
}

// The same fuel, as part of a cargo that goes by `batch_id`.
pub fn Fuel.going_by(self, batch_id: BatchId?) -> Fuel {
  Fuel { ..copy self, batch_id, foreign_kg: @kg - @kg_of(batch_id), loaded_kg: 0 }
}

// The mix goes by the batch of `added`, which is its latest intake.
pub fn Fuel.mixed_with(self, added: Fuel) -> Fuel {
  require @kg + added.kg <= max_kg
  claim result.kg == @kg + added.kg and result.sulfur_mg == @sulfur_mg + added.sulfur_mg
  claim result.has_leftover_of(self)
  claim every id: BatchId { result.kg_of(id) <= @kg_of(id) + added.kg_of(id) }
  claim every id: BatchId {
    result.traces.has(id) == (@traces.has(id) or added.traces.has(id))
  }

  intakes = if added.kg == 0 {
    copy @intakes.value
  } else {
    intake.with_more(@intakes.value, Intake { kg: added.kg, sulfur_mg: added.sulfur_mg })
  }

  Fuel {
    kg: @kg + added.kg,
    sulfur_mg: @sulfur_mg + added.sulfur_mg,
    batch_id: added.batch_id,
    foreign_kg: @kg - @kg_of(added.batch_id) + added.foreign_kg,
    loaded_kg: added.loaded_kg + if @batch_id == added.batch_id { @loaded_kg } else { 0 },
    traces: @traces.union(added.traces),
    intakes: AsText(intakes),
  }
}

// However a load is split into steps, the books are the same, so a shortfall comes off all of it.
pub proof fn steps_add_up(leftover: Fuel, batch: Batch, first_kg: Kg, second_kg: Kg) {
  require leftover.kg + first_kg + second_kg <= max_kg

  spec in_steps =
    leftover.mixed_with(Fuel.load_of(batch, first_kg)).mixed_with(Fuel.load_of(batch, second_kg))
  spec at_once = leftover.mixed_with(Fuel.load_of(batch, first_kg + second_kg))
  claim in_steps == at_once

  if first_kg > 0 and second_kg > 0 {
    intake.steps_join(leftover.intakes.value, batch.sulfur_ppm, first_kg, second_kg)
  }
}

// Returns `kg` of this mix. Its sulfur is rounded up to a milligram, so it's never understated.
// Its foreign fuel is rounded down, so what's left after a delivery is as fit for the next one.
pub fn Fuel.portion(self, kg: Kg) -> Fuel {
  require kg <= @kg
  claim result.kg == kg and identical(result.traces, @traces) and result.batch_id == @batch_id
  claim result.sulfur_mg * @kg >= @sulfur_mg * kg
  claim if @kg > 0 { (result.sulfur_mg - 1) * @kg < @sulfur_mg * kg }
  claim if @kg > 0 {
    result.foreign_kg * @kg <= @foreign_kg * kg < (result.foreign_kg + 1) * @kg
  }

  claim result.foreign_ppb() == @foreign_ppb()

  unrounded_ppb = @foreign_ppb()
  if kg == 0 {
    return Fuel {
      emptied_ppm: @last_ppm(),
      batch_id: @batch_id,
      unrounded_ppb,
      traces: copy @traces,
      intakes: AsText([]),
    }
  }

  sulfur_mg = share_mg(@sulfur_mg, kg, @kg)
  foreign_kg = @foreign_kg * kg / @kg
  Fuel { ..copy self, kg, sulfur_mg, foreign_kg, unrounded_ppb, loaded_kg: 0, intakes: AsText([]) }
}

// The sulfur in `kg` of a mix, rounded up.
pub fn share_mg(sulfur_mg: Milligrams, kg: Kg, total_kg: PositiveKg) -> Milligrams {
  require kg <= total_kg, sulfur_mg <= total_kg * max_ppm
  claim (result - 1) * total_kg < sulfur_mg * kg <= result * total_kg

  // Whole ppm are scaled apart from the rest, since `sulfur_mg * kg` may not fit in an Int.
  (whole_ppm, rest_mg) = (sulfur_mg / total_kg, sulfur_mg % total_kg)
  whole_ppm * kg + (rest_mg * kg).ceil_div(total_kg)
}

// Returns this fuel once `batch` has turned out to have `sulfur_ppm`. Its share of each batch isn't
// kept. So if it has a trace of this one, it takes the whole of a rise, and none of a fall.
pub fn Fuel.after_new_sulfur(self, batch: Batch, sulfur_ppm: Ppm) -> Fuel {
  claim identical(result, Fuel {
    ..self,
    sulfur_mg: result.sulfur_mg,
    emptied_ppm: result.emptied_ppm,
    intakes: result.intakes,
  })

  claim result.leftover_kg() == @leftover_kg()
  claim if not @traces.has(batch.id) { identical(result, self) }
  claim result.sulfur_mg <= @sulfur_mg + @kg * max(sulfur_ppm - batch.sulfur_ppm, 0)
  claim @emptied_ppm <= result.emptied_ppm <= @emptied_ppm + max(sulfur_ppm - batch.sulfur_ppm, 0)

  // However much of the fuel is that batch, the books don't understate its sulfur.
  claim if @traces.has(batch.id) {
    every share_kg in 0..=@kg {
      result.sulfur_mg
        >= min(@sulfur_mg + share_kg * (sulfur_ppm - batch.sulfur_ppm), @kg * max_ppm)
    }
  }

  @raised_by(if @traces.has(batch.id) { max(sulfur_ppm - batch.sulfur_ppm, 0) } else { 0 })
}

// Its intakes rise with the rest, or a shortfall would leave their part of the rise on the
// leftover.
pub fn Fuel.raised_by(self, rise_ppm: Ppm) -> Fuel {
  claim if rise_ppm == 0 { identical(result, self) }

  if @kg == 0 {
    return Fuel { ..copy self, emptied_ppm: min(@emptied_ppm + rise_ppm, max_ppm) }
  }

  Fuel {
    ..copy self,
    sulfur_mg: min(@sulfur_mg + @kg * rise_ppm, @kg * max_ppm),
    intakes: AsText(@intakes.value.map(each => each.raised_by(rise_ppm))),
  }
}

pub proof fn rises_add_up(start: Fuel, first_ppm: Ppm, second_ppm: Ppm) {
  spec both_ppm = min(first_ppm + second_ppm, max_ppm)
  claim start.raised_by(both_ppm) == start.raised_by(first_ppm).raised_by(second_ppm)

  prove every each in start.intakes.value {
    each.raised_by(both_ppm) == each.raised_by(first_ppm).raised_by(second_ppm)
  }
}

// Rounded up, so a mix that's shown at a limit is never over it.
pub fn Fuel.sulfur_ppm(self) -> Ppm {
  claim result * @kg >= @sulfur_mg
  claim if @kg > 0 { (result - 1) * @kg < @sulfur_mg }

  if @kg == 0 { 0 } else { @sulfur_mg.ceil_div(@kg) }
}

// The books may be wrong that a compartment is empty, so they don't forget what was in it.
pub fn Fuel.last_ppm(self) -> Ppm {
  if @kg == 0 { @emptied_ppm } else { @sulfur_ppm() }
}

pub fn Fuel.meets(self, limit: Ppm) -> Bool { @sulfur_mg <= limit * @kg }

// Returns the fewest kilograms of `batch` that bring this fuel within `limit`, if any amount does.
pub fn Fuel.dilution_kg(self, batch: Batch, limit: Ppm) -> Int? {
  claim if result is some(kg) {
    kg >= 0
      and @sulfur_mg + kg * batch.sulfur_ppm <= limit * (@kg + kg)
      and (kg == 0 or @sulfur_mg + (kg - 1) * batch.sulfur_ppm > limit * (@kg + kg - 1))
  }

  claim (result is none) == (@sulfur_mg > limit * @kg and batch.sulfur_ppm >= limit)

  if @meets(limit) { return 0 }
  if batch.sulfur_ppm >= limit { return none }
  (@sulfur_mg - limit * @kg).ceil_div(limit - batch.sulfur_ppm)
}

pub fn Fuel.has_clash(self, marks: [Mark]) -> Bool {
  marks.any(mark => @traces.has(mark.batch_id) and @traces.has(mark.other_id))
}
