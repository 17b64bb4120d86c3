// What a measurement does to the sulfur in a compartment's fuel. For that, what's missing comes off
// the cleanest of its intakes, whatever their batches, which leaves the most sulfur. The batches'
// shares have another worst case, and so another rule, which is in shares.stet.
import ./fuel { Batch, BatchId, Fuel, Kg, Milligrams, Ppm, max_ppm }
import ./intake { Intake }
import ./measuring { Measurement }

// The fields of a Fuel that count its sulfur.
pub data Sulfur { kg: Kg, mg: Milligrams, emptied_ppm: Ppm = 0, intakes: List<Intake> = [] }
  where mg <= kg * max_ppm and intakes.sum(each => each.kg) <= kg

spec fn Sulfur.leftover_kg(self) -> Int { @kg - intake.total_kg(@intakes) }

spec fn Sulfur.leftover_mg(self) -> Int { @mg - intake.total_mg(@intakes) }

fn Sulfur.last_ppm(self) -> Ppm {
  if @kg == 0 { @emptied_ppm } else { @mg.ceil_div(@kg) }
}

pub fn after_measuring(known: Fuel, found: Measurement, batches: [Batch]) -> Sulfur {
  kg = found.kg
  if found.sulfur_ppm is some(sampled) {
    return Sulfur { kg, mg: kg * sampled, emptied_ppm: if kg == 0 { sampled } else { 0 } }
  }

  rest = after_shortfall(known, max(known.kg - kg, 0))
  if kg == 0 { return Sulfur { kg, mg: 0, emptied_ppm: rest.last_ppm() } }

  is_renamed = found.renames(known)
  if kg <= rest.kg and not is_renamed {
    return Sulfur { kg, mg: fuel.share_mg(rest.mg, kg, rest.kg), intakes: rest.intakes }
  }

  // If the fuel is taken for a dirtier batch, that goes to its intakes first. Left to the leftover,
  // it would be multiplied by a later shortfall.
  ppm = worst_ppm(rest, found.batch_id else known.batch_id, batches)
  var intakes = copy rest.intakes
  if is_renamed or ppm > rest.last_ppm() {
    intakes = intake.topped_up(intakes, rest.kg * ppm - rest.mg, ppm)
  }

  Sulfur { kg, mg: kg * ppm, intakes: intake.with_surplus(intakes, max(kg - rest.kg, 0), ppm) }
}

// Takes as much of `missing_kg` as it can off the intakes, since that much never came aboard. If
// that would leave the fuel cleaner, it keeps its sulfur content, which only a sample lowers.
fn after_shortfall(known: Fuel, missing_kg: Kg) -> Sulfur {
  claim result.kg == max(known.kg - missing_kg, known.leftover_kg())
  claim result.leftover_kg() == known.leftover_kg()
  claim result.leftover_mg() >= min(known.leftover_mg(), known.leftover_kg() * max_ppm)
  claim result.mg * known.kg >= known.sulfur_mg * result.kg
  claim result.last_ppm() >= known.last_ppm()
  claim every ppm: Ppm {
    if intake.all_meet(known.intakes.value, ppm) {
      result.mg >= min(known.sulfur_mg - (known.kg - result.kg) * ppm, result.kg * max_ppm)
    }
  }

  booked = known.intakes.value
  short_kg = min(missing_kg, booked.sum(each => each.kg))
  if short_kg == 0 {
    return Sulfur {
      kg: known.kg,
      mg: known.sulfur_mg,
      emptied_ppm: known.emptied_ppm,
      intakes: booked,
    }
  }

  same_mix = known.portion(known.kg - short_kg)
  prove same_mix.last_ppm() >= known.last_ppm()
  intakes = intake.without(booked, short_kg)
  short_mg = booked.sum(each => each.sulfur_mg) - intakes.sum(each => each.sulfur_mg)
  kept_mg = min(known.sulfur_mg - short_mg, same_mix.kg * max_ppm)
  mg = max(same_mix.sulfur_mg, kept_mg)
  Sulfur { kg: same_mix.kg, mg, emptied_ppm: same_mix.emptied_ppm, intakes }
}

// The sulfur to assume of fuel that the books don't explain. It may be the mix that was there, or
// the batch that it goes by. If the books had run empty, it may also be any batch that has been
// there.
fn worst_ppm(known: Sulfur, batch_id: BatchId?, batches: [Batch]) -> Ppm {
  claim result >= known.last_ppm()
  claim every batch in batches {
    if batch.id == batch_id or known.kg == 0 { result >= batch.sulfur_ppm }
  }

  var worst = known.last_ppm()
  for batch in batches {
    if batch.id == batch_id or known.kg == 0 { worst = max(worst, batch.sulfur_ppm) }
  }

  worst
}
