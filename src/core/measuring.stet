// What a crew's measurement says about the fuel in a compartment.
import json { AsText, Json }
import ./fuel { Batch, BatchId, Fuel, Kg, Ppm, max_ppb }
import ./intake
import ./shares
import ./sulfur

pub data Measurement {
  kg: Kg,
  batch_id: BatchId?,  // What the fuel is, if that isn't what was last put in.
  sulfur_ppm: Ppm?,    // The result of a sample.
}

pub Measurement is Json

// Whether it names another batch than the one that the fuel went by.
pub fn Measurement.renames(self, known: Fuel) -> Bool {
  @batch_id is not none and @batch_id != known.batch_id
}

// Returns none if there's fuel, and nothing says which batch it is. `batches` has the one that's
// named, and every one that `known` has a trace of.
pub fn after_measuring(known: Fuel, found: Measurement, batches: [Batch]) -> Fuel? {
  claim (result is none) == (found.kg > 0 and found.batch_id is none and known.batch_id is none)
  claim if result is some(now) {
    now.kg == found.kg and now.batch_id == (found.batch_id else known.batch_id)
  }

  claim if result is some(now) and found.sulfur_ppm is some(sampled) {
    now.sulfur_mg == now.kg * sampled
  }

  // Fuel that the books don't explain is no cleaner than any batch that it may be.
  claim if result is some(now)
      and found.sulfur_ppm is none
      and (now.kg > known.kg or now.batch_id != known.batch_id) {
    every batch in batches {
      if batch.id == now.batch_id or known.kg == 0 { now.sulfur_mg >= now.kg * batch.sulfur_ppm }
    }
  }

  // A measurement never loses a trace, and only a sample can lower the sulfur content.
  claim if result is some(now) {
    every id: BatchId {
      now.traces.has(id) == (known.traces.has(id) or found.batch_id == id)
    }
  }

  claim if result is some(now) and found.sulfur_ppm is none {
    now.sulfur_mg * known.kg >= known.sulfur_mg * now.kg
  }

  claim if result is some(now) and found.sulfur_ppm is none {
    (now.kg > 0 or now.emptied_ppm >= known.last_ppm())
      and (known.kg > 0 or now.sulfur_mg >= now.kg * known.emptied_ppm)
  }

  // If loads or transfers came short, all of the leftover's sulfur is still there. It stays the
  // leftover, so that holds for the next measurement too.
  claim if result is some(now) and found.sulfur_ppm is none and known.leftover_kg() < known.kg {
    if now.kg >= known.leftover_kg() {
      now.leftover_kg() == known.leftover_kg()
        and now.leftover_mg() >= min(known.leftover_mg(), known.leftover_kg() * fuel.max_ppm)
    }
  }

  // So is the sulfur of what did come. Nothing comes off that's dirtier than the dirtiest intake.
  claim if result is some(now) and found.sulfur_ppm is none {
    every ppm: Ppm {
      if known.leftover_kg() <= now.kg < known.kg and intake.all_meet(known.intakes.value, ppm) {
        now.sulfur_mg >= min(known.sulfur_mg - (known.kg - now.kg) * ppm, now.kg * fuel.max_ppm)
      }
    }
  }

  // If a load came short, all of the other batches are still there.
  claim if result is some(now) and known.kg - known.loaded_kg <= now.kg < known.kg {
    now.batch_id != known.batch_id or now.foreign_kg == min(known.foreign_kg, now.kg)
  }

  // If no batch is named and no load came short, it's the same mix, even if the books were empty.
  claim if result is some(now) and found.batch_id is none {
    if known.loaded_kg > 0 and now.kg < known.kg {
      now.foreign_ppb() >= known.foreign_ppb()
    } else {
      now.foreign_ppb() == known.foreign_ppb()
        and (now.kg == known.kg or now.foreign_kg == now.kg * known.foreign_ppb() / max_ppb)
    }
  }

  // Measuring the same fuel again changes nothing, even if the crew names the batch that it goes
  // by.
  claim if result is some(now) and now.kg == known.kg and now.batch_id == known.batch_id {
    now.foreign_kg == known.foreign_kg
      and (found.sulfur_ppm is not none or now.sulfur_mg == known.sulfur_mg)
  }

  batch_id = found.batch_id else known.batch_id
  if batch_id is none and found.kg > 0 { return none }

  var traces = known.traces
  if found.batch_id is some(id) { traces.add(id) }

  new_sulfur = sulfur.after_measuring(known, found, batches)
  new_shares = shares.after_measuring(known, found)
  Fuel {
    kg: found.kg,
    batch_id,
    traces,
    sulfur_mg: new_sulfur.mg,
    emptied_ppm: new_sulfur.emptied_ppm,
    intakes: AsText(new_sulfur.intakes),
    foreign_kg: new_shares.foreign_kg,
    unrounded_ppb: new_shares.unrounded_ppb,
    loaded_kg: new_shares.loaded_kg,
  }
}

// A mistaken measurement and the next one can't lower the sulfur content between them either.
pub proof fn stays_as_dirty(
  known: Fuel,
  first: Measurement,
  second: Measurement,
  batches: [Batch],
) {
  require first.sulfur_ppm is none, second.sulfur_ppm is none
  claim if after_measuring(known, first, batches) is some(between)
      and after_measuring(between, second, batches) is some(now) {
    now.sulfur_mg * known.kg >= known.sulfur_mg * now.kg
  }
}

// Readings that name no batch never raise the share of the batch that the fuel went by at `start`,
// beyond a kilogram of rounding. Each leaves what the next requires, so that covers any number.
pub proof fn stays_as_mixed(start: Fuel, known: Fuel, found: Measurement, batches: [Batch]) {
  require found.batch_id is none, start.kg > 0
  require identical(known, start) or is_as_mixed(known, start)
  claim if after_measuring(known, found, batches) is some(now) { is_as_mixed(now, start) }

  // Unless the reading keeps the foreign fuel that was there, it works that out from the share.
  now = after_measuring(known, found, batches) else return
  if now.kg > known.kg or now.foreign_kg < known.foreign_kg {
    prove (now.foreign_kg + 1) * max_ppb > now.kg * known.foreign_ppb()
    prove (now.foreign_kg + 1) * max_ppb * start.kg > now.kg * start.foreign_ppb() * start.kg
  }
}

spec fn is_as_mixed(now: Fuel, start: Fuel) -> Bool {
  now.batch_id == start.batch_id
    and now.foreign_ppb() >= start.foreign_ppb()
    and (now.foreign_kg + 1) * start.kg > start.foreign_kg * now.kg
}
