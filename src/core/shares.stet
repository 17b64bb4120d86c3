// What a measurement does to the batches' shares of a compartment's fuel. For those, what's missing
// comes off the loads of the batch that the fuel goes by, which leaves the least of that batch.
// Sulfur has another worst case, and so another rule, which is in sulfur.stet.
import ./fuel { Fuel, Kg, Ppb, max_ppb }
import ./measuring { Measurement }

// The fields of a Fuel that count its batches.
pub data Shares { kg: Kg, foreign_kg: Kg, unrounded_ppb: Ppb, loaded_kg: Kg }
  where foreign_kg <= kg and loaded_kg <= kg

fn Shares.foreign_ppb(self) -> Ppb { fuel.share_ppb(@foreign_kg, @kg, @unrounded_ppb) }

pub fn after_measuring(known: Fuel, found: Measurement) -> Shares {
  rest = after_shortfall(known, max(known.kg - found.kg, 0))
  is_renamed = found.renames(known)
  (foreign_kg, unrounded_ppb) = foreign_part(rest, found, is_renamed)

  // A later measurement may still find the load short, surplus and all, unless this one has settled
  // what the fuel is.
  is_settled = rest.loaded_kg == 0 or is_renamed or found.sulfur_ppm is not none
  loaded_kg = if is_settled { 0 } else { rest.loaded_kg + found.kg - rest.kg }
  Shares { kg: found.kg, foreign_kg, unrounded_ppb, loaded_kg }
}

// Takes as much of `missing_kg` as it can off the loads.
fn after_shortfall(known: Fuel, missing_kg: Kg) -> Shares {
  claim result.kg == known.kg - min(missing_kg, known.loaded_kg)
  claim result.foreign_kg == min(known.foreign_kg, result.kg)
  claim result.foreign_ppb() >= known.foreign_ppb()

  short_kg = min(missing_kg, known.loaded_kg)
  kg = known.kg - short_kg
  Shares {
    kg,
    foreign_kg: min(known.foreign_kg, kg),
    unrounded_ppb: known.foreign_ppb(),
    loaded_kg: known.loaded_kg - short_kg,
  }
}

// How much of the fuel that was found is other batches, and their share before that was rounded.
fn foreign_part(rest: Shares, found: Measurement, is_renamed: Bool) -> (Kg, Ppb) {
  // A name is taken on trust. Another batch's covers all of the fuel, and the same batch's covers
  // what the books don't explain.
  if is_renamed { return (0, 0) }
  if found.batch_id is not none and found.kg > rest.kg { return (rest.foreign_kg, 0) }

  share_ppb = rest.foreign_ppb()
  if found.kg == rest.kg { return (rest.foreign_kg, share_ppb) }
  if found.batch_id is none { return (found.kg * share_ppb / max_ppb, share_ppb) }
  (rest.foreign_kg * found.kg / rest.kg, share_ppb)
}
