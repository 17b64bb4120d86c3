// The loads and transfers that a compartment has taken since it was last drawn from, sampled or
// cleaned. A measurement may yet find that any of them came short.
import ./fuel { Kg, Milligrams, PositiveKg, Ppm, max_ppm }

// It keeps the sulfur that it was booked with, since its batch's may be lowered later.
pub data Intake { kg: PositiveKg, sulfur_mg: Milligrams } where sulfur_mg <= kg * max_ppm

fn Intake.is_cleaner_than(self, other: Intake) -> Bool {
  i128(@sulfur_mg) * other.kg < i128(other.sulfur_mg) * @kg
}

pub fn Intake.raised_by(self, rise_ppm: Ppm) -> Intake {
  Intake { kg: @kg, sulfur_mg: min(@sulfur_mg + @kg * rise_ppm, @kg * max_ppm) }
}

// Returns none if nothing is left of it.
fn Intake.without(self, cut_kg: Kg) -> Intake? {
  require cut_kg <= @kg
  claim (result?.kg else 0) == @kg - cut_kg
  claim every ppm: Ppm {
    if @sulfur_mg <= @kg * ppm { (result?.sulfur_mg else 0) >= @sulfur_mg - cut_kg * ppm }
  }

  kg = try PositiveKg.of(@kg - cut_kg)
  Intake { kg, sulfur_mg: fuel.share_mg(@sulfur_mg, kg, @kg) }
}

pub spec fn total_kg(intakes: [Intake]) -> Int { intakes.sum(intake => intake.kg) }

pub spec fn total_mg(intakes: [Intake]) -> Int { intakes.sum(intake => intake.sulfur_mg) }

pub spec fn all_meet(intakes: [Intake], ppm: Int) -> Bool {
  every intake in intakes { intake.sulfur_mg <= intake.kg * ppm }
}

// More of the same fuel joins the last intake, so a load is one intake however many steps it takes.
pub fn with_more(intakes: [Intake], more: Intake) -> List<Intake> {
  claim total_kg(result) == total_kg(intakes) + more.kg
  claim total_mg(result) == total_mg(intakes) + more.sulfur_mg

  if intakes.last() is some(last)
      and not last.is_cleaner_than(more)
      and not more.is_cleaner_than(last) {
    joined = Intake { kg: last.kg + more.kg, sulfur_mg: last.sulfur_mg + more.sulfur_mg }
    return intakes[..intakes.size - 1] + [joined]
  }

  intakes + [more]
}

pub proof fn steps_join(intakes: [Intake], ppm: Ppm, first_kg: PositiveKg, second_kg: PositiveKg) {
  require total_kg(intakes) + first_kg + second_kg <= fuel.max_kg

  spec first = Intake { kg: first_kg, sulfur_mg: first_kg * ppm }
  spec second = Intake { kg: second_kg, sulfur_mg: second_kg * ppm }
  spec both = Intake { kg: first_kg + second_kg, sulfur_mg: (first_kg + second_kg) * ppm }
  claim with_more(with_more(intakes, first), second) == with_more(intakes, both)

  last = intakes.last() else return
  spec is_same = last.sulfur_mg == last.kg * ppm
  prove (last.sulfur_mg * first.kg == first.sulfur_mg * last.kg) == is_same
  prove (last.sulfur_mg * both.kg == both.sulfur_mg * last.kg) == is_same
  spec once = with_more(intakes, first)
  spec top = once[once.size - 1]
  prove top.sulfur_mg == top.kg * ppm
}

// Nobody can know which came short, so the cleanest did. That leaves the most sulfur.
pub fn without(intakes: [Intake], short_kg: Kg) -> List<Intake> {
  proved require short_kg <= total_kg(intakes)
  claim total_kg(result) == total_kg(intakes) - short_kg
  claim every ppm: Ppm {
    if all_meet(intakes, ppm) { total_mg(result) >= total_mg(intakes) - short_kg * ppm }
  }

  var cleanest_first: List<Intake> = copy intakes
  cleanest_first.sort_with((first, second) => first.is_cleaner_than(second))

  var rest = List<Intake>(), left_kg = short_kg
  for done, intake in cleanest_first {
    invariant left_kg == max(short_kg - total_kg(cleanest_first[..done]), 0)
    invariant total_kg(rest) == total_kg(cleanest_first[..done]) - (short_kg - left_kg)
    invariant every ppm: Ppm {
      if all_meet(cleanest_first, ppm) {
        total_mg(rest) >= total_mg(cleanest_first[..done]) - (short_kg - left_kg) * ppm
      }
    }

    cut_kg = min(left_kg, intake.kg)
    left_kg -= cut_kg
    if intake.without(cut_kg) is some(part) { rest.push(part) }
  }

  rest
}

// Shares out up to `more_mg` of sulfur, and brings none of them above `ppm` by that.
pub fn topped_up(intakes: [Intake], more_mg: Milligrams, ppm: Ppm) -> List<Intake> {
  claim total_kg(result) == total_kg(intakes)
  claim total_mg(intakes) <= total_mg(result) <= total_mg(intakes) + more_mg

  var raised = List<Intake>(), left_mg = more_mg
  for done, intake in intakes {
    invariant left_mg <= more_mg
      and total_mg(raised) + left_mg == total_mg(intakes[..done]) + more_mg

    added_mg = (intake.kg * ppm - intake.sulfur_mg).clamp(0, left_mg)
    left_mg -= added_mg
    raised.push(Intake { kg: intake.kg, sulfur_mg: intake.sulfur_mg + added_mg })
  }

  raised
}

// Fuel that's found at `ppm` while there are intakes may be a misreading, so a later measurement
// can take it off again. It counts as more of the cleanest, and never as more sulfur than it added.
pub fn with_surplus(intakes: [Intake], surplus_kg: Kg, ppm: Ppm) -> List<Intake> {
  claim total_kg(result) == total_kg(intakes) + if intakes.is_empty() { 0 } else { surplus_kg }
  claim total_mg(result) <= total_mg(intakes) + surplus_kg * ppm

  cleanest_ppm = intakes.map(intake => intake.sulfur_mg / intake.kg).min() else return []
  if surplus_kg == 0 { return copy intakes }
  with_more(intakes, Intake { kg: surplus_kg, sulfur_mg: surplus_kg * min(cleanest_ppm, ppm) })
}
