// Holds one compartment's books against what's really in it, when the crew pumps other amounts than
// were planned and then measures, or measures again after a wrong reading.
import ./barge { Barge }
import ./fuel { Fuel, Ppm }
import ./helpers { Which, batches, measure, tank }
import ./trip { Load }

type Amount = Int where 0 <= it <= 40_000
type Planned = Int where 1 <= it <= 40_000

type Steps = List<Planned> where 1 <= it.size <= 3

type Event =
  | load(batch: Which, steps_kg: Steps, pumped_kg: Amount)
  | deliver(planned_kg: Planned, pumped_kg: Amount)
  | sample
  | misread(kg: Amount)

type Events = List<Event> where it.size <= 12

// What's really there. It calls nothing of the core's.
data Real { kg: Int = 0, sulfur_mg: F64 = 0.0, parts_kg: [F64; 3] = [0.0; 3] }

fn Real.add(edit self, batch: Which, kg: Int, sulfur_ppm: Int) {
  @kg += kg
  @sulfur_mg += F64(kg * sulfur_ppm)
  @parts_kg[batch] += F64(kg)
}

fn Real.draw(edit self, kg: Int) {
  if kg == 0 { return }
  share = F64(@kg - kg) / F64(@kg)
  @kg -= kg
  @sulfur_mg *= share
  for edit part_kg in @parts_kg { part_kg *= share }
}

test "the books never have less sulfur, or more of a batch, than is there" (
  leftover: (Which, Amount, Ppm),
  events: Events,
) {
  (first, first_kg, sampled_ppm) = leftover
  sampled = measure(Fuel {}, first_kg, batches[first].id, sampled_ppm)
  var barge = Barge { balance_limit_kg: 1, compartments: [tank(:center, sampled, 2_000_000)] }
  var real = Real {}
  real.add(first, first_kg, sampled_ppm)

  for event in events {
    var sulfur_ppm: Ppm? = none
    match event {
      :load(batch, steps_kg, pumped_kg) => {
        for kg in steps_kg {
          trip.pump_in(edit barge, Load { at: 0, batch: batches[batch], kg }, [])
        }

        real.add(batch, pumped_kg, batches[batch].sulfur_ppm)
      }
      :deliver(planned_kg, pumped_kg) => {
        if max(planned_kg, pumped_kg) > barge.compartments[0].pumpable_kg() { continue }
        _ = barge.compartments[0].draw(planned_kg, [])
        real.draw(pumped_kg)
      }
      :misread(kg) => barge.compartments[0].fuel = measure(barge.compartments[0].fuel, kg)
      :sample => if real.kg > 0 {
        sulfur_ppm = (real.sulfur_mg / F64(real.kg)).ceil().to_int_clamped(0, fuel.max_ppm)
      }
    }

    books = measure(barge.compartments[0].fuel, real.kg, sulfur_ppm: sulfur_ppm)
    barge.compartments[0].fuel = books

    // These allow for a float's error, and for a kilogram of rounding at each draw and measurement.
    expect F64(books.sulfur_mg) >= real.sulfur_mg - 0.01
    for which, batch in batches {
      expect F64(books.kg_of(batch.id)) <= real.parts_kg[which] + F64(2 * events.size)
    }
  }
}
