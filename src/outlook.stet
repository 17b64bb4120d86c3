// Shows what each compartment's leftover would do to a load of some batch.
import json { Json }
import server/db { Tx }
import server/http { SignedIn }
import server/verbs { Verbs }
import ./core/fit { Obstacle }
import ./core/fuel { BatchId, Fuel, Kg, Ppm }
import ./fleet

pub fn add_routes(edit router: http.Router<Text>) {
  router.query("GET /barges/:id/outlook", show_outlook)
}

data Question is http.Query { batch_id: BatchId, max_sulfur_ppm: Ppm = fuel.max_ppm }

// It has either an obstacle or a range of loads.
data Prospect {
  number: Int,
  leftover_kg: Kg,
  leftover_sulfur_ppm: Ppm,
  sulfur_ppm_when_full: Ppm,
  obstacle: Obstacle? = none,
  least_load_kg: Kg? = none,
  most_load_kg: Kg? = none,
}

data Outlook is Json { compartments: List<Prospect> }

fn show_outlook(_: SignedIn<Text>, edit tx: Tx, id: Int, question: Question) -> Outlook {
  barge = fleet.find(edit tx, id)
  batch = fleet.find_batches(edit tx, Set.of([question.batch_id]))[0]
  marks = fleet.marks_for(edit tx, barge, [batch.id])

  compartments = List.filled_by(barge.compartments.size, at => {
    compartment = barge.compartments[at]
    full = compartment.fuel.mixed_with(Fuel.of(batch, compartment.room_kg()))
    prospect = Prospect {
      number: at + 1,
      leftover_kg: compartment.fuel.kg,
      leftover_sulfur_ppm: compartment.fuel.sulfur_ppm(),
      sulfur_ppm_when_full: full.sulfur_ppm(),
    }

    loads = fit.find(compartment, batch, question.max_sulfur_ppm, marks) catch obstacle {
      return Prospect { ..prospect, obstacle }
    }

    Prospect { ..prospect, least_load_kg: loads.least_load_kg, most_load_kg: loads.most_load_kg }
  })

  Outlook { compartments }
}
