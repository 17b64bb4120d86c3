// Crews record what they measure and clean, and move fuel between compartments.
import error
import format
import json { Json }
import sql { Row }
import server/db { Page, Tx }
import server/http { SignedIn }
import server/owned
import server/verbs { Verbs }
import ./access { Crew }
import ./barges { BargeView }
import ./core/barge { Barge }
import ./core/fuel { Fuel, Kg, PositiveKg, Ppm }
import ./core/measuring { Measurement }
import ./fleet { Cause, Change, Event }

pub fn add_routes(edit router: http.Router<Text>) {
  router.change("POST /barges/:id/compartments/:number/measurements", measure)
  router.change("POST /barges/:id/compartments/:number/cleanings", clean)
  router.change("POST /barges/:id/transfers", transfer)
  router.query("GET /barges/:id/logbook", list_logbook)
}

fn position(barge: Barge, number: Int) -> Size {
  if not (1 <= number <= barge.compartments.size) {
    fail error.not_found("the barge has no compartment {number}")
  }

  number - 1
}

// `corrects` is the id of a mistaken measurement's line in the logbook.
data Reading is Json { found: format.Flat<Measurement>, corrects: Int? }

// A measurement reports a fact, so it's accepted even if it leaves the barge out of balance.
fn measure(crew: Crew, edit tx: Tx, id: Int, number: Int, reading: Reading) -> BargeView {
  claim before fleet.save_fuel(change: change) {
    change.cause.event() == if reading.corrects is none { :measured } else { :corrected }
  }

  // Fuel never comes to go by another batch unless the crew names one.
  claim before fleet.save_fuel(change: change) {
    change.fuel.kg == 0
      or reading.found.value.batch_id is not none
      or any fleet.find(_, _) returned read_barge {
        read_barge.compartments.get(change.at) is some(was)
          and was.fuel.batch_id == change.fuel.batch_id
      }
  }

  before = fleet.find(edit tx, id)
  at = position(before, number)
  (compartment, found) = (before.compartments[at], reading.found.value)
  known = if reading.corrects is some(line_id) {
    fleet.find_unmeasured(edit tx, id, at, line_id) else fail error.conflict(
      "only a measurement that's the compartment's latest line can be corrected",
      code: "not_correctable",
    )
  } else {
    copy compartment.fuel
  }

  if found.kg > compartment.capacity_kg {
    fail error.conflict(
      "the compartment only holds {compartment.capacity_kg} kg",
      code: "over_capacity",
    )
  }

  var batch_ids = copy known.traces
  if found.batch_id is some(named) { batch_ids.add(named) }
  now = measuring.after_measuring(known, found, fleet.find_batches(edit tx, batch_ids))
    else fail error.conflict("the compartment was clean, so give a batch_id", code: "needs_batch")

  // The mistaken line may have recorded a load, which would otherwise pass as more of the old mix.
  if known.batch_id != compartment.fuel.batch_id and found.kg > 0 and found.batch_id is none {
    fail error.conflict(
      "the mistaken line changed the compartment's batch, so give a batch_id",
      code: "needs_batch",
    )
  }

  cause: Cause = if reading.corrects is none { :measurement(known) } else { :correction(known) }
  fleet.change_total(edit tx, crew, id, found.kg - compartment.fuel.kg)
  fleet.save_fuel(edit tx, crew, Change { barge_id: id, at, fuel: now, cause })
  barges.view(edit tx, id)
}

fn clean(crew: Crew, edit tx: Tx, id: Int, number: Int) -> BargeView {
  before = fleet.find(edit tx, id)
  at = position(before, number)
  fleet.change_total(edit tx, crew, id, -before.compartments[at].fuel.kg)
  fleet.save_fuel(edit tx, crew, Change {
    barge_id: id,
    at,
    fuel: Fuel.cleaned(),
    cause: :cleaning,
  })

  barges.view(edit tx, id)
}

data Transfer is Json { from: Int, to: Int, kg: PositiveKg }

fn transfer(crew: Crew, edit tx: Tx, id: Int, wanted: Transfer) -> BargeView {
  claim before fleet.change_total(_, _, _, change_kg) { change_kg == 0 }
  claim before fleet.save_fuel(change: change) {
    change.cause.event() is :transferred_out | :transferred_in
  }

  before = fleet.find(edit tx, id)
  (from, to) = (position(before, wanted.from), position(before, wanted.to))
  if from == to {
    fail error.bad_request("a transfer needs two different compartments")
  }

  marks = fleet.marks_for(edit tx, before)
  after = before.after_transfer(from, to, wanted.kg, marks) catch hazard {
    fail error.conflict("{hazard.explanation}", code: "{hazard}")
  }

  (source, target) = (after.compartments[from].fuel, after.compartments[to].fuel)
  fleet.change_total(edit tx, crew, id, 0)
  fleet.save_fuel(edit tx, crew, Change {
    barge_id: id,
    at: from,
    fuel: source,
    cause: :transfer_out,
  })

  fleet.save_fuel(edit tx, crew, Change { barge_id: id, at: to, fuel: target, cause: :transfer_in })
  barges.view(edit tx, id)
}

// The kilograms and the sulfur are what the event left in the compartment.
data Entry is Json, Row {
  id: Int,
  compartment: Int,
  event: Event,
  kg: Kg,
  sulfur_ppm: Ppm,
  account_id: Int,
  recorded_at: Moment,
}

fn list_logbook(_: SignedIn<Text>, edit tx: Tx, id: Int, paging: owned.Wanted<100>) -> Page<Entry> {
  _ = fleet.find_row(edit tx, id)
  tx.page<Entry>(access.logbook().where("barge_id = {id}"), "id desc", paging.page())
}
