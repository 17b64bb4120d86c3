// Shows a plan. What's left of it is checked and worked out afresh each time, from the fuel that's
// aboard now.
import json { Json }
import sql { Row }
import server/db { Tx }
import ./access
import ./core/barge { Hazard }
import ./core/booking { Breach }
import ./core/fuel { BatchId, Kg, Ppm }
import ./plan_rows { Action, Outcome, PlanRow, Remainder, Status, StepRow }

// A stale plan is an open one whose remaining steps would now break a rule, or have been changed by
// another plan's amendment.
pub type Standing = open | stale | done | canceled

pub data StepView {
  number: Int,
  action: Action,
  compartment: Int,
  batch_id: BatchId,
  order_id: Int?,
  kg: Kg,
  sulfur_ppm: Ppm,
  compartment_kg: Kg,
  imbalance_kg: Int,
  is_done: Bool,
  planned_kg: Kg?,          // If it's done.
  breaches: List<Breach>?,  // If it's done.
}

fn view_step(step: StepRow, outcome: Outcome) -> StepView {
  StepView {
    number: step.number,
    action: step.action(),
    compartment: step.compartment,
    batch_id: step.batch_id,
    order_id: step.order_id,
    kg: outcome.kg,
    sulfur_ppm: outcome.sulfur_ppm,
    compartment_kg: outcome.compartment_kg,
    imbalance_kg: outcome.imbalance_kg,
    is_done: false,
    planned_kg: none,
    breaches: none,
  }
}

// A step that an older build did has no planned_kg, since that was always its kg.
data DoneRow is Row { step: StepRow, outcome: Outcome, planned_kg: Kg? }

fn DoneRow.view(self) -> StepView {
  StepView {
    ..view_step(@step, @outcome),
    is_done: true,
    planned_kg: @planned_kg else @outcome.kg,
    breaches: @outcome.breaches,
  }
}

pub data LoadView {
  compartment: Int,
  batch_id: BatchId,
  kg: Int,
  leftover_kg: Int,
  sulfur_ppm: Ppm,
}

pub data DeliveryView { order_id: Int, compartment: Int, kg: Int, sulfur_ppm: Ppm }

pub data PlanView {
  id: Int,
  barge_id: Int,
  status: Standing,
  hazard: Hazard?,
  loads: List<LoadView>,
  deliveries: List<DeliveryView>,
  steps: List<StepView>,
}

pub PlanView is Json

pub data PlanSummary { id: Int, barge_id: Int, status: Standing }
pub PlanSummary is Json

fn standing(status: Status, hazard: Hazard?) -> Standing {
  match status {
    :open => if hazard is none { :open } else { :stale }
    :done => :done
    :canceled => :canceled
  }
}

// A barge has one open plan at most, so a list of its plans checks no more than that.
pub fn summarize(edit tx: Tx, plan: PlanRow) -> PlanSummary {
  hazard = if plan.status == :open { view(edit tx, plan.id).hazard } else { none }
  PlanSummary { id: plan.id, barge_id: plan.barge_id, status: standing(plan.status, hazard) }
}

// A plan that's stale or canceled promises nothing, so it only shows the steps that were done.
pub fn view(edit tx: Tx, id: Int) -> PlanView {
  claim before Remainder.book(metered_kg: metered_kg) { metered_kg is none }

  plan = plan_rows.find(edit tx, id)
  done = tx.all<DoneRow>("""
    select plan_step.*, kg as pumped_kg from {access.steps()}
    where plan_id = {id} and is_done order by number
    """)
  var steps = done.map(row => row.view())

  var hazard: Hazard? = none
  if plan.status == :open {
    remainder = plan_rows.find_remainder(edit tx, plan)
    steps += forecast(remainder) catch found {
      hazard = found
      []
    }
  }

  PlanView {
    id,
    barge_id: plan.barge_id,
    status: standing(plan.status, hazard),
    hazard,
    loads: sum_loads(steps),
    deliveries: sum_deliveries(steps),
    steps,
  }
}

fn forecast(remainder: Remainder) -> List<StepView> {
  remainder.check()
  var barge = copy remainder.trip.barge
  List.filled_by(remainder.steps.size, index => {
    outcome = remainder.book(edit barge, index, none) catch _ { panic("it passed the check") }
    view_step(remainder.steps[index], outcome)
  })
}

// The loading plan has a line for each compartment.
fn sum_loads(steps: [StepView]) -> List<LoadView> {
  var lines = Map<Int, LoadView>()
  for step in steps {
    if step.action != :load { continue }
    edit line = lines.get_or_insert(step.compartment, LoadView {
      compartment: step.compartment,
      batch_id: step.batch_id,
      kg: 0,
      leftover_kg: step.compartment_kg - step.kg,
      sulfur_ppm: 0,
    })

    line.kg += step.kg
    line.sulfur_ppm = step.sulfur_ppm
  }

  lines.values().sorted_by(line => line.compartment)
}

// There's a line for each compartment that serves each order.
fn sum_deliveries(steps: [StepView]) -> List<DeliveryView> {
  var lines = Map<(Int, Int), DeliveryView>()
  for step in steps {
    order_id = step.order_id else continue
    edit line = lines.get_or_insert((order_id, step.compartment), DeliveryView {
      order_id,
      compartment: step.compartment,
      kg: 0,
      sulfur_ppm: 0,
    })

    line.kg += step.kg
    line.sulfur_ppm = max(line.sulfur_ppm, step.sulfur_ppm)
  }

  lines.values()
}
