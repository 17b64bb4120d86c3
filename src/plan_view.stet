// Shows a plan. What's left of it is checked and worked out afresh each time, from the fuel that's
// aboard now.
import json { Json }
import sql { Row }
import server/db { Tx }
import ./access
import ./core/barge { Barge, Hazard }
import ./core/booking { Breach, PumpedKg }
import ./core/fuel { BatchId, Kg, Ppm }
import ./plan_rows { PlanRow, Remainder, Status, StepRow }

// A stale plan is an open one whose remaining steps would now break a rule, or have been changed by
// another plan's amendment.
pub type Standing = open | stale | done | canceled
pub type Action = load | deliver
pub Action is Row

pub data StepView {
  number: Int,
  action: Action,
  compartment: Int,
  batch_id: BatchId,
  order_id: Int?,
  kg: Kg,
  sulfur_ppm: Ppm,     // Of the mix that a load makes, or that a ship gets.
  compartment_kg: Kg,  // After the step.
  imbalance_kg: Int,   // After the step.
  is_done: Bool,
  planned_kg: Kg?,          // If it's done.
  breaches: List<Breach>?,  // If it's done.
}

pub StepView is Row

pub data LoadView {
  compartment: Int,
  batch_id: BatchId,
  kg: Int,
  leftover_kg: Int,
  sulfur_ppm: Ppm,
}

pub data DeliveryView { order_id: Int, compartment: Int, kg: Int, sulfur_ppm: Ppm }

pub data PlanView {
  id: Int,
  barge_id: Int,
  status: Standing,
  hazard: Hazard?,
  loads: List<LoadView>,
  deliveries: List<DeliveryView>,
  steps: List<StepView>,
}

pub PlanView is Json

pub data PlanSummary { id: Int, barge_id: Int, status: Standing }
pub PlanSummary is Json

fn standing(status: Status, hazard: Hazard?) -> Standing {
  match status {
    :open => if hazard is none { :open } else { :stale }
    :done => :done
    :canceled => :canceled
  }
}

// A barge has one open plan at most, so a list of its plans checks no more than that.
pub fn summarize(edit tx: Tx, plan: PlanRow) -> PlanSummary {
  hazard = if plan.status == :open { view(edit tx, plan.id).hazard } else { none }
  PlanSummary { id: plan.id, barge_id: plan.barge_id, status: standing(plan.status, hazard) }
}

// A plan that's stale or canceled promises nothing, so it only shows the steps that were done.
pub fn view(edit tx: Tx, id: Int) -> PlanView {
  claim before perform(_, _, _, metered_kg) { metered_kg is none }

  plan = plan_rows.find(edit tx, id)
  var steps = tx.all<StepView>("""
    select number, case when order_id is null then 'load' else 'deliver' end as action, compartment,
      batch_id, order_id, kg, sulfur_ppm, compartment_kg, imbalance_kg, is_done,
      coalesce(planned_kg, kg) as planned_kg, breaches
    from {access.steps()} where plan_id = {id} and is_done order by number
    """)

  var hazard: Hazard? = none
  if plan.status == :open {
    remainder = plan_rows.find_remainder(edit tx, plan)
    steps += forecast(remainder) catch found {
      hazard = found
      []
    }
  }

  PlanView {
    id,
    barge_id: plan.barge_id,
    status: standing(plan.status, hazard),
    hazard,
    loads: sum_loads(steps),
    deliveries: sum_deliveries(steps),
    steps,
  }
}

fn forecast(remainder: Remainder) -> List<StepView> {
  remainder.check()
  var barge = copy remainder.trip.barge
  List.filled_by(remainder.steps.size, index => {
    done = perform(edit barge, remainder, index, none) catch _ { panic("it passed the check") }
    StepView { ..done, is_done: false, planned_kg: none, breaches: none }
  })
}

// Carries out the remaining step at `index` on `barge`, which has had the ones before it. Without
// `metered_kg`, it pumps what was planned.
pub fn perform(
  edit barge: Barge,
  remainder: Remainder,
  index: Size,
  metered_kg: PumpedKg?,
) -> StepView {
  claim if succeeds {
    barge.compartments.size == (old barge).compartments.size
      and every at in 0..barge.compartments.size {
        barge.compartments[at].fuel.traces.has_all((old barge).compartments[at].fuel.traces)
      }
  }

  step = remainder.steps[index]
  (at, kg) = (step.compartment - 1, metered_kg else step.kg)
  booked = booking.book(edit barge, at, remainder.job(index), kg, remainder.trip.marks)

  StepView {
    number: step.number,
    action: if step.order_id is none { :load } else { :deliver },
    compartment: step.compartment,
    batch_id: step.batch_id,
    order_id: step.order_id,
    kg,
    sulfur_ppm: booked.sulfur_ppm,
    compartment_kg: barge.compartments[at].fuel.kg,
    imbalance_kg: barge.imbalance_kg(),
    is_done: true,
    planned_kg: step.kg,
    breaches: booked.breaches,
  }
}

// The loading plan has a line for each compartment.
fn sum_loads(steps: [StepView]) -> List<LoadView> {
  var lines = Map<Int, LoadView>()
  for step in steps {
    if step.action != :load { continue }
    edit line = lines.get_or_insert(step.compartment, LoadView {
      compartment: step.compartment,
      batch_id: step.batch_id,
      kg: 0,
      leftover_kg: step.compartment_kg - step.kg,
      sulfur_ppm: 0,
    })

    line.kg += step.kg
    line.sulfur_ppm = step.sulfur_ppm
  }

  lines.values().sorted_by(line => line.compartment)
}

// There's a line for each compartment that serves each order.
fn sum_deliveries(steps: [StepView]) -> List<DeliveryView> {
  var lines = Map<(Int, Int), DeliveryView>()
  for step in steps {
    order_id = step.order_id else continue
    edit line = lines.get_or_insert((order_id, step.compartment), DeliveryView {
      order_id,
      compartment: step.compartment,
      kg: 0,
      sulfur_ppm: 0,
    })

    line.kg += step.kg
    line.sulfur_ppm = max(line.sulfur_ppm, step.sulfur_ppm)
  }

  lines.values()
}
