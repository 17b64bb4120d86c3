// Crews work through a plan's steps.
import error
import server/db { Tx }
import server/http
import server/verbs { Verbs }
import ./access { Crew }
import ./core/barge { Hazard }
import ./fleet
import ./plan_rows { StepRow }
import ./plan_view { PlanView, StepView }

pub fn add_routes(edit router: http.Router<Text>) {
  router.with(http.Options { cpu: 20s }, group => {
    group.change("POST /plans/:id/steps/:number/done", finish_step)
  })
}

// The whole of the rest has to be safe, so that fuel isn't loaded for a delivery that can't be
// made.
fn finish_step(crew: Crew, edit tx: Tx, id: Int, number: Int) -> PlanView {
  claim if succeeds {
    mark_done.calls.size == 1 and fleet.change_total.calls.size == 1
  }

  // The step that's marked is the one that was reported, and just its kilograms have been booked.
  claim before mark_done(_, _, step, _) {
    step.number == number and any plan_rows.find_open(_, plan_id) returned plan {
      plan_id == id and any fleet.change_total(_, _, barge_id, change_kg) returned _ {
        barge_id == plan.barge_id
          and change_kg == if step.order_id is none { step.kg } else { -step.kg }
      }
    }
  }

  plan = plan_rows.find_open(edit tx, id)
  remainder = plan_rows.find_remainder(edit tx, plan)
  next = remainder.steps[0]
  if number != next.number {
    fail error.conflict("the next step is number {next.number}", code: "not_next_step")
  }

  _ = remainder.trip.check(remainder.sequence) catch hazard { fail stale(hazard) }
  var after = copy remainder.trip.barge
  done = plan_view.perform(edit after, remainder, 0) catch _ { panic("it passed the check") }

  at = next.compartment - 1
  event: fleet.Event = if next.order_id is none { :loaded } else { :delivered }
  change_kg = if next.order_id is none { next.kg } else { -next.kg }
  fleet.change_total(edit tx, crew, plan.barge_id, change_kg)
  fleet.save_fuel(edit tx, crew, plan.barge_id, at, after.compartments[at].fuel, event)
  mark_done(edit tx, crew, next, done)

  if remainder.steps.size == 1 {
    tx.must_change("update {access.plans_for_crew(crew)} set status = 'done' where id = {id}")
  }

  plan_view.view(edit tx, id)
}

fn mark_done(edit tx: Tx, crew: Crew, step: StepRow, done: StepView) {
  tx.must_change("""
    update {access.steps_for_crew(crew)}
    set is_done = true, sulfur_ppm = {done.sulfur_ppm}, compartment_kg = {done.compartment_kg},
      imbalance_kg = {done.imbalance_kg}
    where plan_id = {step.plan_id} and number = {step.number}
    """)

  if step.order_id is some(order_id) {
    tx.must_change("""
      update {access.orders_for_crew(crew)}
      set delivered_kg = delivered_kg + {step.kg},
        status = case when delivered_kg + {step.kg} = kg then 'delivered' else status end
      where id = {order_id}
      """)
  }
}

fn stale(hazard: Hazard) -> error.Error {
  error.conflict("this plan has to be replaced, as {hazard.explanation}", code: "plan_stale")
}
